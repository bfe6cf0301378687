@import "stet/look";

@palette { color: #4457d6; gray: cool }

:root {
  --font-size: 14px;
  --radius: 8px;
  --hazard: repeating-linear-gradient(
    135deg,
    color-mix(in oklab, var(--warning-mark) 32%, var(--card)) 0 6px,
    var(--warning-soft) 6px 12px
  );
  --out-of-service: repeating-linear-gradient(45deg, var(--accent) 0 3px, transparent 3px 7px);
}

html, body { background: var(--sidebar); font-variant-numeric: tabular-nums }
h1, h2, h3, p { margin: 0 }

/* Anything that belongs to a lab gets that lab's three colors. */
[data-lab] {
  --lab: light-dark(oklch(0.79 0.115 var(--hue)), oklch(0.5 0.11 var(--hue)));
  --lab-soft: light-dark(oklch(0.935 0.04 var(--hue)), oklch(0.31 0.05 var(--hue)));
  --lab-ink: light-dark(oklch(0.31 0.09 var(--hue)), oklch(0.96 0.03 var(--hue)));
}
[data-lab="astronomy"] { --hue: 295 }
[data-lab="climate"] { --hue: 235 }
[data-lab="genomics"] { --hue: 155 }
[data-lab="materials"] { --hue: 55 }
[data-lab="neuroscience"] { --hue: 350 }

.panel {
  display: flex;
  flex-direction: column;
  gap: 0.75rem;
  min-width: 0;
  padding: 1rem;
  border: 1px solid var(--border);
  border-radius: 12px;
  background: var(--card);
}
.panel > header { display: flex; flex-wrap: wrap; align-items: center; gap: 0.5rem }
dialog h2 { margin-bottom: 0.75rem }
.panel h2 { margin-inline-end: auto; font-size: 1rem }

/* The data tables are made denser, so that a whole row fits beside the inspector. */
.panel tr:not(:hover, :has([aria-current])) { --row-background: var(--card) }
.panel thead th { background: var(--card) }
.panel table { font-size: 0.8125rem }
@media (width >= 44rem) {
  .panel :is(td, th) { height: auto; padding: 0.4rem 0.5rem }
  .panel thead th { padding-block: 0.125rem }
}

/* The queue has nine columns, so they're closer, and only a sorted one has room for an arrow. */
.panel .queue :is(td, th) { padding-inline: 0.3rem }
.queue thead th:not([aria-sort$="scending"]) svg { display: none }
@media (width < 84rem) {
  .queue tbody td { white-space: normal }
}

/* A phone's queue has just the rank, the job and why it waits. The inspector has the rest. */
@media (width < 44rem) {
  .queue tr > :nth-child(n + 3):nth-child(-n + 8) { display: none }
  .panel .queue :is(td, th) { padding-inline: 0.25rem }
}

/* One line that shows each child whole or not at all, so that #110 is never read as #11. A child
   that doesn't fit wraps out of sight, and the empty one in front lets even the first do so. */
.whole { display: inline-flex; flex-wrap: wrap; max-width: 100%; height: 1lh; overflow: hidden; vertical-align: top }
.whole::before { content: ""; height: 100% }
.whole > * { flex: none }

.bar { height: 0.5rem; overflow: hidden; border-radius: 1rem; background: var(--lab-soft) }
.bar > i { display: block; height: 100%; background: var(--lab) }

/* A message's blank button is only there so that the next message can replace it. */
.toast > :is(button:empty, kbd) { display: none }

/* Toasts lie over the title, clear of the drain switches, the clock and the inspector. A long queue
   scrolls in its own box, so that the page never scrolls far enough to bring it under them. */
@media screen and (width >= 72rem) {
  .toasts {
    --margin: max(0rem, 50vw - 55rem);
    --toasts-inset: 0.25rem auto auto calc(var(--margin) + 5.25rem);
    width: min(50rem, 100vw - 44rem);
  }
  .toast { padding-block: 0.25rem }
  .queue { max-height: max(20rem, 100dvh - 18rem) }
}
