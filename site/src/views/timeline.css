.timeline {
  --row: clamp(1.375rem, 2.45dvh, 2rem);
  display: grid;
  grid-template-columns: 2.75rem minmax(0, 1fr);
  padding-block: 1.25rem;
  overflow-x: clip;
  font-size: 0.75rem;
  user-select: none;
}

.plot {
  position: relative;
  isolation: isolate;
  outline: 1px solid var(--border);
  background: linear-gradient(var(--muted) 50%, transparent 0) 0 0 / 100% calc(2 * var(--row));
}

.mark, .now { position: absolute; inset-block: 0; pointer-events: none }
.mark span, .now span { position: absolute; translate: -50%; white-space: nowrap }

.mark { border-left: 1px solid var(--border); color: var(--muted-foreground) }
.mark span { bottom: calc(100% + 2px) }
.mark.midnight { border-color: var(--input); color: var(--foreground); font-weight: 700 }

.now { z-index: 2; margin-left: -1px; border-left: 2px solid var(--foreground) }
.now span {
  top: 100%;
  padding-inline: 0.5rem;
  border-radius: 1rem;
  background: var(--foreground);
  color: var(--background);
  font-weight: 600;
}

/* Each is contained, which makes them all much cheaper to paint as they slide. A later one lies
   over an earlier one. */
.area { position: absolute; display: flex; padding: 1px; contain: size layout style; pointer-events: none }

.block {
  position: relative;
  isolation: isolate;
  display: flex;
  flex: 1;
  flex-direction: column;
  align-items: stretch;
  justify-content: start;
  gap: 0;
  min-width: 0;
  min-height: 0;
  padding: 1px 0;
  overflow: hidden;
  border: 1px solid var(--lab);
  border-radius: 5px;
  background: var(--lab-soft);
  color: var(--lab-ink);
  font-size: inherit;
  line-height: 1rem;
  text-align: start;
}
.block b, .caption { flex: none; padding-inline: 5px 2px; color: inherit; font-size: inherit }
.block .title, .block small {
  overflow: hidden;
  mask-image: linear-gradient(to left, transparent, black 8px);
  white-space: pre;
}
.block b { font-weight: 600 }
.block :global(svg) { display: inline; width: 1em; height: 1em; margin-inline-end: 3px; vertical-align: -2px }
.label .entry { flex: 1000 0 0; align-items: center; max-width: max-content }
.label .title { flex: 1 0 0 }

/* A caption asks for no room for its words, and only for an unseen copy of the number. So it wraps
   out of sight just when the number does. */
.caption small { flex: 1 0 auto; color: inherit; font-size: inherit }
.caption small::before { content: attr(data-number); display: block; height: 0; visibility: hidden; font-weight: 600 }
.caption small span { display: block; contain: inline-size }

button.block { pointer-events: auto }

.block.selected { outline: 2px solid var(--foreground); outline-offset: -1px }

.elapsed { position: absolute; inset: 0 auto 0 0; z-index: -1; background: var(--lab) }
.reserved { border: 2px dashed var(--lab); background: color-mix(in oklab, var(--lab-soft) 60%, transparent) }
.forecast {
  border-color: color-mix(in oklab, var(--lab) 55%, transparent);
  background: color-mix(in oklab, var(--lab-soft) 40%, transparent);
  color: color-mix(in oklab, var(--lab-ink) 75%, var(--card));
}
.maintenance { border: 1px solid var(--warning-mark); background: var(--hazard); color: var(--foreground) }

@media (width < 44rem) {
  .mark.minor span { display: none }
}
