.app {
  display: grid;
  grid-template-columns: minmax(0, 1fr);
  gap: 1rem;
  max-width: 110rem;
  margin-inline: auto;
  padding: 1rem clamp(0.5rem, 1.5vw, 1.25rem) 2rem;
}

main, .beside { display: grid; grid-template-columns: minmax(0, 1fr); gap: 1rem; align-items: start }
.beside { overflow-wrap: anywhere }

/* On a wide screen, the explanation is beside the schedule, and stays in sight as that scrolls. */
@media (width >= 72rem) {
  main { grid-template: auto auto 1fr / minmax(0, 1fr) 25rem }
  main > :global(.fair-share) { grid-area: 1 / 1 / 2 / 3 }
  .beside {
    position: sticky;
    top: 1rem;
    grid-area: 2 / 2 / 4 / 3;
    max-height: calc(100dvh - 2rem);
    overflow-y: auto;
  }
}
