.app { display: grid; gap: 1rem; max-width: 110rem; margin-inline: auto; padding: 1rem 1.25rem 2rem }

main { display: grid; grid-template-columns: minmax(0, 1fr) 25.5rem; gap: 1rem; align-items: start }
.column { display: grid; grid-template-columns: minmax(0, 1fr); gap: 1rem }

@media (width < 68rem) {
  .app { padding-inline: 0.5rem }
  main { grid-template-columns: minmax(0, 1fr) }
}
