section.panel { gap: 0; padding-block: 0.25rem 0.75rem }
section :global([role="tabpanel"]) { display: grid; grid-template-columns: minmax(0, 1fr); gap: 0.5rem; margin: 0; padding: 0.25rem 0 0 }
