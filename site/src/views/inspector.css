.inspector { outline: none; scroll-margin: 1rem }
.inspector > header { row-gap: 0.125rem }
.byline { flex-basis: 100%; color: var(--muted-foreground); font-size: 0.8125rem }
.preview { flex: 1 1 0; color: var(--muted-foreground); font-size: 0.8125rem; line-height: 1.25 }

.inspector :global(.answer) { display: grid; gap: 0.25rem }
.inspector :global(.headline) { font-size: 1.25rem; font-weight: 700; letter-spacing: -0.01em; line-height: 1.25 }
.inspector :global(.topic) { display: grid; gap: 0.375rem; padding-top: 0.75rem; border-top: 1px solid var(--border) }
.inspector :global(h3) { font-size: 0.875rem }

/* On a phone, a request that grows may wrap, and mustn't move its button between two taps. */
@media (width < 27rem) {
  .inspector:has(:global(.more-time)) .byline { min-height: 2lh }
}
