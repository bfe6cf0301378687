/* The button stays where it is when a sentence appears beside it. */
button { align-self: start }
.limit { flex: 1 1 0; color: var(--muted-foreground); font-size: 0.8125rem; line-height: 1.25 }
