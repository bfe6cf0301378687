header { display: flex; flex-wrap: wrap; align-items: center; gap: 0.75rem }
hgroup { flex: 1 1 16rem; gap: 0 }
h1 { font-size: 1.375rem; letter-spacing: -0.02em }

.controls { display: flex; flex-wrap: wrap; align-items: center; gap: 0.5rem }
.clock { margin-inline-end: 0.5rem; font-size: 1.5rem; font-weight: 700 }
.clock span { color: var(--muted-foreground); font-size: 1rem; font-weight: 500 }
.play { min-width: 5.75rem }
