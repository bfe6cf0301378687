ul { display: grid; gap: 0.125rem; margin: 0; padding: 0; color: var(--muted-foreground) }
ul:empty { display: none }
li { display: flex; align-items: baseline; gap: 0.5rem; margin: 0; font-size: 0.8125rem }
li b { color: var(--foreground); font-weight: 600 }
li i { flex: none; width: 0.7rem; height: 0.7rem }

i { border: 1px solid transparent; border-radius: 3px; font-style: normal }

.machine-strip { display: grid; grid-auto-columns: minmax(0, 1fr); grid-auto-flow: column; gap: 2px }
.machine-strip i { font-size: 0.625rem; line-height: 1.5rem; text-align: center }

.free { border-color: var(--success-mark); background: var(--success-soft) }
.drained { border-color: var(--input); background: var(--out-of-service) }
.busy { background: var(--accent); color: var(--muted-foreground) }
.booked { border-color: var(--warning-mark); background: var(--hazard) }
.held { border: 1px dashed var(--primary-text); background: var(--selected) }
