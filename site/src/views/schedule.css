header label { margin-inline: 0.25rem; font-size: 0.8125rem }

.legend {
  display: flex;
  flex-wrap: wrap;
  gap: 0.25rem 1rem;
  margin: 0;
  padding: 0;
  color: var(--muted-foreground);
  font-size: 0.75rem;
}
.legend li { display: flex; align-items: center; gap: 0.375rem; margin: 0 }
.legend i { width: 1.125rem; height: 0.75rem; border-radius: 3px }

.used { background: var(--lab) }
.requested { border: 1px solid var(--lab); background: var(--lab-soft) }
.held { border: 2px dashed var(--lab) }
.forecast-key { border: 1px solid color-mix(in oklab, var(--lab) 55%, transparent); background: color-mix(in oklab, var(--lab-soft) 40%, transparent) }
.booked { border: 1px solid var(--warning-mark); background: var(--hazard) }
