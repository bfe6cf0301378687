.machines { display: grid; grid-auto-rows: var(--row); color: var(--muted-foreground) }

.switch {
  display: flex;
  align-items: center;
  gap: 0.25rem;
  min-height: 0;
  margin-inline-end: 0.25rem;
  padding: 0 0.1875rem;
  border-radius: 4px;
  font-size: inherit;
}
.switch:hover { background: var(--accent) }
.switch :global(svg) { width: 0.75rem; height: 0.75rem; color: var(--success-mark) }
.switch[aria-pressed="true"], .switch[aria-pressed="true"] :global(svg) { color: var(--destructive) }
.switch[aria-pressed="true"] { background: var(--destructive-soft); text-decoration: line-through }

.out, .was-out {
  flex: 1;
  align-content: center;
  overflow: hidden;
  background: var(--out-of-service);
  color: var(--muted-foreground);
  font-weight: 600;
}
.out, .was-out span span { text-indent: 6px }
