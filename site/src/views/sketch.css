.sketch { position: absolute; inset: 0; z-index: 3; cursor: crosshair; touch-action: none }

.draft {
  flex: 1;
  border: 2px solid var(--warning);
  border-radius: 5px;
  background: var(--hazard);
  opacity: 0.85;
}
.draft.refused { border-color: var(--destructive); background: var(--destructive-soft) }
