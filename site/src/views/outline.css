.face { display: flex; flex: 1; align-items: center; gap: 7px; min-width: 0 }
.face bdi { overflow: hidden; text-overflow: ellipsis; white-space: nowrap }
.weight { margin-inline-start: auto; color: var(--muted-foreground); font-size: 12px; font-variant-numeric: tabular-nums }

/* In a row that's nested very deep it gives way to the weight, and the arrow still marks the row. */
.runs { flex-shrink: 100; overflow: hidden; color: var(--muted-foreground); font-size: 11px; font-weight: 700; text-overflow: ellipsis }
