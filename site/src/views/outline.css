.face { display: flex; flex: 1; align-items: center; gap: 7px; min-width: 0 }
.face bdi { overflow: hidden; text-overflow: ellipsis; white-space: nowrap }
.weight { margin-inline-start: auto; color: var(--muted-foreground); font-size: 12px; font-variant-numeric: tabular-nums }

.runs {
  display: flex;
  flex: none;
  align-items: center;
  gap: 2px;
  padding-inline: 5px 7px;
  border: 1px solid var(--border);
  border-radius: 1em;
  font-size: 11px;
  font-weight: 600;
}
