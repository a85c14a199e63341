.inspector { display: grid; gap: 10px; padding-top: 12px; border-top: 1px solid var(--border); font-size: 13px }
.inspector p { margin: 0 }
label { gap: 3px; font-size: 12px }
#share { align-self: end; padding-bottom: 7px; color: var(--muted-foreground) }

.segmented button { flex: 1 }
.actions { display: flex; gap: 6px }
.actions .icon { flex: none; margin-inline-start: auto }
