.inspector { display: grid; gap: 10px; padding-top: 12px; border-top: 1px solid var(--border); font-size: 13px }
.inspector p { margin: 0 }
label { gap: 3px; font-size: 12px }
#share { align-self: end; padding-bottom: 7px; color: var(--muted-foreground) }

/* It's always one line, or it would move the buttons below it from under a press. */
#maximum-note { padding-top: 4px; color: var(--muted-foreground); font-size: 12px }
#maximum-note b { color: var(--foreground); font-weight: 400 }

.segmented button { flex: 1 }
.actions { display: flex; gap: 6px }
.actions .icon { flex: none; margin-inline-start: auto }
