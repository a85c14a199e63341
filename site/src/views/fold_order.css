.order { gap: 3px }
.order :global(li) { min-height: 0; padding-block: 1px }

.entry { display: flex; flex: 1; align-items: center; gap: 7px; min-width: 0 }
.entry bdi { overflow: hidden; text-overflow: ellipsis; white-space: nowrap }
.entry small { flex: none; margin-inline-start: auto; color: var(--muted-foreground) }
