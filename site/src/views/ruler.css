.ruler { --lane: 22px; display: grid; grid-template-columns: fit-content(22%) 1fr; gap: 12px; padding-right: 14px }

.names { min-width: 0; margin: 0; padding: 20px 0 0; list-style: none; font-size: 13px }
.names li { height: var(--lane); margin: 0; overflow: hidden; line-height: var(--lane); text-overflow: ellipsis; white-space: nowrap }

.track {
  container-type: inline-size;
  position: relative;
  padding: 20px 0 24px;
  border-radius: 4px;
  font-size: 11px;
  font-variant-numeric: tabular-nums;
  cursor: ew-resize;
  touch-action: pan-y;
  user-select: none;
}

.lane { position: relative; height: var(--lane); line-height: var(--lane) }
.lane::before { content: ""; position: absolute; inset: 50% 0 auto; border-top: 1px solid var(--border) }

.bar { background: var(--tone) }
.bar.tight {
  background: repeating-linear-gradient(135deg, var(--tone) 0 2px, color-mix(in oklab, var(--tone) 22%, var(--paper)) 2px 5px);
}

/* A pane can be at its minimum and its maximum at once, so these rails leave room for hatching. */
.bar.full { border-block: 3px solid var(--foreground) }
.bar.full:not(.tight) { background: color-mix(in oklab, var(--tone) 45%, var(--paper)) }
.bar.over { background: radial-gradient(circle, white 1.5px, transparent 2px) 0 50% / 7px 7px, var(--too-wide) }
.lane .bar { position: absolute; inset-block: 4px }

.mark, .absent { position: absolute; top: 3px; padding-inline: 4px; background: var(--paper); line-height: 16px }
.mark { z-index: 1; translate: -100%; border-right: 2px solid var(--foreground); font-weight: 700 }
.absent { color: var(--muted-foreground) }

.screen, .cursor { position: absolute; inset-block: 16px 20px }
.screen { left: calc(var(--along) * 1%); border-left: 1px dashed var(--muted-foreground); color: var(--muted-foreground) }
.screen bdi, .tick, .cursor b { position: absolute; translate: -50%; white-space: nowrap }
.screen bdi { bottom: 100%; left: 0; max-width: 22cqw; overflow: hidden; text-overflow: ellipsis }
/* A name is centered on its screen's line, unless it would then run off the ruler's end. */
.screen bdi { translate: min(-50%, (100 - var(--along)) * 1cqw + 14px - 100%) }
.tick { bottom: 2px; color: var(--muted-foreground) }

.covered { opacity: 0 }

.cursor { z-index: 2; margin-left: -1px; border-left: 2px solid var(--saffron); filter: drop-shadow(0 0 1px rgb(0 0 0 / 0.5)) }
.cursor b { top: 100%; padding: 1px 8px; border-radius: 1em; background: var(--saffron); color: #231a00; font-size: 12px }

.key { --tone: #6c7694; display: flex; flex-wrap: wrap; gap: 2px 14px; margin-inline-start: auto }
.key span { display: flex; align-items: center; gap: 6px }
.key .bar { width: 22px; height: 14px }

.folds { display: flex; flex-wrap: wrap; gap: 6px; margin: 0; padding: 0; list-style: none }
.folds li { margin: 0 }
.folds button { height: auto; font-weight: 400; text-align: start; white-space: normal; overflow-wrap: anywhere }
.folds b { flex: none }

@container (width < 420px) {
  .tick:nth-of-type(even) { opacity: 0 }
}
