/* A divider is only a pixel or two thick in a preview, so its handle reaches over its edges. */
.handle {
  --longest-reach: 5px;
  --before: min(var(--longest-reach), var(--reach-before) * var(--scale) * 1px);
  --after: min(var(--longest-reach), var(--reach-after) * var(--scale) * 1px);
  /* A browser gives a press a pixel's leeway, so it stops short of the dividers at its ends. */
  --trim: min(1px, 25%);
  position: absolute;
  z-index: 1;
  outline: none;
}

/* A press gives it the focus, which would scroll all of it into view. What covers the window stays. */
.handle:is(.dragging, :active) { scroll-margin: 100vmax }

.handle[aria-orientation="vertical"] { inset: var(--trim) calc(-1 * var(--after)) var(--trim) calc(-1 * var(--before)); cursor: col-resize }
.handle[aria-orientation="horizontal"] { inset: calc(-1 * var(--before)) var(--trim) calc(-1 * var(--after)); cursor: row-resize }

/* Its marks are centered on the divider, and may be wider than the handle. */
.handle::before, .handle::after { content: ""; position: absolute; margin: auto; pointer-events: none }
.handle[aria-orientation="vertical"]::before,
.handle[aria-orientation="vertical"]::after { inset: 0 calc(var(--after) - 5px) 0 calc(var(--before) - 5px) }
.handle[aria-orientation="horizontal"]::before,
.handle[aria-orientation="horizontal"]::after { inset: calc(var(--before) - 5px) 0 calc(var(--after) - 5px) }

.handle::before { background: var(--saffron); opacity: 0; transition: opacity 120ms }
.handle::after { border: 1px solid var(--gutter); border-radius: 4px; background: white }

.handle[aria-orientation="vertical"]::before { width: 4px }
.handle[aria-orientation="horizontal"]::before { height: 4px }
.handle[aria-orientation="vertical"]::after { width: 6px; height: min(22px, 30%) }
.handle[aria-orientation="horizontal"]::after { width: min(22px, 30%); height: 6px }

.handle:is(:hover, :focus-visible, .dragging)::before { opacity: 1 }
.handle:is(:hover, :focus-visible, .dragging)::after { background: var(--saffron) }

@media (pointer: coarse) {
  .handle { --longest-reach: 10px }
}
