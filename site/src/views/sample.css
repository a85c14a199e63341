.sample {
  position: absolute;
  inset: 18px auto auto 0;
  padding-top: 12px;
  scale: var(--scale);
  transform-origin: top left;
  line-height: 1.75em;
  text-rendering: geometricPrecision;
}

.prose p { margin: 0 0 0.8em; text-wrap: wrap }

.line { padding-block: 0.35em; border-bottom: 1px solid color-mix(in oklab, var(--tone) 25%, transparent) }
.term { display: flex; justify-content: space-between; gap: 1em }
