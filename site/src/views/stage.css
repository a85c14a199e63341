.stage {
  display: grid;
  grid-template-columns: minmax(0, 1fr);
  gap: 10px;
  padding: 14px 18px;
  border-radius: 14px;
  background: radial-gradient(120% 140% at 50% 0, #27408f, #131f4d 70%);
  container-type: inline-size;
}

.controls, footer, figcaption { color: #e9edfb }

.controls { display: flex; flex-wrap: wrap; align-items: center; gap: 8px 16px; background: none }
.controls .end { margin-inline-start: auto }
.controls .segmented, .controls :global(input) { border-color: rgb(255 255 255 / 0.3); background: rgb(8 14 44 / 0.45) }
.controls .segmented button { color: #ccd5f6 }
.controls .segmented button[aria-pressed="true"] { background: #e9edfb; color: #131f4d }
.screens { max-width: 100%; flex-wrap: wrap }
.screens button { flex: auto; max-width: 100%; height: auto; white-space: normal; overflow-wrap: anywhere }

.dimensions { display: flex; align-items: center; gap: 6px }
.dimensions :global(input) { width: 5.6em; font-variant-numeric: tabular-nums }

/* Its height doesn't depend on the window, so the ruler below it stays under the pointer. */
.mirror {
  --tallest: min(27.4cqw, 48vh);
  display: grid;
  grid-auto-columns: minmax(0, 1fr);
  grid-auto-flow: column;
  gap: 10px 22px;
}

figure {
  display: flex;
  flex-direction: column;
  justify-content: center;
  gap: 6px;
  height: calc(var(--tallest) + 24px);
  margin: 0;
}

figcaption { margin: 0; font-size: 12px; line-height: 18px; opacity: 0.8 }

/* The two windows meet in the middle, as a thing and its reflection do. */
.side-ltr { align-items: end }
.side-rtl { align-items: start }

.mirror.single { --tallest: min(56cqw, 66vh) }
.single figure { align-items: center }

/* A report that grew during a drag would push the previews below it out from under the pointer. */
#report { height: 2lh; overflow-y: auto; overflow-wrap: anywhere; align-content: center }

footer { display: flex; align-items: center; justify-content: space-between; gap: 16px; margin-block: -4px -6px }
footer p { margin: 0 }
.hint { flex: none; opacity: 0.7 }

@container (width < 720px) {
  .mirror { --tallest: 56cqw; grid-auto-flow: row }
  .side-ltr, .side-rtl { align-items: center }
  .controls .end { margin-inline-start: 0 }
  #report.longer { height: 4lh }
  footer { flex-direction: column; gap: 0; margin: 0; text-align: center }
}
