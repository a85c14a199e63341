.screens { --tallest: 300px; display: flex; flex-wrap: wrap; gap: 20px }

/* Each screen's room goes by its shape, so those in a row come out equally high. */
figure {
  display: flex;
  flex: var(--shape) 1 calc(var(--shape) * 170px);
  flex-direction: column;
  gap: 10px;
  min-width: min(160px, 100%);
  max-width: max(160px, var(--shape) * var(--tallest));
  margin: 0;
}

figcaption { display: grid; grid-template-columns: minmax(0, 1fr) auto; margin: 0; color: inherit; line-height: 1.3; white-space: nowrap }
figcaption b { overflow: hidden; text-align: left; text-overflow: ellipsis }
figcaption span { font-size: 12px }
figcaption button { grid-area: 1 / 2 / 3; align-self: center }

/* Its height is fixed for the same reason as the stage's report. */
.report { height: 3lh; overflow-y: auto; overflow-wrap: anywhere; margin: 0; color: var(--muted-foreground); font-size: 13px }
.report.longer { height: 5lh }
