/* A registered property is worked out to a length, which atan2 needs in some browsers. */
@property --drawn-width { syntax: "<length>"; inherits: true; initial-value: 0px }

.preview {
  /* Or the browser would scroll the page to keep a pane still while a drag moves it. */
  overflow-anchor: none;
  container-type: inline-size;
  aspect-ratio: var(--window-width) / var(--window-height);
  width: min(
    100%,
    var(--window-width) * 1px,
    var(--tallest) * var(--window-width) / var(--window-height)
  );
}

.window {
  --drawn-width: 100cqw;
  /* This divides one length by another, which calc can't do everywhere yet. */
  --scale: tan(atan2(var(--drawn-width), calc(var(--window-width) * 1px)));
  position: relative;
  height: 100%;
  background: var(--gutter);
  box-shadow: 0 0 0 1px var(--gutter), 0 8px 24px -10px rgb(0 0 0 / 0.45);
  user-select: none;
}

.pane, .gutter { position: absolute }

.pane {
  contain: strict;
  overflow: hidden;
  background: color-mix(in oklab, var(--tone) 7%, var(--paper));
  color: var(--foreground);
  font-size: 11px;
  line-height: 1.5;
}

.pane.chosen::after { content: ""; position: absolute; inset: 0; border: 2px solid var(--tone) }

header {
  position: relative;
  padding: 1px min(6px, 6%);
  overflow: hidden;
  background: var(--tone);
  color: white;
  white-space: nowrap;
  text-overflow: ellipsis;
}

header b { font-weight: 600 }

.labels { position: absolute; inset: auto 0 0; display: flex; flex-direction: column }

/* A pane that has reached its maximum has its marks above the footer, so that they can't push the
   figures out, and they stay if those vanish. */
.marks {
  position: sticky;
  top: 0;
  display: flex;
  flex-wrap: wrap;
  justify-content: center;
  gap: 1px 2px;
  padding-bottom: 1px;
  font-size: 10.5px;
  line-height: 13px;
  text-align: center;
}

.marks span { padding-inline: min(0.45em, 4%); border-radius: 7px }
.marks + footer { padding-block: 1px; line-height: 13px }
.limit { background: var(--foreground); color: var(--paper) }
.limit.over { background: var(--too-wide); color: white }

/* It vanishes if the pane is drawn too small for it. A container query would slow a drag. */
footer {
  opacity: calc((var(--scale) - var(--least-scale)) * 10000);
  position: relative;
  display: flex;
  flex-wrap: wrap;
  justify-content: center;
  gap: 1px 6px;
  padding: 3px 2px;
  background: color-mix(in oklab, var(--tone) 16%, var(--paper));
  font-size: 10.5px;
  font-variant-numeric: tabular-nums;
  white-space: nowrap;
}

.fit { padding-inline: 0.45em; border-radius: 1em; background: var(--tone); color: white }
