@import "stet/look";

@palette { color: #2744a8; gray: warm }

:root {
  --font-size: 14px;
  --font-heading: "Iowan Old Style", Georgia, "Liberation Serif", serif;
  --page: light-dark(#f6f2ea, #14151c);
  --paper: light-dark(#fffefb, #1d1f29);
  --gutter: light-dark(#1d2442, #060810);
  --too-wide: #c2210f;
  --saffron: #ffbf2e;
}

html, body { background: var(--page) }

/* Each pane has a color of its own, after the glazes of Isfahan's tiles. All take white text. */
.tone-0 { --tone: #0b7f86 }
.tone-1 { --tone: #b83a4b }
.tone-2 { --tone: #a3690a }
.tone-3 { --tone: #567d2a }
.tone-4 { --tone: #7556b8 }
.tone-5 { --tone: #2a6fc9 }
.tone-6 { --tone: #b0438f }
.tone-7 { --tone: #bd5420 }
.tone-8 { --tone: #5d6b80 }
.tone-9 { --tone: #7a5c45 }

.app { max-width: 1900px; margin-inline: auto; padding: 0 20px 40px }

.app > .alert { margin-block: 0 14px }

.masthead { display: flex; align-items: center; gap: 4px 14px; padding-block: 12px }
.masthead h1 { margin: 0; font-size: 24px; white-space: nowrap }
.masthead p { margin: 0; color: var(--muted-foreground) }
.masthead .row { --gap: 4px; flex-wrap: nowrap; margin-inline-start: auto }

@media (width < 360px) {
  .masthead { flex-wrap: wrap; column-gap: 8px }
  .masthead h1 { font-size: 20px }
}

/* A count of characters per line, colored by how well it reads. */
.measure { padding-inline: 0.45em; border-radius: 1em; font-weight: 600; font-variant-numeric: tabular-nums }
.measure.readable { background: light-dark(#cdeed6, #17472a); color: light-dark(#12532a, #b5ecc5) }
.measure.cramped { background: light-dark(#fbd5d2, #5a1f1f); color: light-dark(#8f1d18, #ffc9c4) }
.measure.long { background: light-dark(#fde7ad, #54400c); color: light-dark(#6b4700, #ffe29a) }

main, main > * { display: grid; grid-template-columns: minmax(0, 1fr); gap: 14px; align-content: start }

@media (width >= 1000px) {
  main { grid-template: "side trying" auto "side results" 1fr / 304px minmax(0, 1fr) }
  .trying { grid-area: trying }
  .results { grid-area: results }

  main > aside {
    grid-area: side;
    align-self: start;
    position: sticky;
    top: 12px;
    max-height: calc(100dvh - 24px);
    overflow-y: auto;
    scrollbar-width: thin;
  }
}

.panel {
  --background: var(--paper);
  display: grid;
  grid-template-columns: minmax(0, 1fr);
  gap: 12px;
  padding: 14px 18px 16px;
  border: 1px solid var(--border);
  border-radius: 14px;
  background: var(--paper);
}

.panel > header { display: flex; flex-wrap: wrap; align-items: baseline; gap: 2px 12px }
.panel h2 { margin: 0; font-size: 18px }
.panel > header p { margin-block: 0; color: var(--muted-foreground); font-size: 13px }
.panel > header .end { margin-inline-start: auto }
.panel:focus { outline: none }

/* Two fields that share a line. */
.pair { display: grid; grid-template-columns: 1fr 1fr; gap: 10px }
.pair :is(input, select) { width: 100%; min-width: 0 }

.swatch { flex: none; width: 12px; height: 12px; border-radius: 3px; background: var(--tone) }
