header label { display: flex; align-items: center; gap: 8px; font-size: 13px; white-space: nowrap }
header :global(input) { width: 4.6em }
header .measure { white-space: nowrap }

.layout { display: flex; align-items: center; gap: 10px }
.layout b { font-weight: 600; overflow-wrap: anywhere; white-space: normal }
.layout svg { flex: none; width: 48px; height: 30px }
rect { fill: var(--tone); stroke: var(--paper); stroke-width: 50 }

.readings { display: inline-grid; gap: 2px; white-space: nowrap }
.readings > span { display: flex; align-items: baseline }
.readings small { width: 4.1em }
.readings :is(small, i) { color: var(--muted-foreground); font-size: 12px }

.buttons { display: flex; justify-content: end; gap: 4px }

.panel :global(th) { white-space: normal }

/* A card has room for both languages on one line, unless the phone is narrow. */
@media (420px <= width < 600px) {
  .readings { grid-auto-flow: column; gap: 10px }
}
