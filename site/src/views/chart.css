.charts { display: grid; grid-template-columns: repeat(auto-fit, minmax(min(300px, 100%), 1fr)); gap: 12px 24px; margin-top: 8px }

figure { margin: 0 }
figcaption { margin: 0; color: var(--muted-foreground); font-size: 13px }
figcaption b { color: var(--foreground) }

.plot { position: relative; height: 210px; margin: 14px 16px 22px 28px; border: solid var(--border); border-width: 0 0 1px 1px }
svg { display: block; width: 100%; height: 100% }

.count, .width { position: absolute; color: var(--muted-foreground); font-size: 11px }
.count { right: calc(100% + 6px); translate: 0 50% }
.width { top: calc(100% + 4px); translate: -50% }

.readable-range { fill: light-dark(#dff3e4, #17382a) }

path { fill: none; stroke: var(--series); stroke-width: 1.75; stroke-linejoin: round; vector-effect: non-scaling-stroke }
path.screen { stroke: var(--muted-foreground); stroke-width: 1; stroke-dasharray: 3 3 }
path.cursor { stroke: var(--saffron); stroke-width: 2 }

/* The workspace is a broad, faint stroke, so that a saved layout that matches it still shows. */
.now { --series: color-mix(in srgb, var(--foreground) 30%, transparent) }
path.now { stroke-width: 7; stroke-linecap: round }

.series-0 { --series: light-dark(#2744a8, #8ba4ff) }
.series-1 { --series: light-dark(#d1541a, #ff9a66) }
.series-2 { --series: light-dark(#b0308f, #f58ad9) }
.series-3 { --series: light-dark(#08868d, #4fd6de) }
.series-4 { --series: light-dark(#8a7400, #e0cb52) }
.series-5 { --series: light-dark(#2c7a2f, #7fd682) }
.series-6 { --series: light-dark(#8a5cf0, #c3aaff) }
.series-7 { --series: light-dark(#6b3f2a, #cfa58f) }

.legend { display: flex; flex-wrap: wrap; justify-content: center; gap: 4px 18px; margin: 0; padding: 0; font-size: 13px; list-style: none }
.legend li { display: flex; align-items: center; gap: 6px; margin: 0; overflow-wrap: anywhere }
.legend li::before { content: ""; flex: none; width: 20px; height: 2px; border-radius: 4px; background: var(--series) }
.legend .now::before { height: 7px }
