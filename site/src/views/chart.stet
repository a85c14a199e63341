// Draws every layout's characters per line against the window's width, for each language.
import ../rules/comparison { Point, curve }
import ../rules/reading { Script, fewest_readable, most_readable }
import ../rules/workspace { Workspace }
import ../state
import ./width_axis { percent }

// The top of the chart, in characters. Longer lines run off it.
const ceiling = 150

live height = state.window.height

pub view Charts() {
  <div class="charts">
    for script in Script.all key script { <Chart script={script}/> }
  </div>
  <ul class="legend">
    <li class="now">"As it is now"</li>
    for i, layout in state.layouts key i { <li class="series-{i}"><bdi>{layout.name}</bdi></li> }
  </ul>
}

view Chart(script: Script) {
  <figure id="chart-{script.name}">
    <figcaption>
      <b>{script.label}</b> ", by the width of a window {@height.with_commas()} px high"
    </figcaption>
    <div class="plot">
      <svg
        viewBox="0 0 100 {ceiling}"
        preserveAspectRatio="none"
        role="img"
        aria-label="{script.label} characters per line, by window width"
      >
        <rect
          class="readable-range"
          x="0"
          y={ceiling - most_readable}
          width="100"
          height={most_readable - fewest_readable}
        />
        for i, screen in state.screens key i {
          <path class="screen" d="M{percent(screen.width)} 0V{ceiling}"/>
        }
        <path class="cursor" d="M{percent(state.window.width)} 0V{ceiling}"/>
        for i, layout in state.layouts key i {
          <Curve space={layout.workspace} script={script} class="series-{i}"/>
        }
        <Curve space={state.workspace} script={script} class="now"/>
      </svg>
      for count in [0, fewest_readable, most_readable, ceiling] {
        <span class="count" style.bottom="{100.0 * F64(count) / F64(ceiling)}%">"{count}"</span>
      }
      for width in [320, 640, 1280, 2560, 5120] {
        <span class="width" style.left="{percent(width)}%">{width.with_commas()}</span>
      }
    </div>
  </figure>
}

view Curve(space: Workspace, script: Script, ...path) {
  live outline = curve(space, @height, script, state.text_size)
    .map(piece => "M{piece.map(position).join("L")}")
    .join("")

  <path d={@outline} .../>
}

fn position(point: Point) -> Text {
  "{percent(point.width).to_fixed(2)} {ceiling - point.characters}"
}
