// A workspace as it would be in one window, scaled down to fit the page.
import ../rules/arrangement { PlacedPane }
import ../rules/geometry { Area, Direction, Extent }
import ../rules/handles { reach_of }
import ../rules/layout { lay_out }
import ../rules/reading { characters_per_line, comfort, script_of }
import ../rules/report { Fit, fit_of, fullness_of }
import ../state
import ./handle { Handle }
import ./sample { Sample }

// Draw it inside an element that's marked `data-stays-still`, as its handles need.
pub view Preview(id: HtmlName, title: Str, window: Extent, direction: Direction) {
  live placed = lay_out(state.workspace, window, direction, state.text_size)

  <div
    id={id}
    class="preview"
    role="group"
    aria-label="{title}, {direction.label.lower_ascii()}"
    dir={direction.name}
    style.--window-width={window.width}
    style.--window-height={window.height}
  >
    <div class="window">
      for it in @placed.panes key it.pane.id {
        <Box
          role="presentation"
          area={it.area}
          window={window}
          class="pane tone-{it.pane.id}"
          class.chosen={state.selected.id() == it.pane.id}
          data-clickable=""
          on.click={state.select(it.pane.id)}
        >
          <PaneFace placed={it} direction={direction}/>
        </Box>
      }
      for it in @placed.dividers key it.path {
        reach = reach_of(it.divider, @placed.panes)
        <Box
          area={it.divider.area}
          window={window}
          class="gutter"
          style.--reach-before={reach.before}
          style.--reach-after={reach.after}
        >
          <Handle preview={id} window={window} placed={it}/>
        </Box>
      }
    </div>
  </div>
}

// It's positioned from the left in both directions, since the rules have put each row in order.
view Box(area: Area, window: Extent, children: view(), ...div) {
  <div
    style.left="{percent(area.x, window.width)}%"
    style.top="{percent(area.y, window.height)}%"
    style.width="{percent(area.width, window.width)}%"
    style.height="{percent(area.height, window.height)}%"
    ...
  >
    children()
  </div>
}

fn percent(part: Int, whole: Int) -> F64 { 100.0 * F64(part) / F64(whole) }

view PaneFace(placed: PlacedPane, direction: Direction) {
  (pane, area) = (placed.pane, placed.area)
  (fit, fullness) = (fit_of(placed), fullness_of(placed, state.text_size))

  // A "min" or "too small" mark goes among the figures in the footer. But "max" and "too wide" have
  // a line of their own, which stays when the footer vanishes, and then it joins them there, so
  // that a pane at both of its limits never shows just one.
  has_line_of_marks = fullness != :under

  <Sample area={area} content={pane.content} direction={direction}/>
  <header><b dir="auto">{pane.name}</b></header>
  <div class="labels">
    if has_line_of_marks {
      <div class="marks">
        <FitMark fit={fit}/>
        <span class="limit {fullness.name}">{fullness.label}</span>
      </div>
    }
    <footer dir="ltr" style.--least-scale={max(54.0 / F64(area.width), 44.0 / F64(area.height))}>
      <span class="size">"{area.width} × {area.height}"</span>
      if not has_line_of_marks { <FitMark fit={fit}/> }
      if script_of(pane.content) is some(script) {
        characters = characters_per_line(area.width, script, state.text_size)
        <span
          class="measure {comfort(characters).name}"
          title="{characters} characters per line: {comfort(characters).label}"
        >
          "{characters} ch"
        </span>
      }
    </footer>
  </div>
}

view FitMark(fit: Fit) {
  if fit != :roomy { <span class="fit">{fit.label}</span> }
}
