// A workspace as it would be in one window, scaled down to fit the page.
import ../rules/arrangement { PlacedPane }
import ../rules/geometry { Area, Direction, Extent }
import ../rules/layout { lay_out }
import ../state

pub view Preview(id: HtmlName, title: Str, window: Extent, direction: Direction) {
  live placed = lay_out(state.workspace, window, direction)

  <div
    id={id}
    class="preview"
    role="group"
    aria-label="{title}, {direction.label.lower_ascii()}"
    dir={direction.name}
    style.--window-width={window.width}
    style.--window-height={window.height}
  >
    <div class="window">
      for it in @placed.panes key it.pane.id {
        <Box area={it.area} class="pane tone-{it.pane.id}"><PaneFace placed={it}/></Box>
      }
      for it in @placed.dividers key it.path {
        <Box area={it.divider.area} class="gutter"></Box>
      }
    </div>
  </div>
}

// It's positioned from the left in both directions, since the rules have done the mirroring.
view Box(area: Area, children: view(), ...div) {
  <div
    style.--x={area.x}
    style.--y={area.y}
    style.--width={area.width}
    style.--height={area.height}
    ...
  >
    children()
  </div>
}

view PaneFace(placed: PlacedPane) {
  <header><b dir="auto">{placed.pane.name}</b></header>
  <footer dir="ltr"><span class="size">"{placed.area.width} × {placed.area.height}"</span></footer>
}
