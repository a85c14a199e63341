// A workspace as it would be in one window, scaled down to fit the page.
import page
import extra/panes/divider { Divider }
import ../rules/arrangement { PlacedDivider, PlacedPane }
import ../rules/geometry { Area, Direction, Extent }
import ../rules/handles { onward, reach_of }
import ../rules/layout { lay_out }
import ../rules/reading { characters_per_line, comfort, script_of }
import ../rules/report { fit_of, fullness_of }
import ../state
import ./sample { Sample }
import ./typing

pub view Preview(id: HtmlName, title: Str, window: Extent, direction: Direction) {
  live placed = lay_out(state.workspace, window, direction, state.text_size)

  <div
    id={id}
    class="preview"
    role="group"
    aria-label="{title}, {direction.label.lower_ascii()}"
    dir={direction.name}
    style.--window-width={window.width}
    style.--window-height={window.height}
  >
    <div class="window">
      for it in @placed.panes key it.pane.id {
        <Box
          role="presentation"
          area={it.area}
          window={window}
          class="pane tone-{it.pane.id}"
          class.chosen={state.selected.id() == it.pane.id}
          data-clickable=""
          on.click={state.select(it.pane.id)}
        >
          <PaneFace placed={it} direction={direction}/>
        </Box>
      }
      for it in @placed.dividers key it.path {
        reach = reach_of(it.divider, @placed.panes)
        <Box
          area={it.divider.area}
          window={window}
          class="gutter"
          style.--reach-before={reach.before}
          style.--reach-after={reach.after}
        >
          <Handle preview={id} window={window} placed={it}/>
        </Box>
      }
    </div>
  </div>
}

// It's positioned from the left in both directions, since the rules have put each row in order.
view Box(area: Area, window: Extent, children: view(), ...div) {
  <div
    style.left="{percent(area.x, window.width)}%"
    style.top="{percent(area.y, window.height)}%"
    style.width="{percent(area.width, window.width)}%"
    style.height="{percent(area.height, window.height)}%"
    ...
  >
    children()
  </div>
}

fn percent(part: Int, whole: Int) -> F64 { 100.0 * F64(part) / F64(whole) }

view PaneFace(placed: PlacedPane, direction: Direction) {
  (pane, area) = (placed.pane, placed.area)
  (fit, fullness) = (fit_of(placed), fullness_of(placed, state.text_size))

  <Sample area={area} content={pane.content} direction={direction}/>
  <header><b dir="auto">{pane.name}</b></header>
  <div class="labels">
    if fullness != :under {
      <div class="marks">
        if fit != :roomy { <span class="fit">{fit.label}</span> }
        <span class="limit {fullness.name}">{fullness.label}</span>
      </div>
    }
    <footer dir="ltr" style.--least-scale={max(54.0 / F64(area.width), 44.0 / F64(area.height))}>
      <span class="size">"{area.width} × {area.height}"</span>
      if fit != :roomy and fullness == :under { <span class="fit">{fit.label}</span> }
      if script_of(pane.content) is some(script) {
        characters = characters_per_line(area.width, script, state.text_size)
        <span
          class="measure {comfort(characters).name}"
          title="{characters} characters per line: {comfort(characters).label}"
        >
          "{characters} ch"
        </span>
      }
    </footer>
  </div>
}

// The divider reports its moves in its `dir`, and the rules take them the way that its row runs.
view Handle(preview: Str, window: Extent, placed: PlacedDivider) {
  live grip = state.Grip { preview, path: placed.path, window }
  live before = state.workspace.root.at(placed.path)?.title() else ""

  // Where the divider's edge was on the screen when it was grabbed, and how far it's been taken.
  var grabbed_at: F64? = none
  var moved = 0

  // It's false for a mere click, and after Escape or a lost touch. Those two come as a move to 0,
  // as a pointer that's back where it began does, but with no `pointermove` to follow.
  var is_pulled = false

  // Where the preview begins on the screen along the divider's way, and its scale.
  fn measure() -> (F64, F64)? {
    drawn = try page.rect("#{preview}")
    start = if placed.divider.axis == :across { drawn.x } else { drawn.y }
    (start, drawn.width / F64(window.width))
  }

  fn grab() {
    (start, scale) = measure() else return
    @grabbed_at = start + scale * F64(placed.divider.area.start(placed.divider.axis))
    @moved = 0
    @is_pulled = false
    state.grab(@grip, placed.divider)
  }

  // The preview is measured each time, since it may have moved under the pointer.
  fn follow() {
    (start, scale) = measure() else return
    edge = (@grabbed_at else return) + F64(onward(placed.divider) * @moved)
    state.pull(@grip, ((edge - start) / scale).round().to_int() else return)
  }

  fn release() {
    if not @is_pulled { state.put_back(@grip) }
    @grabbed_at = none
    state.release(@grip)
  }

  task follow_preview {
    run while @grabbed_at is not none

    // Entering a number drops any drag, and may move this divider, so it's grabbed afresh.
    if await typing.enter(still: "figure:has(#{preview})") { state.grab(@grip, placed.divider) }

    await page.watch_rect("#{preview}", _ => follow())
  }

  // A divider that's taken away while it's held never hears of its release.
  task release_on_leaving {
    on_exit(() => state.release(@grip))
    await sleep(forever)
  }

  <Divider
    class="handle"
    dir={placed.divider.direction.name}
    label="Divider after {@before}"
    size={placed.divider.back}
    least={0}
    most={placed.divider.back + placed.divider.forward}
    is_stacked={placed.divider.axis == :down}
    step={4}
    on.grab={grab()}
    on.move={
      @moved = value
      @is_pulled = value != 0
      follow()
    }
    on.pointermove={if event.dx != 0.0 or event.dy != 0.0 { @is_pulled = true }}
    on.release={release()}
  />
}
