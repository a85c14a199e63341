// The handle on a divider, and the drag that it starts. All of a drag is kept here, and the rest of
// the page sees only the workspace that it gives, as a trial.
import page
import extra/panes/divider { Divider }
import ../rules/arrangement { Path, PlacedDivider }
import ../rules/dragging { dragged }
import ../rules/geometry { Extent }
import ../rules/handles { distance_to, onward }
import ../rules/line
import ../state
import ./typing

// One divider in one preview.
data Grip { preview: Text, path: Path }

// `from` is the divider as it was grabbed, and `grabbed_at` is where its edge was on the screen.
// `moved` is how far it's been taken from there, or none for a mere click or a canceled drag.
data Hold { from: line.Divider, grabbed_at: F64, moved: Int? = none }

// The divider reports how far it's been moved, and then the pointer may report that it did that.
type Motion = of_divider(Int) | of_pointer

// Escape and a lost touch come as a move to 0, as a pointer that's back where it began does. So a 0
// only counts once the pointer's own report has followed it.
fn Hold.note(edit self, motion: Motion) {
  @moved = match motion {
    :of_divider(0) => none
    :of_divider(distance) => distance
    :of_pointer => @moved else 0
  }
}

// One divider moves at a time. These are which one, and how it's held.
var held: Grip? = none
var hold: Hold? = none

// `preview` is the id of the preview that it's in, which has to be inside an element that's marked
// `data-stays-still`. The page scrolls to keep that in place if the press enters a typed number.
pub view Handle(preview: Str, window: Extent, placed: PlacedDivider) {
  live grip = Grip { preview, path: placed.path }
  live before = state.workspace.root.at(placed.path)?.title() else ""

  // Where the preview begins on the screen along the divider's way, and its scale.
  fn measure() -> (F64, F64)? {
    drawn = try page.rect("#{preview}")
    start = if placed.divider.axis == :across { drawn.x } else { drawn.y }
    (start, drawn.width / F64(window.width))
  }

  fn grab() {
    (start, scale) = measure() else return
    grabbed_at = start + scale * F64(placed.divider.area.start(placed.divider.axis))
    (@held, @hold) = (@grip, Hold { from: placed.divider, grabbed_at })

    // Any other divider that was held is let go where it is.
    state.keep_trial()
    state.begin_trial()
  }

  // Entering a number drops the trial, and may move this divider from where it was grabbed.
  fn grab_afresh() {
    if edit @hold is some(it) { it.from = placed.divider }
    state.begin_trial()
  }

  fn note(motion: Motion) {
    if edit @hold is some(it) and @held == @grip { it.note(motion) }
  }

  // The preview is measured each time, since it may have moved under the pointer. The drag is
  // always worked out from where it began, so going back restores any panes that it pushed.
  fn follow() {
    if @held != @grip { return }
    Hold { from, grabbed_at, moved } = @hold else return
    (start, scale) = measure() else return
    edge = grabbed_at + F64(onward(from) * (moved else 0))
    distance = distance_to(from, ((edge - start) / scale).round().to_int() else return)
    state.try_edit(space => dragged(space, window, placed.path, distance, state.text_size))
  }

  fn let_go(is_kept: Bool) {
    if @held != @grip { return }
    (@held, @hold) = (none, none)
    if is_kept { state.keep_trial() } else { state.drop_trial() }
  }

  task follow_preview {
    run while @held == @grip

    if await typing.enter(still: "[data-stays-still]:has(#{preview})") { grab_afresh() }
    await page.watch_rect("#{preview}", _ => follow())
  }

  // A divider that's taken away while it's held never hears of its release.
  task let_go_on_leaving {
    on_exit(() => let_go(is_kept: true))
    await sleep(forever)
  }

  // It reports its moves in its `dir`, and the rules take them the way that its row runs.
  <Divider
    class="handle"
    dir={placed.divider.direction.name}
    label="Divider after {@before}"
    size={placed.divider.back}
    least={0}
    most={placed.divider.back + placed.divider.forward}
    is_stacked={placed.divider.axis == :down}
    step={4}
    on.grab={grab()}
    on.move={
      note(:of_divider(value))
      follow()
    }
    on.pointermove={if event.dx != 0.0 or event.dy != 0.0 { note(:of_pointer) }}
    on.release={let_go(is_kept: @hold?.moved is not none)}
  />
}
