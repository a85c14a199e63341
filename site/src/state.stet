// What the page knows. Views read it from here, and change it only through these functions.
import storage
import extra/undo
import widgets/toasts
import ./rules/arrangement { Path }
import ./rules/desk { Desk, from_saved, written }
import ./rules/dragging { dragged }
import ./rules/examples
import ./rules/geometry { Extent }
import ./rules/handles { distance_to }
import ./rules/line { Divider }
import ./rules/tree { Id, Node }
import ./rules/workspace { Workspace }

// One divider in one preview.
pub data Grip { preview: Text, path: Path, window: Extent }

// `from` is the divider as it was grabbed, and `distance` is in the window's pixels.
data Drag { grip: Grip, from: Divider, distance: Int = 0 }

live store = storage.slot(
  "desk",
  examples.first_desk(),
  from_text: from_saved,
  to_text: written,
  on.outside_change: forget_steps(),
)

var history = undo.History<Desk>.new(max_steps: 200)
var drag: Drag? = none
var selected_id: Id = 1

// The size of window that's being tried.
pub var window = Extent { width: 1366, height: 768 }

// How many times the workspace has been changed in this tab, by an edit or by moving a divider.
pub var edit_count = 0

pub live layouts = @store.value.layouts
pub live screens = @store.value.screens
pub live text_size = @store.value.text_size
pub live is_unreadable = @store.is_unreadable
pub live is_unsaved = @store.has_failed
pub live can_undo = @history.can_undo()
pub live can_redo = @history.can_redo()

// A drag is always measured from where it began, so going back restores any panes that it pushed.
pub live workspace: Workspace = match @drag {
  some(held) =>
    dragged(@store.value.workspace, held.grip.window, held.grip.path, held.distance, @text_size)
  none => @store.value.workspace
}

pub live has_maximums = @workspace.root.panes().any(pane => pane.max_width is not none)

// If the chosen part has gone, the whole workspace stands in for it.
pub live selected: Node = @workspace.root.find(@selected_id) else @workspace.root

pub fn select(id: Id) { @selected_id = id }

pub fn edit_workspace(edited: fn(Workspace) -> Workspace) -> ignorable Bool {
  before = copy @store.value.workspace
  if not replace_workspace(edited(before)) { return false }
  if @store.value.workspace != before { @edit_count += 1 }
  true
}

// Opening a layout, or going back from one, doesn't count as an edit.
pub fn replace_workspace(space: Workspace) -> ignorable Bool {
  change(desk => desk.workspace = space)
}

// Makes a change as one step that can be undone. Returns false if it was turned down.
pub fn change(make_change: fn(edit Desk)) -> ignorable Bool {
  var desk = desk_to_change() else return false
  make_change(edit desk)
  is_different = desk != @store.value
  if is_different { @history.record(@store.value) }
  if is_different or @is_unsaved { save(desk) }
  true
}

pub fn go_back() {
  var desk = desk_to_change() else return
  if @history.undo(edit desk) { save(desk) }
}

pub fn go_forward() {
  var desk = desk_to_change() else return
  if @history.redo(edit desk) { save(desk) }
}

// A tab that's frozen doesn't hear of other tabs' saves, so it looks when someone comes back to it.
task catch_up {
  loop {
    await Window.wait_for(["visibilitychange", "pageshow", "focus"])
    @store.read_again()
  }
}

// Returns none if the desk on show was out of date, since a change that's made to it would erase
// work that this person hasn't seen.
fn desk_to_change() -> Desk? {
  seen = copy @store.value
  @store.read_again()
  if @store.value == seen { return seen }
  toasts.show("Another tab had changed this page, and it has now caught up. Please try again.")
  none
}

// A drag that's under way was measured against the old desk, so it's dropped.
fn save(take desk: Desk) {
  @drag = none
  @store.set(desk)
}

// Another tab has changed the desk, and undoing here would erase its work.
fn forget_steps() {
  @drag = none
  @history.clear()
}

// A divider that's held may not be there at the new size, so its drag is dropped.
pub fn try_window(size: Extent) {
  @drag = none
  @window = size
}

// One divider moves at a time, so any that's held is let go where it is.
pub fn grab(grip: Grip, from: Divider) {
  if @drag is some(held) { release(held.grip) }
  @drag = Drag { grip, from }
}

// `place` is where the divider's left or top edge should be, in the window's pixels.
pub fn pull(grip: Grip, place: Int) {
  if edit @drag is some(held) and held.grip == grip {
    held.distance = distance_to(held.from, place)
  }
}

pub fn put_back(grip: Grip) {
  if @drag?.grip == grip { @drag = none }
}

pub fn release(grip: Grip) {
  if @drag?.grip != grip { return }
  dropped = @workspace
  @drag = none
  edit_workspace(_ => dropped)
}
