// What the page knows. Views read it from here, and change it only through these functions.
import storage
import extra/undo
import widgets/toasts
import ./rules/desk { Desk, from_saved, written }
import ./rules/examples
import ./rules/geometry { Extent }
import ./rules/tree { Id, Node }
import ./rules/workspace { Workspace }

live store = storage.slot(
  "desk",
  examples.first_desk(),
  from_text: from_saved,
  to_text: written,
  on.outside_change: forget_steps(),
)

var history = undo.History<Desk>.new(max_steps: 200)
var selected_id: Id = 1

// A workspace that's on show in place of the saved one, as it is while a divider is held.
var trial: Workspace? = none

// The size of window that's being tried.
pub var window = Extent { width: 1366, height: 768 }

// How many times the workspace has been changed in this tab, by an edit or by moving a divider.
pub var edit_count = 0

pub live layouts = @store.value.layouts
pub live screens = @store.value.screens
pub live text_size = @store.value.text_size
pub live is_unreadable = @store.is_unreadable
pub live is_unsaved = @store.has_failed
pub live can_undo = @history.can_undo()
pub live can_redo = @history.can_redo()

pub live workspace: Workspace = @trial else @store.value.workspace
pub live has_maximums = @workspace.root.panes().any(pane => pane.max_width is not none)

// If the chosen part has gone, the whole workspace stands in for it.
pub live selected: Node = @workspace.root.find(@selected_id) else @workspace.root

pub fn select(id: Id) { @selected_id = id }

pub fn edit_workspace(edited: fn(Workspace) -> Workspace) -> ignorable Bool {
  before = copy @store.value.workspace
  if not replace_workspace(edited(before)) { return false }
  if @store.value.workspace != before { @edit_count += 1 }
  true
}

// Opening a layout, or going back from one, doesn't count as an edit.
pub fn replace_workspace(space: Workspace) -> ignorable Bool {
  change(desk => desk.workspace = space)
}

// Makes a change as one step that can be undone. Returns false if it was turned down.
pub fn change(make_change: fn(edit Desk)) -> ignorable Bool {
  var desk = desk_to_change() else return false
  make_change(edit desk)
  is_different = desk != @store.value
  if is_different { @history.record(@store.value) }
  if is_different or @is_unsaved { save(desk) }
  true
}

pub fn undo() {
  var desk = desk_to_change() else return
  if @history.undo(edit desk) { save(desk) }
}

pub fn redo() {
  var desk = desk_to_change() else return
  if @history.redo(edit desk) { save(desk) }
}

// A tab that's frozen doesn't hear of other tabs' saves, so it looks when someone comes back to it.
task catch_up {
  loop {
    await Window.wait_for(["visibilitychange", "pageshow", "focus"])
    @store.read_again()
  }
}

// Returns none if the desk on show was out of date, since a change that's made to it would erase
// work that this person hasn't seen.
fn desk_to_change() -> Desk? {
  seen = copy @store.value
  @store.read_again()
  if @store.value == seen { return seen }
  toasts.show("Another tab had changed this page, and it has now caught up. Please try again.")
  none
}

// A trial that's under way began from the old desk, so it's dropped.
fn save(take desk: Desk) {
  drop_trial()
  @store.set(desk)
}

// Another tab has changed the desk, and undoing here would erase its work.
fn forget_steps() {
  drop_trial()
  @history.clear()
}

// A divider that's held may not be there at the new size, so its trial is dropped.
pub fn try_window(size: Extent) {
  drop_trial()
  @window = size
}

pub fn begin_trial() { @trial = @store.value.workspace }

// Shows an edit of the saved workspace, unless the trial has been dropped.
pub fn try_edit(edited: fn(Workspace) -> Workspace) {
  if @trial is not none { @trial = edited(@store.value.workspace) }
}

pub fn keep_trial() {
  tried = @trial.take() else return
  edit_workspace(_ => tried)
}

pub fn drop_trial() { @trial = none }
