// Saves the workspace under a name, and opens or deletes a saved layout.
import widgets/toasts
import ../rules/desk { Layout, max_layouts }
import ../state
import ./name_dialog { NameDialog, Wording }

pub var is_asking = false

pub fn ask_for_name() { @is_asking = true }

pub action open(layout: Layout) {
  overlap if running

  replaced = copy state.workspace
  if not state.replace_workspace(layout.workspace) { return }
  if await toasts.show_with_button("Opened “{layout.name}”", "Go back") {
    state.replace_workspace(replaced)
  }
}

// Going back would throw away an edit that has been made since, so each edit ends every offer.
task end_offers {
  restart on state.edit_count

  open.stop()
}

pub action delete(layout: Layout) {
  overlap if running

  if not state.change(desk => desk.layouts.retain(other => other.name != layout.name)) { return }

  // Another tab's change clears Undo, so this may be the only way back, and it stays on offer.
  var notice = "Deleted “{layout.name}”"
  while await toasts.show_with_button(notice, "Restore") {
    if state.layouts.has(layout) { return }
    if state.layouts.any(other => other.name == layout.name) {
      notice = "Another layout has taken the name “{layout.name}”. Delete that one first."
    } else if state.layouts.size >= max_layouts {
      notice = "All {max_layouts} places are taken. Delete a layout to restore “{layout.name}”."
    } else if state.change(desk => desk.put_layout(layout)) {
      return
    }
  }
}

const wording = Wording {
  title: "Save this layout",
  label: "Layout's name",
  placeholder: "Proofreading",
  if_known: "This will replace the layout that has that name.",
  if_full: "There's room for {max_layouts} layouts. Delete one, or use its name.",
  add: "Save",
  replace: "Replace",
}

pub view SaveForm() {
  fn save(name: Str) {
    layout = Layout { name, workspace: state.workspace }
    if not state.change(desk => desk.put_layout(layout)) { return }
    if state.is_unsaved {
      toasts.show("“{layout.name}” is here to compare, but a reload would lose it.", kind: :warning)
    } else {
      toasts.show("Saved “{layout.name}” for comparing", kind: :success)
    }

    @is_asking = false
  }

  <NameDialog
    wording={wording}
    names={state.layouts.map(layout => layout.name)}
    most={max_layouts}
    on.accept={save(value)}
    on.close={@is_asking = false}
  />
}
