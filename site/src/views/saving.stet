// Saves the workspace under a name, and opens or deletes a saved layout.
import widgets/dialog { Dialog }
import widgets/toasts
import ../rules/desk { Layout, max_layouts }
import ../rules/tree { max_name_length }
import ../state
import ./text_field { TextField }
import ./undo_keys

pub var is_asking = false

pub fn ask_for_name() { @is_asking = true }

pub action open(layout: Layout) {
  overlap if running

  replaced = copy state.workspace
  if not state.replace_workspace(layout.workspace) { return }
  if await toasts.show_with_button("Opened “{layout.name}”", "Go back") {
    state.replace_workspace(replaced)
  }
}

// Going back would throw away an edit that has been made since, so each edit ends every offer.
task end_offers {
  restart on state.edit_count

  open.stop()
}

pub action delete(layout: Layout) {
  overlap if running

  if not state.change(desk => desk.layouts.retain(other => other.name != layout.name)) { return }

  // Another tab's change clears Undo, so this may be the only way back, and it stays on offer.
  var notice = "Deleted “{layout.name}”"
  while await toasts.show_with_button(notice, "Restore") {
    if state.layouts.has(layout) { return }
    if state.layouts.any(other => other.name == layout.name) {
      notice = "Another layout has taken the name “{layout.name}”. Delete that one first."
    } else if state.layouts.size >= max_layouts {
      notice = "All {max_layouts} places are taken. Delete a layout to restore “{layout.name}”."
    } else if state.change(desk => desk.put_layout(layout)) {
      return
    }
  }
}

pub view SaveForm() {
  var typed_name: Text? = none
  live name: Text = (@typed_name else "").trim()
  live is_known = state.layouts.any(layout => layout.name == @name)
  live is_full = state.layouts.size >= max_layouts and not @is_known

  fn save() {
    layout = Layout { name: @name, workspace: state.workspace }
    if not state.change(desk => desk.put_layout(layout)) { return }
    if state.is_unsaved {
      toasts.show("“{layout.name}” is here to compare, but a reload would lose it.", kind: :warning)
    } else {
      toasts.show("Saved “{layout.name}” for comparing", kind: :success)
    }

    @is_asking = false
  }

  <Dialog
    aria-labelledby="save-form-title"
    on.keydown={undo_keys.press(event)}
    on.close={@is_asking = false}
  >
    <h2 id="save-form-title">"Save this layout"</h2>
    <form on.submit={save()}>
      <label>
        "Layout's name"
        <TextField
          entered=""
          draft={edit @typed_name}
          autofocus
          dir="auto"
          maxlength={max_name_length}
          placeholder="Proofreading"
        />
      </label>
      if @is_known {
        <p class="alert">"This will replace the layout that has that name."</p>
      }
      if @is_full {
        <p class="alert">"There's room for {max_layouts} layouts. Delete one, or use its name."</p>
      }
      <footer>
        <button type="button" on.click={@is_asking = false}>"Cancel"</button>
        <button class="primary" disabled={@name.is_empty() or @is_full}>
          if @is_known { "Replace" } else { "Save" }
        </button>
      </footer>
    </form>
  </Dialog>
}
