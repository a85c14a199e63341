// Every field that's typed in is one of these, so that Ctrl+Z and a press can tell what hasn't been
// entered.
import browser
import ./undo_keys

// The field that has the focus, if it has a draft.
pub fn typed_field() -> HTMLElement? {
  (try document.query_selector("input.unentered:focus")).as<HTMLElement>()
}

// It shows `entered` until something else is typed, which is then its `draft`. Its owner enters a
// draft by taking it.
pub view TextField(entered: Str, edit draft: Text?, ...input) {
  var undone: Text? = none

  fn press(event: KeyEvent) {
    if @draft is none and not undo_keys.is_dialog_open() { return }
    step = undo_keys.take_step(event) else return
    event.stop_propagation()
    match step {
      :undo => if @draft is not none { @undone = @draft.take() }
      :redo => if @undone is not none { @draft = @undone.take() }
    }
  }

  <input
    class.unentered={@draft is not none}
    value={@draft else entered}
    on.input={
      @draft = if value == entered { none } else { value }
      @undone = none
    }
    on.keydown={press(event)}
    ...
  />
}

// A field whose draft is entered by Enter, or by leaving it.
pub view EntryField(entered: Str, edit draft: Text?, on.enter: Text, ...input) {
  fn enter() { on.enter(@draft.take() else return) }

  // `change` isn't enough, since a browser may report none after the page has set the field's text.
  <TextField
    entered={entered}
    draft={edit @draft}
    on.change={enter()}
    on.blur={enter()}
    on.keydown={if event.key == "Enter" { enter() }}
    ...
  />
}
