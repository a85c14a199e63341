// Asks what to call something that joins a list of limited length, such as a layout or a screen.
import widgets/dialog { Dialog }
import ../rules/tree { max_name_length }
import ./text_field { TextField }
import ./undo_keys

// `add` and `replace` are the button's words, for a new name and for one that's in use.
pub data Wording {
  title: Text,
  label: Text,
  placeholder: Text,
  if_known: Text,
  if_full: Text,
  add: Text,
  replace: Text,
}

// A name that's among `names` replaces what has it, so it's taken even when there are `most`. The
// children are any other fields.
pub view NameDialog(
  wording: Wording,
  names: [Text],
  most: Size,
  on.accept: Text,
  on.close,
  children: view() = view() {},
) {
  var typed_name: Text? = none
  live name: Text = (@typed_name else "").trim()
  live is_known = names.has(@name)
  live is_full = names.size >= most and not @is_known

  <Dialog aria-labelledby="dialog-title" on.keydown={undo_keys.press(event)} on.close={on.close()}>
    <h2 id="dialog-title">{wording.title}</h2>
    <form on.submit={on.accept(@name)}>
      <label>
        {wording.label}
        <TextField
          entered=""
          draft={edit @typed_name}
          autofocus
          dir="auto"
          maxlength={max_name_length}
          placeholder={wording.placeholder}
        />
      </label>
      if @is_known { <p class="alert">{wording.if_known}</p> }
      if @is_full { <p class="alert">{wording.if_full}</p> }
      children()
      <footer>
        <button type="button" on.click={on.close()}>"Cancel"</button>
        <button class="primary" disabled={@name.is_empty() or @is_full}>
          if @is_known { {wording.replace} } else { {wording.add} }
        </button>
      </footer>
    </form>
  </Dialog>
}
