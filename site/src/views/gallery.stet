// A pair of previews for each of someone's screens.
import icons { Icon }
import widgets/dialog { Dialog }
import ../rules/geometry { Direction }
import ../rules/quantities { Quantity }
import ../rules/report { report }
import ../rules/screens { Screen, max_screens }
import ../rules/tree { max_name_length }
import ../state
import ./number_field { FormNumber }
import ./preview { Preview }
import ./text_field { TextField }
import ./undo_keys

pub view Gallery() {
  var is_adding = false

  <section class="panel" aria-labelledby="gallery-title" tabindex="-1">
    <header>
      <h2 id="gallery-title">"On every screen"</h2>
      <p>"Left to right above, and right to left below. These dividers drag too."</p>
      <button class="small end" on.click={@is_adding = true}>
        <Icon name={icons.plus}/>"Add a screen"
      </button>
    </header>
    <div class="screens">
      for i, screen in state.screens key i { <ScreenPair position={i} screen={screen}/> }
    </div>
    if @is_adding { <ScreenForm on.close={@is_adding = false}/> }
  </section>
}

view ScreenPair(position: Size, screen: Screen) {
  <figure style.--shape={F64(screen.width) / F64(screen.height)} data-stays-still="">
    <figcaption>
      <b dir="auto">{screen.name}</b>
      <span class="muted">"{screen.width} × {screen.height}"</span>
      // The next screen takes over this place, but mustn't inherit a button that's pressed.
      <button
        key={screen.name}
        class="ghost icon small"
        aria-label="Remove {screen.name}"
        disabled={state.screens.size == 1}
        on.click={state.change(desk => desk.remove_screen(screen.name))}
      >
        <Icon name={icons.x}/>
      </button>
    </figcaption>
    for direction in Direction.all key direction {
      <Preview
        id="screen-{position}-{direction.name}"
        title={screen.name}
        window={screen.size()}
        direction={direction}
      />
    }
    <p class="report" class.longer={state.has_maximums}>
      {report(state.workspace, screen.size(), state.text_size)}
    </p>
  </figure>
}

view ScreenForm(on.close) {
  var typed_name: Text? = none
  var width = "{state.window.width}"
  var height = "{state.window.height}"
  live name: Text = (@typed_name else "").trim()
  live is_known = state.screens.any(screen => screen.name == @name)
  live is_full = state.screens.size >= max_screens and not @is_known

  fn add() {
    screen = Screen {
      name: @name,
      width: Quantity.width.read(@width) else return,
      height: Quantity.height.read(@height) else return,
    }

    if state.change(desk => desk.put_screen(screen)) { on.close() }
  }

  <Dialog
    aria-labelledby="screen-form-title"
    on.keydown={undo_keys.press(event)}
    on.close={on.close()}
  >
    <h2 id="screen-form-title">"Add a screen"</h2>
    <form on.submit={add()}>
      <label>
        "Screen's name"
        <TextField
          entered=""
          draft={edit @typed_name}
          autofocus
          dir="auto"
          maxlength={max_name_length}
          placeholder="Tablet"
        />
      </label>
      if @is_known {
        <p class="alert">"You have a screen with this name, and it will get the new size."</p>
      }
      if @is_full {
        <p class="alert">"There's room for {max_screens} screens. Remove one first."</p>
      }
      <div class="pair">
        <FormNumber label="Width" quantity={:width} typed={edit @width}/>
        <FormNumber label="Height" quantity={:height} typed={edit @height}/>
      </div>
      <footer>
        <button type="button" on.click={on.close()}>"Cancel"</button>
        <button class="primary" disabled={@name.is_empty() or @is_full}>
          if @is_known { "Resize" } else { "Add" }
        </button>
      </footer>
    </form>
  </Dialog>
}
