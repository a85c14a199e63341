// A pair of previews for each of someone's screens.
import icons { Icon }
import ../rules/geometry { Direction }
import ../rules/quantities { Quantity }
import ../rules/report { report }
import ../rules/screens { Screen, max_screens }
import ../state
import ./name_dialog { NameDialog, Wording }
import ./number_field { FormNumber }
import ./preview { Preview }

pub view Gallery() {
  var is_adding = false

  <section class="panel" aria-labelledby="gallery-title" tabindex="-1">
    <header>
      <h2 id="gallery-title">"On every screen"</h2>
      <p>"Left to right above, and right to left below. These dividers drag too."</p>
      <button class="small end" on.click={@is_adding = true}>
        <Icon name={icons.plus}/>"Add a screen"
      </button>
    </header>
    <div class="screens">
      for i, screen in state.screens key i { <ScreenPair position={i} screen={screen}/> }
    </div>
    if @is_adding { <ScreenForm on.close={@is_adding = false}/> }
  </section>
}

view ScreenPair(position: Size, screen: Screen) {
  <figure style.--shape={F64(screen.width) / F64(screen.height)} data-stays-still="">
    <figcaption>
      <b dir="auto">{screen.name}</b>
      <span class="muted">"{screen.width} × {screen.height}"</span>
      // The next screen takes over this place, but mustn't inherit a button that's pressed.
      <button
        key={screen.name}
        class="ghost icon small"
        aria-label="Remove {screen.name}"
        disabled={state.screens.size == 1}
        on.click={state.change(desk => desk.remove_screen(screen.name))}
      >
        <Icon name={icons.x}/>
      </button>
    </figcaption>
    for direction in Direction.all key direction {
      <Preview
        id="screen-{position}-{direction.name}"
        title={screen.name}
        window={screen.size()}
        direction={direction}
      />
    }
    <p class="report" class.longer={state.has_maximums}>
      {report(state.workspace, screen.size(), state.text_size)}
    </p>
  </figure>
}

const wording = Wording {
  title: "Add a screen",
  label: "Screen's name",
  placeholder: "Tablet",
  if_known: "You have a screen with this name, and it will get the new size.",
  if_full: "There's room for {max_screens} screens. Remove one first.",
  add: "Add",
  replace: "Resize",
}

view ScreenForm(on.close) {
  var width = "{state.window.width}"
  var height = "{state.window.height}"

  fn add(name: Str) {
    screen = Screen {
      name,
      width: Quantity.width.read(@width) else return,
      height: Quantity.height.read(@height) else return,
    }

    if state.change(desk => desk.put_screen(screen)) { on.close() }
  }

  <NameDialog
    wording={wording}
    names={state.screens.map(screen => screen.name)}
    most={max_screens}
    on.accept={add(value)}
    on.close={on.close()}
  >
    <div class="pair">
      <FormNumber label="Width" quantity={:width} typed={edit @width}/>
      <FormNumber label="Height" quantity={:height} typed={edit @height}/>
    </div>
  </NameDialog>
}
