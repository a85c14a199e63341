// The large previews, and the controls for the size of window that they show.
import ../rules/geometry { Direction, Extent }
import ../rules/report { report }
import ../state
import ./number_field { NumberField }
import ./preview { Preview }

pub view Stage() {
  // With one direction chosen, its preview has the whole stage.
  var only: Direction? = none

  <section class="stage" aria-label="Preview">
    <div class="controls dark">
      <ScreenButtons/>
      <WindowFields/>
      <div class="segmented end" role="group" aria-label="Directions">
        <button aria-pressed={@only is none} on.click={@only = none}>"Both"</button>
        for direction in Direction.all key direction {
          <button
            aria-pressed={@only == direction}
            title={direction.label}
            on.click={@only = direction}
          >
            {direction.name.upper_ascii()}
          </button>
        }
      </div>
    </div>
    <div class="mirror" class.single={@only is not none}>
      for direction in Direction.all key direction {
        if @only is some(chosen) and chosen != direction { continue }
        <figure class="side-{direction.name}" data-stays-still="">
          <figcaption>{direction.label}</figcaption>
          <Preview
            id="stage-{direction.name}"
            title="Preview"
            window={state.window}
            direction={direction}
          />
        </figure>
      }
    </div>
    <footer>
      <p id="report" role="status" class.longer={state.has_maximums}>
        {report(state.workspace, state.window, state.text_size)}
      </p>
      <p class="hint">"Drag any divider, and every preview follows."</p>
    </footer>
  </section>
}

view ScreenButtons() {
  <div class="segmented screens" role="group" aria-label="Screens">
    for i, screen in state.screens key i {
      <button
        aria-pressed={screen.size() == state.window}
        on.click={state.try_window(screen.size())}
      >
        <bdi>{screen.name}</bdi>
      </button>
    }
  </div>
}

view WindowFields() {
  <div class="dimensions">
    <NumberField
      quantity={:width}
      aria-label="Window width"
      number={state.window.width}
      on.accept={state.try_window(Extent { ..state.window, width: value })}
    />
    "×"
    <NumberField
      quantity={:height}
      aria-label="Window height"
      number={state.window.height}
      on.accept={state.try_window(Extent { ..state.window, height: value })}
    />
    "px"
  </div>
}
