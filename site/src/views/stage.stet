// The large previews, of the window size that's being tried.
import ../rules/geometry { Direction }
import ../state
import ./preview { Preview }

pub view Stage() {
  <section class="stage" aria-label="Preview">
    <div class="mirror">
      for direction in Direction.all key direction {
        <figure class="side-{direction.name}">
          <figcaption>{direction.label}</figcaption>
          <Preview
            id="stage-{direction.name}"
            title="Preview"
            window={state.window}
            direction={direction}
          />
        </figure>
      }
    </div>
  </section>
}
