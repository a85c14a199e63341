import icons { Icon }
import widgets/toasts
import widgets/tooltips
import ./state
import ./views/compare { Compare }
import ./views/gallery { Gallery }
import ./views/presses  // It listens to the whole window by itself.
import ./views/ruler { Ruler }
import ./views/saving { SaveForm }
import ./views/sidebar { Sidebar }
import ./views/stage { Stage }
import ./views/undo_keys

view Page() {
  <div class="app" on.keydown={undo_keys.press(event)}>
    <Masthead/>
    if state.is_unreadable {
      <p class="alert warning" role="alert">
        "What was saved in this browser couldn't be read, so this is the example. "
        "Your next change will move that save to “desk.unread” in the browser's storage."
      </p>
    }
    <main>
      <div class="trying"><Stage/><Ruler/></div>
      <Sidebar/>
      <div class="results"><Gallery/><Compare/></div>
    </main>
    if saving.is_asking { <SaveForm/> }
    <toasts.ToastList/>
    <tooltips.Tooltips/>
  </div>
}

view Masthead() {
  <header class="masthead">
    <h1>"Pane Shares"</h1>
    <p class="wide-only">"Trade screen space among panes, in both directions."</p>
    <div class="row end">
      <button
        class="ghost icon"
        aria-label="Undo"
        data-tip="Undo"
        disabled={not state.can_undo}
        on.click={state.undo()}
      >
        <Icon name={icons.undo_2}/>
      </button>
      <button
        class="ghost icon"
        aria-label="Redo"
        data-tip="Redo"
        disabled={not state.can_redo}
        on.click={state.redo()}
      >
        <Icon name={icons.redo_2}/>
      </button>
      <button class="primary" on.click={saving.ask_for_name()}>"Save layout"</button>
    </div>
  </header>
}
