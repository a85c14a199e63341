// Marks the window widths at which panes fold away, and lets someone sweep through them.
import ../rules/bands { Fold, bands, folds_between }
import ../rules/geometry { Extent }
import ../rules/lanes { bars_of }
import ../rules/report { sentence }
import ../rules/screens { narrowest, tallest, widest }
import ../rules/tree { Pane }
import ../state
import ./typing
import ./width_axis { is_near, percent, width_at }

live height = state.window.height
live found = bands(state.workspace, @height, narrowest, widest)
live folds = folds_between(@found)
live panes = state.workspace.panes_in_fold_order()

fn try_width(width: Int) {
  state.try_window(Extent { ..state.window, width: width.clamp(narrowest, widest) })
}

pub view Ruler() {
  <section class="panel" aria-labelledby="ruler-title">
    <header>
      <h2 id="ruler-title">"Where panes fold"</h2>
      <p>"In windows {@height.with_commas()} px high. Drag across to resize the preview."</p>
      <p class="key">
        <span><i class="bar tight"></i>"at minimum width"</span>
        <span><i class="bar"></i>"wider"</span>
        <span><i class="bar full"></i>"at maximum width"</span>
        <span><i class="bar over"></i>"too wide"</span>
      </p>
    </header>
    <div class="ruler">
      <ul class="names" aria-hidden="true">
        for pane in @panes key pane.id { <li><bdi>{pane.name}</bdi></li> }
      </ul>
      <Track/>
    </div>
    <ul class="folds" aria-label="Folds">
      for fold in @folds key fold.width { <li><FoldButton fold={fold}/></li> }
      if @folds.is_empty() {
        <li class="muted">"Nothing folds or comes back at any of these widths."</li>
      }
    </ul>
  </section>
}

view Track() {
  var is_held = false

  fn press(event: KeyEvent) {
    step = if event.shift { 1 } else { 10 }
    match event.key {
      "ArrowLeft" | "ArrowDown" => try_width(state.window.width - step)
      "ArrowRight" | "ArrowUp" => try_width(state.window.width + step)
      "Home" => try_width(narrowest)
      "End" => try_width(widest)
      else => return
    }

    event.prevent_default()
  }

  <div
    class="track"
    role="slider"
    tabindex="0"
    aria-label="Width ruler"
    aria-valuemin={narrowest}
    aria-valuemax={widest}
    aria-valuenow={state.window.width}
    on.keydown={press(event)}
    on.pointerdown={
      @is_held = event.button == 0
      if not @is_held { return }
      await typing.enter(still: ".track")
      try_width(width_at(event.x / event.width))
    }
    on.pointermove={if @is_held { try_width(width_at(event.x / event.width)) }}
    on.pointerup={@is_held = false}
    on.pointercancel={@is_held = false}
  >
    for i, screen in state.screens key i {
      is_crowded = i > 0 and is_near(state.screens[i - 1].width, screen.width, 9.0)
      <div class="screen" style.--along={percent(screen.width)}>
        <bdi class.covered={is_crowded}>{screen.name}</bdi>
      </div>
    }
    for pane in @panes key pane.id { <Lane pane={pane}/> }
    for tick in width_axis.ticks {
      <span
        class="tick"
        class.covered={is_near(tick, state.window.width, 4.5)}
        style.left="{percent(tick)}%"
      >
        {tick.with_commas()}
      </span>
    }
    <div class="cursor" style.left="{percent(state.window.width)}%">
      <b>{state.window.width.with_commas()}</b>
    </div>
  </div>
}

view Lane(pane: Pane) {
  live bars = bars_of(pane, state.workspace, @height, @found, state.text_size)

  <div class="lane tone-{pane.id}">
    for i, bar in @bars key i {
      <i
        class="bar {bar.fullness.name}"
        class.tight={bar.is_tight}
        style.left="{percent(bar.from)}%"
        style.right="{100.0 - percent(min(bar.to + 1, widest))}%"
      ></i>
    }
    for fold in @folds key fold.width {
      if fold.gone.has(pane.id) {
        <span class="mark" style.left="{percent(fold.width)}%">{fold.width.with_commas()}</span>
      }
    }
    if @bars.is_empty() {
      <span class="absent">
        if state.workspace.shown_in(Extent { width: widest, height: tallest }).has(pane.id) {
          "There's no room for it at this height."
        } else {
          "There's no room for it even in the largest window."
        }
      </span>
    }
  </div>
}

view FoldButton(fold: Fold) {
  gone = sentence(state.workspace.names(fold.gone), "folds", "fold")
  back = sentence(state.workspace.names(fold.back), "fits again", "fit again")

  <button class="small" on.click={try_width(fold.width - 1)}>
    <b>"Under {fold.width.with_commas()}"</b>
    " {gone} {back}"
  </button>
}
