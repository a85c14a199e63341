// Compares the workspace with the saved layouts, by characters per line on each screen.
import fields
import icons { Icon }
import extra/data_table
import ../rules/comparison { reading_of, score }
import ../rules/desk { Layout }
import ../rules/geometry { Extent }
import ../rules/layout { lay_out }
import ../rules/reading { Script, comfort, fewest_readable, most_readable }
import ../rules/screens { Screen }
import ../rules/workspace { Workspace }
import ../state
import ./chart { Charts }
import ./number_field { NumberField }
import ./saving

// `saved` is a layout's position in the saved list, or none for the workspace as it is now.
data Entry { name: Text, score: Int, saved: Int? }
pub Entry is fields.Fields

fn row_id(row: Entry) -> Text {
  if row.saved is some(position) { "{position}" } else { "now" }
}

live saved_entries = List.filled_by(
  state.layouts.size,
  i => entry(state.layouts[i].name, state.layouts[i].workspace, i),
)

live entries = [entry("As it is now", state.workspace, none)] + @saved_entries

type Column = name | screen(Size) | score | actions

live columns: List<Column> = [Column.name]
  + List.filled_by(state.screens.size, i => Column.screen(i))
  + [Column.score, Column.actions]

live headings = @columns.map(column => heading(column, state.screens))

// The table names a cell's column by its heading's field.
live columns_by_field = Map.of(@columns, column => (heading(column, state.screens).field, column))

fn heading(column: Column, screens: [Screen]) -> data_table.Column {
  match column {
    :name => data_table.column("name", "Layout", width: 210)
    :screen(i) =>
      data_table.column("{i}", screens[i].name, sortable: false, width: 120, has_data: false)
    :score => data_table.column("score", "Readable", width: 100, numeric: true)
    :actions => data_table.actions_column("Actions", width: 116)
  }
}

fn entry(name: Str, space: Workspace, saved: Int?) -> Entry {
  Entry { name, score: score(space, state.screens, state.text_size), saved }
}

pub view Compare() {
  live table = data_table.table(@entries, row_id, @headings, is_paged: false)

  <section class="panel" aria-labelledby="compare-title" tabindex="-1">
    <header>
      <h2 id="compare-title">"Characters per line"</h2>
      <p>
        <span class="measure cramped">"under {fewest_readable}"</span> " is too short, "
        <span class="measure readable">"{fewest_readable} to {most_readable}"</span>
        " reads well, and "
        <span class="measure long">"over {most_readable}"</span> " is too long."
      </p>
      <label class="end">
        "Text size"
        <NumberField
          quantity={:text_size}
          number={state.text_size}
          on.accept={state.change(desk => desk.text_size = value)}
        />
      </label>
    </header>
    <data_table.Table table={@table} label="Layouts" class="in-pane">
      view cell(row, field) {
        if @columns_by_field.get(field) is some(column) { <Cell row={row} column={column}/> }
      }
    </data_table.Table>
    if state.layouts.is_empty() {
      <p class="muted">"Save a layout, and it stays here to compare your next idea with."</p>
    }
    <Charts/>
  </section>
}

view Cell(row: Entry, column: Column) {
  live layout: Layout? = if row.saved is some(position) {
    state.layouts.get(position)
  } else {
    none
  }

  live space = @layout?.workspace else state.workspace

  match column {
    :name => <span class="layout"><Thumbnail space={@space}/><b dir="auto">{row.name}</b></span>
    :screen(i) => if state.screens.get(i) is some(screen) {
      <Readings space={@space} screen={screen}/>
    }
    :score => <span class="score">"{row.score} of {state.screens.size * Script.all.size}"</span>
    :actions => <Actions layout={@layout}/>
  }
}

view Actions(layout: Layout?) {
  if layout is some(saved) {
    // A row is known by its position, but the next layout mustn't inherit a button that's pressed.
    <span class="buttons" key={saved.name}>
      <button
        class="small"
        aria-label="Open {saved.name}"
        disabled={saved.workspace == state.workspace}
        on.click={saving.open(saved)}
      >
        "Open"
      </button>
      <button
        class="ghost icon small"
        aria-label="Delete {saved.name}"
        on.click={saving.delete(saved)}
      >
        <Icon name={icons.trash_2}/>
      </button>
    </span>
  } else {
    <span class="buttons">
      <button class="small" on.click={saving.ask_for_name()}>"Save as…"</button>
    </span>
  }
}

view Readings(space: Workspace, screen: Screen) {
  <span class="readings">
    for script in Script.all key script {
      <span>
        <small>"{script.label} "</small>
        match reading_of(space, screen.size(), script, state.text_size) {
          :characters(n) => <span class="measure {comfort(n).name}" title={comfort(n).label}>
            "{n}"
          </span>
          :folded => <i>"folded"</i>
          :no_pane => <i>"none"</i>
        }
      </span>
    }
  </span>
}

// It's drawn in a large window, where few panes would fold.
view Thumbnail(space: Workspace) {
  <svg viewBox="0 0 2560 1600" aria-hidden="true">
    for it in lay_out(space, Extent { width: 2560, height: 1600 }, :ltr, state.text_size).panes
        key it.pane.id {
      <rect
        class="tone-{it.pane.id}"
        x={it.area.x}
        y={it.area.y}
        width={it.area.width}
        height={it.area.height}
      />
    }
  </svg>
}
