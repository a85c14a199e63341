// The settings of the pane or group that's chosen.
import icons { Icon }
import unicode
import ../rules/editing
import ../rules/geometry { Axis }
import ../rules/maximums { filled_with, given_width, in_characters, in_pixels }
import ../rules/quantities { Quantity }
import ../rules/reading { script_of }
import ../rules/tree { Content, Group, Node, Pane, Runs, max_name_length }
import ../state
import ./number_field { NumberField, OptionalNumberField }
import ./text_field { EntryField }

pub view Inspector(node: Node) {
  <div class="inspector" role="group" aria-label="Chosen part">
    match node.part {
      :pane(pane) => <PaneFields pane={pane}/>
      :group(group) => <GroupFields group={group}/>
    }
    if state.workspace.root.parent_of(node.id()) is some(parent) {
      <WeightField node={node} parent={parent}/>
    }
    <Actions node={node}/>
  </div>
}

view PaneFields(pane: Pane) {
  var typed_name: Text? = none

  fn set(changed: Pane) {
    state.edit_workspace(space => editing.with_pane(space, changed))
  }

  fn rename(typed: Str) {
    name = unicode.trim(typed)
    if not name.is_empty() { set(Pane { ..pane, name }) }
  }

  <div class="pair">
    <label>
      "Name"
      <EntryField
        entered={pane.name}
        draft={edit @typed_name}
        id="pane-name"
        dir="auto"
        maxlength={max_name_length}
        on.enter={rename(value)}
      />
    </label>
    <label>
      "Filled with"
      <select value={pane.content} on.change={set(filled_with(pane, value, state.text_size))}>
        for content in Content.all key content {
          <option value={content.name}>{content.label}</option>
        }
      </select>
    </label>
    <label>
      "Minimum width"
      <NumberField
        quantity={:minimum}
        number={pane.min_width}
        on.accept={set(Pane { ..pane, min_width: value })}
      />
    </label>
    <label>
      "Minimum height"
      <NumberField
        quantity={:minimum}
        number={pane.min_height}
        on.accept={set(Pane { ..pane, min_height: value })}
      />
    </label>
  </div>
  <MaximumFields pane={pane} on.change={set(value)}/>
}

table Unit   | label: Str   | quantity: Quantity {
  characters | "Characters" | :maximum_characters
  pixels     | "Pixels"     | :maximum_pixels
}

view MaximumFields(pane: Pane, on.change: Pane) {
  // A maximum has its own unit. This is the one to show while there's none.
  var last_unit = Unit.characters

  live is_text = script_of(pane.content) is not none
  live shown: (Int?, Unit) = match pane.max_width {
    some(:pixels(width)) => (width, :pixels)
    some(:characters(count)) => (count, :characters)
    none => (none, if @is_text { @last_unit } else { :pixels })
  }

  live unit = @shown.1

  fn set(number: Int) {
    on.change(Pane {
      ..pane,
      max_width: if @unit == :pixels { :pixels(number) } else { :characters(number) },
    })
  }

  fn remove() {
    @last_unit = @unit
    on.change(Pane { ..pane, max_width: none })
  }

  fn switch_to(unit: Unit) {
    @last_unit = unit
    on.change(match unit {
      :pixels => in_pixels(pane, state.text_size)
      :characters => in_characters(pane, state.text_size)
    })
  }

  <div>
    <div class="pair">
      <label>
        "Maximum width"
        <OptionalNumberField
          quantity={@unit.quantity}
          number={@shown.0}
          placeholder="None"
          aria-describedby="maximum-note"
          on.accept={set(value)}
          on.empty={remove()}
        />
      </label>
      <label>
        "Measured in"
        <select value={@unit} disabled={not @is_text} on.change={switch_to(value)}>
          for choice in Unit.all key choice { <option value={choice.name}>{choice.label}</option> }
        </select>
      </label>
    </div>
    <p id="maximum-note" role="status">
      if given_width(pane, state.text_size) is some(width) and width < pane.min_width {
        <b>"Its minimum of {pane.min_width.with_commas()} pixels is used instead."</b>
      } else {
        "Leave it empty for no maximum."
      }
    </p>
  </div>
}

view GroupFields(group: Group) {
  <div class="segmented" role="group" aria-label="Arrangement">
    for axis in Axis.all key axis {
      <button
        aria-pressed={group.axis == axis}
        on.click={
          if group.axis != axis {
            state.edit_workspace(space => editing.turned(space, group.id))
          }
        }
      >
        if axis == :across { "Side by side" } else { "Stacked" }
      </button>
    }
  </div>
  if group.axis == :across {
    <label>
      "Runs"
      <select
        value={group.runs}
        on.change={state.edit_workspace(space => editing.with_runs(space, group.id, value))}
      >
        for runs in Runs.all key runs { <option value={runs.name}>{runs.label}</option> }
      </select>
    </label>
  }
}

view WeightField(node: Node, parent: Group) {
  total = parent.children.sum(child => child.weight)

  <div class="pair">
    <label>
      "Weight"
      <NumberField
        quantity={:weight}
        number={node.weight}
        on.accept={state.edit_workspace(space => editing.with_weight(space, node.id(), value))}
      />
    </label>
    <p id="share">
      "{(100.0 * F64(node.weight) / F64(total)).to_fixed(0)}% of its {parent.axis.line.lower_ascii()}"
    </p>
  </div>
}

view Actions(node: Node) {
  live next_id = editing.next_pane_id(state.workspace)

  fn add(axis: Axis) {
    added = @next_id else return
    if not state.edit_workspace(space => editing.split(space, node.id(), axis)) { return }
    state.select(added)
    Window.focus("pane-name")
  }

  <div class="actions">
    <button class="small" disabled={@next_id is none} on.click={add(:across)}>
      <Icon name={icons.columns_2}/>"Add beside"
    </button>
    <button class="small" disabled={@next_id is none} on.click={add(:down)}>
      <Icon name={icons.rows_2}/>"Add below"
    </button>
    <button
      class="ghost icon small"
      aria-label="Remove this part"
      data-tip="Remove {node.title()}"
      disabled={node.id() == state.workspace.root.id()}
      on.click={state.edit_workspace(space => editing.without(space, node.id()))}
    >
      <Icon name={icons.trash_2}/>
    </button>
  </div>
  if @next_id is none {
    <p class="muted">"Ten panes is the most that a workspace can have."</p>
  }
}
