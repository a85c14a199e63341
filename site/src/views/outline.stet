// The workspace as a tree, in which parts are chosen and moved.
import icons { Icon }
import extra/tree_view
import extra/tree_view/movable { Movable }
import extra/viewers/trees { Item }
import ../rules/editing
import ../rules/tree { Id, Node }
import ../state

pub view Outline() {
  live content = trees.from_items([item_for(state.workspace.root)])
  live tree = tree_view.tree(
    @content,
    selected: "{state.selected.id()}",
    selects_branches: true,
    on.select: choose(value),
  )

  <Movable tree={@tree} label="Panes" class="outline" on.move={move(value)}>
    view text(row) { <RowFace id={row.id}/> }
  </Movable>
}

view RowFace(id: Str) {
  node = state.workspace.root.find(id_from(id) else return) else return

  <span class="face">
    match node.part {
      :pane(pane) => {
        <i class="swatch tone-{pane.id}"></i>
        <bdi>{pane.name}</bdi>
      }
      :group(group) => {
        icon = match group.fixed_direction() {
          some(:ltr) => icons.arrow_right
          some(:rtl) => icons.arrow_left
          none => if group.axis == :across { icons.columns_2 } else { icons.rows_2 }
        }

        <Icon name={icon}/>
        <bdi>{group.axis.line}</bdi>
        if group.fixed_direction() is some(direction) {
          " "
          <span class="runs" role="img" aria-label={group.runs.label} title={group.runs.label}>
            {direction.name.upper_ascii()}
          </span>
        }
      }
    }
    if node.id() != state.workspace.root.id() { " " <span class="weight">"{node.weight}"</span> }
  </span>
}

fn item_for(node: Node) -> Item {
  match node.part {
    :pane(pane) => Item { id: "{pane.id}", label: pane.name }
    :group(group) => Item {
      id: "{group.id}",
      label: group.axis.line,
      children: group.children.map(item_for),
      starts_open: true,
    }
  }
}

fn id_from(text: Str?) -> Id? { Id.of(try (try text).to_int()) }

fn choose(id: Str) { state.select(id_from(id) else return) }

// Nothing can be beside the outermost group, so a part that's dropped there goes to that end of it.
fn move(request: movable.Move) {
  root = state.workspace.root
  id = id_from(request.id) else return
  parent = id_from(request.parent) else root.id()
  before = if id_from(request.before) == root.id() {
    root.at([0])?.id()
  } else {
    id_from(request.before)
  }

  state.edit_workspace(space => editing.moved(space, id, parent, before))
}
