// Changes to a workspace's panes and how they nest. A change that names a part that isn't there, or
// that can't be made, leaves the workspace as it was.
import ./geometry { Axis }
import ./line { Weight }
import ./shares { max_pixels }
import ./tree { Group, Id, Node, Pane, Runs }
import ./workspace { Workspace, max_panes }

// Panes have the ids below `max_panes`, which choose their colors, and groups have these.
const first_group_id = 100

pub fn with_pane(space: Workspace, pane: Pane) -> Workspace {
  root = replaced(space.root, pane.id, node => [Node { ..node, part: :pane(pane) }])
  rebuilt(space, root, space.fold_order)
}

pub fn with_weight(space: Workspace, id: Id, weight: Weight) -> Workspace {
  rebuilt(space, replaced(space.root, id, node => [Node { ..node, weight }]), space.fold_order)
}

// A row becomes a column, or a column a row.
pub fn turned(space: Workspace, id: Id) -> Workspace {
  :group(group) = (space.root.find(id) else return space).part else return space
  axis: Axis = if group.axis == :across { :down } else { :across }
  root = replaced(space.root, id, node => [Node { ..node, part: :group(Group { ..group, axis }) }])
  rebuilt(space, root, space.fold_order)
}

// Only a row can be told which way to run.
pub fn with_runs(space: Workspace, id: Id, runs: Runs) -> Workspace {
  :group(group) = (space.root.find(id) else return space).part else return space
  if group.axis != :across { return space }
  root = replaced(space.root, id, node => [Node { ..node, part: :group(Group { ..group, runs }) }])
  rebuilt(space, root, space.fold_order)
}

// The id that the next pane will have, or none if there's no room for another.
pub fn next_pane_id(space: Workspace) -> Id? {
  for id in 0..max_panes {
    if not space.fold_order.has(id) { return id }
  }

  none
}

// Adds a pane after a part, along `axis`. It takes half of that part's share, and is first to fold.
pub fn split(space: Workspace, id: Id, axis: Axis) -> Workspace {
  added_id = next_pane_id(space) else return space
  node = space.root.find(id) else return space
  added = Pane {
    id: added_id,
    name: unused_name(space),
    content: :notes,
    min_width: 160,
    min_height: 100,
  }

  root = if space.root.parent_of(id) is some(line) and line.axis == axis {
    at = line.children.find_where(child => child.id() == id) else panic("a part is in its parent")
    longer = Group { ..line, children: split_in_line(line.children, at, added) }
    replaced(space.root, line.id, parent => [Node { ..parent, part: :group(longer) }])
  } else {
    half = node.weight.ceil_div(2)
    halves: List<Node> = [Node { ..node, weight: half }, Node { weight: half, part: :pane(added) }]
    pair = Group { id: unused_group_id(space.root), axis, children: halves }
    replaced(space.root, id, _ => [Node { ..node, part: :group(pair) }])
  }

  rebuilt(space, root, [added_id] + space.fold_order)
}

// Puts a pane after `line[at]`, out of that part's weight. An odd weight can only be halved once
// the whole line has been doubled.
fn split_in_line(line: [Node], at: Size, added: Pane) -> List<Node> {
  require at < line.size
  spec scale = if line[at].weight % 2 == 1 and line.all(it => it.weight <= 5000) { 2 } else { 1 }
  claim result.size == line.size + 1 and result[at + 1].part == :pane(added)

  // The other parts are all scaled alike, and the two halves add up to their part at that scale, so
  // no other part's fraction changes. But a weight of 1 that isn't doubled has to become 1 and 1.
  claim every i, node in line {
    now = result[if i <= at { i } else { i + 1 }]
    now.part == node.part and (i == at or now.weight == node.weight * scale)
  }

  claim result[at].weight + result[at + 1].weight == max(line[at].weight * scale, 2)
  claim 0 <= result[at].weight - result[at + 1].weight <= 1

  is_doubled = line[at].weight % 2 == 1 and line.all(node => 2 * node.weight <= max_pixels)
  var parts =
    line.map(node => Node { ..node, weight: node.weight * if is_doubled { 2 } else { 1 } })
  whole = parts[at].weight
  parts[at].weight = whole.ceil_div(2)
  parts.insert(at + 1, Node { weight: max(whole / 2, 1), part: :pane(added) })
  parts
}

// Removes a pane, or a group with all that's in it.
pub fn without(space: Workspace, id: Id) -> Workspace {
  gone = (space.root.find(id) else return space).panes().map(pane => pane.id)
  rebuilt(space, replaced(space.root, id, _ => []), space.fold_order.filter(it => not gone.has(it)))
}

// Moves a part into the group `parent`, in front of `before` or else at its end.
pub fn moved(space: Workspace, id: Id, parent: Id, before: Id?) -> Workspace {
  node = space.root.find(id) else return space
  :group(target) = (space.root.find(parent) else return space).part else return space
  if node.find(parent) is not none or before == id { return space }

  // Weights only mean something among siblings, so a newcomer gets the average of its new ones.
  is_new = not target.children.any(child => child.id() == id)
  weight = if is_new {
    target.children.sum(child => child.weight) / target.children.size
  } else {
    node.weight
  }

  rest = replaced(space.root, id, _ => []).first() else return space
  root = replaced(rest, parent, group => [with_child(group, Node { ..node, weight }, before)])
  rebuilt(space, root, space.fold_order)
}

// Editing needs every group to have two parts or more, and an id of its own. A save that was
// written by hand may not, and this puts that right without moving any pane.
pub fn mended(take space: Workspace) -> Workspace {
  var root = tidied(space.root) else panic("a workspace has a pane")
  var taken = Set.of(space.fold_order)
  renumber_groups(edit root, edit taken)
  Workspace { ..space, root }
}

fn renumber_groups(edit node: Node, edit taken: Set<Id>) {
  if edit node.part is :group(group) {
    if group.id < first_group_id or taken.has(group.id) {
      group.id = first_group_id
      while taken.has(group.id) { group.id += 1 }
    }

    taken.add(group.id)
    for edit child in group.children { renumber_groups(edit child, edit taken) }
  }
}

fn with_child(node: Node, child: Node, before: Id?) -> Node {
  var changed = node
  if edit changed.part is :group(group) {
    position = group.children.find_where(it => it.id() == before) else group.children.size
    group.children.insert(position, child)
  }

  changed
}

// Puts any number of nodes in the place of the one with this id.
fn replaced(node: Node, id: Id, replace_with: fn(Node) -> List<Node>) -> List<Node> {
  if node.id() == id { return replace_with(node) }
  :group(group) = node.part else return [node]
  children = group.children.flat_map(child => replaced(child, id, replace_with))
  [Node { ..node, part: :group(Group { ..group, children }) }]
}

fn rebuilt(space: Workspace, roots: [Node], fold_order: List<Id>) -> Workspace {
  root = roots.first() else return space
  Workspace { root: tidied(root) else return space, fold_order }
}

// An empty group goes, and a group of one gives its place and its weight to its child.
fn tidied(node: Node) -> Node? {
  :group(group) = node.part else return node
  match group.children.filter_map(tidied) {
    [] => none
    [only] => Node { ..node, part: only.part }
    children => Node { ..node, part: :group(Group { ..group, children }) }
  }
}

fn unused_group_id(root: Node) -> Id {
  var id = first_group_id
  while root.find(id) is not none { id += 1 }
  id
}

fn unused_name(space: Workspace) -> Text {
  names = space.names(space.fold_order)
  var number = names.size + 1
  while names.has("Pane {number}") { number += 1 }
  "Pane {number}"
}
