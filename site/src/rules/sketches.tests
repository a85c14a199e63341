// Short ways for tests to write a workspace, and to generate one.
import ./geometry { Axis, Extent }
import ./line { Weight }
import ./tree { Group, Id, Minimum, Node, Pane }
import ./workspace { Workspace }

pub fn pane(id: Id, weight: Weight = 1, width: Minimum = 100, height: Minimum = 100) -> Node {
  part = Pane { id, name: "Pane {id}", content: :english, min_width: width, min_height: height }
  Node { weight, part: :pane(part) }
}

pub fn row(id: Id, children: List<Node>, weight: Weight = 1) -> Node {
  Node { weight, part: :group(Group { id, axis: :across, children }) }
}

pub fn column(id: Id, children: List<Node>, weight: Weight = 1) -> Node {
  Node { weight, part: :group(Group { id, axis: :down, children }) }
}

pub fn extent(width: Int, height: Int) -> Extent { Extent { width, height } }

// One pane of a generated workspace. With `wraps`, it and the panes so far go in a new group.
pub data Sketch { weight: u8, width: u8, height: u8, rank: u8, wraps: Axis?, is_first: Bool }

pub fn sketched(sketches: [Sketch]) -> Workspace {
  var group = Group { id: 100, axis: :across, children: [pane(0)] }
  var ranks: List<(u8, Id)> = [(128, 0)]
  for at, sketch in sketches[..min(sketches.size, 7)] {
    id = at + 1
    if sketch.wraps is some(axis) and group.children.size > 1 {
      group = Group { id: 100 + id, axis, children: [Node { weight: 100, part: :group(group) }] }
    }

    added = pane(
      id,
      weight: Int(sketch.weight) + 1,
      width: Int(sketch.width) + 40,
      height: Int(sketch.height) + 40,
    )
    group.children.insert(if sketch.is_first { 0 } else { group.children.size }, added)
    ranks.push((sketch.rank, id))
  }

  root = if group.children.size == 1 { pane(0) } else { Node { weight: 1, part: :group(group) } }
  Workspace { root, fold_order: ranks.sorted().map(((_, id)) => id) }
}
