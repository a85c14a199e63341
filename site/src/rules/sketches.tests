// Short ways for tests to write a workspace, and to generate one.
import random
import ./geometry { Axis, Extent }
import ./line { Weight }
import ./screens { narrowest, shortest, tallest, widest }
import ./tree { Content, Group, Id, Maximum, Minimum, Node, Pane, Runs, smallest_minimum }
import ./workspace { Workspace, max_panes }

pub fn pane(
  id: Id,
  weight: Weight = 1,
  width: Minimum = 100,
  height: Minimum = 100,
  content: Content = :english,
  most: Maximum? = none,
) -> Node {
  part = Pane {
    id,
    name: "Pane {id}",
    content,
    min_width: width,
    min_height: height,
    max_width: most,
  }

  Node { weight, part: :pane(part) }
}

pub fn row(id: Id, children: List<Node>, weight: Weight = 1, runs: Runs = :with_preview) -> Node {
  Node { weight, part: :group(Group { id, axis: :across, children, runs }) }
}

pub fn column(id: Id, children: List<Node>, weight: Weight = 1) -> Node {
  Node { weight, part: :group(Group { id, axis: :down, children }) }
}

pub fn extent(width: Int, height: Int) -> Extent { Extent { width, height } }

// One pane of a generated workspace. It's put in the part that `near` picks, at the place that
// `position` picks. With `wraps`, or if that part is a pane, the two go in a new group.
pub data Sketch {
  weight: Weight,
  width: Minimum,
  height: Minimum,
  content: Content,
  rank: u8,
  near: u8,
  position: u8,
  wraps: Axis?,
}

// Any workspace that the page allows can come of this, apart from its names and ids.
pub fn sketched(sketches: [Sketch]) -> Workspace {
  used = sketches[..min(sketches.size, max_panes)]
  var root = leaf(0, used.first() else return Workspace { root: pane(0), fold_order: [0] })
  for id in 1..used.size {
    parts = nodes_of(root)
    root = with_pane(root, parts[Int(used[id].near) % parts.size].id(), id, used[id])
  }

  ids: List<Id> = List.filled_by(used.size, id => id)
  Workspace { root, fold_order: ids.sorted_by(id => used[id].rank) }
}

fn leaf(id: Id, sketch: Sketch) -> Node {
  Sketch { weight, width, height, content, .. } = sketch
  pane(id, weight: weight, width: width, height: height, content: content)
}

fn with_pane(node: Node, near: Id, id: Id, sketch: Sketch) -> Node {
  var group = match node.part {
    :group(inner) if node.id() != near => {
      children = inner.children.map(child => with_pane(child, near, id, sketch))
      return Node { ..node, part: :group(Group { ..inner, children }) }
    }
    :pane(_) if node.id() != near => return node
    :group(inner) if sketch.wraps is none => inner
    else => Group { id: 100 + id, axis: sketch.wraps else :across, children: [node] }
  }

  group.children.insert(Int(sketch.position) % (group.children.size + 1), leaf(id, sketch))
  Node { ..node, part: :group(group) }
}

pub fn nodes_of(node: Node) -> List<Node> {
  :group(group) = node.part else return [node]
  [node] + group.children.flat_map(nodes_of)
}

pub fn groups_of(node: Node) -> List<Group> {
  nodes_of(node).filter_map(it => if it.part is :group(group) { group } else { none })
}

// A workspace in a window. A test's own generated values are mostly small or extreme, so that
// nearly every pane folds. These are spread over all that the page allows, and most have dividers.
pub fn scenes(seed: u32) -> List<(Workspace, Extent)> {
  var rng = random.new(seed), drawn = List<(Workspace, Extent)>()
  for _ in 0..10 {
    (heaviest, largest) = ([3, 300, 10_000][rng.below(3)], [100, 400, 900, 4000][rng.below(4)])
    var sketches = List<Sketch>()
    for _ in 0..min(rng.between(2, 12), max_panes) {
      sketches.push(Sketch {
        weight: up_to(edit rng, 1, heaviest),
        width: up_to(edit rng, smallest_minimum, largest),
        height: up_to(edit rng, smallest_minimum, largest),
        content: Content.all[rng.below(Content.all.size)],
        rank: u8(rng.below(256)),
        near: u8(rng.below(256)),
        position: u8(rng.below(256)),
        wraps: Axis.all.get(rng.below(3)),
      })
    }

    window = extent(up_to(edit rng, narrowest, widest), up_to(edit rng, shortest, tallest))
    drawn.push((sketched(sketches), window))
  }

  drawn
}

// The same scenes, in which some or all of the panes have maximums.
pub fn capped_scenes(seed: u32) -> List<(Workspace, Extent)> {
  var rng = random.new(Int(seed) + 1), drawn = scenes(seed)
  for edit scene in drawn {
    (tenths, largest) = ([3, 7, 10][rng.below(3)], [300, 1000, 4000][rng.below(3)])
    var root = scene.0.root
    cap(edit root, edit rng, tenths, largest)
    scene.0 = Workspace { ..scene.0, root }
  }

  drawn
}

fn cap(edit node: Node, edit rng: random.Rng, tenths: Int, largest: Int) {
  match edit node.part {
    :group(group) => for edit child in group.children { cap(edit child, edit rng, tenths, largest) }
    :pane(it) => if rng.below(10) < tenths {
      it.max_width = if it.content is :persian | :english and rng.below(2) == 0 {
        :characters(up_to(edit rng, 10, 200))
      } else {
        :pixels(up_to(edit rng, 40, largest))
      }
    }
  }
}

// The capped scenes, in which each group is told which way to run. A column stands for a row that
// was stacked afterward.
pub fn directed_scenes(seed: u32) -> List<(Workspace, Extent)> {
  var rng = random.new(Int(seed) + 2), drawn = capped_scenes(seed)
  for edit scene in drawn {
    var root = scene.0.root
    direct(edit root, edit rng)
    scene.0 = Workspace { ..scene.0, root }
  }

  drawn
}

fn direct(edit node: Node, edit rng: random.Rng) {
  if edit node.part is :group(group) {
    group.runs = Runs.all[rng.below(Runs.all.size)]
    for edit child in group.children { direct(edit child, edit rng) }
  }
}

// Each end of the range comes up one time in ten.
fn up_to(edit rng: random.Rng, low: Int, high: Int) -> Int {
  match rng.below(10) {
    0 => low
    1 => high
    else => rng.between(low, high)
  }
}

test "the scenes reach the page's limits, and have groups side by side" {
  all = List.filled_by(100, seed => scenes(u32(seed))).flat_map(it => it)
  nodes = all.flat_map(((space, _)) => nodes_of(space.root))
  expect nodes.any(node => node.weight == 10_000) and nodes.any(node => node.weight == 1)
  expect nodes.any(node => node.part is :pane(it) and it.min_width == 4000)
  expect nodes.count(node => {
    node.part is :group(group) and group.children.count(child => child.part is :group(_)) > 1
  }) > 150

  expect all.any(((_, window)) => window == extent(5120, 2880))
  expect all.count(((space, window)) => space.shown_in(window).size == 10) > 60
  expect all.count(((space, window)) => 1 < space.shown_in(window).size < space.fold_order.size)
    > 60
}
