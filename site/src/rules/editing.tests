import json
import ./desk { Desk, written }
import ./layout { lay_out }
import ./sketches { column, extent, nodes_of, pane, row }

fn example() -> Workspace {
  inner = column(101, [pane(1, weight: 30), pane(2, weight: 10)], weight: 6)
  Workspace { root: row(100, [pane(0, weight: 4), inner]), fold_order: [2, 0, 1] }
}

// Writes a row as [a b] and a column as (a b), with each part's weight after a colon.
fn outline(node: Node) -> Text {
  :group(group) = node.part else return "{node.id()}"
  parts = group.children.map(child => "{outline(child)}:{child.weight}").join(" ")
  if group.axis == :across { "[{parts}]" } else { "({parts})" }
}

test "a split along its group's line halves the pane's weight, and one across it nests" {
  expect outline(split(example(), 0, :across).root) == "[0:2 3:2 (1:30 2:10):6]"
  expect outline(split(example(), 0, :down).root) == "[(0:2 3:2):4 (1:30 2:10):6]"
  expect split(example(), 0, :down).fold_order == [3, 2, 0, 1]
}

test "a group that's left with one pane gives way to it" {
  expect outline(without(example(), 2).root) == "[0:4 1:6]"
  expect without(example(), 101).fold_order == [0]
}

test "the last pane can't be removed" {
  expect without(example(), 100) == example()
  alone = without(example(), 101)
  expect without(alone, 0) == alone
}

test "a part keeps its weight in its own group, and gets an average one in another" {
  expect outline(moved(example(), 0, 100, none).root) == "[(1:30 2:10):6 0:4]"
  expect outline(moved(example(), 0, 101, 2).root) == "(1:30 0:20 2:10)"
  expect outline(moved(example(), 2, 100, 101).root) == "[0:4 2:5 1:6]"
}

test "a group can't be moved into itself" {
  expect moved(example(), 100, 101, none) == example()
  expect moved(example(), 101, 101, none) == example()
}

test "the deepest workspace has ten panes, and can be saved" {
  var space = Workspace { root: pane(0), fold_order: [0] }
  for turn in 0..12 {
    space = split(space, 0, if turn % 2 == 0 { :across } else { :down })
  }

  desk = Desk { workspace: space, screens: [] }
  expect space.fold_order.size == 10 and json.try_decode<Desk>(written(desk)) == desk
}

type Edit = add(u8, Axis) | remove(u8) | turn(u8) | move(u8, u8, u8)

fn picked(space: Workspace, choice: u8) -> Id {
  nodes = nodes_of(space.root)
  nodes[Int(choice) % nodes.size].id()
}

test "any edits leave distinct ids and no needless group, and only a removal loses a pane" (
  edits: List<Edit>,
) {
  var space = example()
  for step in edits {
    before = copy space
    space = match step {
      :add(at, axis) => split(space, picked(space, at), axis)
      :remove(at) => without(space, picked(space, at))
      :turn(at) => turned(space, picked(space, at))
      :move(at, to, next) => moved(space, picked(space, at), picked(space, to), picked(space, next))
    }

    nodes = nodes_of(space.root)
    expect Set.of(nodes.map(node => node.id())).size == nodes.size
    expect not nodes.any(node => node.part is :group(group) and group.children.size < 2)
    expect step is :remove(_) or before.root.panes().all(it => space.pane(it.id) == it)
    expect lay_out(space, extent(5000, 2800), :rtl).panes.size == space.fold_order.size
  }
}
