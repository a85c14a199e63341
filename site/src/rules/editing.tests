import json
import ./desk { Desk, written }
import ./layout { lay_out }
import ./sketches { column, directed_scenes, extent, groups_of, nodes_of, pane, row, scenes }

fn example() -> Workspace {
  inner = column(101, [pane(1, weight: 30), pane(2, weight: 10)], weight: 6)
  Workspace { root: row(100, [pane(0, weight: 4), inner]), fold_order: [2, 0, 1] }
}

// Writes a row as [a b] and a column as (a b), with each part's weight after a colon.
fn outline(node: Node) -> Text {
  :group(group) = node.part else return "{node.id()}"
  parts = group.children.map(child => "{outline(child)}:{child.weight}").join(" ")
  if group.axis == :across { "[{parts}]" } else { "({parts})" }
}

test "a split along its group's line halves the pane's weight, and one across it nests" {
  expect outline(split(example(), 0, :across).root) == "[0:2 3:2 (1:30 2:10):6]"
  expect outline(split(example(), 0, :down).root) == "[(0:2 3:2):4 (1:30 2:10):6]"
  expect split(example(), 0, :down).fold_order == [3, 2, 0, 1]
}

test "a group that's left with one pane gives way to it" {
  expect outline(without(example(), 2).root) == "[0:4 1:6]"
  expect without(example(), 101).fold_order == [0]
}

test "the last pane can't be removed" {
  expect without(example(), 100) == example()
  alone = without(example(), 101)
  expect without(alone, 0) == alone
}

test "a part keeps its weight in its own group, and gets an average one in another" {
  expect outline(moved(example(), 0, 100, none).root) == "[(1:30 2:10):6 0:4]"
  expect outline(moved(example(), 0, 101, 2).root) == "(1:30 0:20 2:10)"
  expect outline(moved(example(), 2, 100, 101).root) == "[0:4 2:5 1:6]"
}

test "a group can't be moved into itself" {
  expect moved(example(), 100, 101, none) == example()
  expect moved(example(), 101, 101, none) == example()
}

test "the deepest workspace has ten panes, and can be saved" {
  var space = Workspace { root: pane(0), fold_order: [0] }
  for turn in 0..12 {
    space = split(space, 0, if turn % 2 == 0 { :across } else { :down })
  }

  desk = Desk { workspace: space, screens: [] }
  expect space.fold_order.size == 10 and json.try_decode<Desk>(written(desk)) == desk
}

type Edit = add(u8, Axis) | remove(u8) | turn(u8) | move(u8, u8, u8)

fn picked(space: Workspace, choice: u8) -> Id {
  nodes = nodes_of(space.root)
  nodes[Int(choice) % nodes.size].id()
}

test "any edits leave distinct ids and no needless group, and only a removal loses a pane" (
  edits: List<Edit>,
) {
  var space = example()
  for step in edits {
    before = copy space
    space = match step {
      :add(at, axis) => split(space, picked(space, at), axis)
      :remove(at) => without(space, picked(space, at))
      :turn(at) => turned(space, picked(space, at))
      :move(at, to, next) => moved(space, picked(space, at), picked(space, to), picked(space, next))
    }

    nodes = nodes_of(space.root)
    expect Set.of(nodes.map(node => node.id())).size == nodes.size
    expect not nodes.any(node => node.part is :group(group) and group.children.size < 2)
    expect step is :remove(_) or before.root.panes().all(it => space.pane(it.id) == it)
    expect lay_out(space, extent(5000, 2800), :rtl, 16).panes.size == space.fold_order.size
  }
}

// Each part's own settings, in reading order. A group's last is the ids of what's in it.
fn settings(space: Workspace) -> List<(Id, Int, Pane?, Axis?, List<Id>)> {
  nodes_of(space.root).map(node => match node.part {
    :pane(pane) => (pane.id, node.weight, some(pane), none, [])
    :group(group) =>
      (group.id, node.weight, none, some(group.axis), group.children.map(it => it.id()))
  })
}

test "setting a weight, a pane's details or a group's axis changes that and nothing else" (
  seed: u32,
  choice: u8,
  weight: Weight,
  details: Pane,
) {
  for (space, _) in scenes(seed) {
    before = settings(space)
    at = Int(choice) % before.size
    (id, _, pane, axis, _) = before[at]
    var weighed = before, edited = before
    weighed[at].1 = weight
    if pane is not none { edited[at].2 = Pane { ..details, id } }
    if axis is not none {
      edited[at].3 = if axis == :down { :across } else { :down }
    }

    changed = if pane is none {
      turned(space, id)
    } else {
      with_pane(space, Pane { ..details, id })
    }

    for (after, due) in [(with_weight(space, id, weight), weighed), (changed, edited)] {
      expect settings(after) == due and after.fold_order == space.fold_order
    }
  }
}

test "adding or removing a part keeps the other panes, in both of their orders" (
  seed: u32,
  choice: u8,
  axis: Axis,
) {
  for (space, _) in scenes(seed) {
    id = picked(space, choice)
    inside = (space.root.find(id) else panic("it was picked")).panes()
    if id != space.root.id() {
      fewer = without(space, id)
      expect fewer.root.panes() == space.root.panes().filter(it => not inside.has(it))
      expect fewer.panes_in_fold_order()
        == space.panes_in_fold_order().filter(it => not inside.has(it))
    }

    more = split(space, id, axis)
    if space.fold_order.size == 10 {
      expect more == space
    } else {
      var panes = space.root.panes()
      last = panes.find_last_where(it => inside.has(it)) else panic("a part has a pane")
      panes.insert(last + 1, more.panes_in_fold_order()[0])
      expect more.root.panes() == panes and more.fold_order[1..] == space.fold_order
    }
  }
}

// The weights in a line, after a pane is added along it to the first part.
fn weights_after_split(weights: [Weight], axis: Axis) -> List<Weight> {
  children = List.filled_by(weights.size, id => pane(id, weight: weights[id]))
  root = if axis == :across { row(100, children) } else { column(100, children) }
  space = Workspace { root, fold_order: children.map(child => child.id()) }
  nodes_of(split(space, 0, axis).root)[1..].map(node => node.weight)
}

test "an odd weight's line is doubled first, unless that would take a weight past 10,000" {
  axis = each(Axis.all)
  expect weights_after_split([450, 550], axis) == [225, 225, 550]
  expect weights_after_split([1, 1], axis) == [1, 1, 2]
  expect weights_after_split([3, 2], axis) == [3, 3, 4]
  expect weights_after_split([451, 5000], axis) == [451, 451, 10_000]
  expect weights_after_split([451, 5001], axis) == [226, 225, 5001]
  expect weights_after_split([5001, 1], axis) == [2501, 2500, 1]
  expect weights_after_split([1, 5001], axis) == [1, 1, 5001]
}

// A part's weight, and the sum of the weights in its row or column.
fn fraction(space: Workspace, id: Id) -> (Int, Int) {
  node = space.root.find(id) else panic("it's in the workspace")
  line = space.root.parent_of(id)?.children else [node]
  (node.weight, line.sum(it => it.weight))
}

test "adding a pane anywhere leaves every other part its fraction of its row or column" (
  seed: u32,
  axis: Axis,
) {
  for (space, _) in scenes(seed) {
    for chosen in nodes_of(space.root) {
      more = split(space, chosen.id(), axis)
      for other in nodes_of(space.root).filter(it => it.id() != chosen.id()) {
        (weight, total) = fraction(space, other.id())
        (new_weight, new_total) = fraction(more, other.id())
        cannot_be_split = chosen.weight == 1
          and space.root.parent_of(other.id()) is some(line)
          and line.axis == axis
          and line.children.has(chosen)
          and line.children.any(it => it.weight > 5000)

        if cannot_be_split and space.fold_order.size < 10 {
          expect (new_weight, new_total) == (weight, total + 1)
        } else {
          expect new_weight * total == weight * new_total
        }
      }
    }
  }
}

test "a new pane doesn't take a name that's in use" {
  space = Workspace { root: row(100, [pane(3), pane(4)]), fold_order: [3, 4] }
  expect split(space, 3, :down).root.title() == "Pane 3 + Pane 5 + Pane 4"
}

fn runs_by_id(space: Workspace) -> Map<Id, Runs> {
  Map.of(groups_of(space.root), group => (group.id, group.runs))
}

test "telling a row which way to run changes nothing else, and no other part can be told" (
  seed: u32,
  runs: Runs,
) {
  for (space, _) in directed_scenes(seed) {
    for node in nodes_of(space.root) {
      var due = runs_by_id(space)
      if node.part is :group(group) and group.axis == :across { due[group.id] = runs }
      changed = with_runs(space, node.id(), runs)
      expect runs_by_id(changed) == due
      expect settings(changed) == settings(space) and changed.fold_order == space.fold_order
    }
  }
}

test "a row that's stacked runs no way, and gets its setting back when it's a row again" {
  space = with_runs(example(), 100, :always_rtl)
  stacked = turned(space, 100)
  expect groups_of(space.root)[0].fixed_direction() == :rtl
  expect groups_of(stacked.root)[0].fixed_direction() is none
  expect turned(stacked, 100) == space
}

test "other edits keep each row's setting, and a new row runs with the preview" (
  seed: u32,
  choice: u8,
  target: u8,
  axis: Axis,
) {
  for (space, _) in directed_scenes(seed) {
    (id, before) = (picked(space, choice), runs_by_id(space))
    edits = [
      split(space, id, axis),
      without(space, id),
      turned(space, id),
      with_weight(space, id, 7),
      moved(space, id, picked(space, target), none),
      mended(space),
    ]

    for changed in edits {
      for group in groups_of(changed.root) {
        expect group.runs == (before.get(group.id) else :with_preview)
      }
    }
  }
}
