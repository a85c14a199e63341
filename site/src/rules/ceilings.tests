import ./geometry { Extent }
import ./layout { lay_out }
import ./sketches { capped_scenes, column, extent, pane, row, scenes }
import ./workspace { Workspace }

fn widths(root: Node, fold_order: List<Id>, window: Extent) -> List<Int> {
  lay_out(Workspace { root, fold_order }, window, :rtl, 16).panes.map(it => Int(it.area.width))
}

fn capped(id: Id, most: Int) -> Node { pane(id, most: :pixels(most)) }

test "a part is held at its maximum, and the others share what it leaves by weight" {
  root = row(9, [capped(1, 150), pane(2), pane(3, weight: 2)])
  expect widths(root, [1, 2, 3], extent(492, 100)) == [120, 120, 240]
  expect widths(root, [1, 2, 3], extent(1062, 100)) == [150, 300, 600]
}

test "a row has a maximum only if all of its parts that show have one" {
  root = row(9, [row(8, [capped(1, 150), capped(2, 200), pane(3, height: 300)]), pane(4)])
  expect widths(root, [3, 1, 2, 4], extent(2006, 299)) == [150, 200, 1644]
  expect widths(root, [3, 1, 2, 4], extent(2006, 300)) == [150, 200, 638, 1000]
}

test "a column's maximum is the smallest among the parts that show, but at least its minimum" {
  parts = [capped(1, 150), capped(2, 400), pane(3, width: each(100, 500))]
  root = row(9, [column(8, parts), pane(4)])
  is_wide = parts[2].panes()[0].min_width == 500
  expect widths(root, [1, 2, 3, 4], extent(2006, 312))[0] == if is_wide { 500 } else { 150 }
  expect widths(root, [1, 2, 3, 4], extent(2006, 311))[0] == if is_wide { 500 } else { 400 }
}

test "what's left of a row goes to the part whose last visible pane would leave first" {
  root = row(9, [column(8, [capped(1, 150), capped(2, 150)]), capped(3, 200)])
  expect widths(root, [1, 2, 3], extent(1006, 206)) == [800, 800, 200]
  expect widths(root, [1, 3, 2], extent(1006, 206)) == [150, 150, 850]
}

test "a pane that has already folded doesn't keep its part from going first" {
  tall = pane(2, height: 900)
  root = row(9, [column(8, [capped(1, 150), tall]), capped(3, 200), capped(4, 200)])
  expect widths(root, [1, 3, 2, 4], extent(1012, 500)) == [600, 200, 200]
}

test "a pane that has the window to itself fills it" {
  expect widths(capped(1, 150), [1], extent(900, 100)) == [900]
  expect widths(row(9, [capped(1, 150), pane(2, width: 900)]), [2, 1], extent(900, 100)) == [900]
}

// The rest is a slow model of the rules for maximums in README.md. It measures widths, without
// their dividers.
fn visible(node: Node, shown: [Id]) -> List<Node> {
  :group(group) = node.part else return []
  group.children.filter(child => child.panes().any(it => shown.has(it.id)))
}

fn is_row(node: Node) -> Bool { node.part is :group(group) and group.axis == :across }

fn limits_by_hand(node: Node, shown: [Id], text_size: Int) -> (Int, Int?) {
  if node.part is :pane(it) {
    var most = 0
    match it.max_width else return (it.min_width, none) {
      :pixels(width) => most = width
      :characters(count) => {
        advance = if it.content == :persian { 40 } else { 45 }
        while (most - 32) * 100 < count * advance * text_size { most += 1 }
      }
    }

    return (it.min_width, max(most, it.min_width))
  }

  parts = visible(node, shown).map(child => limits_by_hand(child, shown, text_size))
  (leasts, mosts) = (parts.map(it => it.0), parts.filter_map(it => it.1))
  if is_row(node) {
    dividers = 6 * (parts.size - 1)
    return (
      leasts.sum() + dividers,
      if mosts.size < parts.size { none } else { mosts.sum() + dividers },
    )
  }

  least = leasts.max() else panic("it shows")
  (least, mosts.min().map(most => max(most, least)))
}

// Takes the visible panes away in order, until one of the parts has gone.
fn first_gone(parts: [Node], shown: [Id]) -> Int {
  parts.find_where(part => not part.panes().any(it => shown.has(it.id)))
    else first_gone(parts, shown[1..])
}

// Returns how many rows were wider than their maximums, and how many others held a part at its own.
fn expect_shared(
  node: Node,
  drawn: Map<Id, (Int, Int)>,
  shown: [Id],
  text_size: Int,
) -> (Int, Int) {
  parts = visible(node, shown)
  inner = parts.map(part => expect_shared(part, drawn, shown, text_size))
  (over, held) = (inner.sum(it => it.0), inner.sum(it => it.1))
  if not is_row(node) { return (over, held) }

  limits = parts.map(part => limits_by_hand(part, shown, text_size))
  given = parts.map(part => width_of(part, drawn))
  if limits_by_hand(node, shown, text_size).1 is some(most) and width_of(node, drawn) > most {
    for i, width in given {
      expect (limits[i].1 == width) == (i != first_gone(parts, shown))
    }

    return (over + 1, held)
  }

  for i, width in given {
    expect limits[i].0 <= width <= (limits[i].1 else width)
    for j, other in given {
      if width > limits[i].0 and limits[j].1 != other {
        expect (width - 1) * parts[j].weight <= (other + 1) * parts[i].weight
      }
    }
  }

  (over, held + min(List.filled_by(given.size, i => limits[i].1 == given[i]).count(it => it), 1))
}

fn width_of(node: Node, drawn: Map<Id, (Int, Int)>) -> Int {
  edges = node.panes().filter_map(it => drawn.get(it.id))
  (edges.map(it => it.1).max() else panic("it shows")) - (edges.map(it => it.0).min() else 0)
}

fn expect_modeled(space: Workspace, window: Extent, text_size: TextSize) -> (Int, Int) {
  panes = lay_out(space, window, :rtl, text_size).panes
  if panes.size == 1 { return (0, 0) }
  drawn = Map.of(panes, it => (it.pane.id, (Int(it.area.x), it.area.x + it.area.width)))
  expect_shared(space.root, drawn, space.fold_order.filter(id => drawn.has(id)), text_size)
}

test "every row is shared as a slow model says" (seed: u32, text_size: TextSize) {
  for (space, window) in capped_scenes(seed) { _ = expect_modeled(space, window, text_size) }
}

test "the scenes have many rows that are too wide, and many that hold a part at its maximum" {
  all = List.filled_by(50, seed => capped_scenes(u32(seed))).flat_map(it => it)
  counts = all.map(((space, window)) => expect_modeled(space, window, 16))
  expect counts.sum(it => it.0) > 50 and counts.sum(it => it.1) > 100
}

test "maximums never change what folds" (seed: u32, text_size: TextSize) {
  plain = scenes(seed)
  for i, (space, window) in capped_scenes(seed) {
    expect lay_out(space, window, :ltr, text_size).panes.map(it => it.pane.id)
      == lay_out(plain[i].0, window, :ltr, text_size).panes.map(it => it.pane.id)
  }
}
