import ./geometry { Area }
import ./sketches {
  Sketch, capped_scenes, column, directed_scenes, extent, pane, row, scenes, sketched,
}
import ./tree { Node }

test "right to left, the first pane is on the right and keeps its odd pixel" {
  root = row(9, [pane(1), column(8, [pane(2), pane(3)])])
  space = Workspace { root, fold_order: [1, 2, 3] }
  placed = lay_out(space, extent(407, 206), :rtl, 16)
  expect placed.panes.map(it => (it.area.x, it.area.y, it.area.width))
    == [(206, 0, 201), (0, 0, 200), (0, 106, 200)]
  expect placed.dividers.map(it => it.divider.area.x) == [200, 0]
}

test "a window that's too small for any pane is filled by the last" {
  space = Workspace { root: row(9, [pane(1), pane(2)]), fold_order: [2, 1] }
  placed = lay_out(space, extent(60, 500), :rtl, 16)
  expect placed.panes.map(it => (it.pane.id, it.area)) == [(1, extent(60, 500).area())]
  expect placed.dividers.is_empty()
}

// The least size of the panes in `shown`, worked out as a person would, or none if they've all
// gone.
fn least_by_hand(node: Node, shown: [Id]) -> (Int, Int)? {
  match node.part {
    :pane(pane) => if shown.has(pane.id) { (pane.min_width, pane.min_height) } else { none }
    :group(group) => {
      sizes = group.children.filter_map(child => least_by_hand(child, shown))
      (widest, tallest) = (try sizes.map(it => it.0).max(), try sizes.map(it => it.1).max())
      dividers = 6 * (sizes.size - 1)
      match group.axis {
        :across => (sizes.sum(it => it.0) + dividers, tallest)
        :down => (widest, sizes.sum(it => it.1) + dividers)
      }
    }
  }
}

test "any workspace fills any window, and folds only what can't fit" (
  sketches: List<Sketch>,
  window: Extent,
  seed: u32,
  direction: Direction,
) {
  expect_filled(sketched(sketches), window, direction)
  for (space, size) in scenes(seed) + capped_scenes(seed) + directed_scenes(seed) {
    expect_filled(space, size, direction)
  }
}

fn expect_filled(space: Workspace, window: Extent, direction: Direction) {
  placed = lay_out(space, window, direction, 16)
  areas = placed.panes.map(it => it.area) + placed.dividers.map(it => it.divider.area)
  expect areas.sum(it => Int(it.width) * it.height) == window.width * window.height
  expect placed.dividers.size == placed.panes.size - 1

  drawn = placed.panes.map(it => it.pane.id)
  for id in space.fold_order {
    if drawn.has(id) { continue }
    (least_width, least_height) = least_by_hand(space.root, drawn + [id]) else panic("it has panes")
    expect least_width > window.width or least_height > window.height
  }
}

// The ids of the panes that show, from left to right.
fn ids_across(root: Node, window: Extent, direction: Direction) -> List<Id> {
  space = Workspace { root, fold_order: root.panes().map(it => it.id) }
  lay_out(space, window, direction, 16).panes.sorted_by(it => it.area.x).map(it => it.pane.id)
}

test "a row that always runs one way orders only its own parts" {
  root = row(9, [pane(1), row(8, [pane(2), pane(3)]), pane(4)], runs: :always_rtl)
  expect ids_across(root, extent(900, 100), :ltr) == [4, 2, 3, 1]
  expect ids_across(root, extent(900, 100), :rtl) == [4, 3, 2, 1]
}

test "a row keeps its order when some of its parts fold" {
  root = row(9, [pane(1), pane(2, width: 400), pane(3), pane(4)], runs: :always_ltr)
  expect ids_across(root, extent(400, 100), each(Direction.all)) == [1, 3, 4]
}

// Where each pane begins, worked out as a person would from the panes' widths alone.
fn lefts_by_hand(
  node: Node,
  left: Int,
  placed: Arrangement,
  preview: Direction,
) -> List<(Id, Int)> {
  :group(group) = node.part else return [(node.id(), left)]
  var parts = group.children.filter(child => width_by_hand(child, placed) > 0)
  if group.runs == :always_rtl or (group.runs == :with_preview and preview == :rtl) {
    parts.reverse()
  }

  var lefts = List<(Id, Int)>(), next = left
  for part in parts {
    lefts += lefts_by_hand(part, next, placed, preview)
    if group.axis == :across { next += width_by_hand(part, placed) + 6 }
  }

  lefts
}

fn width_by_hand(node: Node, placed: Arrangement) -> Int {
  :group(group) = node.part else {
    return placed.panes.first_where(it => it.pane.id == node.id())?.area.width else 0
  }

  widths = group.children.map(child => width_by_hand(child, placed)).filter(width => width > 0)
  first = widths.first() else return 0
  if group.axis == :down { first } else { widths.sum() + 6 * (widths.size - 1) }
}

test "each row runs its own way or the preview's, and no setting changes a size" (
  seed: u32,
  direction: Direction,
) {
  undirected = capped_scenes(seed)
  for i, (space, window) in directed_scenes(seed) {
    placed = lay_out(space, window, direction, 16)
    plain = lay_out(undirected[i].0, window, :ltr, 16)
    expect placed.panes.map(it => (it.pane.id, Int(it.area.x))).sorted()
      == lefts_by_hand(space.root, 0, plain, direction).sorted()
    expect placed.panes.map(it => Area { ..it.area, x: 0 })
      == plain.panes.map(it => Area { ..it.area, x: 0 })
  }
}
