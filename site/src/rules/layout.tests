import ./sketches { Sketch, capped_scenes, column, extent, pane, row, scenes, sketched }
import ./tree { Node }

test "right to left, the first pane is on the right and keeps its odd pixel" {
  root = row(9, [pane(1), column(8, [pane(2), pane(3)])])
  space = Workspace { root, fold_order: [1, 2, 3] }
  placed = lay_out(space, extent(407, 206), :rtl, 16)
  expect placed.panes.map(it => (it.area.x, it.area.y, it.area.width))
    == [(206, 0, 201), (0, 0, 200), (0, 106, 200)]
  expect placed.dividers.map(it => it.divider.area.x) == [200, 0]
}

test "a window that's too small for any pane is filled by the last" {
  space = Workspace { root: row(9, [pane(1), pane(2)]), fold_order: [2, 1] }
  placed = lay_out(space, extent(60, 500), :rtl, 16)
  expect placed.panes.map(it => (it.pane.id, it.area)) == [(1, extent(60, 500).area())]
  expect placed.dividers.is_empty()
}

// The least size of the panes in `shown`, worked out as a person would, or none if they've all
// gone.
fn least_by_hand(node: Node, shown: [Id]) -> (Int, Int)? {
  match node.part {
    :pane(pane) => if shown.has(pane.id) { (pane.min_width, pane.min_height) } else { none }
    :group(group) => {
      sizes = group.children.filter_map(child => least_by_hand(child, shown))
      (widest, tallest) = (try sizes.map(it => it.0).max(), try sizes.map(it => it.1).max())
      dividers = 6 * (sizes.size - 1)
      match group.axis {
        :across => (sizes.sum(it => it.0) + dividers, tallest)
        :down => (widest, sizes.sum(it => it.1) + dividers)
      }
    }
  }
}

test "any workspace fills any window, and folds only what can't fit" (
  sketches: List<Sketch>,
  window: Extent,
  seed: u32,
  direction: Direction,
) {
  expect_filled(sketched(sketches), window, direction)
  for (space, size) in scenes(seed) + capped_scenes(seed) { expect_filled(space, size, direction) }
}

fn expect_filled(space: Workspace, window: Extent, direction: Direction) {
  placed = lay_out(space, window, direction, 16)
  areas = placed.panes.map(it => it.area) + placed.dividers.map(it => it.divider.area)
  expect areas.sum(it => Int(it.width) * it.height) == window.width * window.height
  expect placed.dividers.size == placed.panes.size - 1

  drawn = placed.panes.map(it => it.pane.id)
  for id in space.fold_order {
    if drawn.has(id) { continue }
    (least_width, least_height) = least_by_hand(space.root, drawn + [id]) else panic("it has panes")
    expect least_width > window.width or least_height > window.height
  }
}
