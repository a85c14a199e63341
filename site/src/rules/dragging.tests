import ./sketches { Sketch, column, extent, nodes_of, pane, row, scenes, sketched }

fn widths(space: Workspace, window: Extent) -> List<Int> {
  lay_out(space, window, :ltr, 16).panes.map(it => Int(it.area.width))
}

fn in_a_row(panes: List<Node>) -> Workspace {
  Workspace { root: row(9, panes), fold_order: [1, 2, 3] }
}

test "a drag trades room between the two neighbors, and shows at other sizes" {
  space = dragged(in_a_row([pane(1), pane(2), pane(3)]), extent(612, 100), [0], 50, 16)
  expect widths(space, extent(612, 100)) == [250, 150, 200]
  expect widths(space, extent(1212, 100)) == [500, 300, 400]
}

test "a neighbor at its minimum pushes the next pane, until they all are" {
  (space, window) = (in_a_row([pane(1), pane(2), pane(3)]), extent(612, 100))
  expect widths(dragged(space, window, [0], 130, 16), window) == [330, 100, 170]
  expect widths(dragged(space, window, [0], 9999, 16), window) == [400, 100, 100]
  expect widths(dragged(space, window, [1], -130, 16), window) == [170, 100, 330]
}

test "a drag that goes nowhere leaves the weights as they were written" {
  space = in_a_row([pane(1), pane(2, weight: 5), pane(3, weight: 5)])
  expect dragged(space, extent(612, 100), [0], 0, 16) == space
  expect dragged(space, extent(612, 100), [0], -40, 16) == space
  expect dragged(space, extent(612, 100), [2], 40, 16) == space
}

test "a folded pane keeps its share for the windows where it shows" {
  space = in_a_row([pane(1, width: 300), pane(2), pane(3)])
  changed = dragged(space, extent(406, 100), [1], 50, 16)
  expect widths(changed, extent(406, 100)) == [250, 150]
  expect widths(changed, extent(1212, 100)) == [400, 500, 300]
}

test "a pane that's held at its minimum doesn't gain weight from another divider's drag" {
  space = in_a_row([pane(1, width: 200), pane(2, weight: 2), pane(3, weight: 2)])
  changed = dragged(space, extent(612, 100), [1], 50, 16)
  expect widths(changed, extent(612, 100)) == [200, 250, 150]
  expect widths(changed, extent(2012, 100)) == [400, 1000, 600]
}

test "a pane that's pushed to its minimum gets that size as its weight" {
  // It had 120 of the 600 pixels, and its old proportion would be worth more than 100.
  space = in_a_row([pane(1, weight: 2), pane(2), pane(3, weight: 2)])
  changed = dragged(space, extent(612, 100), [0], 60, 16)
  expect widths(changed, extent(1212, 100)) == [600, 200, 400]
}

test "a folded pane's weight is rounded to the nearest pixel" {
  // Its 2 units are worth 266.67 pixels, where the others' 3 have 400.
  space = in_a_row([pane(1, weight: 2, width: 300), pane(2), pane(3, weight: 2)])
  expect dragged(space, extent(406, 100), [1], 17, 16).root
    == row(9, [pane(1, weight: 267, width: 300), pane(2, weight: 150), pane(3, weight: 250)])
}

test "a folded pane's weight stops at 10,000" {
  // Its 50 units would be worth 34,000 pixels.
  space = in_a_row([pane(1, weight: 50, width: 2000), pane(2), pane(3)])
  expect dragged(space, extent(1366, 768), [1], 4, 16).root
    == row(9, [pane(1, weight: 10_000, width: 2000), pane(2, weight: 684), pane(3, weight: 676)])
}

test "a nested divider moves down, and leaves the columns alone" {
  root = row(9, [pane(1), column(8, [pane(2), pane(3)])])
  window = extent(406, 406)
  changed = dragged(Workspace { root, fold_order: [1, 2, 3] }, window, [1, 0], 70, 16)
  expect lay_out(changed, window, :rtl, 16).panes.map(it => it.area.height) == [406, 270, 130]
  expect widths(changed, window) == [200, 200, 200]
}

test "any divider is still there after a drag, and where the pointer left it" (
  sketches: List<Sketch>,
  window: Extent,
  seed: u32,
  distance: Int,
) {
  expect_followed(sketched(sketches), window, distance)
  for i, (space, size) in scenes(seed) {
    expect_followed(space, size, [1, -1, 7, -7, 90, -90, 400, -400, 1500, -1500][i])
  }
}

fn expect_followed(space: Workspace, window: Extent, distance: Int) {
  for at, was in lay_out(space, window, :rtl, 16).dividers {
    now = lay_out(dragged(space, window, was.path, distance, 16), window, :rtl, 16).dividers[at]
    (from, to) = (was.divider.area, now.divider.area)
    went = if was.divider.axis == :across { from.x - to.x } else { to.y - from.y }
    expect now.path == was.path
    expect went == distance
      or (if distance < 0 { now.divider.back } else { now.divider.forward }) == 0
  }
}

// The figure was recorded before panes could have maximums.
test "a workspace with no maximums is laid out and dragged as it always has been" {
  set_time_limit(120s)
  var digest = 0
  for (space, window) in List.filled_by(60, seed => scenes(u32(seed))).flat_map(it => it) {
    placed = lay_out(space, window, :ltr, 16)
    var figures = placed.panes.flat_map(it => [Int(it.area.width), it.area.height])
    for it in placed.dividers {
      figures += [it.divider.back, it.divider.forward]
      for distance in [3, -40, 300, -5000] {
        figures += nodes_of(dragged(space, window, it.path, distance, 16).root)
          .map(node => node.weight)
      }
    }

    for figure in figures { digest = (31 * digest + figure) % 1_000_000_007 }
  }

  expect digest == 504_221_394
}
