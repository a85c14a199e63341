import ./sketches {
  Sketch, capped_scenes, column, directed_scenes, extent, nodes_of, pane, row, scenes, sketched,
}

fn widths(space: Workspace, window: Extent) -> List<Int> {
  lay_out(space, window, :ltr, 16).panes.map(it => Int(it.area.width))
}

fn in_a_row(panes: List<Node>) -> Workspace {
  Workspace { root: row(9, panes), fold_order: [1, 2, 3] }
}

test "a drag trades room between the two neighbors, and shows at other sizes" {
  space = dragged(in_a_row([pane(1), pane(2), pane(3)]), extent(612, 100), [0], 50, 16)
  expect widths(space, extent(612, 100)) == [250, 150, 200]
  expect widths(space, extent(1212, 100)) == [500, 300, 400]
}

test "a neighbor at its minimum pushes the next pane, until they all are" {
  (space, window) = (in_a_row([pane(1), pane(2), pane(3)]), extent(612, 100))
  expect widths(dragged(space, window, [0], 130, 16), window) == [330, 100, 170]
  expect widths(dragged(space, window, [0], 9999, 16), window) == [400, 100, 100]
  expect widths(dragged(space, window, [1], -130, 16), window) == [170, 100, 330]
}

test "a drag that goes nowhere leaves the weights as they were written" {
  space = in_a_row([pane(1), pane(2, weight: 5), pane(3, weight: 5)])
  expect dragged(space, extent(612, 100), [0], 0, 16) == space
  expect dragged(space, extent(612, 100), [0], -40, 16) == space
  expect dragged(space, extent(612, 100), [2], 40, 16) == space
}

test "a folded pane keeps its share for the windows where it shows" {
  space = in_a_row([pane(1, width: 300), pane(2), pane(3)])
  changed = dragged(space, extent(406, 100), [1], 50, 16)
  expect widths(changed, extent(406, 100)) == [250, 150]
  expect widths(changed, extent(1212, 100)) == [400, 500, 300]
}

test "a pane that's held at its minimum doesn't gain weight from another divider's drag" {
  space = in_a_row([pane(1, width: 200), pane(2, weight: 2), pane(3, weight: 2)])
  changed = dragged(space, extent(612, 100), [1], 50, 16)
  expect widths(changed, extent(612, 100)) == [200, 250, 150]
  expect widths(changed, extent(2012, 100)) == [400, 1000, 600]
}

test "a pane that's pushed to its minimum gets that size as its weight" {
  // It had 120 of the 600 pixels, and its old proportion would be worth more than 100.
  space = in_a_row([pane(1, weight: 2), pane(2), pane(3, weight: 2)])
  changed = dragged(space, extent(612, 100), [0], 60, 16)
  expect widths(changed, extent(1212, 100)) == [600, 200, 400]
}

test "a folded pane's weight is rounded to the nearest pixel" {
  // Its 2 units are worth 266.67 pixels, where the others' 3 have 400.
  space = in_a_row([pane(1, weight: 2, width: 300), pane(2), pane(3, weight: 2)])
  expect dragged(space, extent(406, 100), [1], 17, 16).root
    == row(9, [pane(1, weight: 267, width: 300), pane(2, weight: 150), pane(3, weight: 250)])
}

test "a folded pane's weight stops at 10,000" {
  // Its 50 units would be worth 34,000 pixels.
  space = in_a_row([pane(1, weight: 50, width: 2000), pane(2), pane(3)])
  expect dragged(space, extent(1366, 768), [1], 4, 16).root
    == row(9, [pane(1, weight: 10_000, width: 2000), pane(2, weight: 684), pane(3, weight: 676)])
}

fn weights(space: Workspace) -> List<Int> {
  nodes_of(space.root)[1..].map(node => Int(node.weight))
}

test "a neighbor at its maximum is pulled along, until every part behind is at its own" {
  space = in_a_row([pane(1, most: :pixels(330)), pane(2, most: :pixels(320)), pane(3)])
  window = extent(912, 100)
  expect widths(dragged(space, window, [1], 15, 16), window) == [300, 315, 285]
  expect widths(dragged(space, window, [1], 35, 16), window) == [315, 320, 265]
  expect widths(dragged(space, window, [1], 999, 16), window) == [330, 320, 250]
  expect widths(dragged(space, window, [0], -35, 16), window) == [265, 320, 315]
}

test "no divider moves in a row that's as wide as its maximum, or wider" {
  space = in_a_row([1, 2, 3].map(id => pane(id, most: :pixels(200))))
  expect dragged(space, extent(each(612, 613, 900), 100), [each(0, 1)], each(-50, 50), 16) == space
}

test "a pane that's held at its maximum isn't starved on a smaller screen" {
  space = in_a_row([pane(1), pane(2), pane(3, weight: 4, most: :pixels(600))])
  changed = dragged(space, extent(2012, 100), [0], 70, 16)
  expect weights(changed) == [770, 630, 2800]
  expect widths(changed, extent(912, 100)) == [165, 135, 600]
  expect widths(changed, extent(762, 100)) == [138, 112, 500]
}

test "a held pane keeps its share of the weights even if every part was at a limit" {
  panes = [pane(1, weight: 9, most: :pixels(300)), pane(2), pane(3, weight: 30, most: :pixels(200))]
  expect weights(dragged(in_a_row(panes), extent(612, 100), [0], -50, 16)) == [250, 150, 1200]
}

test "a pane whose maximum is its minimum keeps its proportion, however large or small" {
  (weight, worth) = each((1, 50), (20, 1000))
  panes = [pane(1, weight: 4), pane(2, weight: 4), pane(3, weight: weight, most: :pixels(100))]
  expect weights(dragged(in_a_row(panes), extent(512, 100), [0], 10, 16)) == [210, 190, worth]
}

test "a held pane's weight stops at 10,000, and the divider still goes the whole way" {
  space = in_a_row([pane(1), pane(2), pane(3, weight: 50, most: :pixels(600))])
  changed = dragged(space, extent(2012, 100), [0], 1, 16)
  expect weights(changed) == [701, 699, 10_000]
  expect widths(changed, extent(2012, 100)) == [701, 699, 600]
}

test "a nested divider moves down, and leaves the columns alone" {
  root = row(9, [pane(1), column(8, [pane(2), pane(3)])])
  window = extent(406, 406)
  changed = dragged(Workspace { root, fold_order: [1, 2, 3] }, window, [1, 0], 70, 16)
  expect lay_out(changed, window, :rtl, 16).panes.map(it => it.area.height) == [406, 270, 130]
  expect widths(changed, window) == [200, 200, 200]
}

test "any divider is still there after a drag, and where the pointer left it" (
  sketches: List<Sketch>,
  window: Extent,
  seed: u32,
  distance: Int,
) {
  expect_followed(sketched(sketches), window, distance)
  for i, (space, size) in scenes(seed) + capped_scenes(seed) + directed_scenes(seed) {
    expect_followed(space, size, [1, -1, 7, -7, 90, -90, 400, -400, 1500, -1500][i % 10])
  }
}

fn expect_followed(space: Workspace, window: Extent, distance: Int) {
  for at, was in lay_out(space, window, :rtl, 16).dividers {
    now = lay_out(dragged(space, window, was.path, distance, 16), window, :rtl, 16).dividers[at]
    (from, to) = (was.divider.area, now.divider.area)
    went = match space.root.at(was.path[..was.path.size - 1])?.part {
      some(:group(group)) if group.axis == :down => to.y - from.y
      some(:group(group)) if group.runs == :always_ltr => to.x - from.x
      else => from.x - to.x
    }

    expect now.path == was.path
    expect went == distance
      or (if distance < 0 { now.divider.back } else { now.divider.forward }) == 0
  }
}

// The figure was recorded before panes could have maximums.
test "a workspace with no maximums is laid out and dragged as it always has been" {
  set_time_limit(120s)
  var digest = 0
  for (space, window) in List.filled_by(60, seed => scenes(u32(seed))).flat_map(it => it) {
    placed = lay_out(space, window, :ltr, 16)
    var figures = placed.panes.flat_map(it => [Int(it.area.width), it.area.height])
    for it in placed.dividers {
      figures += [it.divider.back, it.divider.forward]
      for distance in [3, -40, 300, -5000] {
        figures += nodes_of(dragged(space, window, it.path, distance, 16).root)
          .map(node => node.weight)
      }
    }

    for figure in figures { digest = (31 * digest + figure) % 1_000_000_007 }
  }

  expect digest == 504_221_394
}

// The figure was recorded before a row could run one way.
test "a workspace whose rows run with the preview is drawn and dragged as it always has been" {
  set_time_limit(120s)
  var digest = 0
  for (space, window) in List.filled_by(30, seed => capped_scenes(u32(seed))).flat_map(it => it) {
    var spaces: List<Workspace> = [space]
    for i, it in lay_out(space, window, :ltr, 16).dividers {
      spaces.push(dragged(space, window, it.path, [3, -40, 300, -5000][i % 4], 16))
    }

    for direction in Direction.all {
      for placed in spaces.map(it => lay_out(it, window, direction, 16)) {
        areas = placed.panes.map(it => it.area) + placed.dividers.map(it => it.divider.area)
        figures = areas.flat_map(it => [Int(it.x), it.y, it.width, it.height])
          + placed.dividers.flat_map(it => [Int(it.divider.back), it.divider.forward])
        for figure in figures { digest = (31 * digest + figure) % 1_000_000_007 }
      }
    }
  }

  expect digest == 930_657_071
}
