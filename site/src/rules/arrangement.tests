import ./geometry { Extent }
import ./sketches { column, extent, pane, row }

fn place_in(root: Node, window: Extent, shown: [Id]) -> Arrangement {
  place(root, Frame { area: window.area(), shown, text_size: 16, direction: :ltr })
}

fn boxes(placed: Arrangement) -> List<Text> {
  areas = placed.panes.map(it => it.area) + placed.dividers.map(it => it.divider.area)
  areas.map(it => "{it.x},{it.y} {it.width}x{it.height}")
}

test "weights share what the dividers leave, at every level" {
  root = row(9, [pane(1), column(8, [pane(2, weight: 3), pane(3)], weight: 2)])
  placed = place_in(root, extent(906, 806), [1, 2, 3])
  expect boxes(placed)
    == ["0,0 300x806", "306,0 600x600", "306,606 600x200", "300,0 6x806", "306,600 600x6"]
  expect placed.dividers.map(it => it.path) == [[0], [1, 0]]
}

test "a folded pane takes its divider with it, wherever it is" {
  root = row(9, [pane(1), pane(2), pane(3)])
  pairs: List<List<Id>> = [[1, 2], [1, 3], [2, 3]]
  for shown in pairs {
    placed = place_in(root, extent(406, 100), shown)
    expect boxes(placed) == ["0,0 200x100", "206,0 200x100", "200,0 6x100"]
  }
}

test "a group is held at the minimums of the panes inside it" {
  root = row(9, [column(8, [pane(1, width: 250), pane(2)]), pane(3, weight: 9)])
  placed = place_in(root, extent(506, 206), [1, 2, 3])
  expect placed.panes.map(it => it.area.width) == [250, 250, 250]
}

test "a divider knows how far it can go each way" {
  root = row(9, [pane(1), pane(2), pane(3, width: 150)])
  placed = place_in(root, extent(612, 100), [1, 2, 3])
  expect placed.dividers.map(it => (it.divider.back, it.divider.forward)) == [(100, 150), (200, 50)]
}
