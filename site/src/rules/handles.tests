import ./geometry { Direction }
import ./layout { lay_out }
import ./sketches { column, directed_scenes, extent, pane, row, scenes }
import ./workspace { Workspace }

test "a handle is only held back by the panes that touch it" {
  top = row(7, [pane(1, weight: 400), pane(2, weight: 200), pane(3, weight: 40, width: 40)])
  root = column(9, [top, row(8, [pane(4, weight: 340), pane(5, weight: 306)])])
  placed = lay_out(Workspace { root, fold_order: [1, 2, 3, 4, 5] }, extent(652, 406), :rtl, 16)
  expect placed.dividers
      .map(it => reach_of(it.divider, placed.panes))
      .map(it => (it.before, it.after))
    == [(50, 100), (10, 50), (50, 50), (76, 85)]
}

test "no handle reaches the middle of a pane or of another divider" (
  seed: u32,
  direction: Direction,
) {
  for (space, window) in scenes(seed) + directed_scenes(seed) {
    placed = lay_out(space, window, direction, 16)
    areas = placed.panes.map(it => it.area) + placed.dividers.map(it => it.divider.area)
    for it in placed.dividers {
      (line, reach) = (it.divider.area, reach_of(it.divider, placed.panes))
      (left, right, up, down) = match it.divider.axis {
        :across => (reach.before, reach.after, 0, 0)
        :down => (0, 0, reach.before, reach.after)
      }

      expect reach.before >= 10 and reach.after >= 10
      expect [line] == areas.filter(area => {
        line.x - left <= area.x + area.width / 2 < line.x + line.width + right
          and line.y - up <= area.y + area.height / 2 < line.y + line.height + down
      })
    }
  }
}
