import ./bands { bands }
import ./report { fullness_of }
import ./sketches { Sketch, capped_scenes, pane, row, scenes, sketched }

test "a pane is tight from where it appears until its weight earns it more" {
  space = Workspace { root: row(9, [pane(1), pane(2, weight: 3)]), fold_order: [1, 2] }
  first = space.pane(1) else panic("it's there")

  // A quarter of 402 pixels is the first that rounds up to 101.
  expect bars_of(first, space, 500, bands(space, 500, 100, 900), 16)
    == [Bar { from: 206, to: 407, is_tight: true }, Bar { from: 408, to: 900, is_tight: false }]
}

test "a pane can be at both of its limits, and is over its maximum once the others have theirs" {
  root = row(9, [pane(1, most: :pixels(100)), pane(2, most: :pixels(300))])
  space = Workspace { root, fold_order: [1, 2] }
  found = bands(space, 500, 100, 900)
  expect bars_of(root.panes()[0], space, 500, found, 16) == [
    Bar { from: 206, to: 406, is_tight: true, fullness: :full },
    Bar { from: 407, to: 900, is_tight: false, fullness: :over },
  ]
}

test "the bars agree with a layout at any width" (sketches: List<Sketch>, size: Extent, seed: u32) {
  for (space, window) in [(sketched(sketches), size)]
      + scenes(seed)[..3]
      + capped_scenes(seed)[3..6] {
    expect_bars_agree(space, window)
  }
}

fn expect_bars_agree(space: Workspace, window: Extent) {
  Extent { width, height } = window
  drawn = lay_out(space, window, :rtl, 16).panes
  found = bands(space, height, 0, 10_000)
  for pane in space.root.panes() {
    bars = bars_of(pane, space, height, found, 16).filter(bar => bar.from <= width <= bar.to)
    boxes = drawn.filter(it => it.pane == pane)
    expect bars.map(bar => bar.is_tight) == boxes.map(it => it.area.width <= pane.min_width)
    expect bars.map(bar => bar.fullness) == boxes.map(it => fullness_of(it, 16))
  }
}

test "the bars agree with the layouts at every width" {
  (space, window) = (scenes(1) + capped_scenes(1))[each(0..20)]
  found = bands(space, window.height, 320, 5120)
  lanes = space.root.panes().map(it => (it, bars_of(it, space, window.height, found, 16)))
  for width in 320..=5120 {
    drawn = lay_out(space, Extent { ..window, width }, :ltr, 16).panes
    for (pane, bars) in lanes {
      expect bars
          .filter(bar => bar.from <= width <= bar.to)
          .map(bar => (bar.is_tight, bar.fullness))
        == drawn
          .filter(it => it.pane.id == pane.id)
          .map(it => (it.area.width <= pane.min_width, fullness_of(it, 16)))
    }
  }
}
