import ./sketches { Sketch, column, pane, row, scenes, sketched }

test "each fold is marked at the last width where the pane still shows" {
  root = row(9, [pane(1), pane(2, width: 300), pane(3)])
  found = bands(Workspace { root, fold_order: [1, 2, 3] }, 500, 100, 900)
  expect folds_between(found) == [
    Fold { width: 512, gone: [1], back: [] },
    Fold { width: 406, gone: [2], back: [1] },
    Fold { width: 206, gone: [1], back: [] },
  ]
}

test "a pane that's too tall for the window shows at no width" {
  root = column(9, [pane(1, height: 400), pane(2)])
  found = bands(Workspace { root, fold_order: [1, 2] }, 505, 100, 900)
  expect found == [Band { from: 100, to: 900, shown: [2] }]
}

test "a pane goes at every mark" (sketches: List<Sketch>, size: Extent, seed: u32) {
  for (space, window) in [(sketched(sketches), size)] + scenes(seed) {
    for fold in folds_between(bands(space, window.height, 0, 10_000)) {
      expect not fold.gone.is_empty()
    }
  }
}
