import json
import ./sketches { column, extent, pane, row }

test "a pane folds at the first pixel that's missing, counting the dividers" {
  space = Workspace { root: row(9, [pane(1), pane(2), pane(3)]), fold_order: [2, 3, 1] }
  expect space.shown_in(extent(312, 100)) == [2, 3, 1]
  expect space.shown_in(extent(311, 100)) == [3, 1]
  expect space.shown_in(extent(206, 100)) == [3, 1]
  expect space.shown_in(extent(205, 100)) == [1]
}

test "the last pane stays, even where it doesn't fit" {
  space = Workspace { root: row(9, [pane(1, width: 500), pane(2)]), fold_order: [2, 1] }
  expect space.shown_in(extent(300, 300)) == [1]
}

test "a last pane that's too tall is left alone, however wide the window is" {
  space = Workspace { root: row(9, [pane(1, height: 800), pane(2)]), fold_order: [2, 1] }
  expect space.shown_in(extent(5120, 799)) == [1] and space.shown_in(extent(5120, 800)) == [2, 1]
}

test "a pane isn't folded if that wouldn't help" {
  root = row(9, [column(8, [pane(1), pane(2)]), pane(3)])
  expect Workspace { root, fold_order: [2, 3, 1] }.shown_in(extent(205, 400)) == [2, 1]
  expect Workspace { root, fold_order: [3, 2, 1] }.shown_in(extent(400, 205)) == [3, 1]
}

test "a small pane comes back when a larger one has folded" {
  root = row(9, [pane(1), pane(2, width: 300), pane(3)])
  space = Workspace { root, fold_order: [1, 2, 3] }
  expect space.shown_in(extent(406, 100)) == [2, 3]
  expect space.shown_in(extent(405, 100)) == [1, 3]
}

test "a saved workspace is refused unless its order has each pane once" {
  saved = json.encode_deep(Workspace { root: row(9, [pane(1), pane(2)]), fold_order: [2, 1] })
  expect json.try_decode<Workspace>(saved) is not none
  for order in ["[]", "[2]", "[2,2]", "[2,9]", "[2,1,1]"] {
    expect json.try_decode<Workspace>(saved.replace("[2,1]", order)) is none
  }
}

test "a saved workspace is refused if two panes share an id" {
  saved = json.encode_deep(Workspace { root: row(9, [pane(1), pane(2)]), fold_order: [2, 1] })
  expect json.try_decode<Workspace>(saved.replace("2", "1")) is none
}
