import ./sketches { column, extent, pane, row }

test "a report names the panes that fold in their order, and those with no room to spare" {
  root = row(9, [pane(1), pane(2), pane(3), pane(4, weight: 9)])
  space = Workspace { root, fold_order: [3, 1, 2, 4] }
  expect report(space, extent(5000, 500), 16) == "Every pane shows."
  expect report(space, extent(500, 500), 16)
    == "Every pane shows. Pane 1, Pane 2 and Pane 3 are at their minimums."
  expect report(space, extent(250, 500), 16)
    == "Pane 3 and Pane 1 fold away. Pane 2 is at its minimum."
  expect report(space, extent(500, 99), 16)
    == "Pane 3, Pane 1 and Pane 2 fold away. Pane 4 is under its minimum, but never folds."
}

test "a report names the panes that are at their maximums, and those that are over" {
  pair = column(8, [pane(1, most: :pixels(200)), pane(2, most: :pixels(250))])
  space = Workspace { root: row(9, [pair, pane(3, most: :pixels(40))]), fold_order: [1, 2, 3] }
  start = "Every pane shows. Pane 3 is at its minimum."
  expect report(space, extent(305, 500), 16) == "{start} Pane 3 is at its maximum."
  expect report(space, extent(306, 500), 16) == "{start} Pane 1 and Pane 3 are at their maximums."
  expect report(space, extent(356, 500), 16)
    == "{start} Pane 2 and Pane 3 are at their maximums. Pane 1 is too wide."
  expect report(space, extent(357, 500), 16)
    == "{start} Pane 3 is at its maximum. Pane 1 and Pane 2 are too wide."
}

expect listed(["متن", "Notes"]) == "\u{2068}متن\u{2069} and Notes"
