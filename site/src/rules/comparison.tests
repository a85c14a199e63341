import ./examples
import ./sketches { extent, pane, row }

test "a language is judged by its pane that folds last" {
  root = row(9, [pane(1, weight: 932), pane(2, weight: 482)])
  window = extent(1420, 500)
  expect reading_of(Workspace { root, fold_order: [1, 2] }, window, :english, 20) == :characters(50)
  expect reading_of(Workspace { root, fold_order: [2, 1] }, window, :english, 20)
    == :characters(100)
  expect reading_of(Workspace { root, fold_order: [2, 1] }, window, :persian, 20) == :no_pane
}

test "a language isn't folded while a smaller pane of it still shows" {
  texts = [pane(2, width: 600, content: :persian), pane(3, width: 320, content: :persian)]
  space = Workspace { root: row(9, [pane(1, width: 320)] + texts), fold_order: [3, 2, 1] }

  // Pane 2 has folded, and the other two share 677 pixels.
  expect reading_of(space, extent(683, 768), :persian, 16) == :characters(47)
}

test "only readable lines score" {
  space = Workspace { root: pane(1), fold_order: [1] }
  screens = [436, 437, 715, 716].map(width => Screen { name: "", width, height: 500 })
  expect score(space, screens, 20) == 2
}

test "a curve drops where another pane appears" {
  space = Workspace { root: row(9, [pane(1, width: 482), pane(2, width: 482)]), fold_order: [1, 2] }
  ends = curve(space, 500, :english, 20).map(piece => (piece.first(), piece.last()))
  expect ends == [
    (Point { width: 320, characters: 32 }, Point { width: 969, characters: 104 }),
    (Point { width: 970, characters: 50 }, Point { width: 5120, characters: 280 }),
  ]
  expect curve(space, 500, :persian, 20).is_empty()
}

// Where the straight line between two of a piece's points is, at this width.
fn plotted_at(piece: [Point], width: Int) -> F64 {
  next = piece.find_where(point => point.width > width) else panic("the piece goes past it")
  (from, to) = (piece[next - 1], piece[next])
  along = F64(width - from.width) / F64(to.width - from.width)
  F64(from.characters) + along * (F64(to.characters) - F64(from.characters))
}

test "a curve stays near the previews between its points, even where it bends" {
  wide_margins = examples.first_desk().layouts[2].workspace
  piece = curve(wide_margins, 768, :persian, 16).last() else panic("Source shows")
  expect piece.first()?.width == 1138 and piece.last()?.width == 5120
  expect (plotted_at(piece, 1700) - 45.0).abs() <= 1.0
  expect (plotted_at(piece, 2560) - 70.0).abs() <= 1.0
}
