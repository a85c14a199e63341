// Why a band ends where its panes' minimums stop fitting, and nowhere else.
part of bands

proof fn holds_while_they_fit(root: Node, order: [Id], window: Extent, narrower: Extent) {
  spec shown = survivors(root, order, window)

  require narrower.height == window.height and narrower.width <= window.width
  require shown.size <= 1 or span_of(root, :across, shown) - gap <= narrower.width

  claim survivors(root, order, narrower) == shown

  if order.size > 1 {
    span_grows(root, :across, survivors(root, order[1..], window), shown)
    holds_while_they_fit(root, order[1..], window, narrower)
  }
}

proof fn loses_a_pane(space: Workspace, window: Extent, narrower: Extent) {
  spec shown = survivors(space.root, space.fold_order, window)
  spec fewer = survivors(space.root, space.fold_order, narrower)

  require shown.size > 1 and span_of(space.root, :across, shown) - gap > narrower.width

  claim any id in shown { not fewer.has(id) }

  // If they all stayed there would be at least two, and two or more always fit.
  if every id in shown { fewer.has(id) } {
    ids_are_distinct(space)
    survivors_are_distinct(space.root, space.fold_order, window)
    prove shown[0] != shown[1] and fewer.has(shown[0]) and fewer.has(shown[1])
    span_grows(space.root, :across, shown, fewer)
  }
}

proof fn survivors_are_distinct(root: Node, order: [Id], window: Extent) {
  require order.all_distinct(id => id)
  claim survivors(root, order, window).all_distinct(id => id)

  if order.size > 1 { survivors_are_distinct(root, order[1..], window) }
}

proof fn bands_give_marks(
  found: [Band],
  folds: [Fold],
  space: Workspace,
  height: Pixels,
  narrowest: Pixels,
  widest: Pixels,
) {
  require found.size > 0 and found[0].to == widest and found[found.size - 1].from == narrowest
  require every i in 1..found.size { found[i].to == found[i - 1].from - 1 }
  require every band in found { is_true_of(band, space, height) }
  require every band in found {
    band.from == narrowest or ends_at_a_fold(band, space, height)
  }

  require folds.size == found.size - 1
  require every i, fold in folds { is_between(fold, found[i], found[i + 1]) }
  claim are_the_marks(folds, space, height, narrowest, widest)

  prove every band in found { band.from <= band.to }
  prove every i, band in found { narrowest <= band.from and band.to <= widest } by {
    is_within(found, i)
  }

  prove every i, fold in folds { fold.width == found[i].from }
  prove every i, fold in folds {
    narrowest < fold.width <= widest and is_true_mark(fold, space, height)
  } by {
    prove narrowest <= found[i + 1].from
    is_true_between(fold, found[i], found[i + 1], space, height)
  }

  prove every width in narrowest + 1..=widest {
    (any fold in folds { fold.width == width }) or every id: Id {
      shows(id, space, width, height) == shows(id, space, width - 1, height)
    }
  } by {
    at = band_with(found, width)
    prove is_true_of(found[at], space, height)
    prove if found[at].from == width { folds[at].width == width }
  }
}

proof fn is_true_between(
  fold: Fold,
  wider: Band,
  narrower: Band,
  space: Workspace,
  height: Pixels,
) {
  require is_between(fold, wider, narrower) and narrower.to == wider.from - 1
  require is_true_of(wider, space, height) and is_true_of(narrower, space, height)
  require ends_at_a_fold(wider, space, height)
  claim is_true_mark(fold, space, height)
}

proof fn is_within(found: [Band], at: Size) {
  require at < found.size and every band in found { band.from <= band.to }
  require every i in 1..found.size { found[i].to == found[i - 1].from - 1 }
  claim found[found.size - 1].from <= found[at].from and found[at].to <= found[0].to

  if at > 0 { is_within(found[1..], at - 1) } else if found.size > 1 { is_within(found[1..], 0) }
}

// The position of the band that has this width.
pub spec fn band_with(found: [Band], width: Int) -> Int {
  require found.size > 0 and found[found.size - 1].from <= width <= found[0].to
  require every i in 1..found.size { found[i].to == found[i - 1].from - 1 }
  claim 0 <= result < found.size and found[result].from <= width <= found[result].to

  if found[0].from <= width { 0 } else { 1 + band_with(found[1..], width) }
}
