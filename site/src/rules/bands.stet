// The window widths at which panes fold away.
import ./geometry { Extent, gap }
import ./shares { Pixels }
import ./tree { Id, Node, span_grows, span_of }
import ./workspace { Workspace, survivors }

// A run of widths, from `from` up to and including `to`, at which the same panes show.
pub data Band { from: Pixels, to: Pixels, shown: List<Id> }

// Splits the widths from `narrowest` to `widest` into bands, widest first, for windows of one
// height.
pub fn bands(space: Workspace, height: Pixels, narrowest: Pixels, widest: Pixels) -> List<Band> {
  require narrowest <= widest
  claim result.size > 0 and result[0].to == widest and result[result.size - 1].from == narrowest
  claim every i in 1..result.size { result[i].to == result[i - 1].from - 1 }
  claim every band in result { is_true_of(band, space, height) }

  var found: List<Band> = [band_below(space, height, narrowest, widest)]
  while found[found.size - 1].from > narrowest {
    found.push(band_below(space, height, narrowest, found[found.size - 1].from - 1))
  }

  found
}

pub spec fn is_true_of(band: Band, space: Workspace, height: Pixels) -> Bool {
  band.from <= band.to and every width: Pixels {
    if band.from <= width <= band.to {
      survivors(space.root, space.fold_order, Extent { width, height }) == band.shown
    }
  }
}

// The panes that show at `to` go on showing, down to the width that their minimums add up to.
fn band_below(space: Workspace, height: Pixels, narrowest: Pixels, to: Pixels) -> Band {
  proved require narrowest <= to
  claim result.to == to and result.from >= narrowest and is_true_of(result, space, height)

  window = Extent { width: to, height }
  shown = space.shown_in(window)
  least = if shown.size == 1 { 0 } else { space.root.span(:across, shown) - gap }
  prove every width: Pixels {
    if least <= width <= to {
      survivors(space.root, space.fold_order, Extent { width, height }) == shown
    }
  } by {
    holds_while_they_fit(space.root, space.fold_order, window, Extent { width, height })
  }

  Band { from: max(least, narrowest), to, shown }
}

proof fn holds_while_they_fit(root: Node, order: [Id], window: Extent, narrower: Extent) {
  spec shown = survivors(root, order, window)

  require narrower.height == window.height and narrower.width <= window.width
  require shown.size <= 1 or span_of(root, :across, shown) - gap <= narrower.width

  claim survivors(root, order, narrower) == shown

  if order.size > 1 {
    span_grows(root, :across, survivors(root, order[1..], window), shown)
    holds_while_they_fit(root, order[1..], window, narrower)
  }
}

// What happens to the panes as a window goes under `width`.
pub data Fold { width: Pixels, gone: List<Id>, back: List<Id> }

pub fn folds_between(bands: [Band]) -> List<Fold> {
  var folds = List<Fold>()
  for i in 1..bands.size {
    (wider, narrower) = (bands[i - 1], bands[i])
    folds.push(Fold {
      width: wider.from,
      gone: wider.shown.filter(id => not narrower.shown.has(id)),
      back: narrower.shown.filter(id => not wider.shown.has(id)),
    })
  }

  folds
}
