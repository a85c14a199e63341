// The window widths at which panes fold away.
import ./geometry { Extent, gap }
import ./shares { Pixels }
import ./tree { Id, Node, span_grows, span_of }
import ./workspace { Workspace, ids_are_distinct, survivors }

part proofs/bands

// A run of widths, from `from` up to and including `to`, at which the same panes show.
pub data Band { from: Pixels, to: Pixels, shown: List<Id> }

// Splits the widths from `narrowest` to `widest` into bands, widest first, for windows of one
// height.
pub fn bands(space: Workspace, height: Pixels, narrowest: Pixels, widest: Pixels) -> List<Band> {
  require narrowest <= widest
  claim never panics except ["deep recursion"]
  claim terminates
  claim result.size > 0 and result[0].to == widest and result[result.size - 1].from == narrowest
  claim every i in 1..result.size { result[i].to == result[i - 1].from - 1 }
  claim every band in result { is_true_of(band, space, height) }
  claim every band in result { narrowest <= band.from <= band.to <= widest }
  claim every band in result {
    band.from == narrowest or ends_at_a_fold(band, space, height)
  }

  var found: List<Band> = [band_below(space, height, narrowest, widest)]
  while found[found.size - 1].from > narrowest {
    decreases found[found.size - 1].from

    found.push(band_below(space, height, narrowest, found[found.size - 1].from - 1))
  }

  found
}

pub spec fn is_true_of(band: Band, space: Workspace, height: Pixels) -> Bool {
  band.from <= band.to and every width: Pixels {
    if band.from <= width <= band.to {
      survivors(space.root, space.fold_order, Extent { width, height }) == band.shown
    }
  }
}

// In a window that's one pixel narrower, one of the band's panes has gone.
pub spec fn ends_at_a_fold(band: Band, space: Workspace, height: Pixels) -> Bool {
  band.from > 0 and any id in band.shown { not shows(id, space, band.from - 1, height) }
}

pub spec fn shows(id: Id, space: Workspace, width: Pixels, height: Pixels) -> Bool {
  survivors(space.root, space.fold_order, Extent { width, height }).has(id)
}

// The panes that show at `to` go on showing, down to the width that their minimums add up to.
fn band_below(space: Workspace, height: Pixels, narrowest: Pixels, to: Pixels) -> Band {
  proved require narrowest <= to
  claim result.to == to and result.from >= narrowest and is_true_of(result, space, height)
  claim result.from == narrowest or ends_at_a_fold(result, space, height)

  window = Extent { width: to, height }
  shown = space.shown_in(window)
  least = if shown.size == 1 { 0 } else { space.root.span(:across, shown) - gap }
  prove every width: Pixels {
    if least <= width <= to {
      survivors(space.root, space.fold_order, Extent { width, height }) == shown
    }
  } by {
    holds_while_they_fit(space.root, space.fold_order, window, Extent { width, height })
  }

  proof if least > narrowest {
    loses_a_pane(space, window, Extent { width: least - 1, height })
  }

  Band { from: max(least, narrowest), to, shown }
}

// What happens to the panes as a window goes under `width`.
pub data Fold { width: Pixels, gone: List<Id>, back: List<Id> }

pub fn folds_between(bands: [Band]) -> List<Fold> {
  claim never panics
  claim result.size == max(bands.size - 1, 0)
  claim every i, fold in result { is_between(fold, bands[i], bands[i + 1]) }

  var folds = List<Fold>()
  for i in 1..bands.size {
    (wider, narrower) = (bands[i - 1], bands[i])
    folds.push(Fold {
      width: wider.from,
      gone: wider.shown.filter(id => not narrower.shown.has(id)),
      back: narrower.shown.filter(id => not wider.shown.has(id)),
    })
  }

  folds
}

pub spec fn is_between(fold: Fold, wider: Band, narrower: Band) -> Bool {
  fold.width == wider.from and every id: Id {
    fold.gone.has(id) == (wider.shown.has(id) and not narrower.shown.has(id))
      and fold.back.has(id) == (narrower.shown.has(id) and not wider.shown.has(id))
  }
}

// The ruler's marks are just where panes go, and name just the panes that go or come back there.
pub proof fn marks_are_exact(space: Workspace, height: Pixels, narrowest: Pixels, widest: Pixels) {
  require narrowest <= widest
  claim if bands(space, height, narrowest, widest) returns found
      and folds_between(found) returns folds {
    are_the_marks(folds, space, height, narrowest, widest)
  }

  if bands(space, height, narrowest, widest) returns found and folds_between(found) returns folds {
    bands_give_marks(found, folds, space, height, narrowest, widest)
  }
}

pub spec fn are_the_marks(
  folds: [Fold],
  space: Workspace,
  height: Pixels,
  narrowest: Pixels,
  widest: Pixels,
) -> Bool {
  opaque
  (every i in 1..folds.size { folds[i].width < folds[i - 1].width })
    and (every fold in folds {
      narrowest < fold.width <= widest and is_true_mark(fold, space, height)
    })
    and every width in narrowest + 1..=widest {
      (any fold in folds { fold.width == width }) or every id: Id {
        shows(id, space, width, height) == shows(id, space, width - 1, height)
      }
    }
}

pub spec fn is_true_mark(fold: Fold, space: Workspace, height: Pixels) -> Bool {
  opaque
  fold.width > 0 and not fold.gone.is_empty() and every id: Id {
    (at, under) = (shows(id, space, fold.width, height), shows(id, space, fold.width - 1, height))
    fold.gone.has(id) == (at and not under) and fold.back.has(id) == (under and not at)
  }
}
