// Judges a layout by the lines of its Persian and English text.
import ./arrangement { Arrangement, PlacedPane }
import ./bands { Band, bands, is_true_of }
import ./directions { mirroring_keeps_sizes }
import ./geometry { Direction, Extent }
import ./layout { lay_out }
import ./reading { Script, TextSize, characters_per_line, comfort, script_of }
import ./screens { Height, Screen, narrowest, widest }
import ./tree { Id, Pane, panes_in }
import ./workspace { Workspace, survivors }

// What a reader of one language gets in one window.
pub type Reading = no_pane | folded | characters(Size)

pub spec fn is_in(pane: Pane, script: Script) -> Bool {
  match script {
    :persian => pane.content == :persian
    :english => pane.content == :english
  }
}

// If several panes of one language show, the last in the folding order is taken to matter most.
pub spec fn is_main(pane: Pane, placed: Arrangement, order: [Id], script: Script) -> Bool {
  is_in(pane, script) and any at, id in order {
    id == pane.id and every other in placed.panes {
      not (is_in(other.pane, script) and order[at + 1..].has(other.pane.id))
    }
  }
}

// Whether a reading is what a preview shows.
pub spec fn is_seen_in(
  reading: Reading,
  placed: Arrangement,
  space: Workspace,
  script: Script,
  text_size: TextSize,
) -> Bool {
  match reading {
    :no_pane => every pane in panes_in(space.root) { not is_in(pane, script) }
    :folded => (any pane in panes_in(space.root) { is_in(pane, script) })
      and every it in placed.panes { not is_in(it.pane, script) }
    :characters(count) => any it in placed.panes {
      is_main(it.pane, placed, space.fold_order, script)
        and count == characters_per_line(it.area.width, script, text_size)
    }
  }
}

fn main_pane(placed: Arrangement, order: [Id], script: Script) -> PlacedPane? {
  claim match result {
    some(it) => placed.panes.has(it) and is_main(it.pane, placed, order, script)
    none => every it in placed.panes { not (is_in(it.pane, script) and order.has(it.pane.id)) }
  }

  texts = placed.panes.filter(it => script_of(it.pane.content) == script)
  id = try order.last_where(candidate => texts.any(it => it.pane.id == candidate))
  texts.first_where(it => it.pane.id == id)
}

pub fn reading_of(
  space: Workspace,
  window: Extent,
  script: Script,
  text_size: TextSize,
) -> Reading {
  claim never panics except ["deep recursion"]
  claim terminates
  claim if lay_out(space, window, :ltr, text_size) returns placed {
    is_seen_in(result, placed, space, script, text_size)
  }

  // There's a figure just when there's text in that language to read.
  claim if lay_out(space, window, :ltr, text_size) returns placed {
    (result is :characters(_)) == any it in placed.panes { is_in(it.pane, script) }
  }

  if main_pane(lay_out(space, window, :ltr, text_size), space.fold_order, script) is some(main) {
    return :characters(characters_per_line(main.area.width, script, text_size))
  }

  if space.root.panes().any(pane => script_of(pane.content) == script) { :folded } else { :no_pane }
}

// The comparison agrees with the preview in either direction.
pub proof fn readings_match_previews(
  space: Workspace,
  window: Extent,
  direction: Direction,
  script: Script,
  text_size: TextSize,
) {
  claim if reading_of(space, window, script, text_size) returns reading
      and lay_out(space, window, direction, text_size) returns placed {
    is_seen_in(reading, placed, space, script, text_size)
  }

  // A reading depends only on the panes and their widths, which mirroring keeps.
  mirroring_keeps_sizes(space, window, text_size)
  if lay_out(space, window, :ltr, text_size) returns ltr
      and lay_out(space, window, direction, text_size) returns placed {
    prove placed.panes.size == ltr.panes.size and every i, it in ltr.panes {
      placed.panes[i].pane == it.pane and placed.panes[i].area.width == it.area.width
    }

    prove every it in ltr.panes {
      if is_main(it.pane, ltr, space.fold_order, script) {
        is_main(it.pane, placed, space.fold_order, script)
      }
    }
  }
}

pub spec fn reads_well(reading: Reading) -> Bool { reading is :characters(n) and 45 <= n <= 75 }

// Each language on each screen earns a point if its lines are of a readable length.
pub fn score(space: Workspace, screens: [Screen], text_size: TextSize) -> Int {
  claim never panics except ["deep recursion"]
  claim terminates
  claim result == screens.sum(screen => {
    window = Extent { width: screen.width, height: screen.height }
    (if reads_well(reading_of(space, window, :persian, text_size)) { 1 } else { 0 })
      + if reads_well(reading_of(space, window, :english, text_size)) { 1 } else { 0 }
  })

  screens.sum(screen => Script.all.count(script => {
    reading_of(space, screen.size(), script, text_size) is :characters(n)
      and comfort(n) == :readable
  }))
}

pub data Point { width: Int, characters: Size }

// A layout's characters per line as the window widens, in a piece for each band that shows the
// language. They jump from one piece to the next, where a pane folds.
pub fn curve(
  space: Workspace,
  height: Height,
  script: Script,
  text_size: TextSize,
) -> List<List<Point>> {
  claim never panics except ["deep recursion"]
  claim terminates
  claim every piece in result {
    every point in piece {
      narrowest <= point.width <= widest
        and reading_of(space, Extent { width: point.width, height }, script, text_size)
          == :characters(point.characters)
    }
  }

  // Each band that shows the language has a piece that runs across it, and each piece is one of
  // those.
  claim if bands(space, height, narrowest, widest) returns found {
    every band in found {
      if has_text(space, band.shown, script) {
        any piece in result { plots(piece, band) }
      }
    }
  }

  claim if bands(space, height, narrowest, widest) returns found {
    every piece in result {
      any band in found { plots(piece, band) }
    }
  }

  var pieces = List<List<Point>>()
  for band in reverse bands(space, height, narrowest, widest) {
    piece = piece_across(band, space, height, script, text_size)
    if not piece.is_empty() { pieces.push(piece) }
  }

  pieces
}

fn piece_across(
  band: Band,
  space: Workspace,
  height: Height,
  script: Script,
  text_size: TextSize,
) -> List<Point> {
  proved require narrowest <= band.from and is_true_of(band, space, height)
  claim every point in result {
    band.from <= point.width <= band.to
      and reading_of(space, Extent { width: point.width, height }, script, text_size)
        == :characters(point.characters)
  }

  claim if has_text(space, band.shown, script) { plots(result, band) } else { result.is_empty() }

  widths = widths_across(band)
  var piece = List<Point>()
  for at, width in widths {
    invariant piece.size == if has_text(space, band.shown, script) { at } else { 0 }
    invariant every i, point in piece { point.width == widths[i] }

    window = Extent { width, height }
    reading = reading_of(space, window, script, text_size)
    proof has_figure_if_shown(space, window, script, text_size)
    if reading is :characters(characters) { piece.push(Point { width, characters }) }
  }

  piece
}

proof fn has_figure_if_shown(
  space: Workspace,
  window: Extent,
  script: Script,
  text_size: TextSize,
) {
  claim (reading_of(space, window, script, text_size) is :characters(_))
    == has_text(space, survivors(space.root, space.fold_order, window), script)

  if lay_out(space, window, :ltr, text_size) returns placed {
    prove (any it in placed.panes { is_in(it.pane, script) })
      == has_text(space, survivors(space.root, space.fold_order, window), script)
  }
}

pub spec fn plots(piece: [Point], band: Band) -> Bool {
  runs_across(piece.map(point => point.width), band)
}

pub spec fn has_text(space: Workspace, shown: [Id], script: Script) -> Bool {
  any pane in panes_in(space.root) { is_in(pane, script) and shown.has(pane.id) }
}

// The widths rise from one end of the band to the other, by at most 5% at a time.
pub spec fn runs_across(widths: [Int], band: Band) -> Bool {
  widths.size > 0
    and widths[0] == band.from
    and widths[widths.size - 1] == band.to
    and every i in 1..widths.size {
      widths[i - 1] < widths[i] and 100 * widths[i] <= 105 * widths[i - 1]
    }
}

fn widths_across(band: Band) -> List<Int> {
  proved require narrowest <= band.from <= band.to
  claim terminates
  claim every width in result { band.from <= width <= band.to }
  claim runs_across(result, band)

  var widths = List<Int>(), width: Int = band.from
  while width < band.to {
    widths.push(width)
    width += width / 20
  }

  widths + [band.to]
}
