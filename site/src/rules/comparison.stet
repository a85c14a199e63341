// Judges a layout by the lines of its Persian and English text.
import ./arrangement { Arrangement, PlacedPane }
import ./bands { Band, bands }
import ./geometry { Direction, Extent }
import ./layout { lay_out }
import ./reading { Script, TextSize, characters_per_line, comfort, script_of }
import ./screens { Height, Screen, narrowest, widest }
import ./tree { Id, Pane, panes_in }
import ./workspace { Workspace }

// What a reader of one language gets in one window.
pub type Reading = no_pane | folded | characters(Size)

pub spec fn is_in(pane: Pane, script: Script) -> Bool {
  match script {
    :persian => pane.content == :persian
    :english => pane.content == :english
  }
}

// If several panes of one language show, the last in the folding order is taken to matter most.
pub spec fn is_main(pane: Pane, placed: Arrangement, order: [Id], script: Script) -> Bool {
  is_in(pane, script) and any at, id in order {
    id == pane.id and every other in placed.panes {
      not (is_in(other.pane, script) and order[at + 1..].has(other.pane.id))
    }
  }
}

// Whether a reading is what a preview shows.
pub spec fn is_seen_in(
  reading: Reading,
  placed: Arrangement,
  space: Workspace,
  script: Script,
  size: TextSize,
) -> Bool {
  match reading {
    :no_pane => every pane in panes_in(space.root) { not is_in(pane, script) }
    :folded => (any pane in panes_in(space.root) { is_in(pane, script) })
      and every it in placed.panes { not is_in(it.pane, script) }
    :characters(count) => any it in placed.panes {
      is_main(it.pane, placed, space.fold_order, script)
        and count == characters_per_line(it.area.width, script, size)
    }
  }
}

fn main_pane(placed: Arrangement, order: [Id], script: Script) -> PlacedPane? {
  claim match result {
    some(it) => placed.panes.has(it) and is_main(it.pane, placed, order, script)
    none => every it in placed.panes { not (is_in(it.pane, script) and order.has(it.pane.id)) }
  }

  texts = placed.panes.filter(it => script_of(it.pane.content) == script)
  id = try order.last_where(candidate => texts.any(it => it.pane.id == candidate))
  texts.first_where(it => it.pane.id == id)
}

pub fn reading_of(space: Workspace, window: Extent, script: Script, size: TextSize) -> Reading {
  claim never panics except ["deep recursion"]
  claim terminates
  claim if lay_out(space, window, :ltr) returns placed {
    is_seen_in(result, placed, space, script, size)
  }

  // There's a figure just when there's text in that language to read.
  claim if lay_out(space, window, :ltr) returns placed {
    (result is :characters(_)) == any it in placed.panes { is_in(it.pane, script) }
  }

  if main_pane(lay_out(space, window, :ltr), space.fold_order, script) is some(main) {
    return :characters(characters_per_line(main.area.width, script, size))
  }

  if space.root.panes().any(pane => script_of(pane.content) == script) { :folded } else { :no_pane }
}

// The comparison agrees with the preview in either direction.
pub proof fn readings_match_previews(
  space: Workspace,
  window: Extent,
  direction: Direction,
  script: Script,
  size: TextSize,
) {
  claim if reading_of(space, window, script, size) returns reading
      and lay_out(space, window, direction) returns placed {
    is_seen_in(reading, placed, space, script, size)
  }

  // A reading depends only on the panes and their widths, which mirroring keeps.
  if lay_out(space, window, :ltr) returns ltr and lay_out(space, window, direction) returns placed {
    prove placed.panes.size == ltr.panes.size and every i, it in ltr.panes {
      placed.panes[i].pane == it.pane and placed.panes[i].area.width == it.area.width
    }

    prove every it in ltr.panes {
      if is_main(it.pane, ltr, space.fold_order, script) {
        is_main(it.pane, placed, space.fold_order, script)
      }
    }
  }
}

pub spec fn reads_well(reading: Reading) -> Bool { reading is :characters(n) and 45 <= n <= 75 }

// Each language on each screen earns a point if its lines are of a readable length.
pub fn score(space: Workspace, screens: [Screen], size: TextSize) -> Int {
  claim never panics except ["deep recursion"]
  claim terminates
  claim result == screens.sum(screen => {
    window = Extent { width: screen.width, height: screen.height }
    (if reads_well(reading_of(space, window, :persian, size)) { 1 } else { 0 })
      + if reads_well(reading_of(space, window, :english, size)) { 1 } else { 0 }
  })

  screens.sum(screen => Script.all.count(script => {
    reading_of(space, screen.size(), script, size) is :characters(n) and comfort(n) == :readable
  }))
}

pub data Point { width: Int, characters: Size }

// A layout's characters per line as the window widens, in a piece for each band that shows the
// language. They jump from one piece to the next, where a pane folds.
pub fn curve(
  space: Workspace,
  height: Height,
  script: Script,
  size: TextSize,
) -> List<List<Point>> {
  claim never panics except ["deep recursion"]
  claim terminates
  claim every piece in result {
    every point in piece {
      narrowest <= point.width <= widest
        and reading_of(space, Extent { width: point.width, height }, script, size)
          == :characters(point.characters)
    }
  }

  pieces = bands(space, height, narrowest, widest).reversed().map(band => {
    widths_across(band).filter_map(width => {
      :characters(characters) =
        reading_of(space, Extent { width, height }, script, size) else return none
      Point { width, characters }
    })
  })

  pieces.filter(piece => not piece.is_empty())
}

// Both ends of a band, and steps of about 5% between them.
fn widths_across(band: Band) -> List<Int> {
  proved require narrowest <= band.from <= band.to
  claim terminates
  claim every width in result { band.from <= width <= band.to }

  var widths = List<Int>(), width: Int = band.from
  while width < band.to {
    widths.push(width)
    width += width / 20
  }

  widths + [band.to]
}
