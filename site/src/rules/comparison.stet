// Judges a layout by the lines of its Persian and English text.
import ./arrangement { Arrangement }
import ./bands { Band, bands }
import ./geometry { Direction, Extent }
import ./layout { ids_in, lay_out }
import ./reading { Script, TextSize, characters_per_line, comfort, script_of }
import ./screens { Height, Screen, narrowest, widest }
import ./tree { Pane, panes_in }
import ./workspace { Workspace, ids_are_distinct }

// What a reader of one language gets in one window.
pub type Reading = no_pane | folded | characters(Size)

pub spec fn is_in(pane: Pane, script: Script) -> Bool {
  match script {
    :persian => pane.content == :persian
    :english => pane.content == :english
  }
}

// If several panes have the same language, the one that folds last is taken to matter most.
pub spec fn is_main(pane: Pane, space: Workspace, script: Script) -> Bool {
  opaque
  panes_in(space.root).has(pane) and is_in(pane, script) and any at, id in space.fold_order {
    id == pane.id and every other in panes_in(space.root) {
      not (is_in(other, script) and space.fold_order[at + 1..].has(other.id))
    }
  }
}

// Whether a reading is what a preview shows.
pub spec fn is_seen_in(
  reading: Reading,
  placed: Arrangement,
  space: Workspace,
  script: Script,
  size: TextSize,
) -> Bool {
  match reading {
    :no_pane => every pane in panes_in(space.root) { not is_in(pane, script) }
    :folded => any pane in panes_in(space.root) {
      is_main(pane, space, script) and not ids_in(placed).has(pane.id)
    }
    :characters(count) => any it in placed.panes {
      is_main(it.pane, space, script) and count == characters_per_line(it.area.width, script, size)
    }
  }
}

fn main_pane(space: Workspace, script: Script) -> Pane? {
  claim match result {
    some(pane) => is_main(pane, space, script)
    none => every pane in panes_in(space.root) { not is_in(pane, script) }
  }

  panes = space.panes_in_fold_order()
  proof last_is_main(panes, space, script)
  panes.last_where(pane => script_of(pane.content) == script)
}

pub fn reading_of(space: Workspace, window: Extent, script: Script, size: TextSize) -> Reading {
  claim never panics except ["deep recursion"]
  claim terminates
  claim if lay_out(space, window, :ltr) returns placed {
    is_seen_in(result, placed, space, script, size)
  }

  // There's a figure just when there's text in that language to read.
  claim if lay_out(space, window, :ltr) returns placed {
    (result is :characters(_)) == any it in placed.panes { is_in(it.pane, script) }
  }

  proof ids_are_distinct(space)
  pane = main_pane(space, script) else return :no_pane
  placed =
    lay_out(space, window, :ltr).panes.first_where(it => it.pane.id == pane.id) else return :folded
  :characters(characters_per_line(placed.area.width, script, size))
}

// The comparison agrees with the preview in either direction.
pub proof fn readings_match_previews(
  space: Workspace,
  window: Extent,
  direction: Direction,
  script: Script,
  size: TextSize,
) {
  claim if reading_of(space, window, script, size) returns reading
      and lay_out(space, window, direction) returns placed {
    is_seen_in(reading, placed, space, script, size)
  }
}

pub spec fn reads_well(reading: Reading) -> Bool { reading is :characters(n) and 45 <= n <= 75 }

// Each language on each screen earns a point if its lines are of a readable length.
pub fn score(space: Workspace, screens: [Screen], size: TextSize) -> Int {
  claim never panics except ["deep recursion"]
  claim terminates
  claim result == screens.sum(screen => {
    window = Extent { width: screen.width, height: screen.height }
    (if reads_well(reading_of(space, window, :persian, size)) { 1 } else { 0 })
      + if reads_well(reading_of(space, window, :english, size)) { 1 } else { 0 }
  })

  screens.sum(screen => Script.all.count(script => {
    reading_of(space, screen.size(), script, size) is :characters(n) and comfort(n) == :readable
  }))
}

pub data Point { width: Int, characters: Size }

// A layout's characters per line as the window widens, in a piece for each band that shows the
// language. They jump from one piece to the next, where a pane folds.
pub fn curve(
  space: Workspace,
  height: Height,
  script: Script,
  size: TextSize,
) -> List<List<Point>> {
  claim never panics except ["deep recursion"]
  claim terminates
  claim every piece in result {
    every point in piece {
      narrowest <= point.width <= widest
        and reading_of(space, Extent { width: point.width, height }, script, size)
          == :characters(point.characters)
    }
  }

  pieces = bands(space, height, narrowest, widest).reversed().map(band => {
    widths_across(band).filter_map(width => {
      :characters(characters) =
        reading_of(space, Extent { width, height }, script, size) else return none
      Point { width, characters }
    })
  })

  pieces.filter(piece => not piece.is_empty())
}

// Both ends of a band, and steps of about 5% between them.
fn widths_across(band: Band) -> List<Int> {
  proved require narrowest <= band.from <= band.to
  claim terminates
  claim every width in result { band.from <= width <= band.to }

  var widths = List<Int>(), width: Int = band.from
  while width < band.to {
    widths.push(width)
    width += width / 20
  }

  widths + [band.to]
}

proof fn last_is_main(panes: [Pane], space: Workspace, script: Script) {
  require panes.size == space.fold_order.size
  require every i, pane in panes {
    pane.id == space.fold_order[i] and panes_in(space.root).has(pane)
  }

  claim every pane in panes_in(space.root) { panes.has(pane) }
  claim every at, pane in panes {
    if is_in(pane, script)
        and every later in at + 1..panes.size { not is_in(panes[later], script) } {
      is_main(pane, space, script)
    }
  }

  // An id belongs to just one pane, so the order has every pane in its place.
  ids_are_distinct(space)
}
