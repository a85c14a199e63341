// Judges a layout by the lines of its Persian and English text.
import ./bands { Band, bands }
import ./geometry { Extent }
import ./layout { lay_out }
import ./reading { Script, TextSize, characters_per_line, comfort, script_of }
import ./screens { Height, Screen, narrowest, widest }
import ./tree { Pane }
import ./workspace { Workspace }

// What a reader of one language gets in one window.
pub type Reading = no_pane | folded | characters(Size)

// If several panes have the same language, the one that folds last is taken to matter most.
fn main_pane(space: Workspace, script: Script) -> Pane? {
  space.panes_in_fold_order().last_where(pane => script_of(pane.content) == script)
}

pub fn reading_of(space: Workspace, window: Extent, script: Script, size: TextSize) -> Reading {
  pane = main_pane(space, script) else return :no_pane
  placed =
    lay_out(space, window, :ltr).panes.first_where(it => it.pane.id == pane.id) else return :folded
  :characters(characters_per_line(placed.area.width, script, size))
}

// Each language on each screen earns a point if its lines are of a readable length.
pub fn score(space: Workspace, screens: [Screen], size: TextSize) -> Int {
  screens.sum(screen => Script.all.count(script => {
    reading_of(space, screen.size(), script, size) is :characters(n) and comfort(n) == :readable
  }))
}

pub data Point { width: Int, characters: Int }

// A layout's characters per line as the window widens, in a piece for each band that shows the
// language. They jump from one piece to the next, where a pane folds.
pub fn curve(
  space: Workspace,
  height: Height,
  script: Script,
  size: TextSize,
) -> List<List<Point>> {
  pieces = bands(space, height, narrowest, widest).reversed().map(band => {
    widths_across(band).filter_map(width => {
      :characters(characters) =
        reading_of(space, Extent { width, height }, script, size) else return none
      Point { width, characters }
    })
  })

  pieces.filter(piece => not piece.is_empty())
}

// Both ends of a band, and steps of about 5% between them.
fn widths_across(band: Band) -> List<Int> {
  var widths = List<Int>(), width: Int = band.from
  while width < band.to {
    widths.push(width)
    width += width / 20
  }

  widths + [band.to]
}
