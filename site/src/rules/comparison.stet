// Judges a layout by the lines of its Persian and English text.
import ./geometry { Extent }
import ./layout { lay_out }
import ./reading { Script, TextSize, characters_per_line, comfort, script_of }
import ./screens { Screen }
import ./tree { Pane }
import ./workspace { Workspace }

// What a reader of one language gets in one window.
pub type Reading = no_pane | folded | characters(Size)

// If several panes have the same language, the one that folds last is taken to matter most.
fn main_pane(space: Workspace, script: Script) -> Pane? {
  space.panes_in_fold_order().last_where(pane => script_of(pane.content) == script)
}

pub fn reading_of(space: Workspace, window: Extent, script: Script, size: TextSize) -> Reading {
  pane = main_pane(space, script) else return :no_pane
  placed =
    lay_out(space, window, :ltr).panes.first_where(it => it.pane.id == pane.id) else return :folded
  :characters(characters_per_line(placed.area.width, script, size))
}

// Each language on each screen earns a point if its lines are of a readable length.
pub fn score(space: Workspace, screens: [Screen], size: TextSize) -> Int {
  screens.sum(screen => Script.all.count(script => {
    reading_of(space, screen.size(), script, size) is :characters(n) and comfort(n) == :readable
  }))
}
