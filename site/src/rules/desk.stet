// All that's kept in the browser.
import json { Json }
import ./reading { TextSize }
import ./screens { Screen, max_screens }
import ./workspace { Workspace }

pub const max_layouts = 8

pub data Layout { name: Text, workspace: Workspace }

pub data Desk {
  workspace: Workspace,
  screens: List<Screen>,
  layouts: List<Layout> = [],
  text_size: TextSize = 16,
}

pub Desk is Json

// Screens are kept from narrowest to widest. One with the same name is replaced.
pub fn Desk.put_screen(edit self, screen: Screen) {
  @screens.retain(other => other.name != screen.name)
  if @screens.size < max_screens { @screens.push(screen) }
  @screens.sort_by(it => it.width)
}

// The last screen stays, so that there's always something to compare layouts on.
pub fn Desk.remove_screen(edit self, name: Str) {
  if @screens.size > 1 { @screens.retain(screen => screen.name != name) }
}

// A layout with the same name is replaced where it stands.
pub fn Desk.put_layout(edit self, layout: Layout) {
  if @layouts.find_where(other => other.name == layout.name) is some(position) {
    @layouts[position] = layout
  } else if @layouts.size < max_layouts {
    @layouts.push(layout)
  }
}

pub fn written(desk: Desk) -> Text {
  json.encode_deep(desk) catch _ {
    panic("a workspace has too few panes to be nested so deeply")
  }
}
