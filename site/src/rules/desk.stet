// All that's kept in the browser.
import json { Json }
import ./editing { mended }
import ./reading { TextSize }
import ./screens { Screen, max_screens }
import ./workspace { Workspace }

pub const max_layouts = 8

pub data Layout { name: Text, workspace: Workspace }

pub data Desk {
  workspace: Workspace,
  screens: List<Screen>,
  layouts: List<Layout> = [],
  text_size: TextSize = 16,
}

pub Desk is Json

// Screens are kept from narrowest to widest. One with the same name is replaced.
pub fn Desk.put_screen(edit self, screen: Screen) {
  spec others = old @screens.filter(it => it.name != screen.name)
  claim identical(self, Desk { ..old self, screens: @screens })
  claim is_permutation(@screens, if others.size < 6 { others + [screen] } else { others })
  claim every i in 1..@screens.size { @screens[i - 1].width <= @screens[i].width }

  @screens.retain(other => other.name != screen.name)
  if @screens.size < max_screens { @screens.push(screen) }
  @screens.sort_by(it => it.width)
}

// The last screen stays, so that there's always something to compare layouts on.
pub fn Desk.remove_screen(edit self, name: Str) {
  claim identical(self, Desk { ..old self, screens: @screens })
  claim every it in old @screens {
    @screens.has(it) == (it.name != name or old @screens.size == 1)
  }

  if @screens.size > 1 { @screens.retain(screen => screen.name != name) }
}

// A layout with the same name is replaced where it stands.
pub fn Desk.put_layout(edit self, layout: Layout) {
  spec is_known = any it in old @layouts { it.name == layout.name }
  spec is_added = not is_known and old @layouts.size < 8
  claim identical(self, Desk { ..old self, layouts: @layouts })
  claim @layouts.size == old @layouts.size + if is_added { 1 } else { 0 }
  claim @layouts.has(layout) == (is_known or is_added)

  // Saving never costs someone a layout that has another name.
  claim every i, it in old @layouts { it.name == layout.name or @layouts[i] == it }

  if @layouts.find_where(other => other.name == layout.name) is some(position) {
    @layouts[position] = layout
  } else if @layouts.size < max_layouts {
    @layouts.push(layout)
  }
}

pub fn from_saved(text: Str) -> Desk? {
  var desk = try json.try_decode<Desk>(text)
  desk.workspace = mended(desk.workspace)
  for edit layout in desk.layouts { layout.workspace = mended(layout.workspace) }
  desk
}

pub fn written(desk: Desk) -> Text {
  json.encode_deep(desk) catch _ {
    panic("a workspace has too few panes to be nested so deeply")
  }
}
