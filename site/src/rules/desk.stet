// All that's kept in the browser.
import json { Json }
import ./reading { TextSize }
import ./screens { Screen }
import ./workspace { Workspace }

pub data Desk { workspace: Workspace, screens: List<Screen>, text_size: TextSize = 16 }
pub Desk is Json

pub fn written(desk: Desk) -> Text {
  json.encode_deep(desk) catch _ {
    panic("a workspace has too few panes to be nested so deeply")
  }
}
