// What the page knows. Views read it from here, and change it only through these functions.
import ./rules/arrangement { Path }
import ./rules/dragging { dragged }
import ./rules/examples
import ./rules/geometry { Extent }
import ./rules/reading { TextSize }
import ./rules/workspace { Workspace }

// One divider in one preview.
pub data Grip { preview: Text, path: Path, window: Extent }

// The preview is drawn `scale` times as large as its window, and `distance` is in the window's
// pixels.
data Drag { grip: Grip, scale: F64, distance: Int = 0 }

var settled = examples.side_by_side()
var drag: Drag? = none

pub var text_size: TextSize = 16

// The size of window that's being tried.
pub var window = Extent { width: 1366, height: 768 }

// A drag is always measured from where it began, so going back restores any panes that it pushed.
pub live workspace: Workspace = match @drag {
  some(held) => dragged(@settled, held.grip.window, held.grip.path, held.distance)
  none => @settled
}

pub fn grab(grip: Grip, scale: F64) { @drag = Drag { grip, scale } }

// `moved` is how far the pointer has gone on the screen since the grab.
pub fn pull(grip: Grip, moved: Int) {
  if edit @drag is some(held) and held.grip == grip {
    held.distance = (F64(moved) / held.scale).round().to_int() else 0
  }
}

pub fn release(grip: Grip) {
  if @drag?.grip != grip { return }
  @settled = @workspace
  @drag = none
}
