// Sizes and rectangles, in whole pixels.
import json { Json }
import ./shares { Pixels }

// The way that a group lines up what's in it: side by side, or one above another.
pub type Axis = across | down

pub data Extent { width: Pixels, height: Pixels }
pub Extent is Json

pub fn Extent.along(self, axis: Axis) -> Pixels {
  if axis == :across { @width } else { @height }
}
