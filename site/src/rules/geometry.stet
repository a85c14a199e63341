// Sizes and rectangles, in whole pixels.
import json { Json }
import ./shares { Pixels, max_pixels }

// The thickness of a divider, in pixels.
pub const gap = 6

// The way that a group lines up what's in it: side by side, or one above another.
pub table Axis | line: Str {
  across       | "Row"
  down         | "Column"
}

pub table Direction | label: Str {
  ltr               | "Left to right"
  rtl               | "Right to left"
}

pub data Extent { width: Pixels, height: Pixels }
pub Extent is Json

pub data Area { x: Pixels, y: Pixels, width: Pixels, height: Pixels }
  where x + width <= max_pixels and y + height <= max_pixels

pub fn Extent.area(self) -> Area { Area { x: 0, y: 0, width: @width, height: @height } }

pub fn Area.start(self, axis: Axis) -> Pixels {
  if axis == :across { @x } else { @y }
}

pub fn Area.length(self, axis: Axis) -> Pixels {
  if axis == :across { @width } else { @height }
}

// A strip of this area, which is as broad as the area and begins `offset` pixels along the axis.
// That's from the top, or from the side where `direction` starts.
pub fn Area.strip(self, axis: Axis, direction: Direction, offset: Int, length: Int) -> Area {
  proved require 0 <= offset <= offset + length <= @length(axis)

  match (axis, direction) {
    (:across, :ltr) => Area { ..self, x: @x + offset, width: length }
    (:across, :rtl) => Area { ..self, x: @x + @width - offset - length, width: length }
    (:down, _) => Area { ..self, y: @y + offset, height: length }
  }
}

pub spec fn covers(area: Area, x: Int, y: Int) -> Bool {
  area.x <= x < area.x + area.width and area.y <= y < area.y + area.height
}

// Whether `strip` is as broad as `whole`, and runs for `length` from `offset` pixels along it.
pub spec fn is_strip(
  strip: Area,
  whole: Area,
  axis: Axis,
  direction: Direction,
  offset: Int,
  length: Int,
) -> Bool {
  if axis == :across {
    (if direction == :ltr {
      strip.x == whole.x + offset
    } else {
      strip.x + length == whole.x + whole.width - offset
    })
      and strip.width == length
      and strip.y == whole.y
      and strip.height == whole.height
  } else {
    strip.y == whole.y + offset
      and strip.height == length
      and strip.x == whole.x
      and strip.width == whole.width
  }
}
