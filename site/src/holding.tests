// A divider that's held stays under the pointer, and its preview stays still.
import random
import test_tabs { BrowserTab, css, open_tab, wait }
import ./steps { center, divider, example_sizes, point_to, scroll_to, sizes }

with test_tabs

test "dragging the divider above Notes doesn't scroll the page" {
  set_time_limit(120s)
  tab = open_tab("/")
  tab.resize(1366, 768)
  scroll_to(tab, each(978.0, 1000.0, 1014.0))
  handle = divider("screen-2-rtl", "Source + Translation")
  (preview, (x, y)) = (tab.bounding_box(css("#screen-2-rtl")), center(tab, handle))
  point_to(tab, x, y)
  tab.pointer_down()
  for up in [15.0, 30.0, 45.0, 60.0] {
    point_to(tab, x, y - up)
    expect tab.bounding_box(css("#screen-2-rtl")) == preview
    expect (center(tab, handle).1 - (y - up)).abs() < 1.0
  }
}

const previews: List<Text> = [
  "stage-ltr", "stage-rtl", "screen-0-ltr", "screen-0-rtl", "screen-1-ltr", "screen-1-rtl",
  "screen-2-ltr", "screen-2-rtl",
]

// A divider that has been pressed at `x` and `y` in the browser's window.
data Hold { preview: Text, after: Text, is_stacked: Bool, x: F64, y: F64 }

fn Hold.handle(self) -> Text { divider(@preview, @after) }

// The divider itself, without the handle that reaches over its edges.
fn line_of(preview: Str, after: Str) -> Text {
  css("#{preview} .gutter:has([aria-label='Divider after {after}'])")
}

// Presses the middle of what's in view of a divider. Returns none if that's too little to press.
fn press(tab: BrowserTab, preview: Str, after: Str) -> Hold? {
  if tab.count(divider(preview, after)) == 0 { return none }
  box = tab.bounding_box(line_of(preview, after))
  (top, bottom) = (max(box.y, 0.0), min(box.y + box.height, 768.0))
  is_stacked = box.width > box.height
  if bottom - top < if is_stacked { 0.5 } else { 16.0 } { return none }
  (x, y) = (box.x + box.width / 2.0, (top + bottom) / 2.0)
  point_to(tab, x, y)
  tab.pointer_down()
  Hold { preview, after, is_stacked, x, y }
}

// The divider is `offset` from where it was pressed, unless it can't go any further toward there.
fn Hold.expect_at(self, tab: BrowserTab, offset: F64) {
  (x, y) = center(tab, line_of(@preview, @after))
  short = if @is_stacked { @y + offset - y } else { @x + offset - x }
  if short.abs() < 1.0 { return }
  is_forward = (short > 0.0) == (@is_stacked or @preview.ends_with("ltr"))
  limit = tab.attribute(@handle(), if is_forward { "aria-valuemax" } else { "aria-valuemin" })
  expect tab.attribute(@handle(), "aria-valuenow") == limit
}

fn Hold.move(self, tab: BrowserTab, offset: F64) {
  if @is_stacked { point_to(tab, @x, @y + offset) } else { point_to(tab, @x + offset, @y) }
}

const dividers: List<Text> = [
  "Files",
  "Source",
  "Source + Translation",
  "Source + Translation + Notes",
]

test "wherever the window's edge cuts a preview, it stays still and its dividers follow the pointer" {
  set_time_limit(120s)
  position = each(0..previews.size)
  (preview, target) = (previews[position], css("#{previews[position]}"))
  var rng = random.new(position), drags = 0
  tab = open_tab("/")
  tab.resize(1366, 768)
  place = tab.bounding_box(target)
  for edge in [0.0, 768.0] {
    for after in dividers {
      down = (place.y + place.height * (0.2 + 0.5 * rng.float()) - edge).round()
      if down < 0.0 { continue }
      scroll_to(tab, down)
      still = tab.bounding_box(target)
      hold = press(tab, preview, after) else continue
      drags += 1
      for offset in [F64(rng.between(4, 25)), -F64(rng.between(4, 25))] {
        hold.move(tab, offset)
        expect tab.bounding_box(target) == still
        hold.expect_at(tab, offset)
      }

      tab.pointer_up()
      expect tab.bounding_box(target) == still
      tab.press("ctrl+z")
    }
  }

  expect drags >= 2
}

test "a divider stays under the pointer when the wheel is turned, and Escape still puts it back" {
  tab = open_tab("/")
  tab.resize(1366, 768)
  hold = press(tab, "stage-rtl", "Source + Translation") else panic("it's in view")
  hold.move(tab, -40.0)
  before = tab.bounding_box(css("#stage-rtl"))
  tab.scroll_by(hold.handle(), 0.0, 10.0)
  expect tab.bounding_box(css("#stage-rtl")).y == before.y - 10.0
  wait(100ms)
  hold.expect_at(tab, -40.0)
  hold.move(tab, 0.0)
  is_canceled = each(false, true)
  if is_canceled { tab.press("escape") }
  tab.pointer_up()
  if is_canceled { expect sizes(tab) == example_sizes } else { hold.expect_at(tab, 0.0) }
}
