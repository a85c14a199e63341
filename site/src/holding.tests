// A divider that's held stays under the pointer, and its preview stays still, however the page is
// scrolled and whatever has just been typed.
import random
import test_tabs { BrowserTab, css, open_tab, wait }
import ./steps {
  center, divider, enter, example_sizes, open_on_laptop, point_to, pull, scroll_to, sizes,
}

with test_tabs

test "dragging the divider above Notes doesn't scroll the page" {
  set_time_limit(120s)
  tab = open_on_laptop()
  scroll_to(tab, each(978.0, 1000.0, 1014.0))
  handle = divider("screen-2-rtl", "Source + Translation")
  (preview, (x, y)) = (tab.bounding_box(css("#screen-2-rtl")), center(tab, handle))
  point_to(tab, x, y)
  tab.pointer_down()
  for up in [15.0, 30.0, 45.0, 60.0] {
    point_to(tab, x, y - up)
    expect tab.bounding_box(css("#screen-2-rtl")) == preview
    expect (center(tab, handle).1 - (y - up)).abs() < 1.0
  }
}

const previews: List<Text> = [
  "stage-ltr", "stage-rtl", "screen-0-ltr", "screen-0-rtl", "screen-1-ltr", "screen-1-rtl",
  "screen-2-ltr", "screen-2-rtl",
]

// A divider that has been pressed at `x` and `y` in the browser's window.
data Hold { preview: Text, after: Text, is_stacked: Bool, x: F64, y: F64 }

fn Hold.handle(self) -> Text { divider(@preview, @after) }

// The divider itself, without the handle that reaches over its edges.
fn line_of(preview: Str, after: Str) -> Text {
  css("#{preview} .gutter:has([aria-label='Divider after {after}'])")
}

// Presses the middle of what's in view of a divider. Returns none if that's too little to press.
fn press(tab: BrowserTab, preview: Str, after: Str) -> Hold? {
  if tab.count(divider(preview, after)) == 0 { return none }
  box = tab.bounding_box(line_of(preview, after))
  (top, bottom) = (max(box.y, 0.0), min(box.y + box.height, 768.0))
  is_stacked = box.width > box.height
  if bottom - top < if is_stacked { 0.5 } else { 16.0 } { return none }
  (x, y) = (box.x + box.width / 2.0, (top + bottom) / 2.0)
  point_to(tab, x, y)
  tab.pointer_down()
  Hold { preview, after, is_stacked, x, y }
}

// The divider is `offset` from where it was pressed, unless it can't go any further toward there.
fn Hold.expect_at(self, tab: BrowserTab, offset: F64) {
  (x, y) = center(tab, line_of(@preview, @after))
  short = if @is_stacked { @y + offset - y } else { @x + offset - x }
  if short.abs() < 1.0 { return }
  is_forward = (short > 0.0) == (@is_stacked or @preview.ends_with("ltr"))
  limit = tab.attribute(@handle(), if is_forward { "aria-valuemax" } else { "aria-valuemin" })
  expect tab.attribute(@handle(), "aria-valuenow") == limit
}

fn Hold.move(self, tab: BrowserTab, offset: F64) {
  if @is_stacked { point_to(tab, @x, @y + offset) } else { point_to(tab, @x + offset, @y) }
}

const dividers: List<Text> = [
  "Files",
  "Source",
  "Source + Translation",
  "Source + Translation + Notes",
]

test "wherever the window's edge cuts a preview, it stays still and its dividers follow the pointer" {
  set_time_limit(120s)
  position = each(0..previews.size)
  (preview, target) = (previews[position], css("#{previews[position]}"))
  var rng = random.new(position), drags = 0
  tab = open_on_laptop()
  place = tab.bounding_box(target)
  for edge in [0.0, 768.0] {
    for after in dividers {
      down = (place.y + place.height * (0.2 + 0.5 * rng.float()) - edge).round()
      if down < 0.0 { continue }
      scroll_to(tab, down)
      still = tab.bounding_box(target)
      hold = press(tab, preview, after) else continue
      drags += 1
      for offset in [F64(rng.between(4, 25)), -F64(rng.between(4, 25))] {
        hold.move(tab, offset)
        expect tab.bounding_box(target) == still
        hold.expect_at(tab, offset)
      }

      tab.pointer_up()
      expect tab.bounding_box(target) == still
      tab.press("ctrl+z")
    }
  }

  expect drags >= 2
}

test "a divider stays under the pointer when the wheel is turned, and Escape still puts it back" {
  tab = open_on_laptop()
  hold = press(tab, "stage-rtl", "Source + Translation") else panic("it's in view")
  hold.move(tab, -40.0)
  before = tab.bounding_box(css("#stage-rtl"))
  tab.scroll_by(hold.handle(), 0.0, 10.0)
  expect tab.bounding_box(css("#stage-rtl")).y == before.y - 10.0
  wait(100ms)
  hold.expect_at(tab, -40.0)
  hold.move(tab, 0.0)
  is_canceled = each(false, true)
  if is_canceled { tab.press("escape") }
  tab.pointer_up()
  if is_canceled { expect sizes(tab) == example_sizes } else { hold.expect_at(tab, 0.0) }
}

// A large preview's pixel is about three of its window's.
fn expect_texts_near(tab: BrowserTab, source: Int, translation: Int) {
  widths = sizes(tab)[1..3].map(size => size.cut(' ').0.to_int() else 0)
  expect (widths[0] - source).abs() <= 3 and widths.sum() == source + translation
}

test "a drag straight after typing a minimum enters it, and then moves the divider" {
  tab = open_on_laptop(height: 900)
  tab.type("Minimum width", "300")
  (preview, right) = each(("stage-ltr", 30.0), ("stage-rtl", -30.0))
  pull(tab, divider(preview, "Source"), right)
  tab.pointer_up()
  expect_texts_near(tab, 480, 390)
  tab.click("Undo")
  expect sizes(tab)[1..3] == ["392 × 572", "478 × 572"] and tab.value("Minimum width") == "300"
  tab.click("Undo")
  expect tab.value("Minimum width") == "320"
}

test "a divider that a typed weight moves is brought back under the pointer" {
  tab = open_on_laptop(height: 900)
  tab.type("Weight", "500")
  pull(tab, divider("stage-ltr", "Source"), 30.0)
  tab.pointer_up()
  expect_texts_near(tab, 480, 390)
  tab.click("Undo")
  expect sizes(tab)[1] == "414 × 572"
}

test "whatever has just been typed is entered, and the divider that's pressed follows the pointer" {
  set_time_limit(120s)
  typings: List<(Text, List<Int>)> = [
    ("Minimum width", [250, 420, 620, 1100]),
    ("Minimum height", [100, 600, 700]),
    ("Maximum width", [45, 70]),
    ("Weight", [100, 900]),
    ("Text size", [12, 24]),
    ("Window width", [800, 1200, 2400]),
    ("Window height", [500, 1100]),
  ]

  position = each(0..typings.size)
  (field, numbers) = typings[position]
  var rng = random.new(position), drags = 0
  for round in 0..6 {
    tab = open_on_laptop(browser: "{round}")
    preview = previews[if round < 3 { rng.below(2) } else { 4 + rng.below(4) }]
    typed = "{numbers[round % numbers.size]}"
    tab.type(field, typed)
    scroll_to(tab, if preview.starts_with("stage") { 0.0 } else { F64(rng.between(500, 800)) })
    frame = css("figure:has(#{preview})")
    top = tab.bounding_box(frame).y
    hold = press(tab, preview, dividers[rng.below(dividers.size)]) else panic("it's in view")
    is_folded = tab.count(css("#{preview} .dragging")) == 0
    entered = sizes(tab, preview)
    for offset in [0.0, F64(rng.between(4, 25)), -F64(rng.between(4, 25))] {
      if offset != 0.0 { hold.move(tab, offset) }
      expect (tab.bounding_box(frame).y - top).abs() < 1.0
      if is_folded { expect sizes(tab, preview) == entered } else { hold.expect_at(tab, offset) }
    }

    if not is_folded { drags += 1 }
    held = sizes(tab, preview)
    tab.pointer_up()
    expect sizes(tab, preview) == held

    // Only a drag rewrites a weight, and Undo leads back to the one that was typed.
    if field == "Weight" and tab.value(field) != typed { tab.press("ctrl+z") }
    expect tab.value(field) == typed and not tab.is_focused(field)
    tab.close()
  }

  expect drags >= 3
}

test "a drag does nothing if the number folds its divider away, or Escape ends it, or it's a click" {
  tab = open_on_laptop()
  (field, typed, after, offset, key) = each(
    ("Minimum width", "620", "Files", 30.0, none),
    ("Weight", "500", "Source", 30.0, some("escape")),
    ("Weight", "500", "Source", 0.0, none),
  )

  enter(tab, field, typed)
  due = tab.stored(:local, "desk")
  tab.click("Undo")
  tab.type(field, typed)
  hold = press(tab, "stage-ltr", after) else panic("it's in view")
  if offset != 0.0 { hold.move(tab, offset) }
  if key is some(pressed) { tab.press(pressed) }
  tab.pointer_up()
  expect tab.stored(:local, "desk") == due
}

test "a finger's drag enters the number too" {
  tab = open_tab("/")
  tab.type("Minimum width", "360")
  handle = divider("stage-ltr", "Source")
  tab.finger_down(handle, 5.0, 40.0)
  tab.finger_move(handle, -80.0, 40.0)
  tab.finger_up()
  expect sizes(tab)[1] == "360 × 572"
}
