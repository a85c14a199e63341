// A press acts on what was under the pointer when it went down, after any typing has been entered.
import test_tabs { BrowserTab, css, open_tab, wait }
import ./rules/desk { Desk }
import ./steps { center, divider, enter, point_to, pull, scroll_to, sizes, stored_desk }

with test_tabs

fn open_sized(height: Int) -> BrowserTab {
  tab = open_tab("/")
  tab.resize(1366, height)
  tab
}

// Holds the button for a tenth of a second, without following what's there if it moves.
fn click_at(tab: BrowserTab, x: F64, y: F64) {
  point_to(tab, x, y)
  tab.pointer_down()
  wait(100ms)
  tab.pointer_up()
}

fn touch_at(tab: BrowserTab, x: F64, y: F64) {
  page = tab.bounding_box(css(".app"))
  tab.finger_down(css(".app"), x - page.x, y - page.y)
  tab.finger_up()
}

// These two press where the target is, even if it's disabled.
fn slow_click(tab: BrowserTab, target: Str) {
  (x, y) = center(tab, target)
  click_at(tab, x, y)
}

fn touch(tab: BrowserTab, target: Str) {
  (x, y) = center(tab, target)
  touch_at(tab, x, y)
}

// A large preview's pixel is about three of its window's.
fn expect_texts_near(tab: BrowserTab, source: Int, translation: Int) {
  widths = sizes(tab)[1..3].map(size => size.cut(' ').0.to_int() else 0)
  expect (widths[0] - source).abs() <= 3 and widths.sum() == source + translation
}

fn layout_names(tab: BrowserTab) -> List<Text> { tab.texts(css("tbody .layout"))[1..] }

test "a drag straight after typing a minimum enters it, and then moves the divider" {
  tab = open_sized(900)
  tab.type("Minimum width", "300")
  (preview, right) = each(("stage-ltr", 30.0), ("stage-rtl", -30.0))
  pull(tab, divider(preview, "Source"), right)
  tab.pointer_up()
  expect_texts_near(tab, 480, 390)
  tab.click("Undo")
  expect sizes(tab)[1..3] == ["392 × 572", "478 × 572"] and tab.value("Minimum width") == "300"
  tab.click("Undo")
  expect tab.value("Minimum width") == "320"
}

test "a divider that a typed weight moves is brought back under the pointer" {
  tab = open_sized(900)
  tab.type("Weight", "500")
  pull(tab, divider("stage-ltr", "Source"), 30.0)
  tab.pointer_up()
  expect_texts_near(tab, 480, 390)
  tab.click("Undo")
  expect sizes(tab)[1] == "414 × 572"
}

test "a layout is opened though the minimum that's entered moves the table" {
  tab = open_sized(768)
  scroll_to(tab, 900.0)
  tab.type("Minimum width", "500")
  slow_click(tab, "Open Wide margins")
  expect sizes(tab)[1..3] == ["320 × 768", "320 × 768"]
  tab.click("Go back")
  expect sizes(tab)[1..3] == ["500 × 572", "370 × 572"]
}

test "a layout is deleted though the maximum that's entered moves the table" {
  tab = open_sized(768)
  scroll_to(tab, 1000.0)
  tab.type("Maximum width", "60")
  slow_click(tab, "Delete Wide margins")
  expect layout_names(tab) == ["Side by side", "One above the other"]
  expect stored_desk(tab).workspace.pane(1)?.max_width == :characters(60)
}

test "a click on the ruler gives the same width whether or not a typed one was entered first" {
  tab = open_sized(768)
  enter(tab, "Window width", "1400")
  slow_click(tab, "Width ruler")
  due = tab.value("Window width")
  tab.type("Window width", "1400")
  slow_click(tab, "Width ruler")
  expect tab.value("Window width") == due and due != "1400"
}

// Each of these moves something on the page, or changes what can be pressed.
const typings: List<(Text, Text)> = [
  ("Minimum width", "620"),
  ("Maximum width", "60"),
  ("Name", "The Golestan of Saadi, in the Persian"),
  ("Text size", "13"),
  ("Window height", "300"),
]

// All that a click can change.
fn outcome(tab: BrowserTab) -> (Desk, List<Text>, List<Text>, Int) {
  (
    stored_desk(tab),
    sizes(tab) + layout_names(tab),
    tab.texts(css("[aria-selected='true'], dialog h2, .toast, button:enabled:focus")),
    tab.count(css("input:focus")),
  )
}

test "any click after any typing does just what it does after Enter, with a mouse or a finger" {
  set_time_limit(120s)
  target = each(
    "Open Side by side",
    "Open Wide margins",
    "Delete One above the other",
    "Save as…",
    "Remove Laptop",
    "Add beside",
    css("th button", showing: "Layout"),
    css("#screen-2-rtl .tone-3"),
    css(".face .tone-2"),
  )

  for i, (field, text) in typings {
    var outcomes = List<(Desk, List<Text>, List<Text>, Int)>()
    for is_entered in [true, false] {
      tab = open_tab("/", browser: "{i} {is_entered}")
      tab.resize(1366, 768)

      // The table is sorted, so that a number can reorder its rows, and there's a desk to read.
      tab.click(css("th button", showing: "Readable"))
      enter(tab, "Text size", "17")
      tab.type(field, text)
      if is_entered { tab.press("enter") }
      scroll_to(tab, 990.0)
      if i % 2 == 0 { slow_click(tab, target) } else { touch(tab, target) }
      outcomes.push(outcome(tab))
      tab.close()
    }

    expect outcomes[1] == outcomes[0]
  }
}

test "a click acts on what was pressed even if the number takes that away, or enables it" {
  tab = open_sized(768)
  tab.type("Minimum width", "500")
  slow_click(tab, "Undo")
  expect tab.value("Minimum width") == "320" and tab.is_enabled("Redo")
  tab.type("Minimum width", "500")
  slow_click(tab, "Under 1,098 Files folds.")
  expect tab.value("Window width") == "1097" and tab.value("Minimum width") == "500"
  tab.type("Window width", "900")
  slow_click(tab, css("#stage-ltr .tone-2"))
  expect tab.count(css("#stage-ltr .tone-2")) == 0 and tab.value("Name") == "Glossary"
}

test "a press that's let go somewhere else enters the number, and does nothing more" {
  tab = open_sized(768)
  tab.type("Minimum width", "500")
  pull(tab, each("Add beside", "Undo", css("h1")), 0.0, down: 100.0)
  tab.pointer_up()
  expect sizes(tab).size == 5 and sizes(tab)[1] == "500 × 572"
}

test "a double click or a double tap on a bin deletes one layout, and two clicks delete two" {
  tab = open_sized(768)
  scroll_to(tab, 1000.0)
  (x, y) = center(tab, "Delete Side by side")
  if each(false, true) {
    for _ in 0..2 { touch_at(tab, x, y) }
  } else {
    tab.double_click("Delete Side by side")
  }

  expect layout_names(tab) == ["One above the other", "Wide margins"]
  tab.press("ctrl+z")
  expect layout_names(tab).size == 3
  for _ in 0..2 {
    wait(1s)
    click_at(tab, x, y)
  }

  expect layout_names(tab) == ["Wide margins"]
}
