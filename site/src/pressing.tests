// A press acts on what was under the pointer when it went down, after any typing has been entered.
import test_tabs { BrowserTab, css, open_tab, wait }
import ./steps { center, divider, enter, point_to, pull, scroll_to, sizes, stored_desk }

with test_tabs

fn open_sized(height: Int) -> BrowserTab {
  tab = open_tab("/")
  tab.resize(1366, height)
  tab
}

// Holds the button for a tenth of a second, without following the target if it moves.
fn slow_click(tab: BrowserTab, target: Str) {
  (x, y) = center(tab, target)
  point_to(tab, x, y)
  tab.pointer_down()
  wait(100ms)
  tab.pointer_up()
}

// A large preview's pixel is about three of its window's.
fn expect_texts_near(tab: BrowserTab, source: Int, translation: Int) {
  widths = sizes(tab)[1..3].map(size => size.cut(' ').0.to_int() else 0)
  expect (widths[0] - source).abs() <= 3 and widths.sum() == source + translation
}

fn layout_names(tab: BrowserTab) -> List<Text> { tab.texts(css("tbody .layout"))[1..] }

test "a drag straight after typing a minimum enters it, and then moves the divider" {
  tab = open_sized(900)
  tab.type("Minimum width", "300")
  (preview, right) = each(("stage-ltr", 30.0), ("stage-rtl", -30.0))
  pull(tab, divider(preview, "Source"), right)
  tab.pointer_up()
  expect_texts_near(tab, 480, 390)
  tab.click("Undo")
  expect sizes(tab)[1..3] == ["392 × 572", "478 × 572"] and tab.value("Minimum width") == "300"
  tab.click("Undo")
  expect tab.value("Minimum width") == "320"
}

test "a divider that a typed weight moves is brought back under the pointer" {
  tab = open_sized(900)
  tab.type("Weight", "500")
  pull(tab, divider("stage-ltr", "Source"), 30.0)
  tab.pointer_up()
  expect_texts_near(tab, 480, 390)
  tab.click("Undo")
  expect sizes(tab)[1] == "414 × 572"
}

test "a layout is opened though the minimum that's entered moves the table" {
  tab = open_sized(768)
  scroll_to(tab, 900.0)
  tab.type("Minimum width", "500")
  slow_click(tab, "Open Wide margins")
  expect sizes(tab)[1..3] == ["320 × 768", "320 × 768"]
  tab.click("Go back")
  expect sizes(tab)[1..3] == ["500 × 572", "370 × 572"]
}

test "a layout is deleted though the maximum that's entered moves the table" {
  tab = open_sized(768)
  scroll_to(tab, 1000.0)
  tab.type("Maximum width", "60")
  slow_click(tab, "Delete Wide margins")
  expect layout_names(tab) == ["Side by side", "One above the other"]
  expect stored_desk(tab).workspace.pane(1)?.max_width == :characters(60)
}

test "a click on the ruler gives the same width whether or not a typed one was entered first" {
  tab = open_sized(768)
  enter(tab, "Window width", "1400")
  slow_click(tab, "Width ruler")
  due = tab.value("Window width")
  tab.type("Window width", "1400")
  slow_click(tab, "Width ruler")
  expect tab.value("Window width") == due and due != "1400"
}
