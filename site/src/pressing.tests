// A press acts on what was under the pointer when it went down, after any typing has been entered.
import test_tabs { BrowserTab, css, wait }
import ./rules/desk { Desk }
import ./steps {
  center, click_at, divider, enter, open_on_laptop, pull, row_names, scroll_to, sizes, slow_click,
  stored_desk,
}

with test_tabs

fn touch_at(tab: BrowserTab, x: F64, y: F64) {
  surface = css("dialog, .app:not(:has(dialog))")
  box = tab.bounding_box(surface)
  tab.finger_down(surface, x - box.x, y - box.y)
  tab.finger_up()
}

// Taps where the target is, even if it's disabled.
fn touch(tab: BrowserTab, target: Str) {
  (x, y) = center(tab, target)
  touch_at(tab, x, y)
}

test "a layout is opened though the minimum that's entered moves the table" {
  tab = open_on_laptop()
  scroll_to(tab, 900.0)
  tab.type("Minimum width", "500")
  slow_click(tab, "Open Wide margins")
  expect sizes(tab)[1..3] == ["320 × 768", "320 × 768"]
  tab.click("Go back")
  expect sizes(tab)[1..3] == ["500 × 572", "370 × 572"]
}

test "a layout is deleted though the maximum that's entered moves the table" {
  tab = open_on_laptop()
  scroll_to(tab, 1000.0)
  tab.type("Maximum width", "60")
  slow_click(tab, "Delete Wide margins")
  expect row_names(tab) == ["As it is now", "Side by side", "One above the other"]
  expect stored_desk(tab).workspace.pane(1)?.max_width == :characters(60)
}

test "a click on the ruler gives the same width whether or not a typed one was entered first" {
  tab = open_on_laptop()
  enter(tab, "Window width", "1400")
  slow_click(tab, "Width ruler")
  due = tab.value("Window width")
  tab.type("Window width", "1400")
  slow_click(tab, "Width ruler")
  expect tab.value("Window width") == due and due != "1400"
}

// Each of these moves something on the page, or changes what can be pressed.
const typings: List<(Text, Text)> = [
  ("Minimum width", "620"),
  ("Maximum width", "60"),
  ("Name", "The Golestan of Saadi, in the Persian"),
  ("Text size", "13"),
  ("Window height", "300"),
]

// All that a click can change.
fn outcome(tab: BrowserTab) -> (Desk, List<Text>, List<Text>, Text?) {
  (
    stored_desk(tab),
    sizes(tab) + row_names(tab),
    tab.texts(css("[aria-selected='true'], dialog h2, .toast, button:enabled:focus")),
    if tab.count(css("input:focus")) == 1 { tab.name_of(css("input:focus")) } else { none },
  )
}

test "any click after any typing does just what it does after Enter, with a mouse or a finger" {
  set_time_limit(120s)
  target = each(
    "Open Side by side",
    "Open Wide margins",
    "Delete One above the other",
    "Save as…",
    "Remove Laptop",
    "Add beside",
    css("th button", showing: "Layout"),
    css("#screen-2-rtl .tone-3"),
    css(".face .tone-2"),
  )

  for i, (field, text) in typings {
    var outcomes = List<(Desk, List<Text>, List<Text>, Text?)>()
    for is_entered in [true, false] {
      tab = open_on_laptop(browser: "{i} {is_entered}")

      // The table is sorted, so that a number can reorder its rows, and there's a desk to read.
      tab.click(css("th button", showing: "Readable"))
      enter(tab, "Text size", "17")
      tab.type(field, text)
      if is_entered { tab.press("enter") }
      scroll_to(tab, 990.0)
      if i % 2 == 0 { slow_click(tab, target) } else { touch(tab, target) }
      outcomes.push(outcome(tab))
      tab.close()
    }

    expect outcomes[1] == outcomes[0]
  }
}

test "a click acts on what was pressed even if the number takes that away, or enables it" {
  tab = open_on_laptop()
  tab.type("Minimum width", "500")
  slow_click(tab, "Undo")
  expect tab.value("Minimum width") == "320" and tab.is_enabled("Redo")
  tab.type("Minimum width", "500")
  slow_click(tab, "Under 1,098 Files folds.")
  expect tab.value("Window width") == "1097" and tab.value("Minimum width") == "500"
  tab.type("Window width", "900")
  slow_click(tab, css("#stage-ltr .tone-2"))
  expect tab.count(css("#stage-ltr .tone-2")) == 0 and tab.value("Name") == "Glossary"
}

test "a click on another field's label enters the number, and Ctrl+Z then takes it back" {
  tab = open_on_laptop()
  tab.type("Minimum width", "300")
  label = tab.bounding_box(css("label", showing: "Minimum height"))
  click_at(tab, label.x + 20.0, label.y + 8.0)
  expect stored_desk(tab).workspace.pane(1)?.min_width == 300 and tab.is_focused("Minimum height")
  tab.press("ctrl+z")
  expect tab.value("Minimum width") == "320"
}

test "a press that's let go somewhere else enters the number, and does nothing more" {
  tab = open_on_laptop()
  tab.type("Minimum width", "500")
  pull(tab, each("Add beside", "Undo", css("h1")), 0.0, down: 100.0)
  tab.pointer_up()
  expect sizes(tab).size == 5 and sizes(tab)[1] == "500 × 572"
}

test "a double click or a double tap on a bin deletes one layout, and two clicks delete two" {
  tab = open_on_laptop()
  scroll_to(tab, 1000.0)
  (x, y) = center(tab, "Delete Side by side")
  if each(false, true) {
    for _ in 0..2 { touch_at(tab, x, y) }
  } else {
    tab.double_click("Delete Side by side")
  }

  expect row_names(tab) == ["As it is now", "One above the other", "Wide margins"]
  tab.press("ctrl+z")
  expect row_names(tab).size == 4
  for _ in 0..2 {
    wait(1s)
    click_at(tab, x, y)
  }

  expect row_names(tab) == ["As it is now", "Wide margins"]
}

fn double_press(tab: BrowserTab, target: Str, is_touch: Bool) {
  if not is_touch { return tab.double_click(target) }
  (x, y) = center(tab, target)
  for _ in 0..2 { touch_at(tab, x, y) }
}

// Ways in which a click can leave something else under the pointer.
type Upset =
  | next_layout
  | next_screen
  | next_field
  | next_toast
  | ruler_under_dialog
  | ruler_under_toast
  | pane_under_dialog
  | pane_under_divider

// Returns what to press.
fn set_up(tab: BrowserTab, upset: Upset) -> Text {
  match upset {
    :next_layout => {
      tab.click(css("th button", showing: "Readable"))
      scroll_to(tab, 1000.0)
      "Delete One above the other"
    }
    :next_screen => {
      tab.resize(360, 740)
      tab.hover("Remove Laptop")
      "Remove Laptop"
    }
    :next_field => "Add beside"
    :next_toast => {
      for name in ["Side by side", "Wide margins"] { tab.press_in("Delete {name}", "enter") }
      css(".toast:last-child button", text: "Restore")
    }
    :ruler_under_dialog | :pane_under_dialog => {
      tab.resize(1366, 940)
      if upset == :pane_under_dialog { scroll_to(tab, 400.0) }
      tab.press_in("Add a screen", "enter")
      "Cancel"
    }
    :ruler_under_toast => {
      tab.resize(1366, 620)
      tab.press_in("Delete Wide margins", "enter")
      scroll_to(tab, 0.0)
      "Restore"
    }
    :pane_under_divider => {
      tab.type("Weight", "100")
      divider("stage-ltr", "Source")
    }
  }
}

test "whatever a click leaves under the pointer, a double click or tap does only what one does" {
  set_time_limit(120s)
  (upset, is_touch) = (each(Upset.all), each(false, true))
  var outcomes = List<(Desk, List<Text>, List<Text>, Text?)>()
  for is_double in [false, true] {
    tab = open_on_laptop(browser: "{is_double}")
    enter(tab, "Text size", "17")
    scroll_to(tab, 0.0)
    target = set_up(tab, upset)
    wait(1s)
    if is_double {
      double_press(tab, target, is_touch)
    } else if is_touch {
      touch(tab, target)
    } else {
      tab.click(target)
    }

    outcomes.push(outcome(tab))
    tab.close()
  }

  expect outcomes[1] == outcomes[0]
}

test "a quick second press enters what's been typed, even if something else has come under it" {
  tab = open_on_laptop()
  (x, y) = center(tab, css("#stage-ltr .tone-2"))
  click_at(tab, x, y)
  enter(tab, "Window width", "800")
  tab.type("Minimum width", "300")
  click_at(tab, x, y)
  expect stored_desk(tab).workspace.pane(2)?.min_width == 300 and tab.count(css("input:focus")) == 0
}

test "quick clicks on a button that stays where it is all count" {
  tab = open_on_laptop()
  for _ in 0..3 { tab.press_in("Minimum width", "up") }
  double_press(tab, "Undo", is_touch: each(false, true))
  expect tab.value("Minimum width") == "321"
}
