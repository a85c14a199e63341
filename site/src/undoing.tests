// What Undo and Redo take back and bring back, by their buttons and by their keys.
import random
import test_tabs { BrowserTab, css, open_tab }
import ./rules/desk { Desk }
import ./steps {
  divider, enter, example_sizes, narrow_source, open_on_laptop, point_to, pull, sizes, stored_desk,
}

with test_tabs

fn open_at_text_size_18() -> BrowserTab {
  tab = open_on_laptop()
  enter(tab, "Text size", "18")
  tab
}

fn pane_names(tab: BrowserTab) -> List<Text> { tab.texts(css(".names li")) }

test "a drag is one step to undo and redo, and is kept after a reload" {
  tab = open_tab("/")
  expect tab.is_disabled("Undo")
  narrow_source(tab)
  tab.click("Undo")
  expect sizes(tab) == example_sizes and tab.is_disabled("Undo")
  tab.press("ctrl+shift+z")
  tab.reload()
  expect sizes(tab)[1..3] == ["320 × 572", "550 × 572"]
}

test "a press on a divider that doesn't move it leaves nothing to undo" {
  tab = open_tab("/")
  tab.click(divider("stage-ltr", "Source"))
  expect tab.is_disabled("Undo")
}

test "an undo in the middle of a drag ends the drag" {
  tab = open_tab("/")
  narrow_source(tab)
  pull(tab, divider("stage-ltr", "Source"), 10.0)
  tab.press("ctrl+z")
  point_to(tab, 500.0, 200.0)
  tab.pointer_up()
  expect sizes(tab) == example_sizes and tab.is_enabled("Redo")
}

test "Ctrl+Z takes back a new pane, and not a number that was entered before it" {
  set_time_limit(120s)
  tab = open_at_text_size_18()
  tab.click(each("Add beside", "Add below"))
  tab.press("ctrl+z")
  tab.click(css(".face bdi", text: "Source"))
  expect pane_names(tab).size == 5 and tab.value("Text size") == "18"
  expect tab.texts(css("tbody .score"))[0] == "2 of 6"
  tab.press("ctrl+shift+z")
  expect pane_names(tab).has("Pane 6")
  for _ in 0..2 { tab.press("ctrl+z") }
  for _ in 0..2 {
    expect sizes(tab) == example_sizes and tab.value("Text size") == "16"
    tab.reload()
  }
}

test "Ctrl+Z takes back a step, then only what's typed, and nothing from behind a dialog" {
  set_time_limit(120s)
  tab = open_at_text_size_18()
  tab.press_in("Minimum width", "up")
  expect tab.value("Minimum width") == "321"
  tab.press("ctrl+z")
  expect tab.value("Minimum width") == "320"
  tab.type("Minimum width", "300")
  tab.press("ctrl+z")
  expect tab.value("Minimum width") == "320"
  tab.click("Save layout")
  for _ in 0..2 { tab.press("ctrl+z") }
  tab.click("Cancel")
  expect tab.value("Text size") == "18" and stored_desk(tab).text_size == 18
  expect tab.value("Minimum width") == "320"
}

test "both keys do what the buttons do at every place that Tab reaches" {
  set_time_limit(120s)
  tab = open_at_text_size_18()
  enter(tab, "Name", "Persian")
  before = stored_desk(tab)
  enter(tab, "Name", "Original")
  after = stored_desk(tab)

  // This leaves a toast, whose button is the last on the page.
  tab.click("Open Wide margins")
  tab.click("Undo")
  tab.focus("Save layout")
  for _ in 0..100 {
    if tab.is_focused("Go back") { break }
    tab.press("tab")
    tab.press("ctrl+z")
    expect stored_desk(tab) == before and tab.value("Name") == "Persian"
    tab.press("ctrl+shift+z")
    expect stored_desk(tab) == after and tab.value("Name") == "Original"
  }

  expect tab.is_focused("Go back")
}

const page_fields: List<Text> = [
  "Name", "Minimum width", "Minimum height", "Maximum width", "Weight", "Text size", "Window width",
  "Window height",
]

const dialog_fields: List<Text> = ["Layout's name", "Screen's name", "Width", "Height"]

fn present(tab: BrowserTab, fields: [Text]) -> List<Text> {
  fields.filter(label => tab.count(label) == 1)
}

// All that the keys could change: the saved desk, and the text in each field.
fn everything(tab: BrowserTab) -> (Desk, List<Text>) {
  (stored_desk(tab), present(tab, page_fields + dialog_fields).map(label => tab.value(label)))
}

// Each of these is a step of Undo, and leaves the focus somewhere else.
fn change_something(tab: BrowserTab, edit rng: random.Rng, round: Int) {
  match rng.below(8) {
    0 => enter(tab, "Name", "Name {round}")
    1 => enter(tab, "Minimum height", "{150 + round}")
    2 => enter(tab, "Text size", "{19 + round}")
    3 => enter(tab, "Maximum width", "{150 + round}")
    4 => tab.press_in("Minimum width", "down")
    5 => tab.press_in("Weight", "up")
    6 => tab.press_in(divider("screen-2-ltr", "Files"), "right")
    else => tab.click("Add below")
  }
}

test "in any session, the keys take back the last change or the focused field's typing, and no more" {
  set_time_limit(120s)
  var rng = random.new(each(0..4))
  tab = open_at_text_size_18()
  for round in 0..8 {
    tab.click(css(".face .tone-0"))
    before = stored_desk(tab)
    change_something(tab, edit rng, round)
    after = stored_desk(tab)
    expect after != before

    // Typing is all that goes, whether or not the field would take it.
    if rng.chance(0.6) {
      entered = everything(tab)
      tab.type(page_fields[rng.below(page_fields.size)], ["77", "x", " "][rng.below(3)])
      typed = everything(tab)
      tab.press("ctrl+shift+z")
      expect everything(tab) == typed
      tab.press("ctrl+z")
      expect everything(tab) == entered
    }

    // With none left, no field keeps anything that a later click would enter.
    tab.press("ctrl+z")
    expect stored_desk(tab) == before
    tab.click(css("h1"))
    expect stored_desk(tab) == before
    tab.press("ctrl+shift+z")
    expect stored_desk(tab) == after
  }
}

test "in a dialog, the keys take back and bring back the focused field's typing, and no more" {
  set_time_limit(120s)
  tab = open_at_text_size_18()
  enter(tab, "Minimum width", "300")
  tab.click("Undo")
  tab.click(each("Save layout", "Add a screen"))
  for field in present(tab, dialog_fields) {
    before = everything(tab)
    tab.type(field, "900")
    typed = everything(tab)
    for (key, due) in [("ctrl+z", before), ("ctrl+shift+z", typed)] {
      for _ in 0..3 {
        tab.press(key)
        expect everything(tab) == due and tab.is_focused(field)
      }
    }
  }

  tab.focus("Cancel")
  typed = everything(tab)
  for key in ["ctrl+z", "ctrl+z", "ctrl+shift+z"] {
    tab.press(key)
    expect everything(tab) == typed and tab.is_focused("Cancel")
  }
}

test "Undo keeps the last 200 steps" {
  set_time_limit(240s)
  tab = open_tab("/")
  tab.focus("Minimum width")
  for _ in 0..201 { tab.press("up") }
  expect tab.value("Minimum width") == "521"
  for _ in 0..200 { tab.click("Undo") }
  expect tab.is_disabled("Undo") and tab.value("Minimum width") == "321"
}

fn minimums(tab: BrowserTab) -> List<Text> {
  [tab.value("Minimum width"), tab.value("Minimum height")]
}

test "Ctrl+Shift+Z waits until a field's typing has been taken back, and is then Redo" {
  tab = open_tab("/")
  enter(tab, "Minimum width", "400")
  tab.click("Undo")
  tab.type("Minimum height", "250")
  tab.press("ctrl+shift+z")
  expect minimums(tab) == ["320", "250"]
  tab.press("ctrl+z")
  expect minimums(tab) == ["320", "200"]
  tab.press("ctrl+shift+z")
  expect minimums(tab) == ["400", "200"]
}
