// Maximum widths, from the field that sets one to all that shows it.
import test_tabs { BrowserTab, css, open_blank_tab, open_tab }
import ./rules/desk { old_save }
import ./steps { cap_texts, choose, enter, stored_desk, widths }

with test_tabs

// The screens of a first visit.
const half_laptop = 0
const laptop = 1
const monitor = 2

fn open_capped() -> BrowserTab {
  tab = open_tab("/")
  cap_texts(tab)
  tab
}

fn characters(tab: BrowserTab) -> List<Text> { tab.texts(css("#screen-{monitor}-rtl .measure")) }

fn maximum(tab: BrowserTab) -> Text { "{tab.value("Maximum width")} {tab.value("Measured in")}" }

fn note(tab: BrowserTab) -> Text { tab.texts(css("#maximum-note b")).join("") }

test "characters follow the text size, and are converted with the unit or the content" {
  tab = open_capped()
  enter(tab, "Text size", "20")
  expect widths(tab, monitor) == [451, 632, 707, 1345, 752]
    and characters(tab) == ["75 ch", "75 ch"]
  enter(tab, "Text size", "16")
  tab.type("Measured in", "Pixels")
  expect maximum(tab) == "512 pixels"
  enter(tab, "Maximum width", "۵۰۰")
  expect widths(tab, monitor)[1] == 500 and characters(tab)[0] == "73 ch"
  tab.type("Measured in", "Characters")
  expect maximum(tab) == "73 characters"
  tab.type("Filled with", "Notes")
  expect maximum(tab) == "500 pixels" and widths(tab, monitor)[1] == 500
  expect tab.is_disabled("Measured in")

  // Each of those changes was one step.
  for due in ["73 characters", "500 pixels", "512 pixels", "75 characters"] {
    tab.click("Undo")
    expect maximum(tab) == due
  }
}

test "a maximum is refused out of range, gives way to the minimum, and goes when it's emptied" {
  tab = open_tab("/")
  enter(tab, "Maximum width", "75")
  for typed in ["9", "201"] {
    enter(tab, "Maximum width", typed)
    expect widths(tab, monitor) == [306, 512, 1214, 1732, 510] and maximum(tab) == "75 characters"
    expect tab.is_visible("A maximum is from 10 to 200 characters per line.")
    tab.press_in("Dismiss", "enter")
  }

  tab.type("Measured in", "Pixels")
  enter(tab, "Maximum width", "320")
  expect note(tab) == ""
  enter(tab, "Maximum width", "200")
  expect [widths(tab, half_laptop)[0], widths(tab, laptop)[1], widths(tab, monitor)[1]]
    == [320, 320, 320]
  expect note(tab) == "Its minimum of 320 pixels is used instead."
  enter(tab, "Maximum width", each("", " \u{a0}"))
  expect widths(tab, monitor)[1] == 777 and maximum(tab) == " pixels" and note(tab) == ""
  expect tab.count(css(".toast")) == 0
  tab.click("Undo")
  expect widths(tab, monitor)[1] == 320
}

test "with no maximum, switching units, stepping or entering nothing leaves nothing to undo" {
  tab = open_tab("/")
  expect maximum(tab) == " characters"
  tab.type("Measured in", "Pixels")
  tab.press_in("Maximum width", "up")
  enter(tab, "Maximum width", " ")
  expect maximum(tab) == " pixels" and tab.is_disabled("Undo") and tab.count(css(".toast")) == 0
}

test "a maximum that's half typed goes to its own pane when another is clicked" {
  tab = open_tab("/")
  tab.type("Maximum width", "۷۵")
  choose(tab, :files)
  expect widths(tab, monitor)[1] == 512 and maximum(tab) == " pixels"
}

test "the note about the minimum moves nothing from under the pointer" {
  tab = open_tab("/")
  tab.resize(each(360, 1366), 768)
  enter(tab, "Minimum width", "4000")
  height = tab.bounding_box(css(".inspector")).height
  enter(tab, "Maximum width", "10")
  expect note(tab) == "Its minimum of 4,000 pixels is used instead."
  expect tab.bounding_box(css(".inspector")).height == height
}

test "a desk from before there were maximums opens with none, and a new pane has none" {
  tab = open_blank_tab()
  tab.store(:local, "desk", old_save)
  tab.visit("/")
  tab.click("Open Wide margins")
  expect widths(tab, monitor)[1..3] == [483, 547] and maximum(tab) == " characters"
  cap_texts(tab)
  tab.click("Add beside")
  expect maximum(tab) == " pixels"
  expect stored_desk(tab).workspace.root.panes().map(pane => pane.max_width)
    == [none, :characters(75), none, :characters(75), none, none]
}
