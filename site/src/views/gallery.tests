import test_tabs { BrowserTab, css, open_tab }
import ../steps { center, divider, example_sizes, pull, sizes }

with test_tabs

fn add_screen(tab: BrowserTab, name: Str, width: Str) {
  tab.click("Add a screen")
  tab.type("Screen's name", name)
  tab.type("Width", width)
  tab.press_in("Width", "enter")
}

fn screen_names(tab: BrowserTab) -> List<Text> { tab.texts(css(".screens figcaption b")) }

test "each screen is previewed in both directions, with what folds there" {
  tab = open_tab("/")
  expect sizes(tab, "screen-1-rtl") == example_sizes

  // The monitor's 2,548 pixels go 12, 68 and 20 in a hundred. Rounded, that's one too many, and the
  // widest part gives it up.
  expect sizes(tab, "screen-2-ltr")
    == ["306 × 1080", "777 × 806", "949 × 806", "1732 × 268", "510 × 1080"]
  expect sizes(tab, "screen-2-rtl") == sizes(tab, "screen-2-ltr")
  expect tab.texts(css(".report")) == [
    "Files and Glossary fold away. Source is at its minimum.",
    "Every pane shows. Files is at its minimum.",
    "Every pane shows.",
  ]
}

test "panes that are held at their minimums on the laptop follow their weights on the monitor" {
  tab = open_tab("/")
  tab.click("Open Wide margins")
  expect sizes(tab, "screen-2-ltr")[1..3] == ["483 × 1080", "547 × 1080"]
}

test "a drag in one small preview moves every other, before it's let go" {
  tab = open_tab("/")
  tab.resize(1280, 1600)
  handle = divider("screen-2-rtl", "Source")
  (from, _) = center(tab, handle)
  pull(tab, handle, -25.0)
  expect (center(tab, handle).0 - from + 25.0).abs() < 1.0
  expect sizes(tab, "screen-1-ltr") == sizes(tab, "stage-rtl")
  expect sizes(tab, "stage-rtl")[1] != example_sizes[1]
  expect sizes(tab, "screen-0-ltr")[0] != "320 × 572"
}

test "a screen is added in order of width, and its name can be used to resize it" {
  tab = open_tab("/")
  add_screen(tab, " Tablet ", "820")
  expect screen_names(tab) == ["Half a laptop", "Tablet", "Laptop", "Wide monitor"]
  add_screen(tab, "Tablet", "1400")
  expect screen_names(tab) == ["Half a laptop", "Laptop", "Tablet", "Wide monitor"]
  tab.click(css(".stage button", text: "Tablet"))
  expect tab.value("Window width") == "1400"
}

test "a screen needs a name and a size, and a form that's left starts afresh" {
  tab = open_tab("/")
  for (name, width) in [(" ", "900"), ("Watch", "100"), ("Watch", "")] {
    add_screen(tab, name, width)
    expect tab.is_visible("Cancel")
    tab.click("Cancel")
  }

  tab.click("Add a screen")
  expect tab.value("Screen's name") == "" and screen_names(tab).size == 3
}

test "a long name for the widest screen doesn't make the page scroll sideways" {
  tab = open_tab("/")
  add_screen(tab, "The ultrawide monitor at the library", "5120")
  expect not tab.overflows_horizontally(css("html"))
}

test "the table's figures fit their columns when there are six screens" {
  tab = open_tab("/")
  for name in ["A", "B", "C"] { add_screen(tab, name, "390") }
  expect not tab.overflows_horizontally(css("tbody td"))
}

test "there are from one to six screens" {
  tab = open_tab("/")
  for name in ["A", "B", "C", "D"] { add_screen(tab, name, "900") }
  expect tab.is_disabled("Add") and tab.is_visible("There's room for 6 screens. Remove one first.")
  tab.click("Cancel")
  for name in ["A", "B", "C", "Laptop", "Half a laptop"] { tab.click("Remove {name}") }
  expect screen_names(tab) == ["Wide monitor"] and tab.is_disabled("Remove Wide monitor")
}

test "the dialog says when a name would resize a screen, and Escape leaves nothing to undo" {
  tab = open_tab("/")
  tab.click("Add a screen")
  tab.type("Screen's name", " Laptop ")
  expect tab.is_visible("You have a screen with this name, and it will get the new size.")
  expect tab.texts(css("dialog button")) == ["Cancel", "Resize"]
  tab.press("escape")
  expect tab.count(css("dialog")) == 0 and tab.is_disabled("Undo")
}

test "a screen can be resized when there are six" {
  set_time_limit(120s)
  tab = open_tab("/")
  for name in ["A", "B", "C"] { add_screen(tab, name, "1366") }
  add_screen(tab, "Laptop", "1440")
  expect screen_names(tab) == ["Half a laptop", "A", "B", "C", "Laptop", "Wide monitor"]
  expect tab.texts(css(".screens figcaption span"))[4] == "1440 × 768"
}
