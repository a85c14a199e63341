// What Ctrl+Z and Ctrl+Shift+Z take back and bring back.
import test_tabs { BrowserTab, css, open_tab }
import ./steps { enter, example_sizes, sizes, stored_desk }

with test_tabs

fn open_at_text_size_18() -> BrowserTab {
  tab = open_tab("/")
  tab.resize(1366, 768)
  enter(tab, "Text size", "18")
  tab
}

fn pane_names(tab: BrowserTab) -> List<Text> { tab.texts(css(".names li")) }

test "Ctrl+Z takes back a new pane, and not a number that was entered before it" {
  set_time_limit(120s)
  tab = open_at_text_size_18()
  tab.click(each("Add beside", "Add below"))
  tab.press("ctrl+z")
  tab.click(css(".face bdi", text: "Source"))
  expect pane_names(tab).size == 5 and tab.value("Text size") == "18"
  expect tab.texts(css("tbody .score"))[0] == "2 of 6"
  tab.press("ctrl+shift+z")
  expect pane_names(tab).has("Pane 6")
  for _ in 0..2 { tab.press("ctrl+z") }
  for _ in 0..2 {
    expect sizes(tab) == example_sizes and tab.value("Text size") == "16"
    tab.reload()
  }
}

test "Ctrl+Z takes back a step, then only what's typed, and nothing from behind a dialog" {
  set_time_limit(120s)
  tab = open_at_text_size_18()
  tab.press_in("Minimum width", "up")
  expect tab.value("Minimum width") == "321"
  tab.press("ctrl+z")
  expect tab.value("Minimum width") == "320"
  tab.type("Minimum width", "300")
  tab.press("ctrl+z")
  expect tab.value("Minimum width") == "320"
  tab.click("Save layout")
  for _ in 0..2 { tab.press("ctrl+z") }
  tab.click("Cancel")
  expect tab.value("Text size") == "18" and stored_desk(tab).text_size == 18
  expect tab.value("Minimum width") == "320"
}
