import test_tabs { BrowserTab, css, open_tab }
import ../steps { enter }

with test_tabs

fn drawn(tab: BrowserTab, selector: Str) -> Text { tab.attribute(css(selector), "d") else "" }

test "each language's curve starts where its pane appears, and breaks at each fold" {
  tab = open_tab("/")

  // Source appears in a window of 646, which is 25.34% along, with 45 characters.
  expect drawn(tab, "#chart-persian .now").starts_with("M25.34 105L")
  expect drawn(tab, "#chart-persian .now").split('M').list().size - 1 == 3

  // Translation is there from the start, with 40.
  expect drawn(tab, "#chart-english .now").starts_with("M0.00 110L")

  // In the widest window, "Wide margins" gives Source 969 pixels, or 146 characters.
  expect drawn(tab, "#chart-persian .series-2").ends_with("L100.00 4")
  expect tab.texts(css(".legend .series-2")) == ["Wide margins"]
}

test "a change redraws the workspace's curve, and leaves the saved one" {
  tab = open_tab("/")
  before = drawn(tab, "#chart-persian .now")
  enter(tab, "Minimum width", "954")
  expect drawn(tab, "#chart-persian .now").starts_with("M50.00 6L")
  expect drawn(tab, "#chart-persian .series-0") == before
}

test "the shaded range runs from 75 down to 45, in a chart whose top is 150" {
  tab = open_tab("/")
  range = css("#chart-english .readable-range")
  expect tab.attribute(range, "y") == "75" and tab.attribute(range, "height") == "30"
}
