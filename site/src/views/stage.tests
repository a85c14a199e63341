import test_tabs { css, open_tab }
import ../steps { enter, example_sizes, sizes }

with test_tabs

test "choosing a screen shows what folds there" {
  tab = open_tab("/")
  expect tab.texts(css("#report")) == ["Every pane shows. Files is at its minimum."]
  expect tab.texts(css("#stage-rtl .tone-4 .fit")) == ["min"]
    and tab.count(css("#stage-rtl .fit")) == 1
  tab.click("Half a laptop")
  expect tab.value("Window width") == "683"
  expect sizes(tab, "stage-rtl") == ["320 × 572", "357 × 572", "683 × 190"]
  expect tab.texts(css("#report")) == ["Files and Glossary fold away. Source is at its minimum."]
}

test "a short window folds the pane underneath, and leaves the side panes" {
  tab = open_tab("/")
  enter(tab, "Window height", "346")
  expect sizes(tab)[3] == "876 × 140"
  enter(tab, "Window height", "345")
  expect tab.texts(css("#report")) == ["Notes folds away. Files is at its minimum."]
}

test "a last pane that's too tall has the window to itself" {
  tab = open_tab("/")
  tab.click(css("#stage-ltr .tone-0"))
  enter(tab, "Minimum height", "800")
  expect sizes(tab) == ["1366 × 768"]
    and tab.texts(css("#stage-ltr .pane header")) == ["Translation"]
}

test "a size that no window has is turned down" {
  tab = open_tab("/")
  for typed in ["319", "5121", "", "700.5"] {
    enter(tab, "Window width", typed)
    expect sizes(tab) == example_sizes
  }
}

test "one direction can have the whole stage" {
  tab = open_tab("/")
  shared_width = tab.bounding_box(css("#stage-rtl")).width
  tab.click("RTL")
  expect tab.count(css("#stage-ltr")) == 0
  expect tab.bounding_box(css("#stage-rtl")).width > 1.5 * shared_width
  tab.click("Both")
  expect sizes(tab, "stage-ltr") == example_sizes
}
