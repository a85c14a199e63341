import test_tabs { BrowserTab, css, open_tab }
import ../rules/desk { Desk }
import ../rules/sketches { column, pane, row }
import ../rules/workspace { Workspace }
import ../steps { enter, example_sizes, narrow_source, open_with, sizes }

with test_tabs

fn rows(tab: BrowserTab) -> List<Text> { tab.texts(css(".face")) }

fn names(tab: BrowserTab) -> List<Text> { tab.texts(css("#stage-ltr .pane header")) }

test "the outline shows the nesting and the weights, which a drag updates" {
  tab = open_tab("/")
  expect rows(tab) == [
    "Row", "Files 120", "Column 680", "Row 750", "Source 450", "Translation 550", "Notes 250",
    "Glossary 200",
  ]
  expect tab.texts(css("#share")) == ["45% of its row"]
  narrow_source(tab)
  expect rows(tab)[4..6] == ["Source 320", "Translation 550"]
  expect tab.value("Weight") == "320" and tab.texts(css("#share")) == ["37% of its row"]
}

test "a pane that's clicked in a preview can be given a weight and minimums" {
  tab = open_tab("/")
  tab.click(css("#stage-rtl .tone-3"))
  enter(tab, "Weight", "750")
  expect sizes(tab)[3] == "876 × 381" and tab.texts(css("#share")) == ["50% of its column"]
  enter(tab, "Minimum height", "500")
  enter(tab, "Minimum width", "900")
  expect sizes(tab)[3] == "900 × 500"
  expect tab.texts(css(".lane.tone-4 .mark"))[0] == "1,352"
}

test "a pane is renamed and refilled, but can't lose its name or weigh nothing" {
  tab = open_tab("/")
  enter(tab, "Name", " متن اصلی ")
  enter(tab, "Name", "  ")
  enter(tab, "Weight", "0")
  enter(tab, "Minimum width", "39")
  expect names(tab)[1] == "متن اصلی" and sizes(tab) == example_sizes
  tab.type("Filled with", "English text")
  expect tab.texts(css("#stage-ltr .measure")) == ["50 ch", "61 ch"]
}

test "a name that's half typed goes to its own pane when another is clicked" {
  tab = open_tab("/")
  tab.type("Name", "Original")
  tab.click(css("#stage-ltr .tone-2"))
  expect names(tab) == ["Files", "Original", "Translation", "Notes", "Glossary"]
  expect tab.value("Name") == "Glossary"
}

test "a new pane is ready to be named, and removing it restores the rest" {
  tab = open_tab("/")
  tab.click("Add below")
  expect tab.is_focused("Name") and tab.value("Name") == "Pane 6"
  expect sizes(tab)[1..3] == ["392 × 283", "392 × 283"]
  tab.click("Remove this part")
  expect sizes(tab) == example_sizes and tab.is_disabled("Remove this part")
}

test "a pane that's added beside one of odd weight takes no room from the other, in one step" {
  (first, second, weights, widths) =
    each((1, 1, [1, 1, 2], [339, 338, 677]), (3, 2, [3, 3, 4], [406, 406, 542]))

  root = row(100, [pane(1, weight: first, width: 160), pane(0, weight: second, width: 160)])
  tab = open_with(Desk { workspace: Workspace { root, fold_order: [1, 0] }, screens: [] })
  tab.click("Add beside")
  expect sizes(tab) == widths.map(width => "{width} × 768")
  expect tab.texts(css(".face .weight")) == weights.map(weight => "{weight}")
  tab.click("Undo")
  expect tab.texts(css(".face .weight")) == ["{first}", "{second}"] and tab.is_disabled("Undo")
}

test "a workspace stops at ten panes" {
  tab = open_tab("/")
  for _ in 0..5 { tab.click("Add beside") }
  expect tab.is_disabled("Add beside") and tab.is_disabled("Add below")
}

test "a row can be stacked" {
  tab = open_tab("/")
  tab.click(css(".face", text: "Row 750"))
  tab.click("Stacked")
  expect sizes(tab)[1..3] == ["876 × 255", "876 × 311"]
}

test "a pane is moved by the keys, and by dragging its row" {
  tab = open_tab("/")
  tab.click(css(".face", text: "Translation 550"))
  tab.press("alt+shift+up")
  expect names(tab) == ["Files", "Translation", "Source", "Notes", "Glossary"]
  tab.drag(css(".face", text: "Glossary 200"), css(".face", text: "Row 750"))
  expect names(tab) == ["Files", "Translation", "Source", "Glossary", "Notes"]
}

test "a pane can be moved in a save that was given an empty group by hand" {
  root = row(100, [column(101, []), pane(1), pane(2)])
  tab = open_with(Desk { workspace: Workspace { root, fold_order: [1, 2] }, screens: [] })
  tab.click(css(".face", text: "Pane 1 1"))
  tab.press("alt+shift+right")
  expect rows(tab) == ["Row", "Pane 1 1", "Pane 2 1"]
}

test "a group can be removed from a save in which another has its id" {
  root = row(100, [column(101, [pane(1), pane(2)], weight: 7), column(101, [pane(3), pane(4)])])
  tab = open_with(Desk { workspace: Workspace { root, fold_order: [1, 2, 3, 4] }, screens: [] })
  tab.click(css(".face", text: "Column 7"))
  tab.click("Remove this part")
  expect names(tab) == ["Pane 3", "Pane 4"]
}
