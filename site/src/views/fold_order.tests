import test_tabs { css, open_tab, wait }
import ../steps { pull }

with test_tabs

test "dragging a pane to the end of the order keeps it in every window" {
  tab = open_tab("/")
  tab.resize(1280, 1100)
  expect tab.texts(css(".entry"))
    == ["Files", "Glossary", "Notes", "Source", "Translation never folds"]
  pull(tab, css(".entry", text: "Files"), 0.0, down: 160.0)
  wait(300ms)
  tab.pointer_up()
  expect tab.texts(css(".entry"))
    == ["Glossary", "Notes", "Source", "Translation", "Files never folds"]
  expect tab.count(css(".lane.tone-4 .mark")) == 0
  expect tab.texts(css(".folds li"))[0] == "Under 1,098 Glossary folds."
  tab.click("Undo")
  expect tab.texts(css(".entry"))[0] == "Files"
}
