import test_tabs { css, open_tab, wait }
import ../steps { open_on_laptop, pull }

with test_tabs

test "dragging a pane to the end of the order keeps it in every window" {
  tab = open_tab("/")
  tab.resize(1280, 1100)
  expect tab.texts(css(".entry"))
    == ["Files", "Glossary", "Notes", "Source", "Translation never folds"]
  pull(tab, css(".entry", text: "Files"), 0.0, down: 160.0)
  wait(300ms)
  tab.pointer_up()
  expect tab.texts(css(".entry"))
    == ["Glossary", "Notes", "Source", "Translation", "Files never folds"]
  expect tab.count(css(".lane.tone-4 .mark")) == 0
  expect tab.texts(css(".folds li"))[0] == "Under 1,098 Glossary folds."
  tab.click("Undo")
  expect tab.texts(css(".entry"))[0] == "Files"
}

test "a drag straight after typing a number enters it first, as a step of its own" {
  tab = open_on_laptop(height: 1100)
  tab.type("Minimum width", "300")
  pull(tab, css(".entry", text: "Files"), 0.0, down: 80.0)
  wait(300ms)
  tab.pointer_up()
  expect tab.texts(css(".entry bdi")) == ["Glossary", "Notes", "Files", "Source", "Translation"]
  expect tab.texts(css(".folds li"))[0] == "Under 1,078 Glossary folds."
  for due in ["Under 1,078 Files folds.", "Under 1,098 Files folds."] {
    tab.click("Undo")
    expect tab.texts(css(".folds li"))[0] == due
  }
}
