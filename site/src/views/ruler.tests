import test_tabs { css, open_tab }
import ../rules/desk { Desk }
import ../rules/sketches { column, pane, row }
import ../rules/workspace { Workspace }
import ../steps { enter, open_with, point_to }

with test_tabs

test "the ruler marks each fold at the sum of the minimums and dividers" {
  tab = open_tab("/")
  expect tab.texts(css(".folds li")) == [
    "Under 1,098 Files folds.",
    "Under 872 Glossary folds.",
    "Under 646 Source folds. Glossary fits again.",
    "Under 546 Glossary folds.",
  ]
  expect tab.texts(css(".names li")) == ["Files", "Glossary", "Notes", "Source", "Translation"]
  expect tab.texts(css(".lane.tone-2 .mark")) == ["872", "546"]
  expect tab.texts(css(".lane.tone-4 .mark")) == ["1,098"]
}

test "a lane is drawn from its fold, and is hatched while the pane is at its minimum" {
  tab = open_tab("/")
  track = tab.bounding_box("Width ruler")
  (tight, roomy) = (
    tab.bounding_box(css(".lane.tone-4 .tight")),
    tab.bounding_box(css(".lane.tone-4 .bar:not(.tight)")),
  )

  // 1,098 is 1.779 doublings of 320. Files' 12% passes 220 in a window of 1,850, which is 2.531.
  expect (tight.x - track.x - track.width * 1.779 / 4.0).abs() < 1.0
  expect (roomy.x - track.x - track.width * 2.531 / 4.0).abs() < 1.0
  expect (roomy.x + roomy.width - track.x - track.width).abs() < 1.0
}

test "a fold's button shows the widest window without the pane, and one pixel more brings it back" {
  tab = open_tab("/")
  tab.click("Under 1,098 Files folds.")
  expect tab.value("Window width") == "1097" and tab.count(css("#stage-rtl .tone-4")) == 0
  tab.press_in("Width ruler", "shift+right")
  expect tab.value("Window width") == "1098" and tab.count(css("#stage-rtl .tone-4")) == 1
}

test "dragging across the ruler resizes the preview, until the pointer is let go" {
  tab = open_tab("/")
  track = tab.bounding_box("Width ruler")
  tab.point_at("Width ruler", track.width / 2.0, 40.0)
  tab.pointer_down()
  expect ((tab.value("Window width").to_int() else 0) - 1280).abs() <= 4
  point_to(tab, 1.0, track.y)
  tab.pointer_up()
  tab.point_at("Width ruler", track.width / 2.0, 40.0)
  expect tab.value("Window width") == "320" and tab.bounding_box("Width ruler") == track
}

test "the keys step the ruler within its range, and leave nothing to undo" {
  tab = open_tab("/")
  tab.focus("Width ruler")
  for i, key in ["right", "shift+down", "home", "left", "end", "up"] {
    tab.press(key)
    expect tab.value("Window width") == ["1376", "1375", "320", "320", "5120", "5120"][i]
    expect tab.is_disabled("Undo")
  }
}

test "the marks follow the window's height" {
  tab = open_tab("/")
  enter(tab, "Window height", "300")
  expect tab.texts(css(".lane.tone-3")) == ["There's no room for it at this height."]
}

test "the height isn't blamed for a pane that's too wide for any window" {
  tab = open_tab("/")
  enter(tab, "Minimum width", "4000")
  tab.click(css("#stage-ltr .tone-0"))
  enter(tab, "Minimum width", "1200")
  expect tab.texts(css(".lane.tone-1")) == ["There's no room for it even in the largest window."]
}

test "an empty lane blames the height just when a taller window would show the pane" {
  set_time_limit(120s)
  large = pane(1, width: each(3000, 3200), height: each(700, 2800))
  root = column(100, [row(101, [large, pane(2, width: 2000)]), pane(3)])
  tab = open_with(Desk { workspace: Workspace { root, fold_order: [1, 2, 3] }, screens: [] })
  blames_height = tab.has_text(css(".lane.tone-1 .absent"), "height")
  enter(tab, "Window width", "5120")
  enter(tab, "Window height", "2880")
  expect blames_height == (tab.count(css("#stage-ltr .tone-1")) == 1)
}

test "the fold marks, the screens and the cursor stand at their widths" {
  tab = open_tab("/")
  track = tab.bounding_box("Width ruler")
  mark = tab.bounding_box(css(".lane.tone-4 .mark"))
  cursor = tab.bounding_box(css(".track .cursor"))
  monitor = tab.bounding_boxes(css(".track .screen"))[2]

  // These are the doublings of 320 in 1,098, 1,366 and 2,560.
  for (x, doublings) in [(mark.x + mark.width, 1.779), (cursor.x + 1.0, 2.094), (monitor.x, 3.0)] {
    expect (x - track.x - track.width * doublings / 4.0).abs() < 1.0
  }
}
