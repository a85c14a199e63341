import test_tabs { css, open_blank_tab, open_tab }
import ./steps { divider, example_sizes, narrow_source, point_to, pull, sizes }

with test_tabs

test "the first screen shows the example at a laptop's size, in both directions" {
  tab = open_tab("/")
  expect sizes(tab, "stage-ltr") == example_sizes and sizes(tab, "stage-rtl") == example_sizes
}

test "a drag is one step to undo and redo, and is kept after a reload" {
  tab = open_tab("/")
  expect tab.is_disabled("Undo")
  narrow_source(tab)
  tab.click("Undo")
  expect sizes(tab) == example_sizes and tab.is_disabled("Undo")
  tab.press("ctrl+shift+z")
  tab.reload()
  expect sizes(tab)[1..3] == ["320 × 572", "550 × 572"]
}

test "a press on a divider that doesn't move it leaves nothing to undo" {
  tab = open_tab("/")
  tab.click(divider("stage-ltr", "Source"))
  expect tab.is_disabled("Undo")
}

test "an undo in the middle of a drag ends the drag" {
  tab = open_tab("/")
  narrow_source(tab)
  pull(tab, divider("stage-ltr", "Source"), 10.0)
  tab.press("ctrl+z")
  point_to(tab, 500.0, 200.0)
  tab.pointer_up()
  expect sizes(tab) == example_sizes and tab.is_enabled("Redo")
}

test "another tab's change shows here, ends a drag, and can't be undone from here" {
  (first, second) = (open_tab("/"), open_tab("/"))
  first.press_in(divider("stage-ltr", "Source"), "right")
  pull(first, divider("stage-ltr", "Files"), 30.0)
  narrow_source(second)
  first.pointer_up()
  expect sizes(first)[..3] == ["220 × 768", "320 × 572", "550 × 572"]
  expect sizes(second) == sizes(first) and first.is_disabled("Undo")
}

test "the page still works when nothing can be saved" {
  tab = open_tab("/")
  tab.set_storage_full(true)
  narrow_source(tab)
  expect sizes(tab)[1] == "320 × 572"
}

test "a damaged save gives way to the example" {
  tab = open_blank_tab()
  tab.store(:local, "desk", `{"workspace": {"fold_order": []}}`)
  tab.visit("/")
  expect sizes(tab) == example_sizes
}

test "the page fits a phone, and a finger can drag there" {
  tab = open_tab("/")
  tab.resize(360, 740)
  expect not tab.overflows_horizontally(css("html"))
  handle = divider("stage-rtl", "Source")
  tab.finger_down(handle, 5.0, 20.0)
  tab.finger_move(handle, 80.0, 20.0)
  tab.finger_up()
  expect sizes(tab)[1] == "320 × 572"
}

test "nothing breaks under random use" {
  set_time_limit(120s)
  open_tab("/").run_random_steps(120)
}
