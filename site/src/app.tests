import test_tabs { css, open_tab }
import ./steps { divider, example_sizes, sizes }

with test_tabs

test "the first screen shows the example at a laptop's size, in both directions" {
  tab = open_tab("/")
  expect sizes(tab, "stage-ltr") == example_sizes and sizes(tab, "stage-rtl") == example_sizes
}

test "the page fits a phone, and a finger can drag there" {
  tab = open_tab("/")
  tab.resize(360, 740)
  expect not tab.overflows_horizontally(css("html"))
  handle = divider("stage-rtl", "Source")
  tab.finger_down(handle, 5.0, 20.0)
  tab.finger_move(handle, 80.0, 20.0)
  tab.finger_up()
  expect sizes(tab)[1] == "320 × 572"
}

test "nothing breaks under random use" {
  set_time_limit(120s)
  open_tab("/").run_random_steps(120)
}
