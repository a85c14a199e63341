import test_tabs { BrowserTab, css, open_tab }
import ./steps {
  choose, divider, enter, example_sizes, figures, monitor, row_names, save_as, sizes, widths,
}

with test_tabs

test "the first screen shows the example at a laptop's size, in both directions" {
  tab = open_tab("/")
  expect sizes(tab, "stage-ltr") == example_sizes and sizes(tab, "stage-rtl") == example_sizes
}

fn score(tab: BrowserTab, row: Int) -> Text { tab.texts(css("tbody .score"))[row] }

test "the example in README.md runs as shown" {
  set_time_limit(120s)
  tab = open_tab("/")
  smaller = "Persian 45 English 45, Persian 56 English 61"
  expect figures(tab, 0) == "{smaller}, Persian 116 English 127" and score(tab, 0) == "4 of 6"
  expect widths(tab, monitor)[1] == 777

  enter(tab, "Maximum width", "75")
  expect figures(tab, 0) == "{smaller}, Persian 75 English 164" and score(tab, 0) == "5 of 6"
  expect widths(tab, monitor)[1..3] == [512, 1214]
  expect tab.texts(css("#screen-{monitor}-ltr .tone-1 .limit")) == ["max"]

  choose(tab, :translation)
  enter(tab, "Maximum width", "75")
  expect figures(tab, 0) == "{smaller}, Persian 75 English 75" and score(tab, 0) == "6 of 6"
  expect widths(tab, monitor) == [547, 512, 572, 1090, 911]

  save_as(tab, "Capped")
  tab.reload()
  expect row_names(tab)[4] == "Capped" and score(tab, 4) == "6 of 6"
}

test "the page fits a phone, and a finger can drag there" {
  tab = open_tab("/")
  tab.resize(360, 740)
  expect not tab.overflows_horizontally(css("html"))
  handle = divider("stage-rtl", "Source")
  tab.finger_down(handle, 5.0, 20.0)
  tab.finger_move(handle, 80.0, 20.0)
  tab.finger_up()
  expect sizes(tab)[1] == "320 × 572"
}

test "nothing breaks under random use" {
  set_time_limit(120s)
  open_tab("/").run_random_steps(120)
}
