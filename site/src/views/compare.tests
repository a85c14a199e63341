import test_tabs { css, open_tab }
import ../steps { enter, expect_whole_figures, figures, row_names }

with test_tabs

test "each layout's lines are counted on each screen" {
  tab = open_tab("/")
  expect row_names(tab) == ["As it is now", "Side by side", "One above the other", "Wide margins"]
  expect figures(tab, 0) == "Persian 45 English 45, Persian 56 English 61, Persian 116 English 127"

  // The stacked texts are 334, 501 and 943 pixels wide.
  expect figures(tab, 2) == "Persian 47 English 41, Persian 73 English 65, Persian 142 English 126"

  // Here the texts are 320 and 357, then 320 and 320, and then 483 and 547.
  expect figures(tab, 3) == "Persian 45 English 45, Persian 45 English 40, Persian 70 English 71"
  expect tab.texts(css("tbody .score")) == ["4 of 6", "4 of 6", "3 of 6", "5 of 6"]
  expect tab.texts(css("tbody .cramped")) == ["41", "40"]
}

test "the layouts can be ranked" {
  tab = open_tab("/")
  tab.click(css("th button", showing: "Readable"))
  expect [row_names(tab)[0], row_names(tab)[3]].sorted() == ["One above the other", "Wide margins"]
}

test "larger text means fewer characters, in the table and the previews" {
  tab = open_tab("/")
  enter(tab, "Text size", "20")
  expect figures(tab, 1) == "Persian 36 English 36, Persian 45 English 49, Persian 93 English 101"
  expect tab.texts(css("#stage-rtl .measure")) == ["45 ch", "49 ch"]
}

test "a text that has folded, or has no pane, earns nothing" {
  tab = open_tab("/")
  enter(tab, "Minimum width", "400")
  expect figures(tab, 0).starts_with("Persian folded English ")
  tab.click("Remove this part")
  expect figures(tab, 0).starts_with("Persian none English ")
  expect tab.texts(css("tbody .score"))[0] == "1 of 6"
}

test "with nothing saved, the page says what to do" {
  tab = open_tab("/")
  for name in row_names(tab)[1..] { tab.click("Delete {name}") }
  expect tab.is_visible("Save a layout, and it stays here to compare your next idea with.")
}

test "each thumbnail shows its own layout" {
  tab = open_tab("/")

  // Only "One above the other" has its translation below its source.
  tops = tab.bounding_boxes(css("tbody rect.tone-1")).map(box => box.y)
  lower = tab.bounding_boxes(css("tbody rect.tone-0")).map(box => box.y)
  expect List.filled_by(4, i => lower[i] > tops[i] + 5.0) == [false, false, true, false]
}

test "on a phone, each figure is whole and the page doesn't scroll sideways" {
  set_time_limit(120s)
  tab = open_tab("/")
  for width in [320, 360, 375, 420, 599, 600] {
    tab.resize(width, 740)
    expect_whole_figures(tab)
  }
}
