import test_tabs { BrowserTab, css, open_tab }
import ../rules/desk { written }
import ../rules/examples
import ../steps {
  enter, example_sizes, expect_whole_figures, narrow_source, row_names, save_as, sizes, stored_desk,
}

with test_tabs

// One layout's figures, for each screen in turn.
fn figures(tab: BrowserTab, row: Int) -> Text {
  tab.texts(css("tbody .readings"))[3 * row..3 * row + 3].join(", ")
}

test "each layout's lines are counted on each screen" {
  tab = open_tab("/")
  expect row_names(tab) == ["As it is now", "Side by side", "One above the other", "Wide margins"]
  expect figures(tab, 0) == "Persian 45 English 45, Persian 56 English 61, Persian 116 English 127"

  // The stacked texts are 334, 501 and 943 pixels wide.
  expect figures(tab, 2) == "Persian 47 English 41, Persian 73 English 65, Persian 142 English 126"

  // Here the texts are 320 and 357, then 320 and 320, and then 483 and 547.
  expect figures(tab, 3) == "Persian 45 English 45, Persian 45 English 40, Persian 70 English 71"
  expect tab.texts(css("tbody .score")) == ["4 of 6", "4 of 6", "3 of 6", "5 of 6"]
  expect tab.texts(css("tbody .cramped")) == ["41", "40"]
}

test "the layouts can be ranked" {
  tab = open_tab("/")
  tab.click(css("th button", showing: "Readable"))
  expect [row_names(tab)[0], row_names(tab)[3]].sorted() == ["One above the other", "Wide margins"]
}

test "larger text means fewer characters, in the table and the previews" {
  tab = open_tab("/")
  enter(tab, "Text size", "20")
  expect figures(tab, 1) == "Persian 36 English 36, Persian 45 English 49, Persian 93 English 101"
  expect tab.texts(css("#stage-rtl .measure")) == ["45 ch", "49 ch"]
}

test "a text that has folded, or has no pane, earns nothing" {
  tab = open_tab("/")
  enter(tab, "Minimum width", "400")
  expect figures(tab, 0).starts_with("Persian folded English ")
  tab.click("Remove this part")
  expect figures(tab, 0).starts_with("Persian none English ")
  expect tab.texts(css("tbody .score"))[0] == "1 of 6"
}

test "a saved layout stays as it was, through later changes and a reload" {
  tab = open_tab("/")
  narrow_source(tab)
  save_as(tab, "Narrow")
  tab.click("Open Side by side")
  tab.reload()
  expect sizes(tab) == example_sizes and figures(tab, 4).contains(", Persian 45 English 71, ")
  tab.click("Open Narrow")
  expect sizes(tab)[1] == "320 × 572" and tab.is_disabled("Open Narrow")
}

test "work that an opened layout replaced can be had back" {
  tab = open_tab("/")
  narrow_source(tab)
  tab.click("Open Wide margins")
  tab.click("Go back")
  expect sizes(tab)[1..3] == ["320 × 572", "550 × 572"]
}

test "an edit ends the offer to go back, and Undo still leads back through each step" {
  tab = open_tab("/")
  tab.click("Open Wide margins")
  tab.click("Go back")
  expect sizes(tab) == example_sizes
  tab.click("Open Wide margins")
  enter(tab, "Minimum width", "400")
  expect sizes(tab)[1] == "400 × 768" and not tab.is_visible("Go back")
  tab.click("Undo")
  expect sizes(tab)[1] == "320 × 768"
  tab.click("Undo")
  expect sizes(tab) == example_sizes
}

test "saving under a name that's in use replaces that layout, and eight is the most" {
  tab = open_tab("/")
  save_as(tab, "Wide margins")
  expect row_names(tab).size == 4 and figures(tab, 3) == figures(tab, 0)
  for name in ["A", "B", "C", "D", "E", "F"] { save_as(tab, name) }
  expect tab.is_disabled("Save") and row_names(tab).last() == "E"
}

test "a deleted layout can be restored, but not over a newer one" {
  tab = open_tab("/")
  tab.click("Delete Side by side")
  expect row_names(tab) == ["As it is now", "One above the other", "Wide margins"]
  tab.click("Restore")
  expect row_names(tab).last() == "Side by side"
  tab.click("Delete Wide margins")
  save_as(tab, "Wide margins")
  tab.click("Restore")
  expect figures(tab, 3) == figures(tab, 0)
}

test "a deleted layout isn't lost when another tab takes its name" {
  (first, second) = (open_tab("/"), open_tab("/"))
  deleted = figures(first, 3)
  first.click("Delete Wide margins")
  save_as(second, "Wide margins")
  first.click("Restore")
  expect first.is_enabled("Undo") or first.is_visible("Restore")
  second.click("Delete Wide margins")
  first.click("Restore")
  expect figures(first, 3) == deleted
}

type Meanwhile = undone | name_taken | place_taken | save_missed

test "whatever has happened since a delete, Restore is on offer until the layout is back" {
  set_time_limit(120s)
  var desk = examples.first_desk()
  (deleted, other) = (desk.layouts[2], desk.workspace)
  tab = open_tab("/")
  tab.click("Delete {deleted.name}")
  desk.layouts.truncate(2)

  meanwhile = each(Meanwhile.all)
  in_the_way: List<Text> = match meanwhile {
    :name_taken => [deleted.name]
    :place_taken => ["A", "B", "C", "D", "E", "F"]
    :undone | :save_missed => []
  }

  for name in in_the_way { desk.put_layout(Layout { name, workspace: other }) }
  if meanwhile == :undone {
    tab.click("Undo")
  } else {
    desk.text_size = 17
    tab.store(:local, "desk", written(desk), is_heard: meanwhile != :save_missed)
  }

  tab.click("Restore")
  if meanwhile != :undone {
    expect tab.is_visible("Restore")
    if in_the_way.first() is some(name) {
      desk.layouts.retain(layout => layout.name != name)
      tab.store(:local, "desk", written(desk))
    }

    tab.click("Restore")
  }

  expect not tab.has_text(css("body"), "taken")
  expect not tab.is_visible("Restore") and row_names(tab).last() == deleted.name
  expect stored_desk(tab).layouts.has(deleted)
}

test "with nothing saved, the page says what to do" {
  tab = open_tab("/")
  for name in row_names(tab)[1..] { tab.click("Delete {name}") }
  expect tab.is_visible("Save a layout, and it stays here to compare your next idea with.")
}

test "each thumbnail shows its own layout" {
  tab = open_tab("/")

  // Only "One above the other" has its translation below its source.
  tops = tab.bounding_boxes(css("tbody rect.tone-1")).map(box => box.y)
  lower = tab.bounding_boxes(css("tbody rect.tone-0")).map(box => box.y)
  expect List.filled_by(4, i => lower[i] > tops[i] + 5.0) == [false, false, true, false]
}

test "on a phone, each figure is whole and the page doesn't scroll sideways" {
  set_time_limit(120s)
  tab = open_tab("/")
  for width in [320, 360, 375, 420, 599, 600] {
    tab.resize(width, 740)
    expect_whole_figures(tab)
  }
}
