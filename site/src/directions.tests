// Rows that always run one way, from the setting to all that shows it.
import test_tabs { BrowserTab, css, open_blank_tab, open_tab }
import ./rules/desk { capped_save }
import ./rules/geometry { Direction }
import ./rules/tree { Runs }
import ./steps {
  center, choose, divider, example_sizes, half_laptop, laptop, monitor, pull, save_as, sizes,
  widths,
}

with test_tabs

// The rows of a first visit, by their places in the list under Panes.
const outer = 0
const inner = 3

fn choose_row(tab: BrowserTab, place: Int) {
  tab.click(css(".face", text: tab.texts(css(".face"))[place]))
}

fn set_runs(tab: BrowserTab, row: Int, runs: Runs) {
  choose_row(tab, row)
  tab.type("Runs", runs.label)
}

fn open_running(row: Int, runs: Runs) -> BrowserTab {
  tab = open_tab("/")
  set_runs(tab, row, runs)
  tab
}

// The panes along the top of a preview and their widths, from left to right as they're drawn.
fn across(tab: BrowserTab, screen: Int, direction: Direction) -> Text {
  preview = "screen-{screen}-{direction.name}"
  boxes = tab.bounding_boxes(css("#{preview} .pane"))
  (names, shown) = (tab.texts(css("#{preview} .pane header")), sizes(tab, preview))
  List
    .filled_by(boxes.size, i => i)
    .filter(i => boxes[i].y == boxes[0].y)
    .sorted_by(i => boxes[i].x)
    .map(i => "{names[i]} {shown[i].cut(' ').0}")
    .join(", ")
}

fn marked(tab: BrowserTab) -> List<Text> { tab.texts(css(".face:has(.runs)")) }

fn expect_persian_on_the_right(tab: BrowserTab) {
  expect across(tab, laptop, :ltr) == "Files 220, Translation 478, Source 392, Glossary 258"
  expect across(tab, laptop, :rtl) == "Glossary 258, Translation 478, Source 392, Files 220"
  for direction in Direction.all {
    expect across(tab, half_laptop, direction) == "Translation 357, Source 320"
  }

  expect marked(tab) == ["Row RTL 750"]
  expect tab.attribute(css(".runs"), "aria-label") == "Always right to left"
}

test "a row that always runs right to left keeps the Persian on the right in both directions" {
  tab = open_running(inner, :always_rtl)
  expect_persian_on_the_right(tab)

  // Titles face the preview's way, and prose its own.
  for direction in Direction.all {
    expect tab.count(css("#stage-{direction.name} .pane header:dir({direction.name})")) == 5
    expect tab.count(css("#stage-{direction.name} .tone-1 .prose:dir(rtl)")) == 1
    expect tab.count(css("#stage-{direction.name} .tone-0 .prose:dir(ltr)")) == 1
  }
}

test "a thumbnail follows its own layout's rows, and no score or fold changes" {
  tab = open_running(inner, :always_rtl)
  sources = tab.bounding_boxes(css("tbody rect.tone-1"))
  translations = tab.bounding_boxes(css("tbody rect.tone-0"))
  expect translations[0].x < sources[0].x and translations[1].x > sources[1].x
  expect tab.texts(css("tbody .score"))[..2] == ["4 of 6", "4 of 6"]
  expect tab.texts(css(".folds b")) == ["Under 1,098", "Under 872", "Under 646", "Under 546"]
}

test "a row can always run left to right, and each change is one step of Undo" {
  tab = open_running(inner, :always_ltr)
  expect across(tab, monitor, :rtl) == "Glossary 510, Source 777, Translation 949, Files 306"
  expect across(tab, monitor, :ltr) == "Files 306, Source 777, Translation 949, Glossary 510"
  expect marked(tab) == ["Row LTR 750"]
  tab.type("Runs", "Always right to left")
  tab.click("Undo")
  expect tab.value("Runs") == "always_ltr"
  tab.click("Undo")
  expect tab.value("Runs") == "with_preview" and marked(tab).is_empty() and tab.is_disabled("Undo")
  expect across(tab, monitor, :rtl) == "Glossary 510, Translation 949, Source 777, Files 306"
}

test "a row inside one that always runs one way still goes with the preview" {
  tab = open_running(outer, :always_rtl)
  expect across(tab, laptop, :ltr) == "Glossary 258, Source 392, Translation 478, Files 220"
  expect across(tab, laptop, :rtl) == "Glossary 258, Translation 478, Source 392, Files 220"
  expect marked(tab) == ["Row RTL"]
}

test "a pane that's added beside another is next in the list, whichever way its row runs" {
  tab = open_running(inner, :always_rtl)
  choose(tab, :source)
  tab.click("Add beside")
  expect tab.texts(css(".face bdi"))[inner..inner + 4] == ["Row", "Source", "Pane 6", "Translation"]
  for direction in Direction.all {
    expect across(tab, monitor, direction).contains(", Translation 946, Pane 6 387, Source 387, ")
  }
}

test "a row that's left with one part loses its setting, which Undo brings back" {
  tab = open_running(inner, :always_rtl)
  choose(tab, :translation)
  tab.click("Remove this part")
  choose(tab, :source)
  tab.click("Add beside")
  expect across(tab, laptop, :ltr) == "Files 220, Source 435, Pane 5 435, Glossary 258"
  expect marked(tab).is_empty()
  for _ in 0..2 { tab.click("Undo") }
  expect_persian_on_the_right(tab)
}

test "a stacked row gets its setting back, which is saved with its layout" {
  set_time_limit(120s)
  tab = open_running(inner, :always_rtl)
  expect tab.is_visible("Runs")
  tab.click("Stacked")
  expect not tab.is_visible("Runs") and marked(tab).is_empty()
  for preview in ["#stage-ltr", "#stage-rtl"] {
    source = tab.bounding_box(css("{preview} .tone-1"))
    expect source.y + source.height < tab.bounding_box(css("{preview} .tone-0")).y
  }

  if each(false, true) {
    tab.reload()
    choose_row(tab, inner)
  }

  tab.click("Side by side")
  expect_persian_on_the_right(tab)
  save_as(tab, "Mine")
  tab.reload()
  tab.click("Open Wide margins")
  expect marked(tab).is_empty()
  tab.click("Open Mine")
  expect_persian_on_the_right(tab)
}

test "a desk from before rows had the setting opens with its maximums, running with the preview" {
  tab = open_blank_tab()
  tab.store(:local, "desk", capped_save)
  tab.visit("/")
  expect widths(tab, monitor) == [1058, 512, 572, 1090, 400] and marked(tab).is_empty()
  for row in [outer, inner] {
    choose_row(tab, row)
    expect tab.value("Runs") == "with_preview"
  }
}

test "a divider follows the pointer and the arrow keys, whichever way it and the row around it run" {
  set_time_limit(120s)
  tab = open_running(each(inner, outer), each(Runs.always_ltr, Runs.always_rtl))
  for preview in ["stage-ltr", "stage-rtl"] {
    for after in ["Source", "Source + Translation + Notes"] {
      handle = divider(preview, after)
      (from, _) = center(tab, handle)
      for right in [8.0, -8.0] {
        pull(tab, handle, right)
        expect (center(tab, handle).0 - from - right).abs() < 1.0
        tab.pointer_up()
        expect (center(tab, handle).0 - from - right).abs() < 1.0
        expect sizes(tab, "stage-rtl") == sizes(tab, "stage-ltr")
        tab.click("Undo")
      }

      tab.press_in(handle, "right")
      expect (center(tab, handle).0 - from - 4.0).abs() < 0.5
      tab.click("Undo")
    }
  }

  expect sizes(tab) == example_sizes
}
