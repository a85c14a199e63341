// Maximum widths, from the field that sets one to all that shows it.
import test_tabs { BrowserTab, css, open_blank_tab, open_tab, wait }
import ./rules/desk { old_save }
import ./rules/geometry { Direction }
import ./steps {
  Example, cap_texts, choose, divider, enter, half_laptop, laptop, monitor, pull, save_as,
  stored_desk, widths,
}

with test_tabs

fn open_capped() -> BrowserTab {
  tab = open_tab("/")
  cap_texts(tab)
  tab
}

fn characters(tab: BrowserTab) -> List<Text> { tab.texts(css("#screen-{monitor}-rtl .measure")) }

// Each pane that's marked on one of the screens, which has to be the same in both directions.
fn marks(tab: BrowserTab, screen: Int) -> List<Text> {
  (names, labels) = (".pane:has(.limit) header", ".limit")
  found = ["ltr", "rtl"].map(direction => {
    preview = "#screen-{screen}-{direction}"
    marked = tab.texts(css("{preview} {labels}"))
    List.filled_by(marked.size, i => "{tab.texts(css("{preview} {names}"))[i]}: {marked[i]}")
  })

  expect found[0] == found[1]
  found[0]
}

fn maximum(tab: BrowserTab) -> Text { "{tab.value("Maximum width")} {tab.value("Measured in")}" }

fn note(tab: BrowserTab) -> Text { tab.texts(css("#maximum-note b")).join("") }

// The window width at which a pane's one bar of this kind begins, read from where it's drawn.
fn bar_from(tab: BrowserTab, pane: Example, kind: Str) -> F64 {
  track = tab.bounding_box("Width ruler")
  bar = tab.bounding_box(css(".lane.tone-{Int(pane)} .{kind}"))
  320.0 * 16.0.pow((bar.x - track.x) / track.width)
}

fn expect_capped(tab: BrowserTab) {
  expect widths(tab, monitor) == [547, 512, 572, 1090, 911]
  expect marks(tab, monitor) == ["Source: max", "Translation: max"]
  expect characters(tab) == ["75 ch", "75 ch"]
  expect widths(tab, laptop)[1..3] == [392, 478] and widths(tab, half_laptop)[..2] == [320, 357]
  expect tab.texts(css("tbody .score"))[..2] == ["6 of 6", "4 of 6"]
  expect tab.texts(css(".folds b")) == ["Under 1,098", "Under 872", "Under 646", "Under 546"]
  expect (bar_from(tab, :translation, "full") - 1585.0).abs() <= 2.0
  expect (bar_from(tab, :source, "full") - 1642.0).abs() <= 2.0
  expect tab.count(css(".lane .full")) == 2 and tab.count(css(".lane .over")) == 0
}

test "capped texts read well on every screen, and are saved with their layout" {
  set_time_limit(120s)
  tab = open_capped()
  expect_capped(tab)
  save_as(tab, "Capped")
  tab.reload()
  tab.click("Open Wide margins")
  expect marks(tab, monitor).is_empty()
  tab.click("Open Capped")
  expect_capped(tab)
}

test "characters follow the text size, and are converted with the unit or the content" {
  tab = open_capped()
  enter(tab, "Text size", "20")
  expect widths(tab, monitor) == [451, 632, 707, 1345, 752]
    and characters(tab) == ["75 ch", "75 ch"]
  enter(tab, "Text size", "16")
  tab.type("Measured in", "Pixels")
  expect maximum(tab) == "512 pixels"
  enter(tab, "Maximum width", "۵۰۰")
  expect widths(tab, monitor)[1] == 500 and characters(tab)[0] == "73 ch"
  tab.type("Measured in", "Characters")
  expect maximum(tab) == "73 characters"
  tab.type("Filled with", "Notes")
  expect maximum(tab) == "500 pixels" and widths(tab, monitor)[1] == 500
  expect tab.is_disabled("Measured in")

  // Each of those changes was one step.
  for due in ["73 characters", "500 pixels", "512 pixels", "75 characters"] {
    tab.click("Undo")
    expect maximum(tab) == due
  }
}

test "a maximum is refused out of range, gives way to the minimum, and goes when it's emptied" {
  tab = open_tab("/")
  enter(tab, "Maximum width", "75")
  for typed in ["9", "201"] {
    enter(tab, "Maximum width", typed)
    expect widths(tab, monitor) == [306, 512, 1214, 1732, 510] and maximum(tab) == "75 characters"
    expect tab.is_visible("A maximum is from 10 to 200 characters per line.")
    tab.press_in("Dismiss", "enter")
  }

  tab.type("Measured in", "Pixels")
  enter(tab, "Maximum width", "320")
  expect note(tab) == ""
  enter(tab, "Maximum width", "200")
  expect [widths(tab, half_laptop)[0], widths(tab, laptop)[1], widths(tab, monitor)[1]]
    == [320, 320, 320]
  expect note(tab) == "Its minimum of 320 pixels is used instead."
  enter(tab, "Maximum width", each("", " \u{a0}"))
  expect widths(tab, monitor)[1] == 777 and maximum(tab) == " pixels" and note(tab) == ""
  expect tab.count(css(".toast")) == 0
  tab.click("Undo")
  expect widths(tab, monitor)[1] == 320
}

// The texts are capped, Files has a maximum of 300 pixels, and Glossary one of 400.
fn open_all_capped() -> BrowserTab {
  tab = open_capped()
  for (pane, most) in [(Example.files, 300), (Example.glossary, 400)] {
    choose(tab, pane)
    enter(tab, "Maximum width", "{most}")
  }

  tab
}

test "in a row that's too wide, the first pane to fold takes the rest, and no divider moves" {
  tab = open_all_capped()
  enter(tab, "Window width", "1802")
  for preview in ["stage-ltr", "stage-rtl"] {
    expect tab.texts(css("#{preview} .limit")) == ["max", "max", "max", "max"]
  }

  expect tab.texts(css("#report"))
    == ["Every pane shows. Files, Source, Translation and Glossary are at their maximums."]
  expect widths(tab, monitor) == [1058, 512, 572, 1090, 400]
  expect marks(tab, monitor)
    == ["Files: too wide", "Source: max", "Translation: max", "Glossary: max"]
  expect tab.texts(css(".report"))[monitor]
    == "Every pane shows. Source, Translation and Glossary are at their maximums. Files is too wide."
  expect (bar_from(tab, :files, "over") - 1803.0).abs() < 0.5
  expect tab.texts(css(".key span"))
    == ["at minimum width", "wider", "at maximum width", "too wide"]
  expect_stuck(tab, "Files")

  tab.resize(1280, 1100)
  pull(tab, css(".entry", text: "Glossary"), 0.0, down: -40.0)
  wait(300ms)
  tab.pointer_up()
  expect widths(tab, monitor) == [300, 512, 572, 1090, 1158]
  expect marks(tab, monitor)
    == ["Files: max", "Source: max", "Translation: max", "Glossary: too wide"]
}

fn expect_stuck(tab: BrowserTab, after: Str) {
  before = stored_desk(tab)
  for direction in ["ltr", "rtl"] {
    for right in [-30.0, 30.0] {
      pull(tab, divider("screen-{monitor}-{direction}", after), right)
      tab.pointer_up()
      expect stored_desk(tab) == before
    }
  }
}

test "stacked texts share the smaller maximum, unless a minimum is wider" {
  tab = open_tab("/")
  tab.click("Open One above the other")
  cap_texts(tab)
  expect widths(tab, monitor) == [808, 512, 512, 1228, 1228]
    and characters(tab) == ["75 ch", "66 ch"]
  expect marks(tab, monitor) == ["Source: max"]
  choose(tab, :translation)
  enter(tab, "Minimum width", "600")
  expect widths(tab, monitor)[1..3] == [600, 600]
  expect marks(tab, monitor) == ["Source: too wide", "Translation: max"]
  expect tab.texts(css("#screen-{monitor}-rtl .tone-0 .fit")) == ["min"]
}

// Drags a divider of the stage by some of the window's pixels, in the direction of reading. The
// browser is sized so that the wide monitor is drawn at just half its size.
fn drag(tab: BrowserTab, direction: Direction, screen: Str, after: Str, distance: F64) {
  tab.resize(1674, 1200)
  tab.click(screen)
  tab.click(direction.name.upper_ascii())
  preview = "stage-{direction.name}"
  scale = tab.bounding_box(css("#{preview}")).width
    / (tab.value("Window width").to_float() else panic("it's a number"))
  pull(tab, divider(preview, after), scale * if direction == :ltr { distance } else { -distance })
  tab.pointer_up()
}

test "a divider stops when the pane that it leaves reaches its maximum" {
  set_time_limit(120s)
  tab = open_capped()
  expect_stuck(tab, "Source")
  drag(tab, each(Direction.all), "Laptop", "Source", 150.0)
  expect widths(tab, laptop)[1..3] == [512, 358]
  expect_stuck(tab, "Source")
}

test "texts at their maximums are pulled along by a divider, and still read well on the laptop" {
  set_time_limit(120s)
  (tab, direction) = (open_capped(), each(Direction.all))
  panes = stored_desk(tab).workspace.root.panes()
  drag(tab, direction, "Wide monitor", "Files", -100.0)
  expect widths(tab, monitor) == [447, 512, 572, 1090, 1011]
    and widths(tab, laptop)[1..3] == [382, 467]
  expect tab.texts(css("tbody .score"))[0] == "6 of 6"
  tab.click("Undo")
  drag(tab, direction, "Wide monitor", "Files", -500.0)
  expect widths(tab, monitor) == [220, 512, 572, 1090, 1238]
  tab.click("Undo")
  drag(tab, direction, "Wide monitor", "Files", 100.0)
  expect widths(tab, monitor) == [647, 443, 541, 990, 911]
  expect stored_desk(tab).workspace.root.panes() == panes
}

test "a drag, the ruler, the table, the charts and the thumbnails all go by the text size" {
  tab = open_capped()
  enter(tab, "Text size", "20")
  expect tab.texts(css("tbody .readings"))[monitor] == "Persian 75 English 75"
  expect tab.count(css("tbody rect.tone-1[width='632'] + rect.tone-0[width='707']")) == 1
  for script in ["persian", "english"] {
    expect (tab.attribute(css("#chart-{script} .now"), "d") else "").ends_with("L100.00 75")
  }

  // The texts' column is 1,345 wide when it has 68% of what the dividers leave of 1,990.
  expect (bar_from(tab, :source, "full") - 1990.0).abs() <= 2.0
  expect tab.texts(css(".report"))[monitor]
    == "Every pane shows. Source and Translation are at their maximums."
  drag(tab, :rtl, "Wide monitor", "Files", -100.0)
  expect widths(tab, monitor) == [351, 632, 707, 1345, 852]
}

test "on a phone, every mark is inside its pane and clear of the figures" {
  set_time_limit(120s)
  tab = open_all_capped()
  if each(false, true) {
    tab.click("Open One above the other")
    cap_texts(tab)
    choose(tab, :translation)
    enter(tab, "Minimum width", "600")
  }

  tab.click("Wide monitor")
  tab.resize(360, 740)
  expect not tab.overflows_horizontally(css("html, .stage, .panel"))
  panes = tab.bounding_boxes(css(".pane:has(.limit)"))
  figures = tab.bounding_boxes(css(".pane:has(.limit) :is(.size, .measure)"))
  expect panes.size >= 8
  expect not tab.overflows_horizontally(css(".marks"))
  for i, mark in tab.bounding_boxes(css(".marks")) {
    pane = panes[i]
    expect pane.y <= mark.y and not figures.any(figure => figure.overlaps(mark))
  }
}

test "with no maximum, switching units, stepping or entering nothing leaves nothing to undo" {
  tab = open_tab("/")
  expect maximum(tab) == " characters"
  tab.type("Measured in", "Pixels")
  tab.press_in("Maximum width", "up")
  enter(tab, "Maximum width", " ")
  expect maximum(tab) == " pixels" and tab.is_disabled("Undo") and tab.count(css(".toast")) == 0
}

test "a maximum that's half typed goes to its own pane when another is clicked" {
  tab = open_tab("/")
  tab.type("Maximum width", "۷۵")
  choose(tab, :files)
  expect widths(tab, monitor)[1] == 512 and maximum(tab) == " pixels"
}

test "the note about the minimum moves nothing from under the pointer" {
  tab = open_tab("/")
  tab.resize(each(360, 1366), 768)
  enter(tab, "Minimum width", "4000")
  height = tab.bounding_box(css(".inspector")).height
  enter(tab, "Maximum width", "10")
  expect note(tab) == "Its minimum of 4,000 pixels is used instead."
  expect tab.bounding_box(css(".inspector")).height == height
}

test "a desk from before there were maximums opens with none, and a new pane has none" {
  tab = open_blank_tab()
  tab.store(:local, "desk", old_save)
  tab.visit("/")
  tab.click("Open Wide margins")
  expect widths(tab, monitor)[1..3] == [483, 547] and maximum(tab) == " characters"
  cap_texts(tab)
  tab.click("Add beside")
  expect maximum(tab) == " pixels"
  expect stored_desk(tab).workspace.root.panes().map(pane => pane.max_width)
    == [none, :characters(75), none, :characters(75), none, none]
}
