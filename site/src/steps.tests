// Steps and questions that the page's tests share.
import json
import test_tabs { BrowserTab, css, open_blank_tab, open_tab, wait }
import ./rules/desk { Desk, written }

// Files is held at 220. The other 1,134 pixels go 680 to 200, and the texts split theirs 45 to 55.
pub const example_sizes: List<Text> = [
  "220 × 768", "392 × 572", "478 × 572", "876 × 190", "258 × 768",
]

// The screens of a first visit, by their places under "On every screen".
pub const half_laptop = 0
pub const laptop = 1
pub const monitor = 2

// A first visit, in a browser window that's as wide as a laptop's.
pub fn open_on_laptop(height: Int = 768, browser: Str = "tab") -> BrowserTab {
  tab = open_tab("/", browser: browser)
  tab.resize(1366, height)
  tab
}

pub fn open_with(desk: Desk) -> BrowserTab {
  tab = open_blank_tab()
  tab.store(:local, "desk", written(desk))
  tab.visit("/")
  tab
}

pub fn sizes(tab: BrowserTab, preview: Str = "stage-ltr") -> List<Text> {
  tab.texts(css("#{preview} .size"))
}

pub fn divider(preview: Str, after: Str) -> Text {
  css("#{preview} [aria-label='Divider after {after}']")
}

pub fn center(tab: BrowserTab, target: Str) -> (F64, F64) {
  box = tab.bounding_box(target)
  (box.x + box.width / 2.0, box.y + box.height / 2.0)
}

// Moves the pointer to a point of the browser's window.
pub fn point_to(tab: BrowserTab, x: F64, y: F64) {
  page = tab.bounding_box(css(".app"))
  tab.point_at(css(".app"), x - page.x, y - page.y)
}

// Holds the button for a tenth of a second, without following what's there if it moves.
pub fn click_at(tab: BrowserTab, x: F64, y: F64) {
  point_to(tab, x, y)
  tab.pointer_down()
  wait(100ms)
  tab.pointer_up()
}

// Presses where the target is, even if it's disabled.
pub fn slow_click(tab: BrowserTab, target: Str) {
  (x, y) = center(tab, target)
  click_at(tab, x, y)
}

// Presses on the target and moves the pointer, but doesn't let go.
pub fn pull(tab: BrowserTab, target: Str, right: F64, down: F64 = 0.0) {
  tab.hover(target)
  (x, y) = center(tab, target)
  tab.pointer_down()
  point_to(tab, x + right, y + down)
}

// Drags the divider between the texts as far as it goes, which leaves Source at its minimum.
pub fn narrow_source(tab: BrowserTab) {
  pull(tab, divider("stage-ltr", "Source"), -100.0)
  tab.pointer_up()
}

// Types in a field and presses Enter, which is when it takes effect.
pub fn enter(tab: BrowserTab, field: Str, text: Str) {
  tab.type(field, text)
  tab.press_in(field, "enter")
}

pub fn save_as(tab: BrowserTab, name: Str) {
  tab.click("Save layout")
  enter(tab, "Layout's name", name)
}

// The name in each row of the table, including "As it is now".
pub fn row_names(tab: BrowserTab) -> List<Text> { tab.texts(css("tbody .layout")) }

pub fn stored_desk(tab: BrowserTab) -> Desk {
  json.try_decode<Desk>(tab.stored(:local, "desk") else "") else panic("a desk has been saved")
}

// The panes of the example, by their ids.
pub type Example = translation | source | glossary | notes | files

pub fn choose(tab: BrowserTab, pane: Example) { tab.click(css("#stage-ltr .tone-{Int(pane)}")) }

// Gives Source and Translation each a maximum of 75 characters, and leaves Source chosen.
pub fn cap_texts(tab: BrowserTab) {
  for pane in [Example.translation, Example.source] {
    choose(tab, pane)
    enter(tab, "Maximum width", "75")
  }
}

// The widths of the panes on one of the screens, which have to be the same in both directions.
pub fn widths(tab: BrowserTab, screen: Int) -> List<Int> {
  shown = sizes(tab, "screen-{screen}-ltr")
  expect sizes(tab, "screen-{screen}-rtl") == shown
  shown.map(size => size.cut(' ').0.to_int() else panic("a size begins with a width"))
}

// One layout's figures, for each screen in turn.
pub fn figures(tab: BrowserTab, row: Int) -> Text {
  tab.texts(css("tbody .readings"))[3 * row..3 * row + 3].join(", ")
}

// Each figure in the table is on one line, clear of its label and inside the table.
pub fn expect_whole_figures(tab: BrowserTab) {
  (table, labels) = (tab.bounding_box(css("table")), tab.bounding_boxes(css(".readings small")))
  figures = tab.bounding_boxes(css(".readings :is(.measure, i)"))
  expect figures.size == labels.size and figures.size >= 24
  for figure in figures {
    expect figure.height < 24.0 and figure.x + figure.width <= table.x + table.width
    expect not labels.any(label => label.overlaps(figure))
  }

  expect not tab.overflows_horizontally(css("html, tbody, .readings, .readings *"))
}

// Turns the wheel until the page is scrolled down this far.
pub fn scroll_to(tab: BrowserTab, down: F64) {
  point_to(tab, 5.0, 300.0)
  page = tab.bounding_box(css(".app"))
  tab.scroll_by(css(".app"), 0.0, down + page.y)
  expect (tab.bounding_box(css(".app")).y + down).abs() < 1.0
}
