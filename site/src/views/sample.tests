import test_tabs { css, open_tab }
import ../rules/desk { Desk }
import ../rules/screens { Screen }
import ../rules/sketches { pane, row }
import ../rules/workspace { Workspace }
import ../steps { enter, open_with }

with test_tabs

test "the prose panes say how many characters fit on a line" {
  tab = open_tab("/")

  // Source has 360 pixels for characters of 6.4, and Translation has 446 for characters of 7.2.
  expect tab.texts(css("#stage-rtl .measure.readable")) == ["56 ch", "61 ch"]
}

test "prose keeps its own direction, and the lists take the application's language" {
  tab = open_tab("/")
  for preview in ["stage-ltr", "stage-rtl"] {
    expect tab.attribute(css("#{preview} .tone-1 .prose"), "dir") == "rtl"
    expect tab.attribute(css("#{preview} .tone-0 .prose"), "dir") == "ltr"
  }

  expect tab.texts(css("#stage-ltr .tone-4 .line"))[0] == "Preface"
  expect tab.texts(css("#stage-rtl .tone-4 .line"))[0] == "دیباچه"
}

test "the sample takes as many lines as its figure says" {
  tab = open_tab("/")
  scale = tab.bounding_box(css("#stage-ltr")).width / 1366.0
  for (tone, script, per_line) in [(1, Script.persian, 56.0), (0, :english, 61.0)] {
    // The line's height is 28 pixels. Ragged ends can cost one line more than the count.
    lines = tab.bounding_boxes(css("#stage-ltr .tone-{tone} p"))[0].height / scale / 28.0
    expected = (F64(sample_text.prose[0].written_in(script).char_count()) / per_line).ceil()
    expect expected <= lines.round() <= expected + 1.0
  }
}

test "there's enough prose to fill its pane" {
  tab = open_tab("/")
  for preview in ["stage-ltr", "screen-0-ltr", "screen-2-ltr"] {
    for tone in [0, 1] {
      pane = "#{preview} .tone-{tone}"
      expect tab.bounding_box(css("{pane} .sample")).height
        > 0.8 * tab.bounding_box(css(pane)).height
    }
  }
}

test "the prose reaches the foot of its pane on a 4K monitor" {
  tab = open_tab("/")
  enter(tab, "Window width", "3840")
  enter(tab, "Window height", "2160")
  expect tab.bounding_box(css("#stage-rtl .tone-1 .sample")).height
    > 0.8 * tab.bounding_box(css("#stage-rtl .tone-1")).height
}

test "the prose fills a pane of any shape, at any text size" {
  set_time_limit(120s)
  texts = row(100, [pane(0, weight: 4), pane(1, weight: 4, content: :persian), pane(2, width: 40)])
  screens = [(5120, 2880), (5120, 240), (2560, 1440), (1366, 768), (320, 2880)].map(
    ((width, height)) => Screen { name: "{width} × {height}", width, height }
  )
  workspace = Workspace { root: texts, fold_order: [2, 1, 0] }
  tab = open_with(Desk { workspace, screens, text_size: each(10, 16, 32) })
  samples = tab.bounding_boxes(css(".screens .sample"))
  for i, box in tab.bounding_boxes(css(".screens .pane")) {
    expect samples[i].height > 0.8 * box.height
  }
}

test "the sample grows with the text size" {
  tab = open_tab("/")
  before = tab.bounding_boxes(css("#stage-ltr .tone-0 p"))[0].height
  enter(tab, "Text size", "32")

  // There are about twice as many lines, and each is twice as high.
  expect 3.5 < tab.bounding_boxes(css("#stage-ltr .tone-0 p"))[0].height / before < 5.0
}
