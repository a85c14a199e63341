// The page at its limits: ten panes, groups side by side, and the most extreme windows. What's
// drawn is read back and compared with what the rules give, which is proved.
import test_tabs { BrowserTab, css }
import ./rules/desk { Desk, Layout }
import ./rules/editing
import ./rules/geometry { Direction, Extent }
import ./rules/layout { lay_out }
import ./rules/report { fullness_of }
import ./rules/screens { Screen }
import ./rules/sketches { column, extent, pane, row }
import ./rules/tree { Pane }
import ./rules/workspace { Workspace }
import ./steps { center, enter, expect_whole_figures, open_with, point_to }

with test_tabs

const windows = [extent(5120, 2880), extent(5120, 240), extent(320, 2880), extent(320, 240)]

fn crowded() -> Workspace {
  texts = row(
    101,
    [pane(0, weight: 7, width: 40), pane(1, weight: 5, width: 60, content: :persian)],
    weight: 3,
  )
  left = column(102, [texts, pane(2, weight: 2, height: 40), pane(3, height: 300)], weight: 10_000)
  pair = row(103, [pane(4, width: 40), pane(5, width: 900)])
  right = column(104, [pane(6, width: 40, height: 40), pair], weight: 9000)
  last = column(105, [pane(7, width: 500), pane(8, width: 40)], weight: 4000)
  Workspace {
    root: row(100, [left, right, pane(9, width: 700), last]),
    fold_order: [9, 5, 7, 8, 3, 4, 2, 6, 1, 0],
  }
}

// Its rows always run one way, and one of the inner two goes against the outer.
fn directed() -> Workspace {
  outer = editing.with_runs(crowded(), 100, :always_rtl)
  editing.with_runs(editing.with_runs(outer, 101, :always_ltr), 103, :always_rtl)
}

fn open_at(window: Extent, workspace: Workspace = crowded()) -> BrowserTab {
  screens = [Screen { name: "Mine", width: window.width, height: window.height }]
  tab = open_with(Desk { workspace, screens })
  tab.click(css(".stage button", text: "Mine"))
  tab
}

test "every pane and divider is drawn where the rules put it" {
  set_time_limit(120s)
  window = windows[each(0..4)]
  workspace = each(crowded(), directed())
  tab = open_at(window, workspace: workspace)
  for direction in Direction.all {
    placed = lay_out(workspace, window, direction, 16)
    areas = placed.panes.map(it => it.area) + placed.dividers.map(it => it.divider.area)
    for preview in ["#stage-{direction.name}", "#screen-0-{direction.name}"] {
      frame = tab.bounding_box(css(preview))
      scale = frame.width / F64(window.width)
      boxes = tab.bounding_boxes(css("{preview} :is(.pane, .gutter)"))
      expect boxes.size == areas.size
      for i, box in boxes {
        (drawn, due) = ([box.x - frame.x, box.y - frame.y, box.width, box.height], areas[i])
        for side, pixels in [due.x, due.y, due.width, due.height] {
          expect (drawn[side] - F64(pixels) * scale).abs() < 0.25
        }
      }
    }
  }
}

test "a divider follows the pointer along either axis, however the preview is scaled" {
  set_time_limit(120s)
  window = windows[each(0..4)]
  tab = open_at(window)
  for direction in Direction.all {
    preview = "stage-{direction.name}"

    // Pane 0 has room to shrink in every window, but in the narrowest it's drawn as under 3 pixels.
    room = if window == extent(320, 2880) { 2.0 } else { 3.0 }
    back = if direction == :ltr { -room } else { room }
    for (after, right, down) in [("Pane 0", back, 0.0), ("Pane 0 + Pane 1", 0.0, -2.0)] {
      line = css("#{preview} .gutter:has([aria-label='Divider after {after}'])")
      (x, y) = center(tab, line)
      point_to(tab, x, y)
      tab.pointer_down()
      point_to(tab, x + right, y + down)
      tab.pointer_up()
      (now_x, now_y) = center(tab, line)
      expect (now_x - x - right).abs() < 0.6 and (now_y - y - down).abs() < 0.6
      tab.click("Undo")
    }
  }
}

test "a press takes the divider that it's on, or chooses the pane, however small they're drawn" {
  set_time_limit(240s)
  window = windows[each(0..4)]
  tab = open_at(window)
  for direction in Direction.all {
    (preview, placed) = ("#stage-{direction.name}", lay_out(crowded(), window, direction, 16))
    for box in tab.bounding_boxes(css("{preview} .gutter")) {
      point_to(tab, box.x + box.width / 2.0, box.y + box.height / 2.0)
      tab.pointer_down()
      expect tab.bounding_box(css(".gutter:has(.dragging)")) == box
      tab.pointer_up()
    }

    for i, box in tab.bounding_boxes(css("{preview} .pane")) {
      point_to(tab, box.x + box.width / 2.0, box.y + box.height / 2.0)
      tab.pointer_down()
      tab.pointer_up()
      expect tab.value("Name") == placed.panes[i].pane.name
    }
  }
}

test "the table gives the figures of the panes that fold last, as the previews label them" {
  set_time_limit(120s)
  tab = open_at(windows[each(0..4)])
  labels = [1, 0].map(id => tab.texts(css("#screen-0-rtl .tone-{id} .measure")).join(""))
  expect tab.texts(css("tbody .measure")).map(figure => "{figure} ch") == labels
}

test "the page fits a phone or a laptop with the most screens and layouts, and the longest names" {
  set_time_limit(120s)
  names = List.filled_by(8, i => "{i}{"W".repeat(39)}")
  screens = List.filled_by(6, i => {
    Screen { name: names[i], width: [320, 390, 820, 1366, 4500, 5120][i], height: 2880 }
  })

  // Its lines have from two digits to four, and its Persian folds.
  root = row(100, [pane(0, weight: 10_000), pane(1, width: 400, content: :persian)])
  workspace = Workspace { root, fold_order: [1, 0] }
  layouts = names.map(name => Layout { name, workspace })
  tab = open_with(Desk { workspace, screens, layouts, text_size: 10 })
  enter(tab, "Name", names[0])
  for width in [1280, 1000, 420, 360, 320] {
    tab.resize(width, 800)
    expect_whole_figures(tab)
    expect not tab.overflows_horizontally(css("html, .stage, .panel, tbody td"))
  }
}

test "ten panes with maximums are marked as the rules say, and the page still fits a phone" {
  set_time_limit(120s)
  var workspace = crowded()
  for it in crowded().root.panes() {
    limited = Pane { ..it, max_width: if it.id % 3 == 0 { :pixels(40) } else { :characters(10) } }
    workspace = editing.with_pane(workspace, limited)
  }

  window = windows[each(0..4)]
  screens = [Screen { name: "Mine", width: window.width, height: window.height }]
  layouts = List.filled_by(8, i => Layout { name: "{i}", workspace })
  tab = open_with(Desk { workspace, screens, layouts, text_size: 32 })
  tab.click(css(".stage button", text: "Mine"))
  tab.resize(360, 800)
  due = lay_out(workspace, window, :ltr, 32).panes.map(it => "{fullness_of(it, 32).label}")

  // Only the smallest window has no room left over.
  expect due.has("max") and due.has("too wide") == (window != extent(320, 240))
  for preview in ["stage-ltr", "stage-rtl", "screen-0-ltr", "screen-0-rtl"] {
    expect tab.texts(css("#{preview} .limit")) == due.filter(label => label != "")
  }

  expect not tab.overflows_horizontally(css("html, .stage, .panel, tbody td"))
}

test "no row's mark pushes its weight out of the list under Panes, however deep it is" {
  set_time_limit(120s)
  var root = pane(0, width: 40)
  for id in 1..10 {
    root = row(100 + id, [pane(id, width: 40), root], weight: 10_000, runs: :always_rtl)
  }

  tab = open_at(windows[0], workspace: Workspace {
    root,
    fold_order: root.panes().map(it => it.id),
  })

  for width in [1280, 320] {
    tab.resize(width, 800)
    expect tab.count(css(".face:has(.runs)")) == 9
    expect not tab.overflows_horizontally(css("html, .panel, .face"))
  }
}
