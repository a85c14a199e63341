import test_tabs { open_tab }
import ../steps { center, divider, example_sizes, point_to, pull, sizes }

with test_tabs

test "a divider stays under the pointer, both ways and in both directions" {
  tab = open_tab("/")
  for preview in ["stage-ltr", "stage-rtl"] {
    for right in [18.0, -18.0] {
      handle = divider(preview, "Source")
      (from, _) = center(tab, handle)
      pull(tab, handle, right)
      expect (center(tab, handle).0 - from - right).abs() < 1.0
      expect sizes(tab, "stage-rtl") == sizes(tab, "stage-ltr")
      tab.pointer_up()
      expect (center(tab, handle).0 - from - right).abs() < 1.0
    }
  }
}

test "a divider between stacked panes goes down with the pointer in the mirrored preview" {
  tab = open_tab("/")
  handle = divider("stage-rtl", "Source + Translation")
  (_, from) = center(tab, handle)
  pull(tab, handle, 30.0, down: 12.0)
  tab.pointer_up()
  expect (center(tab, handle).1 - from - 12.0).abs() < 1.0
}

test "a divider stops at the minimums, and coming back restores the panes that it pushed" {
  tab = open_tab("/")
  handle = divider("stage-rtl", "Files")
  (x, y) = center(tab, handle)
  pull(tab, handle, -400.0)
  expect sizes(tab) == ["488 × 768", "320 × 572", "320 × 572", "646 × 190", "220 × 768"]
  point_to(tab, x, y)
  tab.pointer_up()
  expect sizes(tab) == example_sizes
}

test "Escape cancels a drag" {
  tab = open_tab("/")
  pull(tab, divider("stage-ltr", "Source"), 20.0)
  expect sizes(tab) != example_sizes
  tab.press("escape")
  tab.pointer_up()
  expect sizes(tab) == example_sizes
}

test "an interrupted touch leaves the dividers ready for the next" {
  tab = open_tab("/")
  handle = divider("stage-ltr", "Source")
  tab.finger_down(handle, 5.0, 40.0)
  tab.finger_move(handle, 25.0, 40.0)
  expect sizes(tab) != example_sizes
  tab.cancel_touch()
  expect sizes(tab) == example_sizes
  pull(tab, handle, -200.0)
  tab.pointer_up()
  expect sizes(tab)[1] == "320 × 572"
}

test "a drag is kept when its preview is put away before it's let go" {
  tab = open_tab("/")
  pull(tab, divider("stage-ltr", "Source"), -100.0)
  tab.press_in("RTL", "enter")
  tab.pointer_up()
  expect sizes(tab, "stage-rtl")[1] == "320 × 572"
  tab.reload()
  expect sizes(tab)[1] == "320 × 572"
}

test "a drag is kept when a second finger lands on another divider" {
  tab = open_tab("/")
  handle = divider("stage-ltr", "Source")
  tab.finger_down(handle, 5.0, 40.0)
  tab.finger_move(handle, -30.0, 40.0)
  tab.finger_down(divider("stage-rtl", "Files"), 5.0, 40.0, finger: 2)
  tab.finger_up(finger: 2)
  tab.finger_up()
  expect sizes(tab)[1] == "320 × 572"
}

test "whatever is pressed during a drag, the sizes that are left on show have been saved" {
  set_time_limit(120s)
  (target, key, keeps_drag) = each(
    ("LTR", "enter", true),
    ("RTL", "enter", true),
    (divider("stage-rtl", "Source + Translation"), "down", true),
    ("Remove Wide monitor", "enter", false),
    ("Width ruler", "shift+right", false),
  )

  tab = open_tab("/")
  pull(tab, divider("stage-ltr", "Source"), -100.0)
  tab.press_in(target, key)
  tab.pointer_up()
  on_show = sizes(tab, "screen-1-ltr")
  expect on_show[1].starts_with(if keeps_drag { "320 ×" } else { "392 ×" })
  tab.reload()
  expect sizes(tab, "screen-1-ltr") == on_show
}

test "the arrow keys move a divider the way that they point" {
  tab = open_tab("/")
  for preview in ["stage-ltr", "stage-rtl"] {
    handle = divider(preview, "Source")
    (from, _) = center(tab, handle)
    tab.press_in(handle, "right")
    expect (center(tab, handle).0 - from - 4.0).abs() < 0.5
  }
}
