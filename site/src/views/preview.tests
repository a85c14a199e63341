import test_tabs { css, open_tab }
import ../steps { example_sizes }

with test_tabs

test "the mirrored preview draws each pane as far from the right as the other does from the left" {
  tab = open_tab("/")
  (left, right) = (tab.bounding_box(css("#stage-ltr")), tab.bounding_box(css("#stage-rtl")))
  mirrored = tab.bounding_boxes(css("#stage-rtl .pane"))
  starts = [0.0, 226.0, 624.0, 226.0, 1108.0]
  for i, box in tab.bounding_boxes(css("#stage-ltr .pane")) {
    start = starts[i] * left.width / 1366.0
    expect (box.x - left.x - start).abs() < 0.1 and (box.width - mirrored[i].width).abs() < 0.1
    expect (right.x + right.width - mirrored[i].x - mirrored[i].width - start).abs() < 0.1
  }
}

test "each pane is drawn at the size that its label gives" {
  tab = open_tab("/")
  scale = tab.bounding_box(css("#stage-rtl")).width / 1366.0
  drawn = tab.bounding_boxes(css("#stage-rtl .pane"))
    .map(box => "{(box.width / scale).to_fixed(0)} × {(box.height / scale).to_fixed(0)}")
  expect drawn == example_sizes
}
