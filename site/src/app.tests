import test_tabs { css, open_tab }

with test_tabs

test "the first screen shows the example at a laptop's size, in both directions" {
  tab = open_tab("/")

  // Files is held at 220. The other 1,134 pixels go 680 to 200, and the texts split theirs 45
  // to 55.
  sizes: List<Text> = ["220 × 768", "392 × 572", "478 × 572", "876 × 190", "258 × 768"]
  expect tab.texts(css("#stage-ltr .size")) == sizes
  expect tab.texts(css("#stage-rtl .size")) == sizes
}
