import test_tabs { open_tab }
import ./steps { example_sizes, sizes }

with test_tabs

test "the first screen shows the example at a laptop's size, in both directions" {
  tab = open_tab("/")
  expect sizes(tab, "stage-ltr") == example_sizes and sizes(tab, "stage-rtl") == example_sizes
}
