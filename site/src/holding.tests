// A divider that's held stays under the pointer, and its preview stays still.
import test_tabs { BrowserTab, css, open_tab }
import ./steps { center, divider, point_to, scroll_to }

with test_tabs

test "dragging the divider above Notes doesn't scroll the page" {
  set_time_limit(120s)
  tab = open_tab("/")
  tab.resize(1366, 768)
  scroll_to(tab, each(978.0, 1000.0, 1014.0))
  handle = divider("screen-2-rtl", "Source + Translation")
  (preview, (x, y)) = (tab.bounding_box(css("#screen-2-rtl")), center(tab, handle))
  point_to(tab, x, y)
  tab.pointer_down()
  for up in [15.0, 30.0, 45.0, 60.0] {
    point_to(tab, x, y - up)
    expect tab.bounding_box(css("#screen-2-rtl")) == preview
    expect (center(tab, handle).1 - (y - up)).abs() < 1.0
  }
}
