// Nothing that someone has made is lost, whatever the browser's storage and other tabs do.
import test_tabs { BrowserTab, css, open_tab }
import ./rules/desk { Layout, written }
import ./rules/examples
import ./steps { narrow_source }

with test_tabs

fn layout_names(tab: BrowserTab) -> List<Text> { tab.texts(css("tbody .layout")) }

test "a drag in a tab that was frozen keeps a layout that another tab saved meanwhile" {
  tab = open_tab("/")
  var desk = examples.first_desk()
  desk.put_layout(Layout { name: "Theirs", workspace: desk.workspace })
  tab.store(:local, "desk", written(desk), is_heard: false)
  narrow_source(tab)
  tab.reload()
  expect layout_names(tab).has("Theirs")
}
