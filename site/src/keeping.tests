// Nothing that someone has made is lost, whatever the browser's storage and other tabs do.
import test_tabs { BrowserTab, css, open_blank_tab, open_tab, role }
import ./rules/desk { Desk, Layout, written }
import ./rules/editing
import ./rules/examples
import ./rules/screens { Screen }
import ./rules/tree { Pane }
import ./steps {
  divider, enter, example_sizes, narrow_source, pull, row_names, save_as, sizes, stored_desk,
}

with test_tabs

test "another tab's change shows here, ends a drag, and can't be undone from here" {
  (first, second) = (open_tab("/"), open_tab("/"))
  first.press_in(divider("stage-ltr", "Source"), "right")
  pull(first, divider("stage-ltr", "Files"), 30.0)
  narrow_source(second)
  first.pointer_up()
  expect sizes(first)[..3] == ["220 × 768", "320 × 572", "550 × 572"]
  expect sizes(second) == sizes(first) and first.is_disabled("Undo")
}

test "a drag in a tab that was frozen keeps a layout that another tab saved meanwhile" {
  tab = open_tab("/")
  var desk = examples.first_desk()
  desk.put_layout(Layout { name: "Theirs", workspace: desk.workspace })
  tab.store(:local, "desk", written(desk), is_heard: false)
  narrow_source(tab)
  tab.reload()
  expect row_names(tab).has("Theirs")
}

// The ways to change the desk, apart from opening a layout, which is meant to replace the panes.
type Change =
  | drag
  | nudge
  | rename
  | add_pane
  | remove_screen
  | add_screen
  | save_layout
  | delete_layout
  | restore_layout
  | resize_text
  | undo
  | redo

fn make(tab: BrowserTab, change: Change) {
  match change {
    :drag => narrow_source(tab)
    :nudge => tab.press_in(divider("stage-rtl", "Files"), "left")
    :rename => enter(tab, "Name", "Original")
    :add_pane => tab.click("Add below")
    :remove_screen => tab.click("Remove Laptop")
    :add_screen => {
      tab.click("Add a screen")
      enter(tab, "Screen's name", "Tablet")
    }
    :save_layout => save_as(tab, "Draft")
    :delete_layout => tab.click("Delete Side by side")
    :restore_layout => tab.click("Restore")
    :resize_text => enter(tab, "Text size", "20")
    :undo => tab.click("Undo")
    :redo => tab.click("Redo")
  }
}

test "no change in a tab that missed a save costs the other tab any of its work" {
  set_time_limit(120s)
  tab = open_tab("/")

  // This leaves something to restore, to undo and to redo.
  tab.click("Delete Wide margins")
  enter(tab, "Text size", "18")
  tab.click("Undo")

  // The other tab has edited the chosen pane, and used the names that this one is about to.
  var theirs = stored_desk(tab)
  source = Pane { ..theirs.workspace.pane(1) else panic("it's in the example"), min_height: 222 }
  theirs.workspace = editing.with_pane(theirs.workspace, source)
  layout = Layout { name: "Draft", workspace: theirs.workspace }
  screen = Screen { name: "Tablet", width: 820, height: 1180 }
  theirs.put_layout(layout)
  theirs.put_screen(screen)
  tab.store(:local, "desk", written(theirs), is_heard: false)

  make(tab, each(Change.all))
  kept = stored_desk(tab)
  expect kept.layouts.has(layout) and kept.screens.has(screen)
  expect kept.workspace.pane(1)?.min_height == 222
  expect row_names(tab).has("Draft")
  expect tab.is_disabled("Undo") and tab.is_disabled("Redo")
}

test "a tab catches up when it's shown again, so its next change is made" {
  tab = open_tab("/")
  tab.hide()
  tab.store(:local, "desk", written(Desk { ..examples.first_desk(), layouts: [] }), is_heard: false)
  tab.show()
  expect row_names(tab) == ["As it is now"]
  narrow_source(tab)
  expect sizes(tab)[1] == "320 × 572"
}

test "the page still works when nothing can be saved" {
  tab = open_tab("/")
  tab.set_storage_full(true)
  narrow_source(tab)
  expect sizes(tab)[1] == "320 × 572"
}

test "changes that couldn't be saved add up, and are saved with the next one that can be" {
  tab = open_tab("/")
  narrow_source(tab)
  tab.set_storage_full(true)
  tab.click("Add below")
  tab.hide()
  tab.show()
  tab.click("Add below")
  tab.set_storage_full(false)
  tab.click("Add below")
  expect stored_desk(tab).workspace.fold_order.size == 8
}

test "a damaged save gives way to the example" {
  tab = open_blank_tab()
  tab.store(:local, "desk", `{"workspace": {"fold_order": []}}`)
  tab.visit("/")
  expect sizes(tab) == example_sizes
}

test "a save that can't be read isn't swapped for the example without a word" {
  tab = open_blank_tab()
  tab.store(:local, "desk", `{"workspace": {"fold_order": []}}`)
  tab.visit("/")
  expect tab.texts(role(:alert)).any(it => it.contains("couldn't be read"))
}

test "a layout that the browser wouldn't keep isn't said to be saved" {
  tab = open_tab("/")
  tab.set_storage_full(true)
  make(tab, :save_layout)
  expect not tab.has_text(css(".toast"), "Saved")
  tab.set_storage_full(false)
  make(tab, :save_layout)
  expect tab.has_text(css(".toast[data-kind='success']"), "Saved")
}

test "after any damage to the save, the page shows it or says that it can't, and keeps the text" {
  set_time_limit(120s)
  good = written(Desk { ..examples.first_desk(), layouts: [] })
  text = each(
    good,
    good.first_bytes(good.size - 1),
    good.replace("\"persian\"", "\"arabic\""),
    good.replace("1366", "99"),
    good.replace("[4,2,3,1,0]", "[4,2,3,1]"),
    "null",
  )

  tab = open_blank_tab()
  tab.store(:local, "desk", text)
  tab.visit("/")
  is_read = row_names(tab) == ["As it is now"]
  expect is_read == (text == good)
  expect tab.texts(role(:alert)).any(it => it.contains("couldn't be read")) == not is_read
  narrow_source(tab)
  expect tab.stored(:local, "desk.unread") == if is_read { none } else { some(text) }
}

test "a change that the browser wouldn't keep is reported, and never called a success" {
  set_time_limit(120s)
  tab = open_tab("/")
  tab.set_storage_full(true)
  make(tab, each(Change.drag, :rename, :add_screen, :save_layout, :delete_layout))
  expect tab.has_text(css("body"), "couldn't be saved")
  expect tab.count(css(".toast[data-kind='success']")) == 0
}
