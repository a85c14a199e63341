// Saving a layout, deleting and restoring one, and opening one and going back.
import test_tabs { BrowserTab, css, open_tab }
import ../rules/desk { Desk, written }
import ../rules/editing
import ../rules/examples
import ../steps {
  divider, enter, example_sizes, figures, narrow_source, open_on_laptop, pull, row_names, save_as,
  sizes, slow_click, stored_desk,
}

with test_tabs

test "a saved layout stays as it was, through later changes and a reload" {
  tab = open_tab("/")
  narrow_source(tab)
  save_as(tab, "Narrow")
  tab.click("Open Side by side")
  tab.reload()
  expect sizes(tab) == example_sizes and figures(tab, 4).contains(", Persian 45 English 71, ")
  tab.click("Open Narrow")
  expect sizes(tab)[1] == "320 × 572" and tab.is_disabled("Open Narrow")
}

test "saving under a name that's in use replaces that layout, and eight is the most" {
  tab = open_tab("/")
  save_as(tab, "Wide margins")
  expect row_names(tab).size == 4 and figures(tab, 3) == figures(tab, 0)
  for name in ["A", "B", "C", "D", "E", "F"] { save_as(tab, name) }
  expect tab.is_disabled("Save") and row_names(tab).last() == "E"
}

test "the dialog says when a name would replace a layout, and Escape leaves nothing to undo" {
  tab = open_tab("/")
  tab.click("Save layout")
  tab.type("Layout's name", " Wide margins ")
  expect tab.is_visible("This will replace the layout that has that name.")
  expect tab.texts(css("dialog button")) == ["Cancel", "Replace"]
  tab.press("escape")
  expect tab.count(css("dialog")) == 0 and tab.is_disabled("Undo")
}

test "with eight layouts, the dialog takes only a name that's in use" {
  set_time_limit(120s)
  tab = open_tab("/")
  for name in ["A", "B", "C", "D", "E"] { save_as(tab, name) }
  tab.click("Save layout")
  tab.type("Layout's name", "F")
  no_room = "There's room for 8 layouts. Delete one, or use its name."
  expect tab.is_visible(no_room) and tab.is_disabled("Save")
  tab.type("Layout's name", "A")
  expect not tab.is_visible(no_room) and tab.is_enabled("Replace")
}

test "a deleted layout can be restored, but not over a newer one" {
  tab = open_tab("/")
  tab.click("Delete Side by side")
  expect row_names(tab) == ["As it is now", "One above the other", "Wide margins"]
  tab.click("Restore")
  expect row_names(tab).last() == "Side by side"
  tab.click("Delete Wide margins")
  save_as(tab, "Wide margins")
  tab.click("Restore")
  expect figures(tab, 3) == figures(tab, 0)
}

test "a deleted layout isn't lost when another tab takes its name" {
  (first, second) = (open_tab("/"), open_tab("/"))
  deleted = figures(first, 3)
  first.click("Delete Wide margins")
  save_as(second, "Wide margins")
  first.click("Restore")
  expect first.is_enabled("Undo") or first.is_visible("Restore")
  second.click("Delete Wide margins")
  first.click("Restore")
  expect figures(first, 3) == deleted
}

type Meanwhile = undone | name_taken | place_taken | save_missed

test "whatever has happened since a delete, Restore is on offer until the layout is back" {
  set_time_limit(120s)
  var desk = examples.first_desk()
  (deleted, other) = (desk.layouts[2], desk.workspace)
  tab = open_tab("/")
  tab.click("Delete {deleted.name}")
  desk.layouts.truncate(2)

  meanwhile = each(Meanwhile.all)
  in_the_way: List<Text> = match meanwhile {
    :name_taken => [deleted.name]
    :place_taken => ["A", "B", "C", "D", "E", "F"]
    :undone | :save_missed => []
  }

  for name in in_the_way { desk.put_layout(Layout { name, workspace: other }) }
  if meanwhile == :undone {
    tab.click("Undo")
  } else {
    desk.text_size = 17
    tab.store(:local, "desk", written(desk), is_heard: meanwhile != :save_missed)
  }

  tab.click("Restore")
  if meanwhile != :undone {
    expect tab.is_visible("Restore")
    if in_the_way.first() is some(name) {
      desk.layouts.retain(layout => layout.name != name)
      tab.store(:local, "desk", written(desk))
    }

    tab.click("Restore")
  }

  expect not tab.has_text(css("body"), "taken")
  expect not tab.is_visible("Restore") and row_names(tab).last() == deleted.name
  expect stored_desk(tab).layouts.has(deleted)
}

test "work that an opened layout replaced can be had back" {
  tab = open_tab("/")
  narrow_source(tab)
  tab.click("Open Wide margins")
  tab.click("Go back")
  expect sizes(tab)[1..3] == ["320 × 572", "550 × 572"]
}

test "an edit ends the offer to go back, and Undo still leads back through each step" {
  tab = open_tab("/")
  tab.click("Open Wide margins")
  tab.click("Go back")
  expect sizes(tab) == example_sizes
  tab.click("Open Wide margins")
  enter(tab, "Minimum width", "400")
  expect sizes(tab)[1] == "400 × 768" and not tab.is_visible("Go back")
  tab.click("Undo")
  expect sizes(tab)[1] == "320 × 768"
  tab.click("Undo")
  expect sizes(tab) == example_sizes
}

fn offers(tab: BrowserTab) -> Int { tab.count(css(".toast button", text: "Go back")) }

fn with_two_offers() -> BrowserTab {
  tab = open_on_laptop(height: 2400)  // So that the toasts cover no control.
  tab.click("Open One above the other")
  tab.click("Open Wide margins")
  expect offers(tab) == 2
  tab
}

// Each control that changes the workspace.
type Edit =
  | drag
  | nudge
  | rename
  | refill
  | min_width
  | min_height
  | weight
  | add_pane
  | remove_pane
  | turn
  | move
  | reorder

test "every way of changing the workspace ends every offer to go back" {
  set_time_limit(120s)
  tab = with_two_offers()
  opened = stored_desk(tab).workspace
  match each(Edit.all) {
    :drag => {
      pull(tab, divider("stage-rtl", "Source"), -20.0)
      tab.pointer_up()
    }
    :nudge => tab.press_in(divider("screen-2-ltr", "Source"), "right")
    :rename => enter(tab, "Name", "Original")
    :refill => tab.type("Filled with", "Notes")
    :min_width => enter(tab, "Minimum width", "400")
    :min_height => enter(tab, "Minimum height", "400")
    :weight => tab.press_in("Weight", "up")
    :add_pane => tab.click("Add below")
    :remove_pane => tab.click("Remove this part")
    :turn => {
      tab.click(css(".face", text: "Column 345"))
      tab.click(css(".inspector button", text: "Side by side"))
    }
    :move => {
      tab.click(css(".face", text: "Translation 215"))
      tab.press("alt+shift+up")
    }
    :reorder => tab.drag(css(".entry", text: "Files"), css(".entry", text: "Notes"))
  }

  expect stored_desk(tab).workspace != opened
  expect offers(tab) == 0
}

test "a number that a click on Go back enters ends the offer, and isn't thrown away" {
  tab = open_tab("/")
  tab.click("Open Wide margins")
  tab.type("Minimum width", "400")
  if each(false, true) { slow_click(tab, "Go back") } else { tab.click("Go back") }
  expect sizes(tab)[1] == "400 × 768" and offers(tab) == 0
}

type Other =
  | same_number
  | refused_number
  | still_divider
  | canceled_drag
  | window
  | text_size
  | screen
  | save
  | undo
  | other_tab

test "anything else leaves the offers, and each still goes back to what it replaced" {
  set_time_limit(120s)
  tab = with_two_offers()
  match each(Other.all) {
    :same_number => enter(tab, "Minimum width", "0320")
    :refused_number => enter(tab, "Minimum width", "39")
    :still_divider => tab.click(divider("stage-ltr", "Source"))
    :canceled_drag => {
      pull(tab, divider("stage-ltr", "Source"), 20.0)
      tab.press("escape")
      tab.pointer_up()
    }
    :window => tab.click("Wide monitor")
    :text_size => enter(tab, "Text size", "20")
    :screen => tab.click("Remove Wide monitor")
    :save => save_as(tab, "Draft")
    :undo => tab.click("Undo")
    :other_tab => {
      desk = stored_desk(tab)
      theirs = Desk { ..desk, workspace: editing.with_weight(desk.workspace, 1, 7) }
      tab.store(:local, "desk", written(theirs))
    }
  }

  expect offers(tab) == 2
  newer = ".toast:nth-last-child(2)"
  expect tab.has_text(css(newer), "Wide margins")
  tab.click(css("{newer} button", text: "Go back"))
  expect sizes(tab, "screen-1-ltr")[1] == "501 × 381"
  tab.press_in("Go back", "enter")
  expect sizes(tab, "screen-1-ltr") == example_sizes
}
