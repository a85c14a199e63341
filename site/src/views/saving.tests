import test_tabs { BrowserTab, css, open_tab }
import ../rules/desk { Desk, written }
import ../rules/editing
import ../steps { divider, enter, example_sizes, open_on_laptop, pull, save_as, sizes, stored_desk }

with test_tabs

fn offers(tab: BrowserTab) -> Int { tab.count(css(".toast button", text: "Go back")) }

fn with_two_offers() -> BrowserTab {
  tab = open_on_laptop(height: 2400)  // So that the toasts cover no control.
  tab.click("Open One above the other")
  tab.click("Open Wide margins")
  expect offers(tab) == 2
  tab
}

// Each control that changes the workspace.
type Edit =
  | drag
  | nudge
  | rename
  | refill
  | min_width
  | min_height
  | weight
  | add_pane
  | remove_pane
  | turn
  | move
  | reorder

test "every way of changing the workspace ends every offer to go back" {
  set_time_limit(120s)
  tab = with_two_offers()
  opened = stored_desk(tab).workspace
  match each(Edit.all) {
    :drag => {
      pull(tab, divider("stage-rtl", "Source"), -20.0)
      tab.pointer_up()
    }
    :nudge => tab.press_in(divider("screen-2-ltr", "Source"), "right")
    :rename => enter(tab, "Name", "Original")
    :refill => tab.type("Filled with", "Notes")
    :min_width => enter(tab, "Minimum width", "400")
    :min_height => enter(tab, "Minimum height", "400")
    :weight => tab.press_in("Weight", "up")
    :add_pane => tab.click("Add below")
    :remove_pane => tab.click("Remove this part")
    :turn => {
      tab.click(css(".face", text: "Column 345"))
      tab.click(css(".inspector button", text: "Side by side"))
    }
    :move => {
      tab.click(css(".face", text: "Translation 215"))
      tab.press("alt+shift+up")
    }
    :reorder => tab.drag(css(".entry", text: "Files"), css(".entry", text: "Notes"))
  }

  expect stored_desk(tab).workspace != opened
  expect offers(tab) == 0
}

test "a number that a click on Go back enters ends the offer, and isn't thrown away" {
  tab = open_tab("/")
  tab.click("Open Wide margins")
  tab.type("Minimum width", "400")
  tab.click("Go back")
  expect sizes(tab)[1] == "400 × 768" and offers(tab) == 0
}

type Other =
  | same_number
  | refused_number
  | still_divider
  | canceled_drag
  | window
  | text_size
  | screen
  | save
  | undo
  | other_tab

test "anything else leaves the offers, and each still goes back to what it replaced" {
  set_time_limit(120s)
  tab = with_two_offers()
  match each(Other.all) {
    :same_number => enter(tab, "Minimum width", "0320")
    :refused_number => enter(tab, "Minimum width", "39")
    :still_divider => tab.click(divider("stage-ltr", "Source"))
    :canceled_drag => {
      pull(tab, divider("stage-ltr", "Source"), 20.0)
      tab.press("escape")
      tab.pointer_up()
    }
    :window => tab.click("Wide monitor")
    :text_size => enter(tab, "Text size", "20")
    :screen => tab.click("Remove Wide monitor")
    :save => save_as(tab, "Draft")
    :undo => tab.click("Undo")
    :other_tab => {
      desk = stored_desk(tab)
      theirs = Desk { ..desk, workspace: editing.with_weight(desk.workspace, 1, 7) }
      tab.store(:local, "desk", written(theirs))
    }
  }

  expect offers(tab) == 2
  newer = ".toast:nth-last-child(2)"
  expect tab.has_text(css(newer), "Wide margins")
  tab.click(css("{newer} button", text: "Go back"))
  expect sizes(tab, "screen-1-ltr")[1] == "501 × 381"
  tab.press_in("Go back", "enter")
  expect sizes(tab, "screen-1-ltr") == example_sizes
}

test "a number that's still being typed isn't lost to a press on Go back" {
  tab = open_tab("/")
  tab.click("Open Wide margins")
  tab.type("Minimum width", "400")
  tab.hover("Go back")
  tab.pointer_down()
  tab.pointer_up()
  expect sizes(tab)[1] == "400 × 768" and offers(tab) == 0
}
