// Hears every press on the page before any control does, and tells typing.stet and then
// double_presses.stet. Neither depends on what the other does, so that order doesn't matter. What
// matters is that both are always told, since a press that's dropped still enters what was typed.
import browser
import ./double_presses
import ./typing

// What acts when it's let go. A view marks anything else that takes a click with `data-clickable`.
const clickable = "button, label, [role='treeitem'], [data-clickable]"

// What acts as it's pressed, and so calls `typing.enter` itself.
const draggable = "[role='slider'], [role='separator']"

fn go_down(event: browser.PointerEvent) {
  target = event.target?.as<browser.Element>() else return
  typing.hold_back(event, target, target.closest(clickable)?.as<HTMLElement>())
  double_presses.go_down(event, target, target.closest("{clickable}, {draggable}") else target)
}

fn lift(event: browser.PointerEvent) {
  typing.lift(event.client_x, event.client_y)
  double_presses.lift(event)
}

fn click(event: browser.PointerEvent) {
  typing.click(event)
  double_presses.click(event)
}

task listen {
  window.on_pointerdown(event => go_down(event), capture: true)
  window.on_pointerup(event => lift(event), capture: true)
  window.on_click(event => click(event), capture: true)
  await sleep(forever)
}
