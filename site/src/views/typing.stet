// Enters what has been typed before a press acts, without letting that make the press miss. Left to
// itself, a browser enters it in the middle of the press, when the focus leaves the field.
import browser
import ./text_field { typed_field }

// A control that has been pressed while there's typing, and where it was on the screen.
var pressed: (HTMLElement, DOMRect)? = none

// Returns false if nothing has been typed. If entering it moves `still` up or down, the page is
// scrolled to put that back.
pub fn enter(still: Str) -> ignorable Bool {
  await enter_keeping(document.query_selector(still) else return false)
}

fn enter_keeping(still: browser.Element) -> ignorable Bool {
  field = typed_field() else return false
  top = still.get_bounding_client_rect().top
  field.blur()

  // The field's handlers run during the first wait, and what they change is drawn in the second.
  await next_draw()
  await next_draw()
  if still.is_connected {
    window.scroll_by(0.0, still.get_bounding_client_rect().top - top)
  }

  true
}

// The field keeps the focus while a control is held, so nothing moves until the click has come.
pub fn hold_back(event: browser.PointerEvent, target: browser.Element, clickable: HTMLElement?) {
  @pressed = none
  if event.button != 0 or typed_field() is none or target.matches("input, select") { return }
  control = clickable else return
  event.prevent_default()
  @pressed = (control, control.get_bounding_client_rect())
}

// No click will come to a control that's been left, nor to one that stays disabled.
pub action lift(x: F64, y: F64) {
  overlap if running

  (control, box) = @pressed else return
  if not (box.left <= x <= box.right and box.top <= y <= box.bottom) {
    typed_field()?.blur()
  } else if control.matches(":disabled") {
    await enter_keeping(control)
  }
}

// This comes before the control's own handler, and moves the focus as the press would have.
pub fn click(event: browser.PointerEvent) {
  is_by_key = event.detail == 0
  if is_by_key { return }
  (control, _) = @pressed.take() else return
  typed_field()?.blur()
  control.closest("button, [tabindex]")?.focus(focus_visible: false, prevent_scroll: true)
}
