// Drops the rest of a double click or tap if it lands on something other than what was pressed.
// Stet does that between buttons, but not for what acts as the pointer goes down, like the ruler.
import browser

data Press { control: browser.Element, x: F64, y: F64 }

var last: Press? = none

// Whether the latest press was where the one before it was, but on something else.
var is_stray = false

fn Press.is_near(self, event: browser.PointerEvent) -> Bool {
  leeway = if event.pointer_type == "touch" { 20.0 } else { 4.0 }
  (event.client_x - @x).abs() <= leeway and (event.client_y - @y).abs() <= leeway
}

fn drop(event: browser.PointerEvent) {
  event.prevent_default()
  event.stop_immediate_propagation()
}

// A browser doesn't count presses until after this event, so this goes by time and place.
pub fn go_down(event: browser.PointerEvent, target: browser.Element, control: browser.Element) {
  @is_stray = @last is some(press) and press.is_near(event) and not press.control.contains(target)
  if @is_stray and time_double_press.running { return drop(event) }
  @last = Press { control, x: event.client_x, y: event.client_y }
  time_double_press()
}

action time_double_press() {
  restart if running

  await sleep(500ms)
}

// A drag isn't half of a double click.
pub fn lift(event: browser.PointerEvent) {
  if @last is some(press) and not press.is_near(event) { @last = none }
}

pub fn click(event: browser.PointerEvent) {
  if @is_stray and event.detail > 1 { drop(event) }
}
