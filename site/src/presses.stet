// Keeps a press from reaching a control that it wasn't aimed at, anywhere on the page. A browser
// gives a tap to whatever is under the finger as it lifts, or is near it.
import browser
import ./geometry { Point }

// What a press began on. A stray one may do nothing at all.
type Aim = control(Element) | background | stray

var aim: Aim? = none

// Notices that may lie over a control.
const covers = ".pinned, .toasts > *"

// Where the page has just moved from under a press, in pixels from the window's corner.
var vacated: Point? = none

// A second press is in the same spot if it's within this many pixels of the first.
const spot_radius = 24.0

pub action ignore_second_press(spot: Point) {
  restart if running

  @vacated = spot
  await sleep(500ms)
  @vacated = none
}

// These hear each event before any handler does. A mousedown is what moves the focus.
pub fn watch() {
  document.on_pointerdown(event => begin(event), capture: true)
  document.on_mousedown(event => check(event, @aim), capture: true)
  document.on_click(event => check(event, @aim.take()), capture: true)
  document.on_pointercancel(_ => @aim = none, capture: true)
}

fn begin(event: browser.PointerEvent) {
  if is_second_press(event) or has_slid_off_notice(event) {
    @aim = :stray
    cancel(event)
  } else {
    @aim = if control_of(event) is some(pressed) { :control(pressed) } else { :background }
  }
}

fn check(event: MouseEvent, began_on: Aim?) {
  // A click that a key or a screen reader made has no aim to miss.
  if event.detail == 0 { return }
  aimed = began_on else return
  is_astray = match aimed {
    :control(pressed) => control_of(event) is some(reached) and not reached.contains(pressed)
    :background => control_of(event) is not none
    :stray => true
  }

  if is_astray { cancel(event) }
}

fn cancel(event: Event) {
  event.prevent_default()
  event.stop_propagation()
}

// A label and its field count as one.
fn control_of(event: Event) -> Element? {
  target = try event.target_element
  target.closest("label") else target.closest("button, input")
}

fn is_second_press(event: browser.PointerEvent) -> Bool {
  first = @vacated else return false
  first.distance(Point { x: event.client_x, y: event.client_y }) <= spot_radius
}

// Whether the finger is on a notice, and the browser has given its press to something else.
fn has_slid_off_notice(event: browser.PointerEvent) -> Bool {
  if event.pointer_type != "touch" { return false }
  touched = document.element_from_point(event.client_x, event.client_y)
  touched?.closest(covers) is some(notice) and not notice.contains(event.target_element)
}
