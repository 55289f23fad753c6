// Makes a press do what it was aimed at, though the page may change under it. A browser gives a tap
// to whatever is under the finger as it lifts, or is near it. There are four guards, since each of
// the last three covers something that the first can't:
//
// 1. The aim. A press is dropped if it ends on another control than it began on.
// 2. The footnote. A press itself changes that, and so moves or uncovers controls. The aim would
//    only drop such a press, so the footnote is held still, and the press counts.
// 3. The driver's button. It can turn from "Stop" to "Start" in mid-press. To the aim it's still
//    the same control, so the button notes what it offered.
// 4. A second press. If the first press of a double scrolls the page, the second both begins and
//    ends on the wrong control. The aim sees nothing amiss, so it's told to drop that press.
import browser
import ./footnote
import ./geometry { Point }
import ./player

// 1. The aim

// What a press began on. A stray one may do nothing at all.
type Aim = control(Element) | background | stray

var aim: Aim? = none

// The class for anything of ours that may lie over a control. Stet's toasts may do that too.
pub const cover_class: Literal = "covers-controls"
const covers = ".{cover_class}, .toasts > *"

// These hear each event before any handler does. A mousedown is what moves the focus.
pub fn watch() {
  document.on_pointerdown(event => begin(event), capture: true)
  document.on_mousedown(event => check(event, @aim), capture: true)
  document.on_click(event => check(event, @aim.take()), capture: true)
  document.on_pointercancel(_ => @aim = none, capture: true)
}

fn begin(event: browser.PointerEvent) {
  if is_second_press(event) or has_slid_off_cover(event) {
    @aim = :stray
    cancel(event)
  } else {
    @aim = if control_of(event) is some(pressed) { :control(pressed) } else { :background }
  }
}

fn check(event: MouseEvent, began_on: Aim?) {
  // A click that a key or a screen reader made has no aim to miss.
  if event.detail == 0 { return }
  aimed = began_on else return
  is_astray = match aimed {
    :control(pressed) => control_of(event) is some(reached) and not reached.contains(pressed)
    :background => control_of(event) is not none
    :stray => true
  }

  if is_astray { cancel(event) }
}

fn cancel(event: Event) {
  event.prevent_default()
  event.stop_propagation()
}

// A label and its field count as one.
fn control_of(event: Event) -> Element? {
  target = try event.target_element
  target.closest("label") else target.closest("button, input")
}

// Whether the finger is on a cover, and the browser has given its press to something else.
fn has_slid_off_cover(event: browser.PointerEvent) -> Bool {
  if event.pointer_type != "touch" { return false }
  touched = document.element_from_point(event.client_x, event.client_y)
  touched?.closest(covers) is some(cover) and not cover.contains(event.target_element)
}

// 2. The footnote

var held_footnote: footnote.Content? = none
pub live steady_footnote = @held_footnote else footnote.latest

// Keeps the footnote as it is now, until the press that's beginning is over.
pub action hold_footnote() {
  restart if running

  @held_footnote = @steady_footnote
  await race(
    () => await Window.wait_for(["click", "keydown"]),
    () => {
      await Window.wait_for(["pointerup", "pointercancel", "contextmenu"])

      // A finger's click comes a moment after it lifts, and some presses have none.
      await sleep(300ms)
    },
  )

  @held_footnote = none
}

// 3. The driver's button

pub view DriverButton(children: view(), ...button) {
  // This is noted as a press begins, since a tune may run out or be edited before the click.
  var was_running = false

  <button
    on.pointerdown={@was_running = player.is_running}
    on.keydown={if not event.repeat { @was_running = player.is_running }}
    on.blur={@was_running = false}
    on.click={player.switch_driver(replace(edit @was_running, false))}
    ...
  >
    children()
  </button>
}

// 4. A second press

// Where the press was that has just scrolled the page, in pixels from the window's corner.
var first_press: Point? = none

// A second press is meant for the same control if it's this near to the first.
const second_press_pixels = 24.0

// This is for a click that has scrolled the page. One that a key made has no second press.
pub fn ignore_second_press(click: PointerEvent) {
  if click.click_count > 0 {
    remember_press(Point { x: click.client_x, y: click.client_y })
  }
}

action remember_press(position: Point) {
  restart if running

  @first_press = position
  await sleep(500ms)
  @first_press = none
}

fn is_second_press(event: browser.PointerEvent) -> Bool {
  first = @first_press else return false
  first.distance(Point { x: event.client_x, y: event.client_y }) <= second_press_pixels
}
