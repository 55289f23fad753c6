// What the page tests share for screens of a given size, and for pressing what's drawn on them.
import test_tabs { BoundingBox, BrowserTab, css, open_blank_tab, wait }
import ./cups { Cup }
import ./tune_helpers { keep_and_open, nap }

pub type Pointer = finger | mouse

// In pixels, from the window's top left corner.
pub data Position { x: F64, y: F64 }

// Opens the page in a window of this size, which is a touch screen if it's for a finger.
pub fn open_screen(pointer: Pointer, width: Int, height: Int, address: Str = "/") -> BrowserTab {
  tab = open_blank_tab()
  if pointer is :finger { tab.add_touch_screen() }
  tab.resize(width, height)
  tab.visit(address)
  tab.set_frame_rate(10)
  tab
}

// Nap is kept and open, on a phone for a finger and on a desktop for a mouse.
pub fn open_nap_for(pointer: Pointer) -> BrowserTab {
  (width, height) = if pointer is :finger { (390, 800) } else { (1280, 900) }
  tab = open_screen(pointer, width, height)
  keep_and_open(tab, "Nap", nap)
  tab
}

pub fn is_in_view(tab: BrowserTab, selector: Str, width: Int, height: Int) -> Bool {
  box = tab.bounding_box(css(selector))
  0.0 <= box.x < box.x + box.width <= F64(width)
    and 0.0 <= box.y < box.y + box.height <= F64(height)
}

pub fn cups_in_view(tab: BrowserTab, width: Int, height: Int) -> Int {
  Cup.all.count(cup => is_in_view(tab, ".scene .{cup.name} .cup", width, height))
}

// Scrolls until the target's lower edge is this far down the window.
pub fn scroll_to(tab: BrowserTab, target: Str, foot: F64) {
  box = tab.bounding_box(target)
  tab.scroll_by(css("html"), 0.0, box.y + box.height - foot)
}

pub fn middle(box: BoundingBox) -> Position {
  Position { x: box.x + box.width / 2.0, y: box.y + box.height / 2.0 }
}

pub fn middle_of(tab: BrowserTab, target: Str, lower_by: F64 = 0.0) -> Position {
  position = middle(tab.bounding_box(target))
  Position { ..position, y: position.y + lower_by }
}

// A pointer's steps take a position from their target's corner, which scrolls with the page.
fn in_body(tab: BrowserTab, position: Position) -> (F64, F64) {
  body = tab.bounding_box(css("body"))
  (position.x - body.x, position.y - body.y)
}

// Puts the pointer down, and leaves it there until `release`.
pub fn press_at(tab: BrowserTab, pointer: Pointer, position: Position) {
  (x, y) = in_body(tab, position)
  match pointer {
    :finger => tab.finger_down(css("body"), x, y)
    :mouse => {
      tab.point_at(css("body"), x, y)
      tab.pointer_down()
    }
  }
}

pub fn press(tab: BrowserTab, pointer: Pointer, target: Str) {
  press_at(tab, pointer, middle_of(tab, target))
}

pub fn release(tab: BrowserTab, pointer: Pointer) {
  match pointer {
    :finger => tab.finger_up()
    :mouse => tab.pointer_up()
  }
}

// Presses on one target, slides to the other in a few moves, and lets go.
pub fn slide(tab: BrowserTab, pointer: Pointer, from: Str, to: Str) {
  (start, end) = (middle_of(tab, from), middle_of(tab, to))
  press_at(tab, pointer, start)
  for done in [0.25, 0.5, 0.75, 1.0] {
    wait(100ms)
    (x, y) = in_body(tab, Position {
      x: start.x + done * (end.x - start.x),
      y: start.y + done * (end.y - start.y),
    })

    match pointer {
      :finger => tab.finger_move(css("body"), x, y)
      :mouse => tab.point_at(css("body"), x, y)
    }
  }

  wait(100ms)
  release(tab, pointer)
}

pub fn tap_at(tab: BrowserTab, position: Position) {
  press_at(tab, :finger, position)
  tab.finger_up()
}

// A whole tap or click, on a target that's scrolled into view if need be.
pub fn hit(tab: BrowserTab, pointer: Pointer, target: Str) {
  if pointer is :finger { tab.tap(target) } else { tab.click(target) }
}
