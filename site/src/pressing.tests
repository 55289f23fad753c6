// A press does what it was aimed at. These go by where things are on the screen, as a finger does.
import test_tabs { BrowserTab, css, open_blank_tab, wait }
import ./helpers { FakeSpeaker, nap, notice_shown, open_tune, save_tune, steps_shown, tunes_listed }
import ./speaker { Speaker }

with test_tabs, Speaker = FakeSpeaker {}

// In pixels, from the window's top left corner.
data Spot { x: F64, y: F64 }

fn open_phone(width: Int, height: Int, address: Str = "/") -> BrowserTab {
  tab = open_blank_tab()
  tab.add_touch_screen()
  tab.resize(width, height)
  tab.visit(address)
  tab.set_frame_rate(10)
  tab
}

fn middle_of(tab: BrowserTab, target: Str, lower_by: F64 = 0.0) -> Spot {
  box = tab.bounding_box(target)
  Spot { x: box.x + box.width / 2.0, y: box.y + box.height / 2.0 + lower_by }
}

fn touch(tab: BrowserTab, spot: Spot) {
  whole = tab.bounding_box(css("body"))
  tab.finger_down(css("body"), spot.x - whole.x, spot.y - whole.y)
}

fn tap_at(tab: BrowserTab, spot: Spot) {
  touch(tab, spot)
  tab.finger_up()
}

// Scrolls until the target's lower edge is this far down the window.
fn scroll_to(tab: BrowserTab, target: Str, foot: F64) {
  box = tab.bounding_box(target)
  tab.scroll_by(css("html"), 0.0, box.y + box.height - foot)
}

// Three tunes named "Untitled", of one, two and three steps, below a bad link's sentence.
fn open_bad_link(width: Int) -> BrowserTab {
  tab = open_phone(width, 740)
  for steps in 1..=3 {
    save_tune(tab, "0{steps}", "Untitled", List.filled(steps, (170, 30, 8)))
  }

  tab.visit("/#tune=BJYY")
  scroll_to(tab, css(".tune-list"), 700.0)
  expect notice_shown(tab).starts_with("The tune in this link is cut short")
  tab
}

test "after a bad link, a tap high or low on a tune's bin deletes that tune" {
  set_time_limit(300s)
  tab = open_bad_link(each(320, 344, 360, 390))
  tap_at(tab, middle_of(tab, css(".tune-list li:nth-child(2) .icon"), lower_by: each(12.0, -12.0)))
  wait(600ms)
  tab.tap("Delete")
  left: List<Text> = ["Untitled 1 step, 2.8 seconds", "Untitled 3 steps, 8.5 seconds"]
  expect tunes_listed(tab) == left
  tab.reload()
  expect tunes_listed(tab) == left
}

test "and one low on the tune itself opens it" {
  set_time_limit(120s)
  tab = open_bad_link(each(320, 344, 360, 390))
  tap_at(tab, middle_of(tab, css(".tune-list li:nth-child(2) .open"), lower_by: 12.0))
  expect steps_shown(tab).size == 2 and notice_shown(tab) == ""
}

fn open_on_phone(steps: [(Int, Int, Int)]) -> BrowserTab {
  tab = open_phone(390, 800)
  save_tune(tab, "01", "Nap", steps)
  open_tune(tab, "Nap")
  tab
}

test "a tap on a notice that covers the steps dismisses it, and does nothing else" {
  set_time_limit(300s)
  (steps, button, sentence) = each(
    (nap[..].list(), "Copy link", "The link is copied."),
    (List.filled(32, (170, 30, 8)), "Add this setting", "A tune can’t have more than 32 steps."),
  )
  tab = open_on_phone(steps)
  (written, listed) = (steps_shown(tab), tunes_listed(tab))
  scroll_to(tab, "Remove step 2", 798.0)
  tab.tap(button)
  expect notice_shown(tab) == sentence
  expect tab.bounding_box(css(".urgent")).overlaps(tab.bounding_box("Remove step 2"))
  tap_at(tab, Spot { x: each(40.0, 195.0, 342.0), y: each(778.0, 797.0) })
  expect steps_shown(tab) == written and notice_shown(tab) == ""
  expect tab.count(css(".steps :focus, input:focus")) == 0
  tab.reload()
  expect tunes_listed(tab) == listed
}

test "one tap removes a step that's in plain sight, whether or not a notice is showing" {
  set_time_limit(120s)
  tab = open_on_phone(nap)
  scroll_to(tab, "Remove step 2", 700.0)
  if each(false, true) { tab.tap("Copy link") }
  tap_at(tab, middle_of(tab, "Remove step 2"))
  expect steps_shown(tab) == ["150 at 24% × 6", "Rest at 120 × 2", "170 at 30% × 4"]
}
