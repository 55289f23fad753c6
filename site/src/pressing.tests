// A press does what it was aimed at. These go by where things are on the screen, as a finger does.
import test_tabs { BrowserTab, css, open_blank_tab, wait }
import ./helpers { FakeSpeaker, notice_shown, save_tune, steps_shown, tunes_listed }
import ./speaker { Speaker }

with test_tabs, Speaker = FakeSpeaker {}

// In pixels, from the window's top left corner.
data Spot { x: F64, y: F64 }

fn open_phone(width: Int, height: Int, address: Str = "/") -> BrowserTab {
  tab = open_blank_tab()
  tab.add_touch_screen()
  tab.resize(width, height)
  tab.visit(address)
  tab.set_frame_rate(10)
  tab
}

fn middle_of(tab: BrowserTab, target: Str, lower_by: F64 = 0.0) -> Spot {
  box = tab.bounding_box(target)
  Spot { x: box.x + box.width / 2.0, y: box.y + box.height / 2.0 + lower_by }
}

fn touch(tab: BrowserTab, spot: Spot) {
  whole = tab.bounding_box(css("body"))
  tab.finger_down(css("body"), spot.x - whole.x, spot.y - whole.y)
}

fn tap_at(tab: BrowserTab, spot: Spot) {
  touch(tab, spot)
  tab.finger_up()
}

// Scrolls until the target's lower edge is this far down the window.
fn scroll_to(tab: BrowserTab, target: Str, foot: F64) {
  box = tab.bounding_box(target)
  tab.scroll_by(css("html"), 0.0, box.y + box.height - foot)
}

// Three tunes named "Untitled", of one, two and three steps, below a bad link's sentence.
fn open_bad_link(width: Int) -> BrowserTab {
  tab = open_phone(width, 740)
  for steps in 1..=3 {
    save_tune(tab, "0{steps}", "Untitled", List.filled(steps, (170, 30, 8)))
  }

  tab.visit("/#tune=BJYY")
  scroll_to(tab, css(".tune-list"), 700.0)
  expect notice_shown(tab).starts_with("The tune in this link is cut short")
  tab
}

test "after a bad link, a tap high or low on a tune's bin deletes that tune" {
  set_time_limit(300s)
  tab = open_bad_link(each(320, 344, 360, 390))
  tap_at(tab, middle_of(tab, css(".tune-list li:nth-child(2) .icon"), lower_by: each(12.0, -12.0)))
  wait(600ms)
  tab.tap("Delete")
  left: List<Text> = ["Untitled 1 step, 2.8 seconds", "Untitled 3 steps, 8.5 seconds"]
  expect tunes_listed(tab) == left
  tab.reload()
  expect tunes_listed(tab) == left
}

test "and one low on the tune itself opens it" {
  set_time_limit(120s)
  tab = open_bad_link(each(320, 344, 360, 390))
  tap_at(tab, middle_of(tab, css(".tune-list li:nth-child(2) .open"), lower_by: 12.0))
  expect steps_shown(tab).size == 2 and notice_shown(tab) == ""
}
