// What's in view together, on a desktop and on phones, and that nothing covers it.
import test_tabs { BrowserTab, becomes_true, css, open_tab, wait }
import ./helpers { click_at, open_with_finds, start_at, wait_blows }
import ./screen_helpers { is_in_view, open_screen }
import ./tune_helpers { address_of, enter, keep_and_open, longest_tune, open_with_tune }

with test_tabs

test "the page fits a phone, with the shelf and the control both in view" {
  tab = open_with_finds()
  tab.resize(360, 740)
  expect not tab.overflows_horizontally(css("html"))
  pad = tab.bounding_box(css(".pad"))
  expect pad.y + pad.height < 740.0
}

// Which of the things that a player needs are under a toast.
fn covered(tab: BrowserTab) -> List<Text> {
  notices = tab.bounding_boxes(css(".toasts > *"))
  needed: List<Text> = ["h1", ".sound-switch", ".driver-switch", ".scene", ".pad"]
  needed.filter(selector => notices.any(box => box.overlaps(tab.bounding_box(css(selector)))))
}

test "on an upright phone, the first announcement covers nothing that a player needs" {
  tab = open_tab("/")
  tab.resize(390, 800)
  start_at(tab, 170, 30)
  wait_blows(6, 170)
  expect tab.is_visible("New in the book: Once a blow, Hop and rattle")
  expect is_in_view(tab, ".toasts", 390, 800) and covered(tab) == []
}

// The shortest of these are what a browser's own bars leave.
const phone_screens = [
  (320, 660), (360, 740), (430, 930), (568, 320), (667, 375), (740, 280), (844, 390), (932, 340),
  (1004, 412), (960, 600),
]

fn expect_instrument_in_view(tab: BrowserTab, width: Int, height: Int) {
  for selector in [".scene", ".pad", ".driver-switch"] {
    expect is_in_view(tab, selector, width, height)
  }
}

test "on any phone, either way up, the instrument is in view and clear of announcements" {
  set_time_limit(120s)
  tab = open_tab("/")
  for (width, height) in phone_screens {
    tab.resize(width, height)
    expect_instrument_in_view(tab, width, height)
  }

  // This leaves two announcements up at once, as a desktop shows, and the later one is long.
  tab.resize(1280, 900)
  start_at(tab, 240, 3)
  wait_blows(4, 240)
  click_at(tab, 225, 27)
  expect becomes_true(3s, () => tab.has_text(css(".toasts"), "Limp"))
  expect tab.is_visible("New in the book: Sitting still")
  for (width, height) in phone_screens {
    tab.resize(width, height)
    expect_instrument_in_view(tab, width, height)
    expect is_in_view(tab, ".toasts", width, height)
    expect tab.is_visible("New in the book: Once a blow, Hop and rattle, Limp")
    expect tab.bounding_boxes(css(".scene, .pad")).all(box => box.width > 240.0)
    expect covered(tab) == [] and not tab.overflows_horizontally(css("html"))
    tab.scroll_by(css("html"), 0.0, 100.0)
    expect covered(tab) == []
    tab.scroll_by(css("html"), 0.0, -100.0)
  }
}

test "at 1280 by 900, the cups, the map, Add this setting, Play and Pause are in view together" {
  set_time_limit(120s)
  tab = open_with_tune("Etude", longest_tune)
  tab.resize(1280, 900)
  for address in ["/", address_of("W".repeat(40), longest_tune)] {
    if address != "/" { tab.visit(address) }
    tab.click("Play")
    for selector in [".scene", ".pad", "#toolbar"] { expect is_in_view(tab, selector, 1280, 900) }
    expect tab.has_text(css("#toolbar"), "Add this setting")
      and tab.has_text(css("#toolbar"), "Pause")
  }
}

test "on any phone, Pause is beside Play, works by touch, and stays under the finger" {
  set_time_limit(300s)
  tab = open_screen(:finger, 390, 800)
  keep_and_open(tab, "Etude", [(240, 3, 8)])
  for (width, height) in phone_screens[..] + [(390, 800)] {
    tab.resize(width, height)

    // Play may now be where Resume was, and Stet would drop a quick tap there as half of a double.
    wait(600ms)
    tab.tap("Play")
    (play, pause) = (tab.bounding_box("Play"), tab.bounding_box("Pause"))
    expect pause.y == play.y and 0.0 < pause.x - play.x - play.width < 16.0

    // The line under the map is longer at some times than at others.
    for advice in ["A tune is playing", "on the map"] {
      expect becomes_true(5s, () => tab.has_text(css(".advice"), advice))
      expect tab.bounding_box("Pause") == pause
      tab.tap("Pause")
      expect tab.bounding_box("Resume") == pause
      tab.tap("Resume")
    }
  }
}

test "the footnote about the wait doesn't cover Pause at the foot of a phone's screen" {
  set_time_limit(120s)
  tab = open_with_tune("Etude", longest_tune)
  tab.resize(390, 800)
  tab.click("Play")
  pause = tab.bounding_box("Pause")
  tab.scroll_by(css("html"), 0.0, pause.y + pause.height - 795.0)
  expect tab.bounding_box(css(".waiting")).overlaps(tab.bounding_box("Pause"))
  tab.point_at("Pause", 20.0, 20.0)
  tab.pointer_down()
  tab.pointer_up()
  expect tab.is_enabled("Resume") and tab.bounding_box("Resume").y > 750.0
}

test "on any phone, the longest tune fits, and a refusal is in view" {
  set_time_limit(120s)
  tab = open_with_tune("Etude", longest_tune)
  enter(tab, "Name of the tune", "W".repeat(40))
  for (width, height) in phone_screens {
    tab.resize(width, height)
    enter(tab, "Blows in step 9", "65")
    expect is_in_view(tab, ".notice", width, height)
    expect not tab.overflows_horizontally(css("html, .tile"))
  }
}
