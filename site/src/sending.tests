// Copying a link, and opening, playing and keeping the tune in one.
import test_tabs { css, open_tab, wait }
import ./helpers { FakeSpeaker, count_landings, rung_since, thuds }
import ./screen_helpers { cups_in_view, is_in_view, open_screen }
import ./speaker { Speaker }
import ./tune_helpers {
  address_of, elevenses, enter, expect_whole_nap, jig, link_to_nap, longest_tune, notice_shown,
  open_with_tune, save_tune, steps_shown, tunes_listed, wait_for_place, wait_for_stop,
}

with test_tabs, Speaker = FakeSpeaker {}

const odd_name = "Tea & <b>cake</b> #2, 100% ☕"

const refusal =
  "The tune in this link is cut short, malformed or past a limit, so it wasn’t opened."

test "a link opens in another browser, in silence, and joins its tunes only at Keep" {
  set_time_limit(120s)
  sender = open_with_tune("Elevenses", elevenses)
  enter(sender, "Name of the tune", odd_name)
  sender.click("Copy link")
  expect notice_shown(sender) == "The link is copied."
  copied = sender.copied() else panic("nothing was copied")
  expect copied.starts_with("http") and copied.ends_with(address_of(odd_name, elevenses))

  friend = open_tab("/", browser: "friend")
  save_tune(friend, "01", odd_name, [(120, 20, 4)])
  friend.close()
  tab = open_tab(address_of(odd_name, elevenses), browser: "friend")
  tab.set_frame_rate(10)
  wait(2s)
  expect tab.texts(css(".title h2")) == [odd_name] and steps_shown(tab) == steps_shown(sender)
  expect thuds().is_empty() and tab.is_visible("Start the driver")
  tab.click("Play")
  wait_for_stop(tab)
  expect count_landings(rung_since(thuds()[0], 170), 1, 30) == [27, 36, 39, 36, 34]

  expect tunes_listed(tab) == ["{odd_name} 1 step, 2.0 seconds"]
  tab.double_click("Keep")
  tab.reload()
  expect tunes_listed(tab) == ["{odd_name} 1 step, 2.0 seconds", "{odd_name} 4 steps, 9.6 seconds"]
  expect tab.address() == "/" and not tab.is_visible("Keep")
}

test "a linked tune can be edited only once it's kept, and plays on through Keep" {
  tab = open_tab(address_of("Jig", jig))
  tab.set_frame_rate(10)
  controls = css(".tray input:not([readonly], [role=switch]), .steps button")
  expect tab.count(controls) == 0 and tab.is_disabled("Add this setting")
  tab.click("Play")
  wait_for_place(tab, "240 at 40%, on blow 2")
  tab.click("Keep")
  expect tab.count(controls) == 7
  wait_for_place(tab, "200 at 70%, on blow 1")
  tab.click("Remove step 1")
  expect tab.is_visible("Start the driver") and tunes_listed(tab) == ["Jig 1 step, 0.9 seconds"]
}

test "a link with any number of characters cut from its tune says so, and opens nothing" {
  set_time_limit(120s)
  whole = address_of(odd_name, elevenses)
  tab = open_tab(whole)
  expect steps_shown(tab).size == 4 and notice_shown(tab) == ""
  for size in reverse "/#t".size..whole.size {
    tab.visit(whole.first_bytes(size))
    expect notice_shown(tab) == refusal and steps_shown(tab) == [] and tab.is_disabled("Play")
  }

  tab.reload()
  expect notice_shown(tab) == refusal and tunes_listed(tab) == []
}

test "a link whose escapes are broken says that it wasn't opened" {
  tab = open_tab(each("/#tune=%E0%A4%A.tea", "/#%", "/#tune=%FF.tea"))
  expect notice_shown(tab) == refusal
}

test "an empty tune can't be sent" {
  tab = open_with_tune("Etude", [(200, 40, 1)])
  expect tab.is_enabled("Copy link")
  tab.click("Remove step 1")
  expect tab.is_disabled("Copy link")
}

test "on a phone, a link brings its tune into view, or says why not" {
  tab = open_tab("/")
  tab.resize(360, 740)
  tab.visit(address_of("W".repeat(40), longest_tune))
  tab.reload()
  expect is_in_view(tab, "#toolbar", 360, 740) and not tab.overflows_horizontally(css("html"))
  tab.scroll_by(css("html"), 0.0, -3000.0)
  tab.visit("/#tune=")
  expect is_in_view(tab, ".notice", 360, 740)
}

test "on a phone, Play brings the cups into view, until a linked tune is kept" {
  set_time_limit(120s)
  (width, height) = each((390, 800), (320, 660), (740, 280))

  // In a touch screen's layout, a scroll by whole pixels leaves a tenth of one cut off the scene.
  tab = open_screen(:mouse, width, height, address: link_to_nap)
  expect cups_in_view(tab, width, height) == 0
  tab.tap("Play")
  expect cups_in_view(tab, width, height) == 5 and is_in_view(tab, ".scene", width, height)
  wait(2s)
  expect cups_in_view(tab, width, height) == 5

  tab.scroll_by(css("html"), 0.0, tab.bounding_box(css("#toolbar")).y - 100.0)
  tab.tap("Keep")
  wait(1s)
  scene = tab.bounding_box(css(".scene"))
  tab.tap("Play")
  expect tab.has_text(css(".advice"), "Waiting") and cups_in_view(tab, width, height) == 0
  wait(2s)
  expect tab.bounding_box(css(".scene")) == scene
}

test "Enter on a linked tune's Play brings the cups into view, and plays it whole" {
  set_time_limit(120s)
  tab = open_screen(:finger, 375, 667, address: link_to_nap)
  tab.focus("Play")
  expect cups_in_view(tab, 375, 667) < 5
  tab.press("enter")
  expect cups_in_view(tab, 375, 667) == 5
  expect_whole_nap(tab)
}

test "a linked tune's Play scrolls if even one cup's rim is cut off, and not if only the wall is" {
  set_time_limit(120s)
  tab = open_screen(:mouse, 1280, 800, address: link_to_nap)
  rim = tab.bounding_boxes(css(".scene .cup")).map(box => box.y).min() else panic("no cups")
  is_cut = each(false, true)
  tab.scroll_by(css("html"), 0.0, if is_cut { rim + 2.0 } else { rim - 2.0 })
  scene = tab.bounding_box(css(".scene"))
  expect scene.y < 0.0 and (cups_in_view(tab, 1280, 800) < 5) == is_cut
  tab.click("Play")
  expect cups_in_view(tab, 1280, 800) == 5 and (tab.bounding_box(css(".scene")) != scene) == is_cut
}
