import test_tabs { css, open_tab, wait }
import ./helpers { FakeSpeaker, count_landings, rung_since, thuds }
import ./speaker { Speaker }
import ./tune_helpers {
  address_of, elevenses, enter, jig, notice_shown, open_tune, open_with_tune, place_shown,
  save_tune, steps_shown, tunes_listed, wait_for_place, wait_for_stop,
}

with test_tabs, Speaker = FakeSpeaker {}

const odd_name = "Tea & <b>cake</b> #2, 100% ☕"

const refusal =
  "The tune in this link is cut short, malformed or past a limit, so it wasn’t opened."

test "a link opens in another browser, in silence, and joins its tunes only at Keep" {
  set_time_limit(120s)
  sender = open_with_tune("Elevenses", elevenses)
  enter(sender, "Name of the tune", odd_name)
  sender.click("Copy link")
  expect notice_shown(sender) == "The link is copied."
  copied = sender.copied() else panic("nothing was copied")
  expect copied.starts_with("http") and copied.ends_with(address_of(odd_name, elevenses))

  friend = open_tab("/", browser: "friend")
  save_tune(friend, "01", odd_name, [(120, 20, 4)])
  friend.close()
  tab = open_tab(address_of(odd_name, elevenses), browser: "friend")
  tab.set_frame_rate(10)
  wait(2s)
  expect tab.texts(css(".title h2")) == [odd_name] and steps_shown(tab) == steps_shown(sender)
  expect thuds().is_empty() and tab.is_visible("Start the driver")
  tab.click("Play")
  wait_for_stop(tab)
  expect count_landings(rung_since(thuds()[0], 170), 1, 30) == [27, 36, 39, 36, 34]

  expect tunes_listed(tab) == ["{odd_name} 1 step, 2.0 seconds"]
  tab.double_click("Keep")
  tab.reload()
  expect tunes_listed(tab) == ["{odd_name} 1 step, 2.0 seconds", "{odd_name} 4 steps, 9.6 seconds"]
  expect tab.address() == "/" and not tab.is_visible("Keep")
}

test "a linked tune can be edited only once it's kept, and plays on through Keep" {
  tab = open_tab(address_of("Jig", jig))
  tab.set_frame_rate(10)
  controls = css(".tray input:not([readonly], [role=switch]), .steps button")
  expect tab.count(controls) == 0 and tab.is_disabled("Add this setting")
  tab.click("Play")
  wait_for_place(tab, "240 at 40%, on blow 2")
  tab.click("Keep")
  expect tab.count(controls) == 7
  wait_for_place(tab, "200 at 70%, on blow 1")
  tab.click("Remove step 1")
  expect tab.is_visible("Start the driver") and tunes_listed(tab) == ["Jig 1 step, 0.9 seconds"]
}

test "a paused one stays paused through Keep, and a pasted link ends it" {
  set_time_limit(120s)
  tab = open_tab(address_of("Jig", jig))
  tab.set_frame_rate(10)
  tab.click("Play")
  wait_for_place(tab, "240 at 40%, on blow 2")
  tab.click("Pause")
  tab.click("Keep")
  wait(1s)
  expect place_shown(tab) == "240 at 40%, on blow 2" and tab.is_enabled("Resume")
  tab.visit(address_of("Elevenses", elevenses))
  expect tab.is_visible("Start the driver") and tab.is_disabled("Pause") and thuds().size == 2
}

test "a link with any number of characters cut from its tune says so, and opens nothing" {
  set_time_limit(120s)
  whole = address_of(odd_name, elevenses)
  tab = open_tab(whole)
  expect steps_shown(tab).size == 4 and notice_shown(tab) == ""
  for size in reverse "/#t".size..whole.size {
    tab.visit(whole.first_bytes(size))
    expect notice_shown(tab) == refusal and steps_shown(tab) == [] and tab.is_disabled("Play")
  }

  tab.reload()
  expect notice_shown(tab) == refusal and tunes_listed(tab) == []
}

test "so does one whose escapes are broken" {
  tab = open_tab(each("/#tune=%E0%A4%A.tea", "/#%", "/#tune=%FF.tea"))
  expect notice_shown(tab) == refusal
}

test "a link that's pasted over a playing tune ends it, and so does leaving the link" {
  tab = open_with_tune("Elevenses", elevenses)
  tab.click("Play")
  wait_for_place(tab, "170 at 30%, on blow 1")
  tab.visit(address_of("Jig", [(240, 40, 9)]))
  expect tab.is_visible("Start the driver") and steps_shown(tab) == ["240 at 40% × 9"]
  tab.click("Play")
  wait_for_place(tab, "240 at 40%, on blow 1")
  if each(false, true) { tab.back() } else { open_tune(tab, "Elevenses") }
  expect tab.is_visible("Start the driver") and place_shown(tab) == ""
  expect tab.address() == "/" and not tab.is_visible("Keep") and tunes_listed(tab).size == 1
}

test "an empty tune can't be sent" {
  tab = open_with_tune("Etude", [(200, 40, 1)])
  expect tab.is_enabled("Copy link")
  tab.click("Remove step 1")
  expect tab.is_disabled("Copy link")
}
