// Pausing and resuming a tune. What ends a paused one is in ending.tests.
import test_tabs { becomes_true, css, open_tab, wait }
import ./helpers { FakeSpeaker, reading, rung_since, thuds }
import ./speaker { Speaker }
import ./tune_helpers {
  elevenses, expect_whole_nap, keep_and_open, nap, open_tune, open_with_tune, pause_nap_at,
  place_shown, play_nap, shows_pause, wait_for_place, wait_for_stop,
}

with test_tabs, Speaker = FakeSpeaker {}

test "a paused tune keeps its place for a minute, and then goes on with the next blow" {
  set_time_limit(120s)
  tab = pause_nap_at("200 at 26%, on blow 3")
  wait(1m)
  expect thuds().size == 9 and place_shown(tab) == "200 at 26%, on blow 3" and shows_pause(tab)
  expect reading(tab) == "200 26%"
  expect tab.attribute(css(".knob"), "transform") == "translate(320 296)"
  tab.click("Resume")
  expect becomes_true(1s, () => place_shown(tab) == "200 at 26%, on blow 4")
  expect_whole_nap(tab)
}

test "Space pauses and resumes in every blow, and none is skipped or struck twice" {
  set_time_limit(120s)
  tab = play_nap()
  tab.focus("Pause")
  for (speed, force, blows) in nap {
    step = if force == 0 { "Rest at {speed}" } else { "{speed} at {force}%" }
    for blow in 1..=blows {
      place = "{step}, on blow {blow}"
      expect becomes_true(1s, () => place_shown(tab) == place)
      tab.press("space")
      struck = thuds().size
      wait(2s)
      expect shows_pause(tab) and tab.is_focused("Resume")
      expect place_shown(tab) == place and thuds().size == struck
      tab.press("space")
      expect tab.is_focused("Pause")
    }
  }

  expect_whole_nap(tab)
}

test "a tune that's paused in its wait stays so through a hidden tab, and then waits on" {
  set_time_limit(120s)
  tab = play_nap()
  tab.click("Pause")
  wait(10s)
  tab.hide()
  wait(1s)
  tab.show()
  wait(2s)
  expect thuds().is_empty() and place_shown(tab) == "" and shows_pause(tab)
  expect tab.count(css(".waiting")) == 0
  tab.click("Resume")
  expect tab.is_visible("Waiting for the cups to settle…") and tab.count(css(".waiting")) == 1
  expect_whole_nap(tab)
}

test "a tune that's paused in its last blow stops or loops as Loop is set at Resume" {
  set_time_limit(120s)
  (was_looping, is_looping) = each((false, true), (false, false), (true, false))
  tab = play_nap()
  if was_looping { tab.click("Loop") }
  wait_for_place(tab, "170 at 30%, on blow 4")
  tab.click("Pause")
  wait(5s)
  if is_looping != was_looping { tab.click("Loop") }
  expect shows_pause(tab) and thuds().size == 18
  tab.click("Resume")
  if is_looping {
    expect becomes_true(1s, () => place_shown(tab) == "150 at 24%, on blow 1")
    expect thuds()[18..].map(blow => blow.force) == [24] and reading(tab) == "150 24%"
  } else {
    wait(3s)
    expect tab.is_visible("Start the driver")
    expect_whole_nap(tab)
  }
}

test "Pause is disabled with no tune open, before Play, and in play by hand" {
  tab = open_tab("/")
  expect tab.is_disabled("Pause")
  keep_and_open(tab, "Nap", nap)
  expect tab.is_disabled("Pause")
  tab.click("Start the driver")
  expect tab.is_disabled("Pause")
  tab.click("Play")
  expect tab.is_enabled("Pause")
}

test "a pause isn't saved or sent" {
  set_time_limit(120s)
  tab = open_with_tune("Nap", nap)
  tab.click("Copy link")
  (address, saved) = (tab.copied(), tab.stored_file("tunes/01"))
  tab.click("Play")
  tab.click("Pause")
  tab.set_clipboard("")
  tab.click("Copy link")
  expect tab.copied() == address and tab.stored_file("tunes/01") == saved
  tab.reload()
  open_tune(tab, "Nap")
  expect tab.is_disabled("Pause") and tab.is_visible("Start the driver")
}

// In Elevenses, cups are often in the air from one blow to the next.
test "a wild tune lands just the same, though it's paused after every few frames" {
  set_time_limit(300s)
  tab = open_with_tune("Elevenses", elevenses)
  tab.click("Play")
  wait_for_stop(tab)
  wait(3s)
  straight_through = rung_since(thuds()[0], 170)
  tab.click("Play")
  while tab.is_enabled("Pause") {
    tab.click("Pause")
    wait(700ms)
    tab.click("Resume")
    wait(350ms)
  }

  wait(3s)
  expect thuds().size == 56 and rung_since(thuds()[28], 170) == straight_through
}
