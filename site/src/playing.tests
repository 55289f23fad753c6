// Playing a tune: the wait, each step's blows, the landings and the loop.
import test_tabs { BrowserTab, becomes_true, css, wait }
import ./helpers {
  FakeSpeaker, click_at, count_landings, reading, rung_since, saved_finds, thuds, wait_blows,
}
import ./setting { Setting }
import ./shelf { Landing }
import ./speaker { Speaker }
import ./tune_helpers {
  elevenses, expect_whole_nap, nap, open_with_tune, place_shown, wait_for_place, wait_for_stop,
}

with test_tabs, Speaker = FakeSpeaker {}

// Presses Play, and gives all that rings from the tune's first blow until the cups are down again.
fn hear_elevenses(tab: BrowserTab, meanwhile: fn()) -> List<Landing> {
  tab.click("Play")
  earlier = thuds().size
  meanwhile()
  wait_for_stop(tab)
  wait(3s)
  expect thuds()[earlier..].map(blow => blow.force)
    == List.filled(8, 30) + List.filled(12, 56) + List.filled(8, 70)
  rung_since(thuds()[earlier], 170)
}

test "Elevenses has its known number of landings for each cup, and maps one pattern" {
  set_time_limit(120s)
  tab = open_with_tune("Elevenses", elevenses)
  landings = hear_elevenses(tab, () => {})
  expect count_landings(landings, 1, 30) == [27, 36, 39, 36, 34]
  expect count_landings(landings, 21, 22) == [0, 0, 2, 3, 0]
  expect count_landings(landings, 31, 99) == [1, 0, 1, 2, 3]
  expect reading(tab) == "180 70%" and place_shown(tab) == ""
  expect saved_finds(tab) is some([only]) and only.setting == Setting { speed: 170, force: 30 }
}

test "a tune lands alike after the wildest clatter, at any frame rate, and if the tab is hidden" {
  set_time_limit(300s)
  tab = open_with_tune("Elevenses", elevenses)
  from_rest = hear_elevenses(tab, () => {})
  tab.set_frame_rate(each(60, 10, 3))
  for _ in 0..6 { tab.press_in(css(".pad"), "shift+right") }
  for _ in 0..3 { tab.press("shift+up") }
  wait_blows(21, 240)
  expect reading(tab) == "240 100%"
  after_clatter = hear_elevenses(tab, () => {
    chimes = Speaker.chime.calls.size
    wait(700ms)
    expect tab.is_visible("Waiting for the cups to settle…") and place_shown(tab) == ""
    expect Speaker.chime.calls.size > chimes and reading(tab) == "240 100%"
    wait_for_place(tab, "220 at 56%, on blow 5")
    tab.hide()
    wait(1m)
    tab.show()
  })

  expect after_clatter == from_rest
}

test "the knob, the readings and the steps follow every blow, even while the page is muted" {
  set_time_limit(120s)
  tab = open_with_tune("Etude", [(200, 40, 2), (140, 0, 2), (130, 90, 1)])
  tab.click("Mute")
  tab.click("Play")
  var seen = List<Text>()
  for _ in 0..40 {
    now = "{reading(tab)} {tab.attribute(css(".knob"), "transform") else ""} {place_shown(tab)}"
    if seen.last() != now { seen.push(now) }
    wait(100ms)
  }

  expect seen == [
    "170 30% translate(200 280) ",
    "200 40% translate(320 240) 200 at 40%, on blow 1",
    "200 40% translate(320 240) 200 at 40%, on blow 2",
    "140 0% translate(80 400) Rest at 140, on blow 1",
    "140 0% translate(80 400) Rest at 140, on blow 2",
    "130 90% translate(40 40) 130 at 90%, on blow 1",
    "130 90% translate(40 40) ",
  ]
  expect tab.is_visible("Start the driver") and thuds().is_empty()
}

test "the wait is one whole blow if the cups are already seated" {
  tab = open_with_tune("Etude", [(200, 40, 1)])
  tab.click("Play")
  wait_for_stop(tab)

  // The page's first blow takes half a second, and the wait is at 170.
  expect thuds().map(blow => blow.time / 1_000_000) == [852]
}

test "after fifty blows at 203 and 86%, the wait takes 23 blows, at either frame rate" {
  set_time_limit(300s)
  tab = open_with_tune("Nap", nap)
  tab.set_frame_rate(each(10, 60))
  click_at(tab, 203, 86)
  wait(15s)
  expect becomes_true(1s, () => thuds().size == 51)
  tab.click("Play")
  expect_whole_nap(tab, earlier: 51)

  // That's the 51st blow itself and 23 more, at 203 a minute.
  expect (thuds()[51].time - thuds()[50].time) / 1_000_000 == 7093
}

test "a loop goes straight on, and stops at the end of the pass in which it's turned off" {
  set_time_limit(120s)
  tab = open_with_tune("Elevenses", elevenses)
  tab.click("Loop")
  tab.click("Play")
  wait_for_place(tab, "180 at 70%, on blow 8")
  wait_for_place(tab, "170 at 30%, on blow 1")
  expect thuds().size == 29 and thuds()[28].force == 30 and reading(tab) == "170 30%"
  expect (thuds()[28].time - thuds()[27].time) / 1_000_000 == 333
  wait_for_place(tab, each("170 at 30%, on blow 2", "180 at 70%, on blow 8"))
  tab.click("Loop")
  wait_for_stop(tab)
  wait(1s)
  expect thuds().size == 56
  expect count_landings(rung_since(thuds()[0], 170), 31, 60) == [28, 36, 40, 37, 34]
}

test "each of thirty-two steps of one blow gets its blow" {
  set_time_limit(120s)
  tab = open_with_tune("Etude", List.filled_by(32, i => (120 + i % 2 * 120, 100, 1)))
  tab.click("Play")
  wait_for_stop(tab)
  expect thuds().size == 32
  expect count_landings(rung_since(thuds()[0], 120), 1, 32) == [32, 23, 31, 19, 25]
}

test "an empty tune can't be played" {
  tab = open_with_tune("Etude", [(200, 40, 1)])
  expect tab.is_enabled("Play")
  tab.click("Remove step 1")
  expect tab.is_disabled("Play")
}
