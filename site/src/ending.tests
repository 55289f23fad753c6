// What ends a tune, and what leaves it playing or paused.
import test_tabs { BrowserTab, css, open_tab, wait }
import ./atlas { Find }
import ./helpers { FakeSpeaker, click_at, point_at, reading, save_finds, thuds, wait_blows }
import ./setting { Setting }
import ./shelf { Blow }
import ./speaker { Speaker }
import ./tune_helpers {
  address_of, elevenses, enter, expect_whole_nap, jig, length_shown, nap_shown, notice_shown,
  open_tune, open_with_tune, pause_nap_at, place_shown, save_tune, shows_pause, steps_shown,
  tunes_listed, wait_for_place, wait_for_stop,
}

with test_tabs, Speaker = FakeSpeaker {}

fn forces_struck() -> List<Int> { thuds().map(blow => blow.force) }

// Plays the jig up to its second blow, with another tune in the list and a region on the map.
fn start_jig(is_paused: Bool = false) -> BrowserTab {
  tab = open_with_tune("Jig", jig)
  save_tune(tab, "02", "Supper", [(120, 20, 4)])
  once = Find { setting: Setting { speed: 220, force: 20 }, pattern: List.filled(5, :once) }
  save_finds(tab, [once])
  tab.click("Play")
  wait_for_place(tab, "240 at 40%, on blow 2")
  if is_paused { tab.click("Pause") }
  tab
}

// Checks that the jig is still paused at that blow, and lets it go on.
fn resume_jig(tab: BrowserTab) {
  wait(1s)
  expect place_shown(tab) == "240 at 40%, on blow 2" and forces_struck() == [40, 40]
  tab.click("Resume")
}

test "an arrow key takes over from a tune at the next blow, and Play starts again from the wait" {
  set_time_limit(120s)
  tab = open_with_tune("Elevenses", elevenses)
  written = steps_shown(tab)
  tab.click("Play")
  wait_for_place(tab, "220 at 56%, on blow 3")
  tab.press_in(css(".pad"), "up")
  expect place_shown(tab) == "" and reading(tab) == "220 57%"
  wait_blows(24, 220)
  expect forces_struck()[8..] == [56, 56, 56] + List.filled(24, 57)
  expect every_gap_is(272, thuds()[8..]) and steps_shown(tab) == written
  tab.click("Play")
  expect tab.is_visible("Waiting for the cups to settle…")
  wait_for_place(tab, "170 at 30%, on blow 1")
  expect forces_struck()[35..] == [30]
}

fn every_gap_is(milliseconds: Int, blows: [Blow]) -> Bool {
  List
    .filled_by(blows.size - 1, i => (blows[i + 1].time - blows[i].time) / 1_000_000)
    .all(gap => gap == milliseconds)
}

test "an arrow key takes over from a paused tune" {
  set_time_limit(120s)
  tab = pause_nap_at("200 at 26%, on blow 3")
  wait(1s)
  tab.press_in(css(".pad"), "up")
  expect reading(tab) == "200 27%" and place_shown(tab) == "" and tab.is_disabled("Pause")
  wait(1s)
  expect thuds()[9..].map(blow => blow.force) == [27, 27, 27]
}

type Hand = map | knob | key | book

test "a hand takes over in a step or in the wait, paused or not, and the driver goes on" {
  set_time_limit(300s)
  tab = start_jig()
  if each(false, true) {
    tab.click("Play")
    wait_blows(1, 240)
    expect tab.is_visible("The tune begins once every cup is seated.")
  }

  if each(false, true) { tab.click("Pause") }
  hand = each(Hand.map, :knob, :key, :book)
  match hand {
    :map => click_at(tab, 222, 22)
    :knob => click_at(tab, 240, 40)
    :key => tab.press_in(css(".pad"), "enter")
    :book => tab.click("Rose: Once a blow")
  }

  earlier = thuds().size
  wait(2s)
  force = if hand is :map | :book { 20 } else { 40 }
  expect thuds().size >= earlier + 7 and forces_struck()[earlier..].all(it => it == force)
  expect place_shown(tab) == "" and tab.count(css(".waiting")) == 0 and tab.is_disabled("Pause")
}

test "a knob that was held before Play takes over once it's moved" {
  set_time_limit(120s)
  tab = open_with_tune("Jig", jig)
  point_at(tab, 170, 30)
  tab.pointer_down()
  tab.press_in("Play", "enter")
  wait_for_place(tab, "240 at 40%, on blow 1")
  point_at(tab, 200, 15)
  expect place_shown(tab) == "" and reading(tab) == "200 15%" and tab.is_visible("Stop the driver")
}

type Ending = stop | clear | add | blows | move | remove | delete | open | start_new

test "stopping, clearing, changing a step or leaving a tune ends it and stops the driver" {
  set_time_limit(300s)
  tab = start_jig(is_paused: each(false, true))
  match Ending.all[each(0..9)] {
    :stop => tab.click("Stop the driver")
    :clear => {
      tab.click("Clear the map")
      tab.click("Clear")
    }
    :add => tab.click("Add this setting")
    :blows => enter(tab, "Blows in step 2", "4")
    :move => {
      tab.focus(css(".steps > li:first-child > button"))
      for key in ["space", "right", "space"] { tab.press(key) }
    }
    :remove => tab.click("Remove step 2")
    :delete => {
      tab.click("Delete Jig")
      tab.click("Delete")
    }
    :open => open_tune(tab, "Supper")
    :start_new => tab.click("New tune")
  }

  expect tab.is_visible("Start the driver") and place_shown(tab) == "" and tab.is_disabled("Pause")
  wait(1s)
  expect forces_struck() == [40, 40]
}

test "stopping the driver or removing a step ends a paused tune, and the cups come down" {
  set_time_limit(120s)
  tab = pause_nap_at("200 at 26%, on blow 3")
  tab.click(each("Stop the driver", "Remove step 4"))
  expect tab.is_disabled("Pause") and tab.is_visible("Start the driver") and place_shown(tab) == ""
  wait(3s)
  expect thuds().size == 9 and tab.texts(css(".verdict b")) == List.filled(5, "Sitting still")
}

test "a link that's pasted over a playing tune ends it, and so does leaving the link" {
  tab = open_with_tune("Elevenses", elevenses)
  tab.click("Play")
  wait_for_place(tab, "170 at 30%, on blow 1")
  tab.visit(address_of("Jig", [(240, 40, 9)]))
  expect tab.is_visible("Start the driver") and steps_shown(tab) == ["240 at 40% × 9"]
  tab.click("Play")
  wait_for_place(tab, "240 at 40%, on blow 1")
  if each(false, true) { tab.back() } else { open_tune(tab, "Elevenses") }
  expect tab.is_visible("Start the driver") and place_shown(tab) == ""
  expect tab.address() == "/" and not tab.is_visible("Keep") and tunes_listed(tab).size == 1
}

test "a linked tune stays paused through Keep, and a pasted link ends it" {
  set_time_limit(120s)
  tab = open_tab(address_of("Jig", jig))
  tab.set_frame_rate(10)
  tab.click("Play")
  wait_for_place(tab, "240 at 40%, on blow 2")
  tab.click("Pause")
  tab.click("Keep")
  wait(1s)
  expect place_shown(tab) == "240 at 40%, on blow 2" and tab.is_enabled("Resume")
  tab.visit(address_of("Elevenses", elevenses))
  expect tab.is_visible("Start the driver") and tab.is_disabled("Pause") and thuds().size == 2
}

test "edits that change no step, and deleting another tune, leave a tune playing or paused" {
  set_time_limit(120s)
  is_paused = each(false, true)
  tab = start_jig(is_paused: is_paused)
  enter(tab, "Name of the tune", "Reel")
  enter(tab, "Blows in step 1", "65")
  enter(tab, "Blows in step 1", "03")
  open_tune(tab, "Reel")
  tab.click("Delete Reel")
  tab.press("escape")
  tab.click("Delete Supper")
  tab.click("Delete")
  tab.click("Willow")
  expect tab.value("Name of the tune") == "Reel" and place_shown(tab) != ""
  if is_paused { resume_jig(tab) }
  wait_for_stop(tab)
  expect forces_struck() == [40, 40, 40, 70, 70, 70]
}

test "a new name, Copy link and a refusal leave a tune paused, and Play starts it from the wait" {
  set_time_limit(120s)
  tab = pause_nap_at("200 at 26%, on blow 3")
  enter(tab, "Name of the tune", "Doze")
  tab.click("Copy link")
  enter(tab, "Blows in step 1", "65")
  expect notice_shown(tab) == "A step takes a whole number of blows, from 1 to 64."
  wait(1s)
  expect shows_pause(tab) and place_shown(tab) == "200 at 26%, on blow 3" and thuds().size == 9
  tab.click("Play")
  expect tab.is_visible("Waiting for the cups to settle…") and tab.is_enabled("Pause")
  expect_whole_nap(tab, earlier: 9)
}

test "no edit disturbs a driver that's going by hand" {
  set_time_limit(120s)
  tab = start_jig()
  tab.press_in(css(".pad"), "up")
  tab.click("Remove step 1")
  open_tune(tab, "Supper")
  tab.click("Delete Supper")
  tab.click("Delete")
  tab.click("Add this setting")
  expect tab.is_visible("Stop the driver") and steps_shown(tab) == ["240 at 41% × 8"]
}

test "a tune plays on as it was, and is shown so, if another tab changes or deletes it" {
  set_time_limit(120s)
  is_paused = each(false, true)
  tab = start_jig(is_paused: is_paused)
  is_deleted = each(false, true)
  if is_deleted {
    tab.store_file("tunes/01", none)
  } else {
    save_tune(tab, "01", "Reel", [(130, 9, 1)])
  }

  if is_paused { resume_jig(tab) }
  wait_for_place(tab, "200 at 70%, on blow 1")
  expect steps_shown(tab) == ["240 at 40% × 3", "200 at 70% × 3"]
  tab.click("Remove step 2")
  expect notice_shown(tab)
    == if is_deleted {
      "This tune has been deleted in another tab."
    } else {
      "That step has been removed in another tab."
    }

  wait_for_stop(tab)
  expect forces_struck() == [40, 40, 40, 70, 70, 70]
  expect steps_shown(tab) == if is_deleted { [] } else { ["130 at 9% × 1"] }
}

test "a paused tune takes a name from another tab at once, and its steps only once it ends" {
  set_time_limit(120s)
  tab = pause_nap_at("150 at 24%, on blow 2")
  second = open_tab("/")
  open_tune(second, "Nap")
  enter(second, "Name of the tune", "Doze")
  second.click("Remove step 4")
  expect tab.value("Name of the tune") == "Doze" and steps_shown(tab) == nap_shown
  expect length_shown(tab) == "7.2 seconds" and tunes_listed(tab) == ["Doze 3 steps, 5.8 seconds"]
  tab.click("Copy link")
  expect tab.copied() is some(address) and address.ends_with("#tune=BJYYBsgaCHgAAqoeBERvemU.tea")
  tab.click("Resume")
  expect_whole_nap(tab)
  expect steps_shown(tab) == nap_shown[..3] and length_shown(tab) == "5.8 seconds"
}

test "an edit here keeps what another tab has done to the tune that's playing" {
  tab = start_jig()
  save_tune(tab, "01", "Reel", jig + [(130, 9, 1)])
  tab.click("Remove step 1")
  expect steps_shown(tab) == ["200 at 70% × 3", "130 at 9% × 1"]
  expect tunes_listed(tab)[0] == "Reel 2 steps, 1.4 seconds" and tab.is_visible("Start the driver")
}
