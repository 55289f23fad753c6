// A press does what it was aimed at. These go by where things are on the screen, as a finger does.
import json
import test_tabs { BrowserTab, css, role, wait }
import ./helpers { FakeSpeaker, count_landings, reading, rung_since, thuds }
import ./screen_helpers {
  Pointer, Position, cups_in_view, hit, middle, middle_of, open_nap_for, open_screen, press,
  press_at, release, scroll_to, slide, tap_at,
}
import ./speaker { Speaker }
import ./tune_helpers {
  draft_of, enter, expect_whole_nap, keep_and_open, length_shown, link_to_nap, nap, nap_shown,
  notice_shown, save_tune, steps_shown, tunes_listed, wait_for_place, wait_for_stop,
}

with test_tabs, Speaker = FakeSpeaker {}

// Three tunes named "Untitled", of one, two and three steps, below a bad link's sentence.
fn open_bad_link(width: Int) -> BrowserTab {
  tab = open_screen(:finger, width, 740)
  for steps in 1..=3 {
    save_tune(tab, "0{steps}", "Untitled", List.filled(steps, (170, 30, 8)))
  }

  tab.visit("/#tune=BJYY")
  scroll_to(tab, css(".tune-list"), 700.0)
  expect notice_shown(tab).starts_with("The tune in this link is cut short")
  tab
}

test "after a bad link, a tap high or low on a tune's bin deletes that tune" {
  set_time_limit(300s)
  tab = open_bad_link(each(320, 344, 360, 390))
  tap_at(tab, middle_of(tab, css(".tune-list li:nth-child(2) .icon"), lower_by: each(12.0, -12.0)))
  wait(600ms)
  tab.tap("Delete")
  left: List<Text> = ["Untitled 1 step, 2.8 seconds", "Untitled 3 steps, 8.5 seconds"]
  expect tunes_listed(tab) == left
  tab.reload()
  expect tunes_listed(tab) == left
}

test "after a bad link, a tap low on a tune in the list opens that tune" {
  set_time_limit(120s)
  tab = open_bad_link(each(320, 344, 360, 390))
  tap_at(tab, middle_of(tab, css(".tune-list li:nth-child(2) .open"), lower_by: 12.0))
  expect steps_shown(tab).size == 2 and notice_shown(tab) == ""
}

test "a tap on a notice that covers the steps dismisses it, and does nothing else" {
  set_time_limit(300s)
  (steps, button, sentence) = each(
    (nap[..].list(), "Copy link", "The link is copied."),
    (List.filled(32, (170, 30, 8)), "Add this setting", "A tune can’t have more than 32 steps."),
  )
  tab = open_screen(:finger, 390, 800)
  keep_and_open(tab, "Etude", steps)
  (written, listed) = (steps_shown(tab), tunes_listed(tab))
  scroll_to(tab, "Remove step 2", 798.0)
  tab.tap(button)
  expect notice_shown(tab) == sentence
  expect tab.bounding_box(css(".pinned")).overlaps(tab.bounding_box("Remove step 2"))
  tap_at(tab, Position { x: each(40.0, 195.0, 342.0), y: each(778.0, 797.0) })
  expect steps_shown(tab) == written and notice_shown(tab) == ""
  expect tab.count(css(".steps :focus, input:focus")) == 0
  tab.reload()
  expect tunes_listed(tab) == listed
}

test "one tap removes a step that's in plain sight, whether or not a notice is showing" {
  set_time_limit(120s)
  tab = open_nap_for(:finger)
  scroll_to(tab, "Remove step 2", 700.0)
  if each(false, true) { tab.tap("Copy link") }
  tap_at(tab, middle_of(tab, "Remove step 2"))
  expect steps_shown(tab) == ["150 at 24% × 6", "Rest at 120 × 2", "170 at 30% × 4"]
}

// Each way that the footnote can be about to change.
type News = bad_link | copied | refused | refused_on_leaving | wait_ending | wait_cut_short

fn stir_up(tab: BrowserTab, news: News) {
  match news {
    :bad_link => tab.visit("/#tune=")
    :copied => tab.tap("Copy link")
    :refused => enter(tab, "Name of the tune", "")
    :refused_on_leaving => tab.type("Blows in step 1", "65")
    :wait_ending => tab.tap("Play")
    :wait_cut_short => {
      tab.tap("Play")
      tab.type("Blows in step 1", "12")
    }
  }
}

// This goes by middles, since a button shrinks a little while it's held.
fn layout_of_tunes(tab: BrowserTab) -> List<Text> {
  parts = tab.bounding_boxes(css(".tunes button, .tunes input, .tunes footer"))
  parts.map(box => "{middle(box).x.to_fixed(1)}, {middle(box).y.to_fixed(1)}")
}

test "whatever the tunes have to say, nothing there moves or is uncovered while it's pressed" {
  set_time_limit(300s)
  tab = open_screen(:finger, each(320, 768), 800)
  keep_and_open(tab, "Nap", nap)
  stir_up(tab, News.all[each(0..6)])

  // The footnote lies either over the steps, or above the list.
  (target, foot) = each(("Remove step 1", 720.0), ("Delete Nap", 790.0))
  scroll_to(tab, target, foot)
  before = layout_of_tunes(tab)
  pointer = each(Pointer.finger, :mouse)
  press(tab, pointer, target)
  wait(1500ms)
  expect layout_of_tunes(tab) == before
  release(tab, pointer)
  if target == "Delete Nap" {
    expect tab.is_visible("Delete “Nap”?")
  } else {
    expect steps_shown(tab) == ["200 at 26% × 8", "Rest at 120 × 2", "170 at 30% × 4"]
  }
}

fn remove_in_another_tab(tab: BrowserTab, step: Int) {
  var changed = draft_of("Nap", nap)
  changed.apply(:remove(changed.rows[step - 1].id))
  tab.store_file("tunes/01", json.encode(changed).bytes)
}

test "whichever step is pressed, and whichever goes meanwhile, no other is removed" {
  set_time_limit(300s)
  tab = open_nap_for(:finger)
  written = steps_shown(tab)
  (aimed, gone) = (each(1..=3), each(1..=4))
  scroll_to(tab, "Remove step 1", 500.0)
  press(tab, :finger, "Remove step {aimed}")
  remove_in_another_tab(tab, gone)
  release(tab, :finger)

  // If the button has stayed under the finger, the tap still counts.
  left = [1, 2, 3, 4].filter(step => step != gone and not (step == aimed and aimed < gone))
  expect steps_shown(tab) == left.map(step => written[step - 1])
}

test "a tune or a field that slides under a press isn't asked about, opened or entered" {
  set_time_limit(300s)
  tab = open_nap_for(:finger)
  for id in 2..=4 { save_tune(tab, "0{id}", "Jig {id}", nap) }
  scroll_to(tab, css(".tune-list"), 790.0)
  target = each("Blows in step 2", "Delete Jig 3", "Jig 3 4 steps, 7.2 seconds")
  pointer = each(Pointer.finger, :mouse)
  press(tab, pointer, target)
  remove_in_another_tab(tab, 1)
  tab.store_file("tunes/02", none)
  release(tab, pointer)
  expect tab.count(role(:dialog)) == 0 and tab.value("Name of the tune") == "Nap"
  expect not tab.is_focused("Blows in step 2")
}

fn press_word_beside(tab: BrowserTab, pointer: Pointer, field: Str) {
  box = tab.bounding_box(field)
  press_at(tab, pointer, Position { ..middle(box), x: box.x + box.width + 25.0 })
  release(tab, pointer)
}

test "a press on a label's words reaches its control, and Loop lasts until a reload" {
  set_time_limit(120s)
  pointer = each(Pointer.mouse, :finger)
  tab = open_nap_for(pointer)
  scroll_to(tab, css(".steps"), 700.0)
  press_word_beside(tab, pointer, "Loop")
  expect tab.is_checked("Loop")
  press_word_beside(tab, pointer, "Blows in step 2")
  expect tab.is_focused("Blows in step 2")
  hit(tab, pointer, "New tune")
  expect tab.is_checked("Loop")
  tab.reload()
  expect not tab.is_checked("Loop") and tab.is_visible("Write a tune")
  expect tunes_listed(tab) == ["Nap 4 steps, 7.2 seconds", "Untitled 0 steps, 0.0 seconds"]
}

fn expect_silence(tab: BrowserTab) {
  struck = thuds().size
  expect tab.is_visible("Start the driver")
  wait(4s)
  expect thuds().size == struck and tab.is_visible("Start the driver")
}

test "a press that slides off its button does nothing, and the next ones count" {
  set_time_limit(120s)
  pointer = each(Pointer.mouse, :finger)
  tab = open_nap_for(pointer)
  scroll_to(tab, css(".steps"), 700.0)
  slide(tab, pointer, "Remove step 1", "Remove step 4")
  expect steps_shown(tab) == nap_shown
  hit(tab, pointer, "Remove step 1")
  expect steps_shown(tab) == nap_shown[1..]

  hit(tab, pointer, "Start the driver")
  scroll_to(tab, "Stop the driver", 800.0)
  slide(tab, pointer, "Stop the driver", css("h1"))
  for button in ["Stop the driver", "Start the driver", "Stop the driver"] {
    hit(tab, pointer, button)
  }

  expect_silence(tab)
}

test "Stop the driver keeps the blows that were being typed, and stops a tune, paused or not" {
  set_time_limit(120s)
  pointer = each(Pointer.mouse, :finger)
  tab = open_nap_for(pointer)
  hit(tab, pointer, "Play")
  wait_for_place(tab, "150 at 24%, on blow 2")
  if each(false, true) { hit(tab, pointer, "Pause") }
  tab.type("Blows in step 1", "12")
  hit(tab, pointer, "Stop the driver")
  expect steps_shown(tab)[0] == "150 at 24% × 12" and length_shown(tab) == "9.6 seconds"
  expect_silence(tab)
}

test "with blows being typed, a driver that's played by hand starts and stops as it's told" {
  set_time_limit(120s)
  pointer = each(Pointer.mouse, :finger)
  tab = open_nap_for(pointer)
  was_going = each(false, true)
  if was_going { hit(tab, pointer, "Start the driver") }
  tab.type("Blows in step 1", "12")
  hit(tab, pointer, if was_going { "Stop the driver" } else { "Start the driver" })
  expect length_shown(tab) == "9.6 seconds"
  if was_going {
    expect_silence(tab)
  } else {
    wait(2s)
    expect thuds().map(blow => blow.force) == List.filled(5, 30) and tab.is_disabled("Pause")
  }
}

test "with blows being typed, Play starts the tune again from the wait, with those blows" {
  set_time_limit(120s)
  pointer = each(Pointer.mouse, :finger)
  tab = open_nap_for(pointer)
  hit(tab, pointer, "Play")
  wait_for_place(tab, "150 at 24%, on blow 2")
  tab.type("Blows in step 1", "12")
  hit(tab, pointer, "Play")
  expect tab.is_visible("Waiting for the cups to settle…")
  wait_for_stop(tab)
  expect thuds().size == 2 + 24
  expect count_landings(rung_since(thuds()[2], 150), 1, 26) == [24, 36, 28, 36, 24]
}

type Going = by_hand | waiting | playing | paused

test "Stop the driver stops it, however it was going and whatever was being typed" {
  set_time_limit(300s)
  pointer = each(Pointer.mouse, :finger)
  tab = open_nap_for(pointer)
  going = Going.all[each(0..4)]
  hit(tab, pointer, if going is :by_hand { "Start the driver" } else { "Play" })
  if going is :playing | :paused { wait_for_place(tab, "150 at 24%, on blow 1") }
  if going is :paused { hit(tab, pointer, "Pause") }
  (field, text) =
    each(("Blows in step 4", "1"), ("Blows in step 2", "65"), ("Name of the tune", "Doze"))
  tab.type(field, text)
  hit(tab, pointer, "Stop the driver")
  expect_silence(tab)
}

test "the driver stays stopped if its tune runs out while Stop the driver is held" {
  set_time_limit(120s)
  tab = open_screen(:finger, 390, 800)
  keep_and_open(tab, "Etude", [(240, 40, 2)])
  tab.tap("Play")
  tab.focus("Stop the driver")
  scroll_to(tab, "Stop the driver", 800.0)
  pointer: Pointer? = each(some(Pointer.mouse), some(Pointer.finger), none)
  if pointer is some(held) { press(tab, held, "Stop the driver") } else { tab.key_down("space") }
  wait_for_stop(tab)
  if pointer is some(held) {
    release(tab, held)
  } else {
    tab.key_repeat("space")
    tab.key_up("space")
  }

  expect_silence(tab)
  tab.press_in("Start the driver", "enter")
  expect tab.is_visible("Stop the driver")
}

test "a double tap on a linked tune's Play brings the cups into view, and plays it whole" {
  set_time_limit(300s)
  (width, height) = each((375, 667), (320, 660), (768, 1024), (844, 390))
  tab = open_screen(:finger, width, height, address: link_to_nap)
  position = middle_of(tab, "Play")
  tap_at(tab, position)
  wait(each(110ms, 300ms))
  tap_at(tab, position)
  expect cups_in_view(tab, width, height) == 5 and tab.is_enabled("Pause")
  expect_whole_nap(tab)
}

test "a tap on the map a second after a linked tune's Play ends the tune, and drives by hand" {
  set_time_limit(120s)
  (width, height) = each((375, 667), (320, 660), (768, 1024), (844, 390))
  tab = open_screen(:finger, width, height, address: link_to_nap)
  position = middle_of(tab, "Play")
  tap_at(tab, position)
  wait(1s)
  tap_at(tab, position)
  expect tab.is_disabled("Pause") and tab.is_visible("Stop the driver")
}

// Presses the link's Play, with its lower edge this far down a phone's screen, and says where.
fn play_link_at(tab: BrowserTab, pointer: Pointer, foot: F64) -> Position {
  scroll_to(tab, "Play", foot)
  position = middle_of(tab, "Play")
  press_at(tab, pointer, position)
  release(tab, pointer)
  expect middle_of(tab, "Play") != position
  position
}

test "whatever has scrolled under Play, a second press there within half a second does nothing" {
  set_time_limit(300s)
  tab = open_screen(:finger, 375, 667, address: link_to_nap)
  pointer = each(Pointer.finger, :mouse)

  // These come to lie on the scene, the map, its advice and its tabs.
  position = play_link_at(tab, pointer, each(120.0, 330.0, 480.0, 600.0, 665.0))
  (gap, slip) = each((20ms, 0.0), (480ms, 16.0))
  wait(gap)
  press_at(tab, pointer, Position { x: position.x + slip, y: position.y - slip })
  wait(100ms)
  release(tab, pointer)
  expect tab.is_enabled("Pause") and tab.is_focused("Play") and reading(tab) == "170 30%"
  expect tab.attribute("All cups", "aria-selected") == "true"
}

test "after Play scrolls, a second press counts if it's half a second later, or elsewhere" {
  set_time_limit(120s)
  tab = open_screen(:finger, 375, 667, address: link_to_nap)
  pointer = each(Pointer.finger, :mouse)
  position = play_link_at(tab, pointer, 400.0)
  (gap, slip) = each((520ms, 0.0), (20ms, 26.0))
  wait(gap)
  press_at(tab, pointer, Position { ..position, x: position.x + slip })
  release(tab, pointer)
  expect tab.is_disabled("Pause") and tab.is_visible("Stop the driver")
}
