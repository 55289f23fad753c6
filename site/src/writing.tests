// Writing, editing and deleting a tune, and the notices that edits get.
import test_tabs { css, open_tab }
import ./helpers { click_at }
import ./screen_helpers { Pointer, hit, open_nap_for, scroll_to, slide }
import ./tune_helpers {
  elevenses, enter, jig, length_shown, link_to_nap, nap, nap_shown, notice_shown, open_tune,
  open_with_tune, save_tune, steps_shown, tunes_listed, wait_for_place, wait_for_stop,
}

with test_tabs

const elevenses_shown: List<Text> = [
  "170 at 30% × 8", "220 at 56% × 12", "Rest at 140 × 2", "180 at 70% × 8",
]

test "a tune is written from the knob's settings, and is there at the next visit" {
  set_time_limit(120s)
  tab = open_tab("/")
  tab.set_frame_rate(10)
  for i, (speed, force, blows) in elevenses {
    click_at(tab, speed, force)
    tab.click("Add this setting")
    expect tab.value("Blows in step {i + 1}") == "8" and tab.value("Name of the tune") == "Untitled"
    enter(tab, "Blows in step {i + 1}", "{blows}")
  }

  enter(tab, "Name of the tune", "Elevenses")
  expect length_shown(tab) == "9.6 seconds"

  // None of that has disturbed the driver.
  expect tab.is_visible("Stop the driver")
  tab.reload()
  expect tunes_listed(tab) == ["Elevenses 4 steps, 9.6 seconds"]
  open_tune(tab, "Elevenses")
  expect steps_shown(tab) == elevenses_shown
}

test "anything past a limit is refused with a sentence, and changes nothing" {
  set_time_limit(120s)
  steps = List.filled_by(32, i => (120 + i % 2 * 120, 100, 1))
  tab = open_with_tune("Etude", steps)
  tab.click("Add this setting")
  expect notice_shown(tab) == "A tune can’t have more than 32 steps."
  for name in ["", "a".repeat(41)] {
    enter(tab, "Name of the tune", name)
    expect notice_shown(tab) == "A tune’s name takes 1 to 40 characters."
    expect tab.value("Name of the tune") == "Etude"
  }

  for blows in ["0", "65", "", "2.5", "99999999999999999999"] {
    enter(tab, "Blows in step 2", blows)
    expect notice_shown(tab) == "A step takes a whole number of blows, from 1 to 64."
    expect tab.value("Blows in step 2") == "1"
  }

  tab.reload()
  expect tunes_listed(tab) == ["Etude 32 steps, 12.0 seconds"]
}

test "blows may have spaces around them or zeros in front, and a name keeps its spaces" {
  set_time_limit(120s)
  tab = open_with_tune("Nap", nap)
  enter(tab, "Blows in step 1", "007")
  expect tab.value("Blows in step 1") == "7" and length_shown(tab) == "7.6 seconds"
  enter(tab, "Blows in step 1", " 12 ")
  expect tab.value("Blows in step 1") == "12" and length_shown(tab) == "9.6 seconds"
  for blows in ["1e1", "0x10", "1 2"] {
    enter(tab, "Blows in step 1", blows)
    expect notice_shown(tab) == "A step takes a whole number of blows, from 1 to 64."
    expect tab.value("Blows in step 1") == "12"
  }

  enter(tab, "Name of the tune", " Nap ")
  tab.reload()
  open_tune(tab, "Nap")
  expect tab.value("Name of the tune") == " Nap "
}

test "a refusal goes at the next edit" {
  tab = open_with_tune("Elevenses", elevenses)
  enter(tab, "Blows in step 1", "65")
  expect notice_shown(tab) != ""
  enter(tab, "Blows in step 1", "64")
  expect notice_shown(tab) == "" and length_shown(tab) == "29.4 seconds"
}

test "a refusal is still seen if the field is left by pressing a button" {
  tab = open_with_tune("Elevenses", elevenses)
  tab.type("Blows in step 1", "65")
  tab.click(each("Play", "Add this setting", "Copy link", "New tune"))
  expect notice_shown(tab).starts_with("A step takes a whole number of blows, from 1 to 64.")
}

test "one press can bring two notices, and the next press clears both" {
  set_time_limit(120s)
  pointer = each(Pointer.mouse, :finger)
  tab = open_nap_for(pointer)
  tab.type("Blows in step 1", "65")
  hit(tab, pointer, "Copy link")
  expect notice_shown(tab)
    == "A step takes a whole number of blows, from 1 to 64. The link is copied."
  expect tab.copied() is some(address) and address.ends_with(link_to_nap)
  expect steps_shown(tab) == nap_shown
  hit(tab, pointer, "Name of the tune")
  expect tab.texts(css(".tray footer"))
    == ["Find a rhythm that you like, and add its setting. At 0%, it’s a rest."]
}

test "what's being typed outlasts the tune's blows, and another tab's save" {
  set_time_limit(120s)
  tab = open_with_tune("Jig", jig)
  save_tune(tab, "02", "Supper", [(120, 20, 4)])
  tab.click("Play")
  wait_for_place(tab, "240 at 40%, on blow 2")
  tab.type("Name of the tune", "Reel")
  save_tune(tab, "02", "Supper", jig)
  wait_for_stop(tab)
  tab.press("enter")
  expect tunes_listed(tab) == ["Reel 2 steps, 1.6 seconds", "Supper 2 steps, 1.6 seconds"]
}

test "a step is moved and removed by the keyboard" {
  tab = open_with_tune("Elevenses", elevenses)
  tab.focus(css(".steps > li:first-child > button"))
  for key in ["space", "right", "right", "space"] { tab.press(key) }
  expect steps_shown(tab) == [1, 2, 0, 3].map(i => elevenses_shown[i])
  tab.press_in("Remove step 2", "enter")
  expect steps_shown(tab) == [1, 0, 3].map(i => elevenses_shown[i])
}

test "a step is moved and removed by touch" {
  set_time_limit(120s)
  tab = open_with_tune("Elevenses", elevenses)
  tab.resize(360, 740)
  tab.tap(css(".steps > li:last-child > button"))
  tab.tap(css(".steps > li:first-child > button"))
  expect steps_shown(tab) == [3, 0, 1, 2].map(i => elevenses_shown[i])
  tab.tap("Remove step 2")
  expect steps_shown(tab) == [3, 1, 2].map(i => elevenses_shown[i])
}

test "a step is dragged by its handle to another's place, and keeps its blows" {
  set_time_limit(120s)
  pointer = each(Pointer.mouse, :finger)
  tab = open_nap_for(pointer)
  scroll_to(tab, css(".steps"), 700.0)
  slide(
    tab,
    pointer,
    css(".steps > li:nth-child(1) > button"),
    css(".steps > li:nth-child(3) > button"),
  )
  moved = [1, 2, 0, 3].map(i => nap_shown[i])
  expect steps_shown(tab) == moved
  tab.reload()
  open_tune(tab, "Nap")
  expect steps_shown(tab) == moved
}

test "a new tune leaves the others, and one is deleted only after a yes" {
  tab = open_with_tune("Elevenses", elevenses)
  tab.click("New tune")
  expect steps_shown(tab) == [] and tab.value("Name of the tune") == "Untitled"
  tab.click("Delete Elevenses")
  tab.press("escape")
  expect tunes_listed(tab) == ["Elevenses 4 steps, 9.6 seconds", "Untitled 0 steps, 0.0 seconds"]
  tab.click("Delete Untitled")
  tab.click("Delete")
  expect tab.is_visible("Write a tune")
  tab.reload()
  expect tunes_listed(tab) == ["Elevenses 4 steps, 9.6 seconds"]
}
