// Writing, editing and deleting a tune, and the notices that edits get.
import test_tabs { css, open_tab }
import ./helpers { click_at }
import ./tune_helpers {
  elevenses, enter, jig, notice_shown, open_tune, open_with_tune, save_tune, steps_shown,
  tunes_listed, wait_for_place, wait_for_stop,
}

with test_tabs

const elevenses_shown: List<Text> = [
  "170 at 30% × 8", "220 at 56% × 12", "Rest at 140 × 2", "180 at 70% × 8",
]

test "a tune is written from the knob's settings, and is there at the next visit" {
  set_time_limit(120s)
  tab = open_tab("/")
  tab.set_frame_rate(10)
  for i, (speed, force, blows) in elevenses {
    click_at(tab, speed, force)
    tab.click("Add this setting")
    expect tab.value("Blows in step {i + 1}") == "8" and tab.value("Name of the tune") == "Untitled"
    enter(tab, "Blows in step {i + 1}", "{blows}")
  }

  enter(tab, "Name of the tune", "Elevenses")
  expect tab.texts(css(".length")) == ["9.6 seconds"]

  // None of that has disturbed the driver.
  expect tab.is_visible("Stop the driver")
  tab.reload()
  expect tunes_listed(tab) == ["Elevenses 4 steps, 9.6 seconds"]
  open_tune(tab, "Elevenses")
  expect steps_shown(tab) == elevenses_shown
}

test "anything past a limit is refused with a sentence, and changes nothing" {
  set_time_limit(120s)
  steps = List.filled_by(32, i => (120 + i % 2 * 120, 100, 1))
  tab = open_with_tune("Etude", steps)
  tab.click("Add this setting")
  expect notice_shown(tab) == "A tune can’t have more than 32 steps."
  for name in ["", "a".repeat(41)] {
    enter(tab, "Name of the tune", name)
    expect notice_shown(tab) == "A tune’s name takes 1 to 40 characters."
    expect tab.value("Name of the tune") == "Etude"
  }

  for blows in ["0", "65", "", "2.5", "99999999999999999999"] {
    enter(tab, "Blows in step 2", blows)
    expect notice_shown(tab) == "A step takes a whole number of blows, from 1 to 64."
    expect tab.value("Blows in step 2") == "1"
  }

  tab.reload()
  expect tunes_listed(tab) == ["Etude 32 steps, 12.0 seconds"]
}

test "a refusal goes at the next edit" {
  tab = open_with_tune("Elevenses", elevenses)
  enter(tab, "Blows in step 1", "65")
  expect notice_shown(tab) != ""
  enter(tab, "Blows in step 1", "64")
  expect notice_shown(tab) == "" and tab.texts(css(".length")) == ["29.4 seconds"]
}

test "a refusal is still seen if the field is left by pressing a button" {
  tab = open_with_tune("Elevenses", elevenses)
  tab.type("Blows in step 1", "65")
  tab.click(each("Play", "Add this setting", "Copy link", "New tune"))
  expect notice_shown(tab).starts_with("A step takes a whole number of blows, from 1 to 64.")
}

test "what's being typed outlasts the tune's blows, and another tab's save" {
  set_time_limit(120s)
  tab = open_with_tune("Jig", jig)
  save_tune(tab, "02", "Supper", [(120, 20, 4)])
  tab.click("Play")
  wait_for_place(tab, "240 at 40%, on blow 2")
  tab.type("Name of the tune", "Reel")
  save_tune(tab, "02", "Supper", jig)
  wait_for_stop(tab)
  tab.press("enter")
  expect tunes_listed(tab) == ["Reel 2 steps, 1.6 seconds", "Supper 2 steps, 1.6 seconds"]
}

test "a step is moved and removed by the keyboard" {
  tab = open_with_tune("Elevenses", elevenses)
  tab.focus(css(".steps > li:first-child > button"))
  for key in ["space", "right", "right", "space"] { tab.press(key) }
  expect steps_shown(tab) == [1, 2, 0, 3].map(i => elevenses_shown[i])
  tab.press_in("Remove step 2", "enter")
  expect steps_shown(tab) == [1, 0, 3].map(i => elevenses_shown[i])
}

test "a step is moved and removed by touch" {
  set_time_limit(120s)
  tab = open_with_tune("Elevenses", elevenses)
  tab.resize(360, 740)
  tab.tap(css(".steps > li:last-child > button"))
  tab.tap(css(".steps > li:first-child > button"))
  expect steps_shown(tab) == [3, 0, 1, 2].map(i => elevenses_shown[i])
  tab.tap("Remove step 2")
  expect steps_shown(tab) == [3, 1, 2].map(i => elevenses_shown[i])
}

test "a new tune leaves the others, and one is deleted only after a yes" {
  tab = open_with_tune("Elevenses", elevenses)
  tab.click("New tune")
  expect steps_shown(tab) == [] and tab.value("Name of the tune") == "Untitled"
  tab.click("Delete Elevenses")
  tab.press("escape")
  expect tunes_listed(tab) == ["Elevenses 4 steps, 9.6 seconds", "Untitled 0 steps, 0.0 seconds"]
  tab.click("Delete Untitled")
  tab.click("Delete")
  expect tab.is_visible("Write a tune")
  tab.reload()
  expect tunes_listed(tab) == ["Elevenses 4 steps, 9.6 seconds"]
}
