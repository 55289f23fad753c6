import test_tabs { css, open_tab, wait }
import ./helpers { click_at, point_at, reading }

with test_tabs

test "a press starts the driver, and a drag sets its speed and force" {
  tab = open_tab("/")
  point_at(tab, 130, 10)
  tab.pointer_down()
  expect reading(tab) == "130 10%" and tab.is_visible("Stop the driver")
  point_at(tab, 200, 10)
  expect reading(tab) == "200 10%"
  point_at(tab, 200, 75)
  tab.pointer_up()
  point_at(tab, 150, 50)
  expect reading(tab) == "200 75%"
  expect tab.attribute(css(".knob"), "transform") == "translate(320 100)"
}

test "the knob doesn't jump when it's taken by its rim, and stops at the edges" {
  tab = open_tab("/")
  point_at(tab, 172, 32)
  tab.pointer_down()
  expect reading(tab) == "170 30%"
  point_at(tab, 175, 32)
  expect reading(tab) == "173 30%"
  point_at(tab, 60, 120)
  expect reading(tab) == "120 100%"
}

test "a press on the edge of the knob's lamps doesn't move it" {
  tab = open_tab("/")
  click_at(tab, 175, 30)
  expect reading(tab) == "170 30%"
}

test "a press takes hold of the knob just where the knob is drawn" {
  tab = open_tab("/")
  tab.set_frame_rate(10)
  tab.click("Start the driver")

  // The pad is 524 units wide with its frame, and the knob starts at (200, 280).
  radius = 262.0 * tab.bounding_box(css(".knob > circle:first-child")).width
    / tab.bounding_box(css(".pad")).width
  for angle in [0.0, 1.3, 2.6, 3.9, 5.2] {
    inside = radius - 0.9
    tab.point_at(css(".pad"), 200.0 + inside * angle.cos(), 280.0 + inside * angle.sin())
    tab.pointer_down()
    tab.pointer_up()
    expect reading(tab) == "170 30%"
  }

  tab.point_at(css(".pad"), 200.0 + radius + 0.9, 280.0)
  tab.pointer_down()
  expect reading(tab) != "170 30%"
}

test "a second finger is ignored, and an interrupted touch lets go" {
  set_time_limit(120s)
  tab = open_tab("/")
  tab.finger_down(css(".pad"), 40.0, 40.0)
  tab.finger_down(css(".pad"), 400.0, 300.0, finger: 2)
  tab.finger_move(css(".pad"), 400.0, 200.0, finger: 2)
  tab.finger_up(finger: 2)
  expect reading(tab) == "130 90%"
  tab.finger_move(css(".pad"), 120.0, 40.0)
  tab.cancel_touch()
  expect reading(tab) == "150 90%"
  click_at(tab, 220, 15)
  expect reading(tab) == "220 15%"
}

test "a right click on the map does nothing" {
  tab = open_tab("/")
  tab.right_click(css(".pad"))
  expect reading(tab) == "170 30%" and tab.is_visible("Start the driver")
}

test "the arrow keys nudge the control, and repeat while they're held" {
  tab = open_tab("/")
  tab.focus(css(".pad"))
  for (key, expected) in [
    ("right", "171 30%"), ("shift+up", "171 40%"), ("down", "171 39%"), ("shift+left", "161 39%"),
    ("left", "160 39%"), ("shift+down", "160 29%"), ("shift+right", "170 29%"),
  ] {
    tab.press(key)
    expect reading(tab) == expected
  }

  tab.key_down("up")
  tab.key_repeat("up")
  expect reading(tab) == "170 31%"
}

test "moving the control takes a label away until it's earned again" {
  tab = open_tab("/")
  click_at(tab, 140, 20)
  wait(3s)
  expect tab.texts(css(".verdict b")) == List.filled(5, "Once a blow")
  tab.press("right")
  wait(500ms)
  expect tab.texts(css(".verdict b")) == List.filled(5, "Listening…")
}
