// Going back to a region, and how the regions are drawn.
import test_tabs { BrowserTab, css, wait }
import ./helpers { click_at, open_with_finds, patterns_found, point_at, reading }

with test_tabs

fn nudge(tab: BrowserTab, steps: Int, less: Str, more: Str) {
  key = if steps < 0 { less } else { more }
  for _ in 0..steps.abs() / 10 { tab.press("shift+{key}") }
  for _ in 0..steps.abs() % 10 { tab.press(key) }
}

test "a click on a region returns to its setting, and to its pattern" {
  tab = open_with_finds()
  click_at(tab, 227, 62)
  expect reading(tab) == "220 56%"
  wait(9s)
  expect tab.texts(css(".verdict b"))
    == ["Once a blow", "Every other blow", "Long phrase", "Wild clatter", "Every other blow"]
  click_at(tab, 143, 25)
  expect reading(tab) == "140 20%"
  click_at(tab, 147, 14)
  expect reading(tab) == "150 18%"
}

// The setting that's nearest to each of these points isn't in the region that's drawn there.
test "a click just inside a region's edge returns to that region" {
  tab = open_with_finds()
  for (x, y, expected) in [
    (434.5, 206.6, "220 56%"), (101.5, 321.0, "150 18%"), (434.5, 145.4, "220 56%"),
    (98.6, 324.0, "140 20%"),
  ] {
    tab.point_at(css(".pad"), x, y)
    tab.pointer_down()
    tab.pointer_up()
    expect reading(tab) == expected
  }
}

test "on a phone, a tap that slips by four pixels still returns to its region" {
  tab = open_with_finds()
  tab.resize(360, 740)
  tab.finger_down(css(".pad"), 420.0, 160.0)
  tab.finger_move(css(".pad"), 420.0, 166.5)
  tab.finger_up()
  expect reading(tab) == "220 56%"
}

test "on any screen, a press on a region becomes a drag after ten pixels" {
  set_time_limit(120s)
  tab = open_with_finds()
  tab.resize(each(320, 700, 1280), 1200)
  pixel = 524.0 / tab.bounding_box(css(".pad")).width
  for (across, down) in [(8.5, 0.0), (0.0, -8.5), (-6.0, 6.0), (11.5, 0.0), (8.0, 8.0)] {
    click_at(tab, 140, 20)
    tab.point_at(css(".pad"), 420.0, 160.0)
    tab.pointer_down()
    tab.point_at(css(".pad"), 420.0 + across * pixel, 160.0 + down * pixel)
    tab.pointer_up()
    expect (reading(tab) == "220 56%") == (across.hypot(down) < 10.0)
  }
}

test "the keyboard can return to a region" {
  tab = open_with_finds()
  for key in ["shift+left", "shift+left", "shift+left", "enter"] { tab.press_in(css(".pad"), key) }
  expect reading(tab) == "140 20%"
}

test "Enter and Space do what a click would do where the knob is" {
  set_time_limit(120s)
  tab = open_with_finds()
  key = each("enter", "space")

  // These are in each region, on both sides of an edge, and on bare ground.
  for (speed, force) in [(227, 62), (145, 20), (146, 20), (149, 19), (190, 35)] {
    click_at(tab, 170, 30)
    click_at(tab, speed, force)
    clicked = reading(tab)
    click_at(tab, 170, 30)
    nudge(tab, speed - 170, "left", "right")
    nudge(tab, force - 30, "down", "up")
    tab.click("Stop the driver")
    tab.press_in(css(".pad"), key)
    expect reading(tab) == clicked and tab.is_visible("Stop the driver")
  }
}

test "a drag reaches the settings inside a region, and a click on the knob stays there" {
  tab = open_with_finds()
  point_at(tab, 170, 30)
  tab.pointer_down()
  point_at(tab, 217, 54)
  tab.pointer_up()
  click_at(tab, 217, 54)
  expect reading(tab) == "217 54%"
}

// The glazes of three rhythms.
const once_blue = "#4974daff"
const clatter_red = "#d9262cff"
const every_other_gold = "#f0c538ff"

// A region is a "path", and a petal is an "ellipse".
fn count_filled(tab: BrowserTab, shape: Str, color: Str) -> Int {
  tab.count(css(".shard {shape}[fill='{color}']"))
}

test "regions with the same pattern share a color, and count once" {
  tab = open_with_finds()
  expect tab.count(css(".shard")) == 3 and patterns_found(tab) == "2"
  expect count_filled(tab, "path", once_blue) == 2
}

test "a region is drawn round its setting" {
  tab = open_with_finds()

  // 220 blows a minute at 56% is at (400, 176), and an outline starts 48 to the right.
  expect tab.count(css(`.shard path[d^="M448.0 176.0 "]`)) == 1
}

test "a cup's tab colors the map by that cup's rhythm" {
  tab = open_with_finds()
  tab.click("Stoneware")
  expect count_filled(tab, "path", once_blue) == 3
  tab.click("Rose")
  expect count_filled(tab, "path", once_blue) == 2
  expect count_filled(tab, "path", clatter_red) == 1
  tab.click("All cups")
  expect count_filled(tab, "ellipse", every_other_gold) == 2
}
