import test_tabs { css, open_tab, wait }
import ./helpers { start_at, wait_blows }

with test_tabs

// The first blow is struck after half a second, and then there's one every 353 ms.
test "a cup's label counts three rounds, and names the rhythm after the fourth" {
  tab = open_tab("/")
  tab.click("Start the driver")
  wait(700ms)
  for rounds in 0..4 {
    expect tab.texts(css(".mug .verdict")) == ["Listening… {rounds} of 4 rounds"]
    wait(353ms)
  }

  expect tab.texts(css(".mug .verdict")) == ["Once a blow repeats 1 landing in 1 blow"]
}

test "a lane has a dot for each of its own cup's landings, a blow apart" {
  tab = open_tab("/")
  tab.click("Start the driver")
  wait(1600ms)
  expect tab.count(css(".mug .lane circle")) == 3
  dots = tab.bounding_boxes(css(".mug .lane circle"))
  expect (dots[2].x - dots[1].x - 30.0).abs() < 0.1

  // The latest is less than a blow from the present, which is 8 pixels from the lane's end.
  lane = tab.bounding_box(css(".mug .lane"))
  expect 8.0 < lane.x + lane.width - (dots[2].x + dots[2].width / 2.0) < 38.0
}

test "the labels don't outlast the driver" {
  tab = open_tab("/")
  tab.set_frame_rate(10)
  tab.click("Start the driver")
  wait(3s)
  tab.click("Stop the driver")
  wait(3s)
  expect tab.texts(css(".verdict b")) == List.filled(5, "Sitting still")
}

test "a clattering cup isn't called drifting for a few calm blows" {
  set_time_limit(120s)
  tab = open_tab("/")
  start_at(tab, 120, 84)
  wait_blows(11, 120)
  for _ in 12..=100 {
    wait_blows(1, 120)
    expect tab.texts(css(".verdict b"))
      == ["Hop and rattle", "Wild clatter", "Hop and rattle", "Wild clatter", "Hop and rattle"]
  }
}

// Rose repeats every eight blows here.
test "a longer loop is clatter, and its small words say what was listened for" {
  set_time_limit(120s)
  tab = open_tab("/")
  start_at(tab, 120, 69)
  for blows in [12, 48] {
    wait_blows(blows, 120)
    expect tab.texts(css(".rose .verdict")) == ["Wild clatter no round of 6 blows or fewer"]
  }
}

expect evidence(:drifting) == "no round of 6 blows or fewer"

expect evidence(:repeating([rhythm.Bar {}, rhythm.Bar { landings: [3, 9, 11] }]))
  == "repeats 3 landings in 2 blows"
