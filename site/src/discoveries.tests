// When a pattern that's played by hand counts as discovered.
import test_tabs { BrowserTab, becomes_true, css, open_tab, wait }
import ./helpers { click_at, patterns_found, saved_finds, start_at, tally, wait_blows }
import ./setting { Setting }

with test_tabs

fn asks_for(tab: BrowserTab, blows: Str) -> Bool {
  tab.texts(css(".advice")) == ["Hold it for {blows}, to see if it lasts…"]
}

test "a pattern goes on the map once every cup is named, and is there after a reload" {
  tab = open_tab("/")
  click_at(tab, 130, 12)
  wait(2200ms)
  expect tab.count(css(".shard")) == 0 and patterns_found(tab) == "0"
  expect tab.has_text(css(".advice"), "Hold it there")
  wait(300ms)
  expect tab.has_text(css(".advice"), "on the map")
  tab.reload()
  expect patterns_found(tab) == "1"
  expect tab.name_of(css(".shard"))
    == "130 blows a minute at 12% force Stoneware: Once a blow "
      + "Willow: Sitting still Celadon: Once a blow Rose: Sitting still Gilt: Sitting still"
}

test "clatter isn't mapped, counted, announced or in the book until the thirtieth blow" {
  set_time_limit(120s)
  tab = open_tab("/")
  start_at(tab, 120, 84)
  wait_blows(11, 120)
  for blow in 12..=29 {
    wait_blows(1, 120)
    expect asks_for(tab, if blow == 29 { "1 more blow" } else { "{30 - blow} more blows" })
    expect tally(tab) == "0, 0 of 10 found." and saved_finds(tab) is none
    expect tab.count(css(".shard, .playing")) == 0 and not tab.screen().contains("New in the book")
  }

  wait_blows(1, 120)
  expect tally(tab) == "1, 2 of 10 found." and tab.has_text(css(".advice"), "on the map")
  expect tab.is_visible("New in the book: Hop and rattle, Wild clatter")
  expect tab.count(css(".shard")) == 1 and tab.count(css(".playing")) == 5
  wait_blows(70, 120)
  expect tally(tab) == "1, 2 of 10 found."
}

test "the book's hint leads to drifting, which is mapped after thirty blows" {
  set_time_limit(120s)
  tab = open_tab("/")
  start_at(tab, 180, 70)
  wait_blows(20, 180)
  expect tab.texts(css(".verdict b"))
    == ["Drifting", "Every other blow", "Limp", "Long phrase", "Long phrase"]
  wait_blows(9, 180)
  expect tally(tab) == "0, 0 of 10 found."
  wait_blows(1, 180)
  expect tally(tab) == "1, 4 of 10 found." and tab.is_enabled("Stoneware: Drifting")
}

test "a steady pattern counts at once" {
  tab = open_tab("/")
  start_at(tab, 170, 30)
  wait_blows(3, 170)
  expect tab.count(css(".shard")) == 0
  wait_blows(1, 170)
  expect tally(tab) == "1, 2 of 10 found."
}

test "a pattern is kept even if the knob moves in the very frame that it counts" {
  tab = open_tab("/")
  start_at(tab, 170, 30)
  expect becomes_true(2s, () => tab.has_text(css(".advice"), "on the map"))
  tab.press("up")
  wait(300ms)
  expect tally(tab) == "1, 2 of 10 found."
}

test "stopping the driver isn't a discovery" {
  tab = open_tab("/")
  tab.set_frame_rate(10)
  click_at(tab, 140, 20)
  wait(1s)
  tab.click("Stop the driver")
  wait(5s)
  tab.click("Start the driver")
  wait(200ms)
  expect patterns_found(tab) == "0"
}

test "clatter that's stopped after twenty-five blows is never mapped" {
  set_time_limit(120s)
  tab = open_tab("/")
  start_at(tab, 120, 69)
  wait_blows(25, 120)
  tab.click("Stop the driver")
  wait(1m)
  expect tally(tab) == "0, 0 of 10 found." and saved_finds(tab) is none
}

test "the thirty blows start again after a missed blow or another setting, but not a short stop" {
  set_time_limit(120s)
  tab = open_tab("/")
  start_at(tab, 120, 84)
  wait_blows(20, 120)
  tab.click("Stop the driver")
  wait(100ms)
  tab.click("Start the driver")
  wait(400ms)
  expect asks_for(tab, "9 more blows")

  tab.click("Stop the driver")
  wait_blows(1, 120)
  tab.click("Start the driver")
  wait_blows(1 + 20, 120)
  expect asks_for(tab, "10 more blows")

  tab.press_in(css(".pad"), "up")
  wait_blows(1, 120)
  tab.press("down")
  wait_blows(1 + 29, 120)
  expect asks_for(tab, "1 more blow") and saved_finds(tab) is none
  wait_blows(1, 120)
  expect tally(tab) == "1, 2 of 10 found."
}

// The shelf can't tell a stopped driver from one that has no force.
test "missed blows don't count toward a hold at no force, while the cups clatter to a halt" {
  set_time_limit(120s)
  tab = open_tab("/")
  start_at(tab, 240, 100)
  wait_blows(4, 240)
  tab.click("Stop the driver")
  wait_blows(10, 240)
  click_at(tab, 240, 0)
  wait_blows(1 + 3, 240)
  expect asks_for(tab, "27 more blows")
}

test "a long phrase isn't mapped as clatter while it's taking hold" {
  set_time_limit(120s)
  tab = open_tab("/")
  start_at(tab, 150, 54)
  wait_blows(12, 150)
  expect tab.texts(css(".rose .verdict b")) == ["Wild clatter"]
  expect tally(tab) == "0, 0 of 10 found."

  phrase = Find {
    setting: Setting { speed: 150, force: 54 },
    pattern: [:once, :rattle, :rattle, :phrase, :rattle],
  }

  for blows in [25 - 12, 60 - 25] {
    wait_blows(blows, 150)
    expect saved_finds(tab) == [phrase] and tally(tab) == "1, 3 of 10 found."
    expect tab.texts(css(".found h3")) == ["Once a blow", "Hop and rattle", "Long phrase"]
  }
}
