// Keeping the map between visits, sharing it between tabs, and clearing it.
import test_tabs { becomes_true, css, open_tab, wait }
import ./atlas { Find }
import ./helpers {
  click_at, open_with_finds, patterns_found, save_finds, saved_finds, start_at, tally, wait_blows,
}
import ./setting { Setting }

with test_tabs

test "a map that an earlier version saved is kept and added to, until it's cleared" {
  tab = open_with_finds(area: :local)
  expect tab.count(css(".shard")) == 3
  click_at(tab, 180, 3)
  wait(3s)
  tab.reload()
  expect tab.count(css(".shard")) == 4
  tab.click("Clear the map")
  tab.click("Clear")
  expect tab.stored(:local, "atlas") == `{"finds":[]}`
}

// This is what the page saved after twenty blows at 120 and 84%, when any blow counted.
test "a saved map keeps the patterns that wouldn't count now" {
  tab = open_tab("/")
  finds = [
    `{"setting":{"speed":120,"force":84},"pattern":["rattle","drift","rattle","clatter","rattle"]}`,
    `{"setting":{"speed":120,"force":84},"pattern":["rattle","clatter","rattle","clatter","rattle"]}`,
  ]
  tab.store(:unsent, "atlas", `{"finds":[` + finds.join(",") + "]}")
  tab.reload()
  expect tally(tab) == "2, 3 of 10 found." and tab.is_enabled("Willow: Drifting")
}

test "the page plays on if the saved map is damaged, or there's no room to save" {
  tab = open_tab("/")
  tab.store(:local, "atlas", `{"finds":[{"setting"`)
  tab.store(:unsent, "atlas", `{"finds":[{"setting"`)
  tab.reload()
  tab.set_storage_full(each(false, true))
  click_at(tab, 140, 20)
  wait(3s)
  expect tab.count(css(".shard")) == 1
}

test "what was found while there was no room is saved once there is" {
  tab = open_with_finds()
  tab.set_storage_full(true)
  click_at(tab, 180, 3)
  wait(3s)
  tab.set_storage_full(false)
  click_at(tab, 220, 3)
  wait(3s)
  tab.reload()
  expect tab.count(css(".shard")) == 5
}

test "two tabs that play at once fill in the same map" {
  set_time_limit(120s)
  (first, second) = (open_tab("/"), open_tab("/"))
  click_at(first, 140, 20)
  click_at(second, 130, 12)
  wait(3s)
  expect patterns_found(first) == "2" and patterns_found(second) == "2"
}

// Another tab may clear the map, or save over it without having seen this tab's latest find.
test "whatever another tab saves, a pattern goes back on the map just when it's being played" {
  set_time_limit(120s)
  tab = open_with_finds()
  click_at(tab, 180, 3)
  wait(3s)
  playing = Find { setting: Setting { speed: 180, force: 3 }, pattern: List.filled(5, :still) }
  elsewhere = Find { ..playing, setting: Setting { speed: 130, force: 3 } }
  rival = Find { ..playing, pattern: List.filled(5, :once) }
  maps: List<List<Find>> = [[elsewhere], [], [rival], [playing], [playing, rival]]
  for finds in maps {
    tab.hide()
    save_finds(tab, finds)
    wait(1s)
    expect saved_finds(tab) == finds
    tab.show()
    wait(1s)
    expect saved_finds(tab) == if finds.has(playing) { finds } else { finds + [playing] }
  }
}

test "the map is cleared only after a yes, and then stays empty" {
  tab = open_with_finds(area: each(:unsent, :local))
  click_at(tab, 140, 20)
  wait(3s)
  tab.click("Clear the map")
  tab.press("escape")
  expect tab.count(css(".shard")) == 3
  tab.click("Clear the map")
  tab.click("Clear")
  wait(3s)
  tab.reload()
  expect tab.count(css(".shard")) == 0 and tab.is_disabled("Clear the map")
}

test "a map that's cleared in the very frame that a pattern counts stays empty" {
  tab = open_with_finds()
  start_at(tab, 170, 30)
  tab.click("Clear the map")
  expect becomes_true(2s, () => tab.count(css(".advice"), showing: "on the map") == 1)
  tab.click("Clear")
  wait(300ms)
  expect saved_finds(tab) == []
}

test "a tab that was left running, and is hidden, doesn't refill a cleared map" {
  set_time_limit(120s)
  left_running = open_with_finds()
  click_at(left_running, 180, 3)
  wait(3s)
  left_running.hide()
  tab = open_tab("/")
  tab.click("Clear the map")
  tab.click("Clear")
  wait(1s)
  expect tab.count(css(".shard")) == 0
}

test "clatter goes back on a map that another tab has cleared only once it counts" {
  set_time_limit(120s)
  tab = open_tab("/")
  clatter = Find {
    setting: Setting { speed: 120, force: 84 },
    pattern: [:rattle, :clatter, :rattle, :clatter, :rattle],
  }

  save_finds(tab, [clatter])
  start_at(tab, 120, 84)
  wait_blows(20, 120)
  expect tab.count(css(".playing")) == 5
  save_finds(tab, [])
  wait_blows(9, 120)
  expect tally(tab) == "0, 0 of 10 found."
  for _ in 0..2 {
    wait_blows(1, 120)
    expect saved_finds(tab) == [clatter]
    save_finds(tab, [])
  }
}
