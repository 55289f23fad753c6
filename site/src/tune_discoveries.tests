// When a pattern that a tune plays counts as discovered.
import test_tabs { css, wait }
import ./helpers { FakeSpeaker, save_finds, saved_finds, thuds, wait_blows }
import ./speaker { Speaker }
import ./tune_helpers { open_with_tune, wait_for_place, wait_for_stop }

with test_tabs, Speaker = FakeSpeaker {}

fn patterns_mapped(steps: [(Int, Int, Int)]) -> Int {
  tab = open_with_tune("Etude", steps)
  tab.click("Play")
  wait(1s)
  for (speed, _, blows) in steps { wait_blows(blows, speed) }
  wait(3s)
  expect tab.is_visible("Start the driver")
  saved_finds(tab)?.size else 0
}

test "a tune that holds a steady pattern for four blows maps nothing" {
  expect patterns_mapped([(170, 30, 4)]) == 0
}

test "a tune that holds a steady pattern for five blows maps it, even in two steps" {
  expect patterns_mapped([(170, 30, 2), (170, 30, 3)]) == 1
}

test "a tune has to hold clatter for thirty-one blows to map it" {
  set_time_limit(120s)
  blows = each(30, 31)
  expect patterns_mapped([(120, 84, blows)]) == blows - 30
}

// The knob starts at 170, so that's the speed at which the driver would wait.
test "a tune has to hold a rest for five blows to map it, whatever the wait and the stop add" {
  set_time_limit(120s)
  blows = each(4, 5)
  expect patterns_mapped([(170, 0, blows)]) == blows - 4
}

test "the wait discovers nothing, even with the knob at no force" {
  set_time_limit(120s)
  tab = open_with_tune("Etude", [(240, 100, 1)])
  for _ in 0..3 { tab.press_in(css(".pad"), "shift+down") }
  wait(1s)
  tab.click("Stop the driver")
  wait(3s)
  tab.click("Play")
  wait_for_stop(tab)
  expect thuds().size == 1 and saved_finds(tab) is none
}

test "a hold goes on across a loop's seam" {
  set_time_limit(120s)
  tab = open_with_tune("Etude", [(120, 84, 8)])
  tab.click("Loop")
  tab.click("Play")
  wait_for_place(tab, "120 at 84%, on blow 1")
  wait(14_800ms)
  expect thuds().size == 30 and saved_finds(tab) is none
  wait(500ms)
  expect thuds().size == 31 and saved_finds(tab)?.size == 1
}

test "a hold goes on across a pause, which adds nothing to it" {
  set_time_limit(120s)
  blows = each(30, 31)
  tab = open_with_tune("Etude", [(120, 84, blows)])
  tab.click("Play")
  wait_for_place(tab, "120 at 84%, on blow 20")
  tab.click("Pause")
  wait(10s)
  expect saved_finds(tab) is none
  tab.click("Resume")
  wait_for_stop(tab)
  expect (saved_finds(tab)?.size else 0) == blows - 30
}

test "a paused tune doesn't refill a map that another tab clears, until it's resumed" {
  set_time_limit(120s)
  tab = open_with_tune("Etude", [(170, 30, 20)])
  tab.click("Play")
  wait_for_place(tab, "170 at 30%, on blow 7")
  tab.click("Pause")
  expect saved_finds(tab)?.size == 1
  save_finds(tab, [])
  wait(2s)
  expect saved_finds(tab)?.size == 0
  tab.click("Resume")
  wait(1s)
  expect saved_finds(tab)?.size == 1
}
