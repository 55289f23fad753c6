import test_tabs { open_tab, wait }
import ./cups { Cup }
import ./helpers { FakeSpeaker }
import ./setting

test "the page chimes once for each landing, at any frame rate"
    with test_tabs, Speaker = FakeSpeaker {} {
  tab = open_tab("/")
  tab.set_frame_rate(each(60, 13))
  tab.click("Start the driver")
  wait(1750ms)
  tab.click("Stop the driver")
  wait(2s)

  // The blows came at 0.5, 0.85, 1.21 and 1.56 seconds.
  var twin = shelf.Shelf()
  driven = twin.run_until(1_700_000_000, setting.Setting { speed: 170, force: 30 })
  settling = twin.run_until(4_000_000_000, setting.Setting { speed: 170, force: 0 })
  chimes = Speaker.chime.calls.map(call => call.args.landing)
  expect chimes == driven.landings + settling.landings
  expect chimes.count(landing => landing.cup == Cup.mug) == 4
  expect Speaker.thud.calls.size == 4
}

test "nothing sounds while the page is muted, and nothing is saved up"
    with test_tabs, Speaker = FakeSpeaker {} {
  tab = open_tab("/")
  tab.click("Mute")
  tab.click("Start the driver")
  wait(2s)
  expect Speaker.chime.calls.is_empty() and Speaker.thud.calls.is_empty()
  tab.click("Unmute")
  wait(1s)
  expect Speaker.chime.calls[0].args.landing.time > 1_900_000_000
}

test "a tab that was hidden doesn't catch up in a burst" with test_tabs, Speaker = FakeSpeaker {} {
  tab = open_tab("/")
  tab.click("Start the driver")
  wait(950ms)
  tab.hide()
  wait(1m)
  tab.show()
  wait(50ms)
  expect Speaker.thud.calls.size == 2
}

test "the audio clock is followed loosely, and reset if a sound would be late or lag" {
  expect clock_offset(2.03, 10.0, 10.0, 12.01) == 2.03
  expect (clock_offset(2.03, 10.0, 10.0, 13.0) - 3.03).abs() < 1e-9
  expect (clock_offset(2.03, 10.0, 10.0, 11.0) - 1.03).abs() < 1e-9
}

test "a shelf that has fallen behind keeps its offset, unless a sound is overdue" {
  expect clock_offset(2.03, 10.0, 10.05, 12.06) == 2.03
  expect (clock_offset(2.03, 10.0, 10.02, 12.06) - 2.09).abs() < 1e-9
}
