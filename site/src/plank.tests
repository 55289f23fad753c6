test "the plank is level between blows, so a new setting never makes it jump" (speed: Speed) {
  expect swing(0, speed) == 0
  expect swing(ticks_per_blow, speed) == 0
}

test "a jolt peaks a sixteenth of a second after the blow" {
  expect swing(480, 240) == peak_swing
  expect swing(240, 120) == peak_swing
}

test "the middle of the plank moves more than its ends" {
  expect flex(50) > flex(31) > flex(12)
  expect flex(12) == flex(88)
}

test "a heavy cup answers slow blows, and a light one fast blows" {
  expect resonance(340, 140) > resonance(60, 140)
  expect resonance(340, 230) < resonance(60, 230)
}

test "with no force, nothing moves" (cup: Cup, speed: Speed) {
  expect sway(cup, Setting { speed, force: 0 }) == 0
}
