fn start(steps: [Step]) -> Performance { Performance.of(steps, 170) else panic("it has no steps") }

// The settings of up to `most` blows, with cups that are always settled.
fn strike(steps: [Step], is_looping: Bool, most: Int) -> List<Setting> {
  var now = start(steps), struck = List<Setting>()
  while struck.size < most {
    now = now.next(true, is_looping) else break
    struck.push(now.setting())
  }

  struck
}

test "after one blow of no force, each step gets its blows, once or over and over" (
  first: Step,
  others: List<Step>,
) {
  steps = [first] + others[..min(others.size, 31)]
  pass = steps.flat_map(step => List.filled(step.blows, step.setting))
  once = strike(steps, false, 5000)
  expect once[0].force == 0 and once[0] != first.setting and once[1..] == pass
  expect strike(steps, true, 1 + 2 * pass.size)[1..] == pass + pass
}

test "it waits for as long as the cups take to settle" {
  var now = start([Step { setting: Setting { speed: 200, force: 50 }, blows: 1 }])
  for _ in 0..50 {
    now = now.next(false, false) else panic("it gave up")
    expect now.is_waiting() and now.setting() == Setting { speed: 170, force: 0 }
  }

  expect now.next(true, false)?.stage == Stage.playing(0, 1)
}

expect Performance.of([], 170) is none
