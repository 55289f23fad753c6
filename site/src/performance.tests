import ./cups { Cup }
import ./plank { ticks_per_blow }
import ./shelf { Shelf }
import ./tune { Step, Tune }

fn start(steps: [Step]) -> Performance {
  Performance.of(Draft.of(Tune { name: "Etude", steps }), 170) else panic("it has no steps")
}

// The settings of up to `most` blows, with cups that are always settled.
fn strike(steps: [Step], is_looping: Bool, most: Int) -> List<Setting> {
  var now = start(steps), struck = List<Setting>()
  while struck.size < most {
    now = now.next(true, is_looping) else break
    struck.push(now.setting())
  }

  struck
}

test "after one blow of no force, each step gets its blows, once or over and over" (
  first: Step,
  others: List<Step>,
) {
  steps = [first] + others[..min(others.size, 31)]
  pass = steps.flat_map(step => List.filled(step.blows, step.setting))
  once = strike(steps, false, 5000)
  expect once[0].force == 0 and once[0] != first.setting and once[1..] == pass
  expect strike(steps, true, 1 + 2 * pass.size)[1..] == pass + pass
}

test "a tune waits for as long as the cups take to settle" {
  var now = start([Step { setting: Setting { speed: 200, force: 50 }, blows: 1 }])
  for _ in 0..50 {
    now = now.next(false, false) else panic("it gave up")
    expect now.is_waiting() and now.setting() == Setting { speed: 170, force: 0 }
  }

  expect now.next(true, false)?.stage == Stage.playing(0, 1)
}

expect Performance.of(Draft(), 170) is none

// A longer hold can throw the cups so high that they take over six seconds to settle.
type ShortHoldMilliseconds = Int where 1 <= it <= 4000
type FrameMilliseconds = Int where 5 <= it <= 100

// Plays the steps as the page does, and gives who landed, when from the first blow, and how hard.
fn landings_of(edit shelf: Shelf, steps: [Step], frame: Int) -> List<(Cup, Int, Int)> {
  var now = start(steps), began: Int? = none, heard = List<(Cup, Int, Int)>()
  called_at = shelf.time
  loop {
    next = now.next(shelf.is_settled(), false)
    wanted = next?.setting() else Setting { ..now.setting(), force: 0 }
    last_blow = shelf.blow_number()
    landings = shelf.run_until(shelf.time + frame * 1_000_000, wanted).landings
    is_struck = shelf.blow_number() > last_blow
    struck_at = shelf.time - shelf.tick % ticks_per_blow * plank.tick_nanoseconds(wanted.speed)
    if is_struck and next?.stage == Stage.playing(0, 1) { began = struck_at }
    if began is some(first) {
      for it in landings {
        if is_struck and next is none and it.time > struck_at { break }
        heard.push((it.cup, it.time - first, it.impact))
      }
    } else {
      expect shelf.time - called_at < 6_000_000_000
    }

    if is_struck { now = next else return heard }
  }
}

test "after a short hold, the cups settle within six seconds, and a tune lands as on a new shelf" (
  earlier: Setting,
  held: ShortHoldMilliseconds,
  frame: FrameMilliseconds,
  first: Setting,
  second: Setting,
) {
  steps = [Step { setting: first, blows: 2 }, Step { setting: second, blows: 3 }]
  var fresh = Shelf(), used = Shelf()
  _ = used.run_until(held * 1_000_000, earlier)
  expect landings_of(edit used, steps, frame) == landings_of(edit fresh, steps, 16)
}
