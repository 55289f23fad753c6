import ./setting { Speed }

const second = 1_000_000_000

// The first blow is struck once the hammer has been raised.
const first_blow = second / 2

fn pattern_at(speed: Speed, force: setting.Force) -> List<Rhythm>? {
  var shelf = Shelf()
  _ = shelf.run_until(16 * second, Setting { speed, force })
  shelf.pattern()
}

test "the cups answer the same blows in different ways" {
  expect pattern_at(180, 5) == [:still, :still, :still, :still, :still]
  expect pattern_at(130, 12) == [:once, :still, :once, :still, :still]
  expect pattern_at(140, 20) == [:once, :once, :once, :once, :once]
  expect pattern_at(220, 56) == [:once, :every_other, :phrase, :clatter, :every_other]
}

test "blows come at the chosen speed, and gentle ones ring nothing" {
  var shelf = Shelf()
  events = shelf.run_until(2 * second, Setting { speed: 150, force: 5 })
  expect events.blows.map(blow => (blow.time + 500_000) / 1_000_000) == [500, 900, 1300, 1700]
  expect events.landings.is_empty()
}

test "one cup lands after every blow, while another skips every other blow" {
  var shelf = Shelf()
  chosen = Setting { speed: 240, force: 56 }
  _ = shelf.run_until(5 * second, chosen)
  events = shelf.run_until(10 * second, chosen)
  expect events.blows.size == 20
  expect events.landings.count(landing => landing.cup == :mug) == 20

  // This cup bounces when it comes down, so its landings come in clusters.
  willow = events.landings.filter(landing => landing.cup == :willow)
  expect Set.of(willow.map(landing => landing.tick / ticks_per_blow)).size == 10
}

test "a new setting waits for the next blow, and then the listening starts again" {
  var shelf = Shelf()
  _ = shelf.run_until(5 * second + second / 10, Setting { speed: 120, force: 20 })
  _ = shelf.run_until(5 * second + second / 4, Setting { speed: 120, force: 21 })
  expect shelf.setting.force == 20 and shelf.pattern() is not none
  _ = shelf.run_until(7 * second + second / 4, Setting { speed: 120, force: 21 })
  expect shelf.setting.force == 21
  expect shelf.places.all(place => place.listener.verdict == :listening(3))
}

type FrameMilliseconds = Int where 1 <= it <= 100

test "the frame rate changes nothing" (chosen: Setting, frame: FrameMilliseconds) {
  var whole = Shelf(), pieces = Shelf(), landings = List<Landing>()
  expected = whole.run_until(second, chosen).landings
  while pieces.time < second {
    landings.append(pieces.run_until(min(pieces.time + frame * 1_000_000, second), chosen).landings)
  }

  expect landings == expected
}

test "the cups settle once the driver stops" {
  var shelf = Shelf()
  speed: Speed = each(120, 190, 240)
  _ = shelf.run_until(6 * second, Setting { speed, force: 100 })
  _ = shelf.run_until(16 * second, Setting { speed, force: 0 })
  expect shelf.places.all(place => place.motion == Motion {})
}

// A plain model in seconds and floats, with no ticks. It gives how long after a single blow the cup
// first lands.
fn model_flight(cup: Cup, chosen: Setting) -> F64 {
  sway = F64(plank.sway(cup, chosen))
  gravity = 130.0 * 32.0 * 32.0
  moment = 0.00005
  var thrown = moment
  while sway * (2.0 * jolt(thrown) - jolt(thrown - moment) - jolt(thrown + moment))
      <= gravity * moment * moment {
    thrown += moment
  }

  speed = sway * (jolt(thrown + moment) - jolt(thrown - moment)) / (2.0 * moment)
  var flight = 0.002
  while sway * jolt(thrown) + speed * flight - gravity * flight * flight / 2.0
      > sway * jolt(thrown + flight) {
    flight += moment
  }

  thrown + flight
}

fn jolt(seconds: F64) -> F64 {
  if seconds >= 0.25 {
    0.0
  } else {
    (16.0 * seconds).pow(2.0) * ((1.0 - 4.0 * seconds) / 0.75).pow(6.0)
  }
}

// Every cup is thrown at these forces.
type ThrowingForce = Int where 20 <= it <= 100

test "a throw lasts as the model says, even if the speed changes in mid-air" (
  cup: Cup,
  speed: Speed,
  later: Speed,
  force: ThrowingForce,
) {
  chosen = Setting { speed, force }
  var shelf = Shelf()
  _ = shelf.run_until(first_blow + 1000, chosen)
  landings = shelf.run_until(2 * second, Setting { speed: later, force: 0 }).landings
  landing = landings.first_where(it => it.cup == cup) else panic("the cup wasn't thrown")
  expect (F64(landing.time - first_blow) / 1e9 - model_flight(cup, chosen)).abs() < 0.001
}
