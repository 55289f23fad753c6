import ./setting { Speed }

const second = 1_000_000_000

// The first blow is struck once the hammer has been raised.
const first_blow = second / 2

fn pattern_at(speed: Speed, force: setting.Force) -> List<Rhythm>? {
  var shelf = Shelf()
  _ = shelf.run_until(16 * second, Setting { speed, force })
  shelf.pattern()
}

test "the cups answer the same blows in different ways" {
  expect pattern_at(180, 5) == [:still, :still, :still, :still, :still]
  expect pattern_at(130, 12) == [:once, :still, :once, :still, :still]
  expect pattern_at(140, 20) == [:once, :once, :once, :once, :once]
  expect pattern_at(220, 56) == [:once, :every_other, :phrase, :clatter, :every_other]
}

test "blows come at the chosen speed, and gentle ones ring nothing" {
  var shelf = Shelf()
  events = shelf.run_until(2 * second, Setting { speed: 150, force: 5 })
  expect events.blows.map(blow => (blow.time + 500_000) / 1_000_000) == [500, 900, 1300, 1700]
  expect events.landings.is_empty()
}

test "one cup lands after every blow, while another skips every other blow" {
  var shelf = Shelf()
  chosen = Setting { speed: 240, force: 56 }
  _ = shelf.run_until(5 * second, chosen)
  events = shelf.run_until(10 * second, chosen)
  expect events.blows.size == 20
  expect events.landings.count(landing => landing.cup == :mug) == 20

  // This cup bounces when it comes down, so its landings come in clusters.
  willow = events.landings.filter(landing => landing.cup == :willow)
  expect Set.of(willow.map(landing => landing.tick / ticks_per_blow)).size == 10
}

test "a bounce that's too weak to lift the cup doesn't ring again" {
  var shelf = Shelf()
  chosen = Setting { speed: 121, force: 33 }
  expect shelf.run_until(second, chosen).landings.count(landing => landing.cup == :gilt) == 1
  _ = shelf.run_until(3 * second, chosen)
  expect shelf.places[Int(Cup.gilt)].listener.verdict.rhythm() == :once
}

test "a new setting waits for the next blow, and then the listening starts again" {
  var shelf = Shelf()
  _ = shelf.run_until(5 * second + second / 10, Setting { speed: 120, force: 20 })
  _ = shelf.run_until(5 * second + second / 4, Setting { speed: 120, force: 21 })
  expect shelf.setting.force == 20 and shelf.pattern() is not none
  _ = shelf.run_until(7 * second + second / 4, Setting { speed: 120, force: 21 })
  expect shelf.setting.force == 21
  expect shelf.places.all(place => place.listener.verdict == :listening(3))
}

type FrameMilliseconds = Int where 1 <= it <= 100

test "the frame rate changes nothing" (chosen: Setting, frame: FrameMilliseconds) {
  var whole = Shelf(), pieces = Shelf(), landings = List<Landing>()
  expected = whole.run_until(second, chosen).landings
  while pieces.time < second {
    landings.append(pieces.run_until(min(pieces.time + frame * 1_000_000, second), chosen).landings)
  }

  expect landings == expected
}

test "the cups settle once the driver stops" {
  var shelf = Shelf()
  speed: Speed = each(120, 190, 240)
  _ = shelf.run_until(6 * second, Setting { speed, force: 100 })
  _ = shelf.run_until(16 * second, Setting { speed, force: 0 })
  expect shelf.places.all(place => place.motion == Motion {})
}

// In swings a second a second. At one blow a minute there would be 32 ticks a second.
const model_gravity = 130.0 * 32.0 * 32.0

// A plain model in seconds and floats, with no ticks. It gives how long after a single blow the cup
// first lands.
fn model_flight(cup: Cup, chosen: Setting) -> F64 {
  sway = F64(plank.sway(cup, chosen))
  moment = 0.00005
  var thrown = moment
  while sway * (2.0 * jolt(thrown) - jolt(thrown - moment) - jolt(thrown + moment))
      <= model_gravity * moment * moment {
    thrown += moment
  }

  speed = sway * (jolt(thrown + moment) - jolt(thrown - moment)) / (2.0 * moment)
  var flight = 0.002
  while sway * jolt(thrown) + speed * flight - model_gravity * flight * flight / 2.0
      > sway * jolt(thrown + flight) {
    flight += moment
  }

  thrown + flight
}

fn jolt(seconds: F64) -> F64 {
  if seconds >= 0.25 {
    0.0
  } else {
    (16.0 * seconds).pow(2.0) * ((1.0 - 4.0 * seconds) / 0.75).pow(6.0)
  }
}

// Every cup is thrown at these forces.
type ThrowingForce = Int where 20 <= it <= 100

test "a throw lasts as the model says, even if the speed changes in mid-air" (
  cup: Cup,
  speed: Speed,
  later: Speed,
  force: ThrowingForce,
) {
  chosen = Setting { speed, force }
  var shelf = Shelf()
  _ = shelf.run_until(first_blow + 1000, chosen)
  landings = shelf.run_until(2 * second, Setting { speed: later, force: 0 }).landings
  landing = landings.first_where(it => it.cup == cup) else panic("the cup wasn't thrown")
  expect (F64(landing.time - first_blow) / 1e9 - model_flight(cup, chosen)).abs() < 0.001
}

// When a cup landed during some blows, in 48ths of a blow from the first of them.
fn slots(landings: [Landing], cup: Cup, first: Int, count: Int) -> List<Int> {
  own = landings.filter(landing => landing.cup == cup)
  own.map(landing => (landing.tick - 1) / 40 - first * 48).filter(slot => 0 <= slot < count * 48)
}

test "a repeating label is backed by four rounds of the landings that were reported" (
  first: Setting,
  next: Setting,
) {
  var shelf = Shelf(), landings = List<Landing>()
  for quarter in 1..=32 {
    wanted = if quarter < 12 { first } else { next }
    landings.append(shelf.run_until(quarter * second / 4, wanted).landings)
    blows = shelf.tick / ticks_per_blow
    for place in shelf.places {
      :repeating(round) = place.listener.verdict else continue
      latest = slots(landings, place.cup, blows - round.size, round.size)
      expect not latest.is_empty()
      for back in 2..=4 {
        expect slots(landings, place.cup, blows - back * round.size, round.size) == latest
      }
    }
  }
}

// A plain model of a label. It gives the most blows whose landings have just come four times, from
// the blow `since` up to the blow `now`, and aren't a shorter round played over.
fn model_round(landings: [Landing], cup: Cup, since: Int, now: Int) -> Int? {
  [1, 2, 3, 4, 5, 6].last_where(length => {
    latest = slots(landings, cup, now - length, length)
    since <= now - 4 * length
      and not latest.is_empty()
      and [2, 3, 4].all(back => slots(landings, cup, now - back * length, length) == latest)
      and [1, 2, 3].all(
        turn => turn >= length or slots(landings, cup, now - length - turn, length) != latest
      )
  })
}

// Holds each setting for some blows, and compares the labels with the model halfway through each
// one. It returns the lengths of the rounds that it met.
fn compare_labels(holds: [(Setting, Int)]) -> Set<Int> {
  var shelf = Shelf(), lengths = Set<Int>(), since = 0, blow = 0
  var landings = Cup.all.map(_ => List<Landing>())
  for (wanted, blows) in holds {
    if wanted != shelf.setting { since = blow + 1 }
    for _ in 0..blows {
      blow += 1
      while shelf.tick < blow * ticks_per_blow + ticks_per_blow / 2 {
        for landing in shelf.run_until(shelf.time + second / 20, wanted).landings {
          landings[Int(landing.cup)].push(landing)
        }
      }

      for place in shelf.places {
        labeled: Int? = if place.listener.verdict is :repeating(round) { round.size } else { none }
        expect labeled == model_round(landings[Int(place.cup)], place.cup, since, blow)
        if labeled is some(length) { _ = lengths.add(length) }
      }
    }
  }

  lengths
}

test "rounds of every length are labeled just when their landings have come four times" {
  holds = [
    (Setting { speed: 120, force: 93 }, 32),
    (Setting { speed: 122, force: 90 }, 3),
    (Setting { speed: 123, force: 82 }, 32),
    (Setting { speed: 123, force: 0 }, 6),
  ]
  expect compare_labels(holds).size == 6
}

test "a long phrase keeps its name through four like hops" {
  var shelf = Shelf()
  for tenth in 100..140 {
    _ = shelf.run_until(tenth * second / 10, Setting { speed: 184, force: 57 })
    expect shelf.pattern() == [:once, :phrase, :every_other, :phrase, :phrase]
  }
}

// At each of these, one cup keeps finding a round and losing it again.
test "a label that comes and goes follows the landings" {
  (speed, force) = each((179, 59), (196, 72), (184, 57))
  expect compare_labels([(Setting.nearest(speed, force), 60)]).size >= 3
}

test "the labels follow the landings for long enough to hear the longest round" (
  first: Setting,
  next: Setting,
) {
  _ = compare_labels([(first, 5), (next, 32)])
}

// Some cups are thrown at these forces, and some aren't.
type GentleForce = Int where 5 <= it <= 20

test "a cup rings just when its saucer's sharpest drop beats gravity" (
  cup: Cup,
  speed: Speed,
  force: GentleForce,
) {
  chosen = Setting { speed, force }
  var sharpest = 0.0
  for millisecond in 1..250 {
    at = F64(millisecond) / 1000.0
    sharpest = max(sharpest, (2.0 * jolt(at) - jolt(at - 0.001) - jolt(at + 0.001)) * 1e6)
  }

  in_gravities = sharpest * F64(plank.sway(cup, chosen)) / model_gravity
  var shelf = Shelf()
  rings = shelf.run_until(second, chosen).landings.any(landing => landing.cup == cup)
  expect if rings { in_gravities > 0.995 } else { in_gravities < 1.005 }
}
