// The whole shelf as time passes: the blows, the cups, and what each has been heard to do.
import ./cups { Cup }
import ./motion { Motion, Physics, Saucer, clears }
import ./plank { ticks_per_blow }
import ./rhythm { Bar, Listener, Rhythm, rings }
import ./setting { Setting }

part shelf_lemmas
part shelf_replay

// Two landings are the same if they come in the same 48th of their blows, which is 5 to 10 ms.
const ticks_per_slot = ticks_per_blow / 48

// Drift and clatter may only be a round that's taking hold, so they count after this many blows.
const trial_blows = 30

// Every `time` is in nanoseconds, and every `tick` in ticks, since the shelf was made. `impact` is
// in units of height for each millisecond.
pub data Landing { cup: Cup, time: Int, tick: Size, impact: Int }
pub data Blow { time: Int, force: Int }
pub data Events { blows: List<Blow> = [], landings: List<Landing> = [] }

// How hard a landing seems, from 0 to 1. Few impacts are over the one that gives 1.
pub fn Landing.strength(self) -> F64 { min(F64(@impact) / 7e10, 1.0).sqrt() }

// One cup and its saucer.
pub data Place {
  cup: Cup,
  physics: Physics,
  sway: Int,
  saucer: Saucer = Saucer { height: 0, speed: 0 },
  motion: Motion = Motion {},
  bar: Bar = Bar {},
  listener: Listener = Listener(),
}

spec fn is_in_air(place: Place) -> Bool {
  not place.motion.is_seated and place.motion.height > place.saucer.height
}

// Whether the cup is in the air, and will meet its saucer when the plank moves to `swing`.
spec fn lands(place: Place, swing: Int) -> Bool {
  is_in_air(place) and not clears(place.motion, swing * place.sway, place.physics.gravity)
}

// What a tick may do to a cup, as the plank moves to `swing`.
spec fn moves_freely(was: Place, now: Place, swing: Int) -> Bool {
  now.cup == was.cup
    and now.saucer.height == swing * was.sway
    and if clears(was.motion, now.saucer.height, was.physics.gravity) {
      not now.motion.is_seated
        and now.motion.height == was.motion.height + was.motion.speed - was.physics.gravity
    } else {
      now.motion.height == now.saucer.height and (now.motion.is_seated or not was.motion.is_seated)
    }
}

// Whether two speeds, each in its own setting's ticks, are the same real speed apart from rounding.
spec fn is_same_speed(first: Int, from: Setting, next: Int, to: Setting) -> Bool {
  if from == to { next == first } else { (next * to.speed - first * from.speed).abs() < to.speed }
}

// A saucer's speed is how far it has just moved, and so is a flying cup's.
spec fn has_true_speeds(was: Place, from: Setting, now: Place, to: Setting) -> Bool {
  is_same_speed(now.saucer.height - was.saucer.height, from, now.saucer.speed, to)
    and if clears(was.motion, now.saucer.height, was.physics.gravity) {
      is_same_speed(now.motion.height - was.motion.height, from, now.motion.speed, to)
    }
}

// Like `stepped`, this is only for the claims.
fn next_motion(was: Place, saucer_height: Int) -> Motion {
  var next = copy was.motion
  saucer = Saucer { height: saucer_height, speed: saucer_height - was.saucer.height }
  _ = next.step(saucer, was.physics)
  next
}

spec fn rescaled(speed: Int, from: Setting, to: Setting) -> Int {
  if from == to { speed } else { speed * from.speed / to.speed }
}

// Exactly how a tick leaves a cup moving, so that nothing else can have a say in it.
spec fn is_next_motion(was: Place, from: Setting, now: Place, to: Setting) -> Bool {
  next = next_motion(was, now.saucer.height)
  now.motion.height == next.height
    and now.motion.is_seated == next.is_seated
    and now.motion.speed == rescaled(next.speed, from, to)
}

spec fn stays_put(was: Place, now: Place) -> Bool {
  now.cup == was.cup
    and now.saucer.height == was.saucer.height
    and now.motion.height == was.motion.height
    and now.motion.is_seated == was.motion.is_seated
}

// A cup is never below its saucer, and a seated one moves with it.
spec fn is_supported(place: Place) -> Bool {
  if place.motion.is_seated {
    place.motion.height == place.saucer.height and place.motion.speed == place.saucer.speed
  } else {
    place.motion.height >= place.saucer.height
  }
}

spec fn is_tuned(place: Place, chosen: Setting) -> Bool {
  place.physics == plank.physics(place.cup, chosen.speed)
    and place.sway == plank.sway(place.cup, chosen)
}

fn Place.step(edit self, swing: Int, slot: Int) -> Size? {
  claim (result is not none) == lands(old self, swing)
  claim moves_freely(old self, self, swing) and is_supported(self)
  claim @motion == next_motion(old self, @saucer.height)
  claim identical(self, Place { ..old self, saucer: @saucer, motion: @motion, bar: @bar })

  // The listener is told of each landing, and of nothing else.
  claim @bar.landings == if result is none { old @bar.landings } else { old @bar.landings + [slot] }
  claim @bar.was_airborne == (old @bar.was_airborne or is_in_air(old self) or not @motion.is_seated)

  height = swing * @sway
  @saucer = Saucer { height, speed: height - @saucer.height }
  impact = @motion.step(@saucer, @physics)
  if impact is not none { @bar.landings.push(slot) }
  if impact is not none or not @motion.is_seated { @bar.was_airborne = true }
  impact
}

// A blow ends the cup's bar, and changes the driver's setting if `to` is a new one.
fn Place.strike(edit self, from: Setting, to: Setting) {
  // Neither a blow nor a new setting moves, unseats or lands a cup. Only the plank's swing does.
  claim stays_put(old self, self)
  claim if is_supported(old self) { is_supported(self) }
  claim if is_tuned(old self, from) { is_tuned(self, to) }

  // The cup and its saucer keep their real speeds.
  claim is_same_speed(old @motion.speed, from, @motion.speed, to)
  claim is_same_speed(old @saucer.speed, from, @saucer.speed, to)
  claim @motion.speed == rescaled(old @motion.speed, from, to)

  // No landing is carried over to the next bar, and no bar to the next setting.
  claim @bar == Bar {}
  claim if from == to { @listener.bars.last() == old @bar } else { @listener.bars.is_empty() }

  @listener.hear(replace(edit @bar, Bar {}))
  if from != to { @retune(from, to) }
}

// Listening starts afresh, so that a rhythm is always credited to the setting that made it.
fn Place.retune(edit self, from: Setting, to: Setting) {
  @physics = plank.physics(@cup, to.speed)
  @sway = plank.sway(@cup, to)
  @listener = Listener()

  // The ticks change length, and the cup and its saucer have to keep their real speeds.
  @motion.speed = @motion.speed * from.speed / to.speed
  @saucer.speed = @saucer.speed * from.speed / to.speed
}

// Which blow is under way after this many ticks. The code has its own, `Shelf.blow_number`.
pub spec fn blow_at(tick: Int) -> Int { tick / ticks_per_blow }

// Which blow a landing came in. Its tick is counted as that tick ends.
spec fn blow_of(landing: Landing) -> Int { blow_at(landing.tick - 1) }

// Which 48th of that blow it came in.
spec fn slot_of(landing: Landing) -> Int {
  (landing.tick - 1) % ticks_per_blow * 48 / ticks_per_blow
}

// When a cup landed during one blow.
spec fn slots_of(landings: [Landing], cup: Cup, blow: Int) -> [Int] {
  landings
    .filter(landing => landing.cup == cup and blow_of(landing) == blow)
    .map(landing => slot_of(landing))
}

// Whether the cup's bar has its landings in `blow`, and its listener has those of the blows before,
// back to `since`.
spec fn has_heard(place: Place, landings: [Landing], since: Int, blow: Int) -> Bool {
  bars = place.listener.bars
  place.bar.landings == slots_of(landings, place.cup, blow)
    and (place.bar.was_airborne or not rings(place.bar))
    and bars.size == min(blow - since, 30)
    and every i in 0..bars.size {
      bars[i].landings == slots_of(landings, place.cup, blow - bars.size + i)
        and (bars[i].was_airborne or not rings(bars[i]))
    }
}

pub type Shelf {
  pub readonly setting: Setting,
  pub readonly places: List<Place>,
  pub readonly time: Int = 0,
  pub readonly tick: Size = 0,

  // The blow at which the setting last changed.
  tuned_at: Int = 0,

  // Every landing that a run has returned.
  pub readonly reported: ProofOnly<List<Landing>> = proof_only([]),
}
  claim @places.size == Cup.all.size and every i in 0..@places.size { Int(@places[i].cup) == i }
  claim every place in @places { is_supported(place) and is_tuned(place, @setting) }
  claim every landing in @reported { 0 < landing.tick <= @tick }
  claim every place in @places { has_heard(place, @reported, @tuned_at, blow_at(@tick)) }

// It begins with a blow of no force, during which the hammer is raised.
pub fn Shelf.new() -> Shelf {
  idle = Setting { speed: setting.slowest, force: 0 }
  places = Cup.all.map(cup => Place {
    cup,
    physics: plank.physics(cup, idle.speed),
    sway: plank.sway(cup, idle),
  })

  Shelf { setting: idle, places }
}

// Which blow is under way. The one that the shelf begins with is 0.
pub fn Shelf.blow_number(self) -> Int {
  claim result == blow_at(@tick)

  @tick / ticks_per_blow
}

// Where the plank will be after the next tick.
spec fn next_swing(shelf: Shelf) -> Int {
  plank.swing(shelf.tick % ticks_per_blow + 1, shelf.setting.speed)
}

// The cups that will land in the next tick, each with that tick.
spec fn next_landings(shelf: Shelf) -> [(Cup, Int)] {
  shelf.places
    .filter(place => lands(place, next_swing(shelf)))
    .map(place => (place.cup, shelf.tick + 1))
}

// This is only for the claims, which can't call a method that edits.
fn stepped(shelf: Shelf, wanted: Setting) -> Shelf {
  var next = copy shelf
  _ = next.step(wanted)
  next
}

spec fn after_ticks(shelf: Shelf, wanted: Setting, ticks: Int) -> Shelf {
  if ticks <= 0 { shelf } else { stepped(after_ticks(shelf, wanted, ticks - 1), wanted) }
}

// Every landing of the next `ticks` ticks, in order.
spec fn landings_within(shelf: Shelf, wanted: Setting, ticks: Int) -> [(Cup, Int)] {
  if ticks <= 0 { return [] }
  landings_within(shelf, wanted, ticks - 1) + next_landings(after_ticks(shelf, wanted, ticks - 1))
}

spec fn who_and_when(landings: [Landing]) -> [(Cup, Int)] {
  landings.map(landing => (landing.cup, Int(landing.tick)))
}

// Runs until `time`. A blow can't be changed once it's struck, so `wanted` applies from the next.
pub fn Shelf.run_until(edit self, time: Int, wanted: Setting) -> Events {
  spec longest_tick = plank.tick_nanoseconds(setting.slowest)
  spec shortest_tick = plank.tick_nanoseconds(setting.fastest)

  // Nothing happens but one step after another, and all of their landings are reported.
  claim identical(self, after_ticks(old self, wanted, @tick - old @tick))
  claim @reported == old @reported + result.landings
  claim who_and_when(result.landings) == landings_within(old self, wanted, @tick - old @tick)

  // So no landing can be reported by two runs.
  claim every landing in result.landings {
    old @tick < landing.tick <= @tick and old @time < landing.time <= @time
  }

  claim every blow in result.blows { old @time < blow.time <= @time }

  // It stops within a tick of `time`, and has the wanted setting if it came to a blow.
  claim @tick >= old @tick
    and if time <= old @time { @tick == old @tick } else { time <= @time < time + longest_tick }
  claim @time - old @time >= (@tick - old @tick) * shortest_tick
  claim @setting == if blow_at(@tick) > blow_at(old @tick) { wanted } else { old @setting }

  var events = Events {}
  while @time < time {
    invariant @tick >= old @tick and @time >= old @time
    invariant identical(self, after_ticks(old self, wanted, @tick - old @tick))
    invariant who_and_when(events.landings) == landings_within(old self, wanted, @tick - old @tick)

    events.landings.append(@step(wanted))
    if @tick % ticks_per_blow == 0 and wanted.force > 0 {
      events.blows.push(Blow { time: @time, force: wanted.force })
    }
  }

  events
}

// Moves on by one tick, and then strikes a blow if one is due.
fn Shelf.step(edit self, wanted: Setting) -> List<Landing> {
  // Each cup that lands is reported once, at this tick, and no other cup is.
  claim who_and_when(result) == next_landings(old self)
  claim every landing in result { landing.tick == @tick and landing.time == @time }
  claim @reported == old @reported + result

  claim every i in 0..@places.size {
    moves_freely((old @places)[i], @places[i], next_swing(old self))
      and has_true_speeds((old @places)[i], old @setting, @places[i], @setting)
      and is_next_motion((old @places)[i], old @setting, @places[i], @setting)
  }

  claim @tick == old @tick + 1 and @time == old @time + plank.tick_nanoseconds(old @setting.speed)
  claim @setting == if @tick % ticks_per_blow == 0 { wanted } else { old @setting }
  claim @tuned_at == if @setting == old @setting { old @tuned_at } else { blow_at(@tick) }

  // The plank is level at a blow, so a new setting never makes a saucer jump.
  claim if @tick % ticks_per_blow == 0 {
    every place in @places { place.saucer.height == 0 }
  }

  phase = @tick % ticks_per_blow
  swing = plank.swing(phase + 1, @setting.speed)
  tick_length = plank.tick_nanoseconds(@setting.speed)
  @tick += 1
  @time += tick_length

  var landings = List<Landing>()
  for at, edit place in @places {
    invariant who_and_when(landings)
      == (old @places)[..at].filter(it => lands(it, swing)).map(it => (it.cup, old @tick + 1))
    invariant every i in 0..at {
      is_supported(@places[i])
        and is_tuned(@places[i], @setting)
        and moves_freely((old @places)[i], @places[i], swing)
        and has_true_speeds((old @places)[i], @setting, @places[i], @setting)
        and is_next_motion((old @places)[i], @setting, @places[i], @setting)
    }

    invariant every landing in landings { landing.tick == @tick and Int(landing.cup) < at }
    invariant every i in 0..@places.size {
      has_heard(@places[i], @reported + landings, @tuned_at, blow_at(old @tick))
    }

    if place.step(swing, phase / ticks_per_slot) is some(speed) {
      impact = speed * 1_000_000 / tick_length
      landing = Landing { cup: place.cup, time: @time, tick: @tick, impact }
      proof a_landing_adds_one_slot(@reported + landings, landing)
      landings.push(landing)
    }
  }

  @reported = proof_only(@reported + landings)
  if @tick % ticks_per_blow == 0 {
    if wanted != @setting { @tuned_at = @tick / ticks_per_blow }
    spec moved = @places
    prove every place in moved {
      has_heard(place, @reported, old @tuned_at, blow_at(@tick) - 1)
    }

    for at, edit place in @places {
      invariant every i in 0..at {
        is_supported(@places[i])
          and is_tuned(@places[i], wanted)
          and stays_put(moved[i], @places[i])
          and has_true_speeds((old @places)[i], @setting, @places[i], wanted)
          and is_next_motion((old @places)[i], @setting, @places[i], wanted)
          and has_heard(@places[i], @reported, @tuned_at, blow_at(@tick))
      }

      place.strike(@setting, wanted)
      proof a_blow_starts_a_bar(moved[at], place, @reported, old @tuned_at, blow_at(@tick))
    }

    @setting = wanted
  }

  landings
}

// A cup's rhythm is a repeating one only if its last four rounds of reported landings were the
// same, and were all played at the driver's present setting.
pub proof fn a_label_is_earned(shelf: Shelf, place: Place, round: List<Bar>) {
  require shelf.places.has(place), place.listener.verdict == :repeating(round)

  spec blows = blow_at(shelf.tick)
  claim shelf.tuned_at <= blows - 4 * round.size
  claim every back in 1..=4 {
    every i in 0..round.size {
      slots_of(shelf.reported, place.cup, blows - back * round.size + i) == round[i].landings
    }
  }
}

// A cup that has rung in the last four whole blows is never said to be sitting still.
pub proof fn a_still_cup_is_silent(shelf: Shelf, place: Place) {
  require shelf.places.has(place), place.listener.verdict is :still

  claim every back in 1..=4 {
    slots_of(shelf.reported, place.cup, blow_at(shelf.tick) - back).is_empty()
  }
}

// How many whole blows have been played since the driver's setting last changed.
pub spec fn blows_at_setting(shelf: Shelf) -> Int { blow_at(shelf.tick) - shelf.tuned_at }

// Each cup's rhythm, from left to right, once all of them are known.
pub fn Shelf.pattern(self) -> List<Rhythm>? {
  claim (result is none) == any place in @places { place.listener.verdict is :listening(_) }
  claim if result is some(named) {
    named.size == @places.size
      and every i in 0..named.size { @places[i].listener.verdict.rhythm() == named[i] }
  }

  // A player who holds the control still is never kept waiting for more than thirty blows.
  claim if blows_at_setting(self) >= 30 { result is not none }

  rhythms = @places.filter_map(place => place.listener.verdict.rhythm())
  if rhythms.size == @places.size { rhythms } else { none }
}

// How much longer the pattern has to be held before it counts.
pub fn Shelf.blows_to_go(self, blows_since_stop: Int) -> Int {
  spec in_a_row = min(blows_at_setting(self), blows_since_stop)
  spec is_unsteady = @pattern() is some(named) and (named.has(:drift) or named.has(:clatter))
  claim result == if is_unsteady and in_a_row < 30 { 30 - in_a_row } else { 0 }

  rhythms = @pattern() else return 0
  if not rhythms.has(:drift) and not rhythms.has(:clatter) { return 0 }
  blows_held = min(@blow_number() - @tuned_at, blows_since_stop)
  max(trial_blows - blows_held, 0)
}

// Whether the driver is off, and everything has been still for long enough to say so.
pub fn Shelf.is_at_rest(self) -> Bool {
  @tick == 0 or (@setting.force == 0 and @places.all(place => place.listener.verdict is :still))
}

// Whether nothing is moving, and nothing will before the next blow.
pub fn Shelf.is_settled(self) -> Bool {
  @setting.force == 0 and @places.all(place => place.motion == Motion {})
}

// How far it is from the last blow to the next, from 0 to 1.
pub fn Shelf.phase(self) -> F64 { F64(@tick % ticks_per_blow) / F64(ticks_per_blow) }
