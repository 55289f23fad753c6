// The whole shelf as time passes: the blows, the cups, and what each has been heard to do.
import ./cups { Cup }
import ./motion { Motion, Physics, Saucer, clears }
import ./plank { ticks_per_blow }
import ./rhythm { Bar, Listener, Rhythm }
import ./setting { Setting }

// Two landings are the same if they come in the same 48th of their blows, which is 5 to 10 ms.
const ticks_per_slot = ticks_per_blow / 48

// Every `time` is in nanoseconds, and every `tick` in ticks, since the shelf was made. `impact` is
// in units of height for each millisecond.
pub data Landing { cup: Cup, time: Int, tick: Size, impact: Int }
pub data Blow { time: Int, force: Int }
pub data Events { blows: List<Blow> = [], landings: List<Landing> = [] }

// How hard a landing seems, from 0 to 1. Few impacts are over the one that gives 1.
pub fn Landing.strength(self) -> F64 { min(F64(@impact) / 7e10, 1.0).sqrt() }

// One cup and its saucer.
pub data Place {
  cup: Cup,
  physics: Physics,
  sway: Int = 0,
  saucer: Saucer = Saucer { height: 0, speed: 0 },
  motion: Motion = Motion {},
  bar: Bar = Bar {},
  listener: Listener = Listener(),
}

// Whether the cup is in the air, and will meet its saucer when the plank moves to `swing`.
spec fn lands(place: Place, swing: Int) -> Bool {
  not place.motion.is_seated and not clears(place.motion, swing * place.sway, place.physics.gravity)
}

fn Place.step(edit self, swing: Int, slot: Int) -> Size? {
  claim (result is not none) == lands(old self, swing)
  claim @cup == old @cup

  // The listener is told of each landing, and of nothing else.
  claim @bar.landings == if result is none { old @bar.landings } else { old @bar.landings + [slot] }

  height = swing * @sway
  @saucer = Saucer { height, speed: height - @saucer.height }
  impact = @motion.step(@saucer, @physics)
  if impact is not none { @bar.landings.push(slot) }
  if impact is not none or not @motion.is_seated { @bar.was_airborne = true }
  impact
}

// Listening starts afresh, so that a rhythm is always credited to the setting that made it.
fn Place.retune(edit self, from: Setting, to: Setting) {
  @physics = plank.physics(@cup, to.speed)
  @sway = plank.sway(@cup, to)
  @listener = Listener()

  // The ticks change length, and the cup has to keep its real speed.
  @motion.speed = @motion.speed * from.speed / to.speed
}

pub type Shelf {
  pub readonly setting: Setting,
  pub readonly places: List<Place>,
  pub readonly time: Int = 0,
  pub readonly tick: Size = 0,
}

// It begins with a blow of no force, during which the hammer is raised.
pub fn Shelf.new() -> Shelf {
  idle = Setting { speed: setting.slowest, force: 0 }
  places = Cup.all.map(cup => Place { cup, physics: plank.physics(cup, idle.speed) })
  Shelf { setting: idle, places }
}

// Runs until `time`. A blow can't be changed once it's struck, so `wanted` applies from the next.
pub fn Shelf.run_until(edit self, time: Int, wanted: Setting) -> Events {
  var events = Events {}
  while @time < time {
    phase = @tick % ticks_per_blow
    events.landings.append(@step(plank.swing(phase + 1, @setting.speed), phase / ticks_per_slot))
    if @tick % ticks_per_blow == 0 {
      @strike(wanted)
      if wanted.force > 0 { events.blows.push(Blow { time: @time, force: wanted.force }) }
    }
  }

  events
}

fn Shelf.step(edit self, swing: Int, slot: Int) -> List<Landing> {
  // Each cup that lands is reported once, and no other cup is.
  claim result.map(landing => landing.cup)
    == (old @places).filter(place => lands(place, swing)).map(place => place.cup)

  tick_length = plank.tick_nanoseconds(@setting.speed)
  @tick += 1
  @time += tick_length

  var landings = List<Landing>()
  for at, edit place in @places {
    invariant landings.map(landing => landing.cup)
      == (old @places)[..at].filter(it => lands(it, swing)).map(it => it.cup)

    if place.step(swing, slot) is some(speed) {
      impact = speed * 1_000_000 / tick_length
      landings.push(Landing { cup: place.cup, time: @time, tick: @tick, impact })
    }
  }

  landings
}

fn Shelf.strike(edit self, wanted: Setting) {
  for edit place in @places {
    place.listener.hear(replace(edit place.bar, Bar {}))
    if wanted != @setting { place.retune(@setting, wanted) }
  }

  @setting = wanted
}

// Each cup's rhythm, from left to right, once all of them are known.
pub fn Shelf.pattern(self) -> List<Rhythm>? {
  rhythms = @places.filter_map(place => place.listener.verdict.rhythm())
  if rhythms.size == @places.size { rhythms } else { none }
}

// Whether the driver is off, and everything has been still for long enough to say so.
pub fn Shelf.is_at_rest(self) -> Bool {
  @tick == 0 or (@setting.force == 0 and @places.all(place => place.listener.verdict is :still))
}

// How far it is from the last blow to the next, from 0 to 1.
pub fn Shelf.phase(self) -> F64 { F64(@tick % ticks_per_blow) / F64(ticks_per_blow) }
