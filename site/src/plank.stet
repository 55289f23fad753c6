// How a blow moves the plank that the saucers are fixed to.
//
// Time is counted in ticks, and a blow has the same number of them at any speed. So a tick is
// shorter when the driver is faster, and gravity does less in it.
import ./cups { Cup }
import ./motion { Physics }
import ./setting { Setting, Speed, fastest }

pub const ticks_per_blow = 1920

const peak_swing = 1_000_000_000

// What gravity and a saucer's grip would be at one blow a minute.
const gravity = 130_000_000_000
const grip = 170_000_000_000

pub fn tick_nanoseconds(speed: Speed) -> Int {
  claim result > 0

  // That many blows take a minute, to within a millisecond.
  claim 59_999_000_000 < result * ticks_per_blow * speed <= 60_000_000_000

  60_000_000_000 / (speed * ticks_per_blow)
}

// Every cup falls alike, whatever it weighs.
pub fn physics(cup: Cup, speed: Speed) -> Physics {
  Physics { gravity: gravity / (speed * speed), bounce: cup.bounce, grip: grip / speed }
}

// The shape of a jolt, which rises sharply and sinks back gently. It always takes a quarter of a
// second, so it just fits between the fastest blows.
pub fn swing(tick: Int, speed: Speed) -> Int {
  require 0 <= tick <= ticks_per_blow
  claim never panics
  claim if tick == ticks_per_blow { result == 0 }

  done = F64(tick * fastest) / F64(ticks_per_blow * speed)
  if done >= 1.0 { return 0 }

  // Both of these are 1 at the peak, a quarter of the way through.
  rise = done / 0.25
  fade = (1.0 - done) / 0.75
  root = rise * fade * fade * fade
  (root * root * F64(peak_swing)).to_int_clamped(0, peak_swing)
}

// What the swing is multiplied by to give the height of this cup's saucer.
pub fn sway(cup: Cup, setting: Setting) -> Int {
  claim never panics
  claim if setting.force == 0 { result == 0 }

  gain = flex(cup.position) * resonance(cup.grams, setting.speed)
  (F64(setting.force) * gain * 21.0).to_int() else panic("a sway is a small number")
}

// The plank is loosest in the middle, and stiffest by its brackets.
fn flex(position: Int) -> F64 {
  from_middle = F64(position - 50) / 50.0
  1.0 - 0.3 * from_middle * from_middle
}

// Each cup loads its own part of the plank, which swings most at one speed. The heavier the cup,
// the slower that is.
fn resonance(grams: Int, speed: Speed) -> F64 {
  favorite = 255.0 - F64(grams) / 3.0
  mismatch = (F64(speed) - favorite) / 28.0
  0.55 + 0.45 / (1.0 + mismatch * mismatch)
}
