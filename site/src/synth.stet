// Works out the samples of every sound that the page makes.
import math { tau }
import random
import ./cups { Cup }

pub const sample_rate = 44_100

// A sine wave that dies away. `decay` is how many seconds it takes to fall to about a third.
data Partial { frequency: F64, level: F64, decay: F64 }

// The ways that a thin bowl vibrates, with frequencies and decays as multiples of the lowest's. A
// handle splits each of the low ones into a close pair, whose beating is the shimmer of china.
const bowl_modes = [
  Partial { frequency: 1.0, level: 0.42, decay: 1.0 },
  Partial { frequency: 1.004, level: 0.16, decay: 0.9 },
  Partial { frequency: 2.71, level: 0.14, decay: 0.4 },
  Partial { frequency: 2.725, level: 0.07, decay: 0.35 },
  Partial { frequency: 5.02, level: 0.09, decay: 0.14 },
  Partial { frequency: 7.86, level: 0.05, decay: 0.06 },
]

const saucer_click = Partial { frequency: 4100.0, level: 0.06, decay: 0.006 }

// The ground's boom, and then the clank of steel.
const hammer_partials = [
  Partial { frequency: 49.0, level: 0.36, decay: 0.07 },
  Partial { frequency: 98.0, level: 0.32, decay: 0.05 },
  Partial { frequency: 151.0, level: 0.16, decay: 0.03 },
  Partial { frequency: 263.0, level: 0.09, decay: 0.018 },
  Partial { frequency: 611.0, level: 0.05, decay: 0.008 },
]

// The bouncier a cup is, the less energy it wastes, so the longer it rings.
pub fn chime(cup: Cup) -> List<F32> {
  ring = 0.13 + F64(cup.bounce) * 0.002
  partials = bowl_modes.map(mode => Partial {
    ..mode,
    frequency: mode.frequency * cup.pitch,
    decay: mode.decay * ring,
  })

  mix(partials + [saucer_click])
}

pub fn thud() -> List<F32> { mix(hammer_partials) }

// The echo of a small room, which is noise that fades. Each ear has its own seed.
pub fn echo(seed: u64) -> List<F32> {
  var noise = random.new(seed)
  List.filled_by(sample_rate, i => F32((noise.float() * 2.0 - 1.0) * (-7.0 * seconds(i)).exp()))
}

fn seconds(samples: Int) -> F64 { F64(samples) / F64(sample_rate) }

fn mix(partials: [Partial]) -> List<F32> {
  var samples = List<F32>()
  for partial in partials {
    // After seven decays it's too faint for its end to click.
    var i = 0
    while seconds(i) < 7.0 * partial.decay {
      if i == samples.size { samples.push(0.0) }
      time = seconds(i)
      loudness = partial.level * (-time / partial.decay).exp()
      samples[i] += F32(loudness * (tau * partial.frequency * time).sin())
      i += 1
    }
  }

  samples
}
