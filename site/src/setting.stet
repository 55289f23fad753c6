// The position of the player's one control.
import json { Json }

pub const slowest = 120
pub const fastest = 240
pub const hardest = 100

// In blows a minute.
pub type Speed = Int where slowest <= it <= fastest

// In percent of the most that the driver can give.
pub type Force = Int where 0 <= it <= hardest

pub data Setting is Json { speed: Speed, force: Force }

// The control stops at its edges, however far it's pushed.
pub fn Setting.nearest(speed: Int, force: Int) -> Setting {
  Setting { speed: speed.clamp(slowest, fastest), force: force.clamp(0, hardest) }
}
