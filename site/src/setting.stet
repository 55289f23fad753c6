// The position of the player's one control.
import json { Json }

pub const slowest = 120
pub const fastest = 240
pub const hardest = 100

// In blows a minute.
pub type Speed = Int where slowest <= it <= fastest

// In percent of the most that the driver can give.
pub type Force = Int where 0 <= it <= hardest

pub data Setting is Json { speed: Speed, force: Force }

// The control stops at its edges, however far it's pushed.
pub fn Setting.nearest(speed: Int, force: Int) -> Setting {
  Setting { speed: speed.clamp(slowest, fastest), force: force.clamp(0, hardest) }
}

// A place on the map, which may lie between settings. It's measured in hundredths of a step.
pub data Spot { across: Across, up: Up }

type Across = Int where slowest * 100 <= it <= fastest * 100
type Up = Int where 0 <= it <= hardest * 100

pub fn Setting.spot(self) -> Spot { Spot { across: @speed * 100, up: @force * 100 } }

pub fn Spot.nearest_setting(self) -> Setting {
  claim -50 <= result.speed * 100 - @across <= 50 and -50 <= result.force * 100 - @up <= 50

  Setting { speed: (@across + 50) / 100, force: (@up + 50) / 100 }
}
