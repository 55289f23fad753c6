// Where settings lie on the control's pad. Speed goes to the right, and force goes up.
import ./setting { Setting, Spot, fastest, hardest, slowest }

// The length on the pad of one step of speed or of force.
pub const step = 4.0
pub const width = F64(fastest - slowest) * step
pub const height = F64(hardest) * step

pub data Point { x: F64, y: F64 }

pub fn Point.distance(self, other: Point) -> F64 { (@x - other.x).hypot(@y - other.y) }

pub fn point_of(chosen: Setting) -> Point {
  Point { x: F64(chosen.speed - slowest) * step, y: height - F64(chosen.force) * step }
}

pub fn spot_at(point: Point) -> Spot {
  (speed, force) = (F64(slowest) + point.x / step, (height - point.y) / step)
  Spot {
    across: (speed * 100.0).round().to_int_clamped(slowest * 100, fastest * 100),
    up: (force * 100.0).round().to_int_clamped(0, hardest * 100),
  }
}

pub fn setting_at(point: Point) -> Setting { spot_at(point).nearest_setting() }

expect setting_at(Point { x: 0.0, y: 400.0 }) == Setting { speed: 120, force: 0 }
expect setting_at(Point { x: 900.0, y: -50.0 }) == Setting { speed: 240, force: 100 }

test "a setting's point leads back to it" (chosen: Setting) {
  expect setting_at(point_of(chosen)) == chosen
}
