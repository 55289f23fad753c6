// The shapes of the map's regions, which fit together like a mosaic of broken china.
import math { tau }
import ./atlas { Find }
import ./geometry { Point, point_of }

const radius = F64(atlas.reach) * geometry.step
const sides = 32

// `room` is the distance from the center to the nearest edge.
pub data Shard { find: Find, center: Point, outline: List<Point>, room: F64 }

// There's one shard for each setting, which shows its latest find.
pub fn cut(finds: [Find]) -> List<Shard> {
  latest = Map.of(finds, find => (find.setting, find)).values()
  centers = latest.map(find => point_of(find.setting))
  latest.map(find => cut_one(find, centers))
}

fn cut_one(find: Find, centers: [Point]) -> Shard {
  center = point_of(find.setting)
  var outline = disc(center), room = radius
  for other in centers {
    gap = center.distance(other)
    if 0.0 < gap < 2.0 * radius {
      outline = keep_nearer(outline, center, other)
      room = min(room, gap / 2.0)
    }
  }

  Shard { find, center, outline, room }
}

fn disc(center: Point) -> List<Point> {
  List.filled_by(sides, i => {
    angle = tau * F64(i) / F64(sides)
    Point { x: center.x + radius * angle.cos(), y: center.y + radius * angle.sin() }
  })
}

// Cuts off the part of an outline that's nearer to `other` than to `center`.
fn keep_nearer(outline: [Point], center: Point, other: Point) -> List<Point> {
  var kept = List<Point>()
  for i, from in outline {
    to = outline[(i + 1) % outline.size]
    (before, after) = (overshoot(from, center, other), overshoot(to, center, other))
    if before <= 0.0 { kept.push(from) }
    if before * after < 0.0 {
      share = before / (before - after)
      kept.push(Point { x: from.x + share * (to.x - from.x), y: from.y + share * (to.y - from.y) })
    }
  }

  kept
}

// This is in proportion to how far a point is past the line midway between `center` and `other`.
fn overshoot(point: Point, center: Point, other: Point) -> F64 {
  (2.0 * point.x - center.x - other.x) * (other.x - center.x)
    + (2.0 * point.y - center.y - other.y) * (other.y - center.y)
}

pub fn Shard.path(self) -> Text {
  "M" + @outline.map(point => "{point.x.to_fixed(1)} {point.y.to_fixed(1)}").join(" L") + "Z"
}
