// The shapes of the map's regions, which fit together like a mosaic of broken china.
import math { tau }
import ./atlas { Find }
import ./geometry { Point, point_of }

const radius = F64(atlas.reach) * geometry.step
const sides = 32

// The gap between two shards. Stroking their edges instead makes a large map slow to paint.
const grout = 2.5

// `room` is the distance from the center to the nearest edge.
pub data Shard { find: Find, center: Point, outline: List<Point>, room: F64 }

pub fn cut(finds: [Find]) -> List<Shard> {
  var pieces = List<Shard>()
  recut(edit pieces, finds)
  pieces
}

// Leaves one shard for each setting, which shows its latest find. Cutting a large map afresh would
// hold up the beat, so a new shard is fitted in among the others.
pub fn recut(edit pieces: List<Shard>, finds: [Find]) {
  var latest = Map.of(finds, find => (find.setting, find))

  // A shard can't grow back into the place of one that has gone.
  if pieces.any(shard => not latest.has(shard.find.setting)) { pieces.clear() }

  for i in 0..pieces.size {
    find = latest.swap_remove(pieces[i].find.setting) else panic("a setting has two shards")
    if find != pieces[i].find { pieces[i].find = find }
  }

  for _, find in latest { fit_in(edit pieces, find) }
}

fn fit_in(edit pieces: List<Shard>, find: Find) {
  center = point_of(find.setting)
  var added = Shard { find, center, outline: disc(center), room: radius }
  for i in 0..pieces.size {
    if center.distance(pieces[i].center) < 2.0 * radius {
      added.make_room_for(pieces[i].center)
      pieces[i].make_room_for(center)
    }
  }

  pieces.push(added)
}

fn Shard.make_room_for(edit self, other: Point) {
  @outline = keep_nearer(@outline, @center, other)
  @room = min(@room, @center.distance(other) / 2.0)
}

fn disc(center: Point) -> List<Point> {
  List.filled_by(sides, i => {
    angle = tau * F64(i) / F64(sides)
    Point { x: center.x + radius * angle.cos(), y: center.y + radius * angle.sin() }
  })
}

// Cuts off the part of an outline that's nearer to `other` than to `center`, or is in the grout.
fn keep_nearer(outline: [Point], center: Point, other: Point) -> List<Point> {
  margin = grout * center.distance(other)
  var kept = List<Point>()
  for i, from in outline {
    to = outline[(i + 1) % outline.size]
    before = overshoot(from, center, other) + margin
    after = overshoot(to, center, other) + margin
    if before <= 0.0 { kept.push(from) }
    if before * after < 0.0 {
      share = before / (before - after)
      kept.push(Point { x: from.x + share * (to.x - from.x), y: from.y + share * (to.y - from.y) })
    }
  }

  kept
}

// How far a point is past the line midway between `center` and `other`, times twice their distance.
fn overshoot(point: Point, center: Point, other: Point) -> F64 {
  (2.0 * point.x - center.x - other.x) * (other.x - center.x)
    + (2.0 * point.y - center.y - other.y) * (other.y - center.y)
}

pub fn Shard.path(self) -> Text {
  "M" + @outline.map(point => "{point.x.to_fixed(1)} {point.y.to_fixed(1)}").join(" L") + "Z"
}
