import ./rhythm
import ./setting { Setting }

// Whether the point is inside an outline that runs clockwise, and not on its edge.
fn is_inside(point: Point, outline: [Point]) -> Bool {
  for i, from in outline {
    to = outline[(i + 1) % outline.size]
    turn = (to.x - from.x) * (point.y - from.y) - (to.y - from.y) * (point.x - from.x)
    if from.distance(to) > 1e-6 and turn < 1e-6 { return false }
  }

  true
}

fn area(outline: [Point]) -> F64 {
  var doubled = 0.0
  for i, from in outline {
    to = outline[(i + 1) % outline.size]
    doubled += from.x * to.y - to.x * from.y
  }

  doubled / 2.0
}

// The settings are crowded into one corner, so that their shards meet.
type Offset = Int where 0 <= it <= 30

type Hundredths = Int where 0 <= it < 100

fn setting_of(offsets: (Offset, Offset)) -> Setting {
  Setting { speed: 120 + offsets.0, force: offsets.1 }
}

test "a click inside a shard leads to that shard's find" (
  heard: List<((Offset, Offset), rhythm.Rhythm)>,
  near: (Offset, Offset),
  past: (Hundredths, Hundredths),
) {
  var found = atlas.Atlas()
  for (offsets, played) in heard {
    found.record(Find { setting: setting_of(offsets), pattern: List.filled(5, played) })
  }

  corner = point_of(setting_of(near))
  click = Point { x: corner.x + 0.04 * F64(past.0), y: corner.y - 0.04 * F64(past.1) }
  pieces = cut(found.finds)
  expect pieces.size == Set.of(found.finds.map(find => find.setting)).size
  for shard in pieces {
    expect is_inside(point_of(shard.find.setting), shard.outline)
    if is_inside(click, shard.outline) {
      expect found.region_at(geometry.spot_at(click)) == shard.find
    }
  }
}

test "recutting gives the shards of a fresh cut, whatever was added, replaced or lost" (
  heard: List<((Offset, Offset), rhythm.Rhythm, Bool)>,
  is_any_lost: Bool,
) {
  var before = List<Find>(), after = List<Find>()
  for i, (offsets, played, is_new) in heard {
    find = Find {
      setting: setting_of((offsets.0, offsets.1 / 10)),
      pattern: List.filled(5, played),
    }

    if not is_new { before.push(find) }
    if i > 0 or not is_any_lost { after.push(find) }
  }

  var pieces = cut(before)
  recut(edit pieces, after)
  fresh = Map.of(cut(after), shard => (shard.find, shard))
  expect pieces.size == fresh.size
  for shard in pieces {
    expect after.last_where(find => find.setting == shard.find.setting) == shard.find
    expect fresh.get(shard.find) is some(twin)
      and shard.room == twin.room
      and (area(shard.outline) - area(twin.outline)).abs() < 1e-6
  }
}
