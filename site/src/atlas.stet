// The patterns that have been discovered, and the part of the map that belongs to each.
import json { Json }
import ./cups { Cup }
import ./rhythm { Rhythm }
import ./setting { Setting }

// How many steps of speed or force a region spreads from the setting where it was found.
pub const reach = 12

// A pattern that's heard again within this many steps isn't marked twice.
const crowding = 5

// Each cup's rhythm, from left to right.
pub type Pattern = List<Rhythm> where it.size == Cup.all.size

pub data Find is Json { setting: Setting, pattern: Pattern }

pub fn Find.rhythm_of(self, cup: Cup) -> Rhythm { @pattern[Int(cup)] }

pub fn squared_distance(a: Setting, b: Setting) -> Int {
  (across, up) = (Int(a.speed) - b.speed, Int(a.force) - b.force)
  across * across + up * up
}

// The latest find comes last. What the cups do can depend on how the control got there, so one
// setting may have several finds.
pub type Atlas { pub readonly finds: List<Find> = [] }
pub Atlas is Json

pub fn Atlas.new() -> Atlas { Atlas {} }

// A place belongs to the nearest find that reaches it, and in a tie to the latest.
pub fn Atlas.region_at(self, place: Setting) -> Find? {
  claim (result is none)
    == every find in @finds { squared_distance(find.setting, place) > reach * reach }
  claim if result is some(region) {
    @finds.has(region) and every find in @finds {
      squared_distance(region.setting, place) <= squared_distance(find.setting, place)
    }
  }

  latest_first = @finds.reversed()
  nearest = try latest_first.min_by(find => squared_distance(find.setting, place))
  if squared_distance(nearest.setting, place) <= reach * reach { nearest } else { none }
}

pub fn Atlas.record(edit self, heard: Find) {
  // Nothing that was discovered is lost, and nothing goes on the map that wasn't heard.
  claim every find in old @finds { @finds.has(find) }
  claim every find in @finds { find == heard or (old @finds).has(find) }

  // The pattern ends up on the map, at its setting or close by.
  claim any find in @finds {
    find.pattern == heard.pattern
      and squared_distance(find.setting, heard.setting) <= crowding * crowding
  }

  if @region_at(heard.setting) is some(region) and region.pattern == heard.pattern {
    if squared_distance(region.setting, heard.setting) <= crowding * crowding { return }
  }

  @finds.retain(find => find != heard)
  @finds.push(heard)
}

pub fn Atlas.pattern_count(self) -> Int { Set.of(@finds.map(find => find.pattern)).size }

pub fn Atlas.latest_with(self, cup: Cup, rhythm: Rhythm) -> Find? {
  @finds.last_where(find => find.rhythm_of(cup) == rhythm)
}

pub fn Atlas.has_rhythm(self, rhythm: Rhythm) -> Bool {
  @finds.any(find => find.pattern.has(rhythm))
}
