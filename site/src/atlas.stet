// The patterns that have been discovered, and the part of the map that belongs to each.
import json { Json }
import ./cups { Cup }
import ./rhythm { Rhythm }
import ./setting { Setting, Spot }

// How many steps of speed or force a region spreads from the setting where it was found.
pub const reach = 12

// A pattern that's heard again within this many steps isn't marked twice.
const crowding = 5

// Each cup's rhythm, from left to right.
pub type Pattern = List<Rhythm> where it.size == Cup.all.size

pub data Find is Json { setting: Setting, pattern: Pattern }

pub fn Find.rhythm_of(self, cup: Cup) -> Rhythm { @pattern[Int(cup)] }

fn Find.squared_distance(self, place: Spot) -> Int {
  center = @setting.spot()
  (across, up) = (Int(center.across) - place.across, Int(center.up) - place.up)
  across * across + up * up
}

fn Find.is_within(self, steps: Int, place: Spot) -> Bool {
  @squared_distance(place) <= (steps * 100) * (steps * 100)
}

// The latest find comes last. What the cups do can depend on how the control got there, so one
// setting may have several finds.
pub type Atlas { pub readonly finds: List<Find> = [] }
pub Atlas is Json

pub fn Atlas.new() -> Atlas { Atlas {} }

// A place belongs to the nearest find that reaches it, and in a tie to the latest.
pub fn Atlas.region_at(self, place: Spot) -> Find? {
  claim (result is none) == every find in @finds { not find.is_within(reach, place) }
  claim if result is some(region) {
    @finds.has(region) and every find in @finds {
      region.squared_distance(place) <= find.squared_distance(place)
    }
  }

  latest_first = @finds.reversed()
  nearest = try latest_first.min_by(find => find.squared_distance(place))
  if nearest.is_within(reach, place) { nearest } else { none }
}

// A click on a region goes to the very setting where its pattern was heard.
pub fn Atlas.setting_for(self, click: Spot) -> Setting {
  @region_at(click)?.setting else click.nearest_setting()
}

pub fn Atlas.record(edit self, heard: Find) {
  // Nothing that was discovered is lost, and nothing goes on the map that wasn't heard.
  claim every find in old @finds { @finds.has(find) }
  claim every find in @finds { find == heard or (old @finds).has(find) }

  // The pattern ends up on the map, at its setting or close by.
  claim any find in @finds {
    find.pattern == heard.pattern and find.is_within(crowding, heard.setting.spot())
  }

  place = heard.setting.spot()
  if @region_at(place) is some(region) and region.pattern == heard.pattern {
    if region.is_within(crowding, place) { return }
  }

  @finds.retain(find => find != heard)
  @finds.push(heard)
}

pub fn Atlas.pattern_count(self) -> Int { Set.of(@finds.map(find => find.pattern)).size }

pub fn Atlas.latest_with(self, cup: Cup, rhythm: Rhythm) -> Find? {
  @finds.last_where(find => find.rhythm_of(cup) == rhythm)
}

pub fn Atlas.has_rhythm(self, rhythm: Rhythm) -> Bool {
  @finds.any(find => find.pattern.has(rhythm))
}
