// The patterns that have been discovered, and the part of the map that belongs to each.
import json { Json }
import ./cups { Cup }
import ./rhythm { Rhythm }
import ./setting { Setting, Spot }

// How many steps of speed or force a region spreads from the setting where it was found.
pub const reach = 12

// A pattern that's heard again within this many steps isn't marked twice.
const crowding = 5

// Each cup's rhythm, from left to right.
pub type Pattern = List<Rhythm> where it.size == Cup.all.size

pub data Find is Json { setting: Setting, pattern: Pattern }

pub fn Find.rhythm_of(self, cup: Cup) -> Rhythm { @pattern[Int(cup)] }

fn Find.squared_distance(self, place: Spot) -> Int {
  center = @setting.spot()
  (across, up) = (Int(center.across) - place.across, Int(center.up) - place.up)
  across * across + up * up
}

fn Find.is_within(self, steps: Int, place: Spot) -> Bool {
  @squared_distance(place) <= (steps * 100) * (steps * 100)
}

// The latest find comes last. What the cups do can depend on how the control got there, so one
// setting may have several finds.
pub type Atlas { pub readonly finds: List<Find> = [] }
pub Atlas is Json

pub fn Atlas.new() -> Atlas { Atlas {} }

// The claims have their own measure of squared distance, so that a slip in the code's can't hide.
spec fn gap(find: Find, place: Spot) -> Int {
  (find.setting.speed * 100 - place.across) * (find.setting.speed * 100 - place.across)
    + (find.setting.force * 100 - place.up) * (find.setting.force * 100 - place.up)
}

spec fn reaches(find: Find, place: Spot) -> Bool { gap(find, place) <= 1200 * 1200 }

// A place belongs to the nearest find that reaches it, and in a tie to the latest.
spec fn owns(finds: [Find], owner: Int, place: Spot) -> Bool {
  0 <= owner < finds.size and reaches(finds[owner], place) and every other in 0..finds.size {
    (own, theirs) = (gap(finds[owner], place), gap(finds[other], place))
    own < theirs or (own == theirs and other <= owner)
  }
}

pub fn Atlas.region_at(self, place: Spot) -> Find? {
  claim (result is none) == every find in @finds { not reaches(find, place) }
  claim result is none or any i in 0..@finds.size { owns(@finds, i, place) and result == @finds[i] }

  latest_first = @finds.reversed()
  nearest = try latest_first.min_by(find => find.squared_distance(place))
  if nearest.is_within(reach, place) { nearest } else { none }
}

spec fn is_center(find: Find, place: Spot) -> Bool {
  place.across == find.setting.speed * 100 and place.up == find.setting.force * 100
}

proof fn only_the_center_has_no_gap(find: Find, place: Spot) {
  claim (gap(find, place) <= 0) == is_center(find, place)
}

// A click on a region goes to the very setting where its pattern was heard.
pub fn Atlas.setting_for(self, click: Spot) -> Setting {
  claim if any find in @finds { reaches(find, click) } {
    any i in 0..@finds.size { owns(@finds, i, click) and result == @finds[i].setting }
  } else {
    result == click.nearest_setting()
  }

  // However crowded the map gets, every discovery's setting can still be clicked.
  claim every find in @finds {
    if is_center(find, click) { result == find.setting }
  }

  prove every find in @finds { (gap(find, click) <= 0) == is_center(find, click) } by {
    only_the_center_has_no_gap(find, click)
  }

  @region_at(click)?.setting else click.nearest_setting()
}

// Whether this pattern has been found at this setting, or close to it.
pub fn Atlas.has_near(self, heard: Find) -> Bool {
  @finds.any(
    find => find.pattern == heard.pattern and find.is_within(crowding, heard.setting.spot())
  )
}

pub fn Atlas.record(edit self, heard: Find) {
  // Nothing that was discovered is lost, and nothing goes on the map that wasn't heard.
  claim every find in old @finds { @finds.has(find) }
  claim every find in @finds { find == heard or (old @finds).has(find) }

  // The map shows the pattern at its setting, in a region that was found there or close by.
  claim @region_at(heard.setting.spot()) is some(region)
    and region.pattern == heard.pattern
    and gap(region, heard.setting.spot()) <= 500 * 500

  // So a page that records whatever is missing does so only once.
  claim @has_near(heard)

  // The other finds keep their order, and so their ties.
  claim @finds == old @finds or @finds == (old @finds).filter(find => find != heard) + [heard]

  place = heard.setting.spot()
  if @region_at(place) is some(region) and region.pattern == heard.pattern {
    if region.is_within(crowding, place) { return }
  }

  @finds.retain(find => find != heard)
  @finds.push(heard)
}

pub fn Atlas.pattern_count(self) -> Int { Set.of(@finds.map(find => find.pattern)).size }

pub fn Atlas.latest_with(self, cup: Cup, rhythm: Rhythm) -> Find? {
  // The book leads back only to where this cup did play this rhythm.
  claim if result is some(find) { @finds.has(find) and find.pattern[Int(cup)] == rhythm }
  claim (result is none) == every find in @finds { find.pattern[Int(cup)] != rhythm }

  @finds.last_where(find => find.rhythm_of(cup) == rhythm)
}

pub fn Atlas.has_rhythm(self, rhythm: Rhythm) -> Bool {
  @finds.any(find => find.pattern.has(rhythm))
}
