import ./setting { Force, Speed }

fn find_at(speed: Speed, force: Force, first: Rhythm) -> Find {
  Find { setting: Setting { speed, force }, pattern: [first, :once, :once, :once, :once] }
}

fn atlas_of(finds: [Find]) -> Atlas {
  var atlas = Atlas()
  for find in finds { atlas.record(find) }
  atlas
}

test "a place belongs to the nearest find, up to twelve steps away" {
  (left, right) = (find_at(150, 40, :limp), find_at(161, 40, :waltz))
  atlas = atlas_of([left, right])
  expect atlas.region_at(Setting { speed: 155, force: 45 }.spot()) == left
  expect atlas.region_at(Setting { speed: 156, force: 45 }.spot()) == right
  expect atlas.region_at(Setting { speed: 150, force: 52 }.spot()) == left
  expect atlas.region_at(Setting { speed: 150, force: 53 }.spot()) is none
}

test "a place midway between two finds belongs to the later one" {
  (left, right) = (find_at(150, 40, :limp), find_at(160, 40, :waltz))
  midway = Setting { speed: 155, force: 43 }.spot()
  expect atlas_of([left, right]).setting_for(midway) == right.setting
  expect atlas_of([right, left]).setting_for(midway) == left.setting
}

test "a pattern is marked again only at a distance, and counts once" {
  atlas = atlas_of([find_at(150, 40, :limp), find_at(153, 44, :limp), find_at(156, 40, :limp)])
  expect atlas.finds == [find_at(150, 40, :limp), find_at(156, 40, :limp)]
  expect atlas.pattern_count() == 1
}

test "a setting with two patterns keeps both, and shows the latest" {
  (first, second) = (find_at(150, 40, :limp), find_at(150, 40, :waltz))
  expect atlas_of([first, second]).region_at(first.setting.spot()) == second
  expect atlas_of([first, second, first]).finds == [second, first]
}

test "a saved find that's out of range, or is short of a cup, is refused" {
  saved = json.encode(atlas_of([find_at(150, 40, :limp)]))
  expect json.try_decode<Atlas>(saved) is not none
  expect json.try_decode<Atlas>(saved.replace("150", "0")) is none
  expect json.try_decode<Atlas>(saved.replace(`"limp",`, "")) is none
}
