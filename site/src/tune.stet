// A tune: the settings to play, and for how many blows each.
import json { Json }
import unicode
import ./setting { Setting }

pub const longest_name = 40
pub const most_steps = 32
pub const most_blows = 64

// A character is what a reader sees as one, however many code points it takes.
pub type Name = Text where 1 <= unicode.grapheme_count(it) <= longest_name
pub type Blows = Int where 1 <= it <= most_blows

pub data Step is Json { setting: Setting, blows: Blows }
pub data Tune { name: Name, steps: List<Step> } where steps.size <= most_steps

pub fn Tune.seconds(self) -> F64 {
  var total = 0.0
  for step in @steps { total += 60.0 * F64(step.blows) / F64(step.setting.speed) }
  total
}
