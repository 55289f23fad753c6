// The colors that stand for rhythms. They run from cool to hot as the rhythms get wilder.
import colors { Color }
import ./atlas { Pattern }
import ./rhythm { Rhythm }

// A color as CSS's `hsl` takes it.
pub data Glaze { hue: Int, saturation: Int, lightness: Int }

// A `fill` or a `stroke` can't be given text that a function has made, but it can be given a Color.
// `colors.parse` would make one too, at the cost of 5 KB to download.
pub fn Glaze.color(self) -> Color { colors.rgb(@channel(0), @channel(120), @channel(240)) }

// CSS's formula for the channel that's brightest at this hue, worked in whole numbers.
fn Glaze.channel(self, brightest_at: Int) -> u8 {
  turn = (@hue - brightest_at).floor_mod(360)
  nearness = (90 - min(turn, 360 - turn)).clamp(-30, 30)
  full = 100 * 100 * 30
  level = @lightness * 100 * 30 + @saturation * min(@lightness, 100 - @lightness) * nearness
  u8((level * 255 + full / 2) / full)
}

pub const unlit = Glaze { hue: 25, saturation: 10, lightness: 30 }

pub table of_rhythm(rhythm: Rhythm) -> Glaze {
  :still       => Glaze { hue: 250, saturation: 16, lightness: 72 }
  :once        => Glaze { hue: 222, saturation: 66, lightness: 57 }
  :rattle      => Glaze { hue: 192, saturation: 60, lightness: 58 }
  :limp        => Glaze { hue: 158, saturation: 52, lightness: 38 }
  :waltz       => Glaze { hue: 92, saturation: 46, lightness: 58 }
  :every_other => Glaze { hue: 46, saturation: 86, lightness: 58 }
  :every_third => Glaze { hue: 27, saturation: 90, lightness: 56 }
  :phrase      => Glaze { hue: -32, saturation: 58, lightness: 70 }
  :drift       => Glaze { hue: 12, saturation: 50, lightness: 80 }
  :clatter     => Glaze { hue: -2, saturation: 70, lightness: 50 }
}

// A pattern's hue is the average of its rhythms'. Its shade depends on which cup has which, so that
// two patterns side by side seldom look alike.
pub fn of_pattern(pattern: Pattern) -> Glaze {
  if pattern.all(rhythm => rhythm == pattern[0]) { return of_rhythm(pattern[0]) }
  var code = 0
  for rhythm in pattern { code = code * 31 + Int(rhythm) * 7 }

  Glaze {
    hue: pattern.sum(rhythm => of_rhythm(rhythm).hue) / pattern.size,
    saturation: 30 + code % 19,
    lightness: 50 + code % 23,
  }
}
