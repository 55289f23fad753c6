// The colors that stand for rhythms. They run from cool to hot as the rhythms get wilder.
import ./rhythm { Rhythm }

// A color as CSS's `hsl` takes it.
pub data Glaze { hue: Int, saturation: Int, lightness: Int }

pub table of_rhythm(rhythm: Rhythm) -> Glaze {
  :still       => Glaze { hue: 250, saturation: 16, lightness: 72 }
  :once        => Glaze { hue: 222, saturation: 66, lightness: 57 }
  :rattle      => Glaze { hue: 192, saturation: 60, lightness: 58 }
  :limp        => Glaze { hue: 158, saturation: 52, lightness: 38 }
  :waltz       => Glaze { hue: 92, saturation: 46, lightness: 58 }
  :every_other => Glaze { hue: 46, saturation: 86, lightness: 58 }
  :every_third => Glaze { hue: 27, saturation: 90, lightness: 56 }
  :phrase      => Glaze { hue: -32, saturation: 58, lightness: 70 }
  :clatter     => Glaze { hue: -2, saturation: 70, lightness: 50 }
}
