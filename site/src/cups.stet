// The five cups, from left to right. `position` is in percent of the way along the shelf, and
// `pitch` is in hertz. The notes are from one pentatonic scale, so they suit each other in any
// order.
import ./motion { Percent }

pub table Cup | title: Str  | grams: Size | bounce: Percent | position: Percent | pitch: F64 {
  mug         | "Stoneware" | 340         | 15              | 12                | 392.00
  willow      | "Willow"    | 150         | 46              | 31                | 880.00
  celadon     | "Celadon"   | 250         | 30              | 50                | 587.33
  rose        | "Rose"      | 110         | 70              | 69                | 987.77
  gilt        | "Gilt"      | 60          | 58              | 88                | 1318.51
}
