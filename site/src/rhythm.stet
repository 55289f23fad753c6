// Decides whether a cup's landings repeat, and names the rhythm that they make.
import json { Json }

pub const rounds_needed = 4

// The longest round that's listened for, in blows.
pub const longest_round = 6

// How many blows have to pass with no round taking hold before a cup is said to have none.
pub const patience = 12

// A landing that moves by no more than this from one round to the next is only drifting.
const slack = 5

// Drifting is judged over this many blows, since clatter has calm spells that are shorter.
const drift_blows = 16

// The first blows at a setting are left out of that, while the cup gets into its stride.
const opening_blows = 4

// How many blows are remembered. By then a cup has a name, even if a round still seems to be taking
// hold. It leaves the longest round one turn in which to settle.
const memory = (rounds_needed + 1) * longest_round

pub table Rhythm | title: Str {
  still          | "Sitting still"
  once           | "Once a blow"
  rattle         | "Hop and rattle"
  limp           | "Limp"
  waltz          | "Waltz"
  phrase         | "Long phrase"
  every_other    | "Every other blow"
  every_third    | "Every third blow"
  drift          | "Drifting"
  clatter        | "Wild clatter"
}

Rhythm is Json

pub fn Rhythm.is_repeating(self) -> Bool { self is not (:still | :drift | :clatter) }

// What one cup did from one blow to the next. `landings` says when in the blow each one came.
pub data Bar { landings: List<Int> = [], was_airborne: Bool = false }

pub type Verdict =
  | listening(rounds: Size)
  | still
  | repeating(round: List<Bar>)
  | drifting
  | clatter

// Whether `bars` ends with the landings of `round`, played `times` times in a row.
pub spec fn ends_with_rounds(bars: [Bar], round: [Bar], times: Int) -> Bool {
  times * round.size <= bars.size and every time in 1..=times {
    every i in 0..round.size {
      bars[bars.size - time * round.size + i].landings == round[i].landings
    }
  }
}

pub spec fn rings(bar: Bar) -> Bool { bar.landings.size > 0 }

// Whether the latest `length` bars have a landing, and have just come for the fourth time.
spec fn has_come_around(bars: [Bar], length: Int) -> Bool {
  1 <= length <= bars.size
    and ends_with_rounds(bars, bars[bars.size - length..], 4)
    and any bar in bars[bars.size - length..] { rings(bar) }
}

// Whether the latest `span` bars are one round of `length` bars, over and over.
spec fn repeats_every(bars: [Bar], length: Int, span: Int) -> Bool {
  every i in bars.size - span + length..bars.size { bars[i].landings == bars[i - length].landings }
}

// Silence isn't a round, and a hop on every blow isn't a round of two.
spec fn is_shortest_round(round: [Bar], bars: [Bar]) -> Bool {
  round.size <= 6
    and (any bar in round { rings(bar) })
    and every length in 1..round.size { not repeats_every(bars, length, 4 * round.size) }
}

// A label accounts for all of any round that has come four times, and not just for a part of it.
spec fn is_whole_round(round: [Bar], bars: [Bar]) -> Bool {
  every length in 1..=6 {
    if has_come_around(bars, length) { repeats_every(bars, round.size, 4 * length) }
  }
}

spec fn has_sat_still(bars: [Bar]) -> Bool {
  bars.size >= 4 and every bar in bars[bars.size - 4..] { not bar.was_airborne }
}

spec fn is_close(bar: Bar, other: Bar) -> Bool {
  bar.landings.size == other.landings.size
    and every i in 0..bar.landings.size { -5 <= bar.landings[i] - other.landings[i] <= 5 }
}

// Whether a round of up to three blows has nearly repeated all through the latest sixteen bars,
// apart from any that were among the first four.
spec fn only_wanders(bars: [Bar]) -> Bool {
  any length in 1..=3 {
    every i in 4 + length..bars.size {
      if i - length >= bars.size - 16 { is_close(bars[i], bars[i - length]) }
    }
  }
}

// Counts back from the latest bar, for as long as each has the landings of the bar that came
// `length` before it.
fn count_echoes(bars: [Bar], length: Size) -> Size {
  require length <= bars.size
  claim result + length <= bars.size
  claim every i in bars.size - result..bars.size { bars[i].landings == bars[i - length].landings }
  claim result + length == bars.size
    or bars[bars.size - result - 1].landings != bars[bars.size - result - 1 - length].landings

  var start = bars.size
  while start > length and bars[start - 1].landings == bars[start - 1 - length].landings {
    start -= 1
  }

  bars.size - start
}

fn has_landing(bars: [Bar]) -> Bool { bars.any(bar => not bar.landings.is_empty()) }

fn nearly_matches(a: Bar, b: Bar) -> Bool {
  claim result == is_close(a, b)

  if a.landings.size != b.landings.size { return false }
  for i, landing in a.landings {
    if (landing - b.landings[i]).abs() > slack { return false }
  }

  true
}

fn has_loose_round(bars: [Bar], from: Size, length: Size) -> Bool {
  for i in from + length..bars.size {
    if not nearly_matches(bars[i], bars[i - length]) { return false }
  }

  true
}

// A short round whose landings wander a little doesn't repeat, but nobody would call it wild.
fn is_nearly_steady(bars: [Bar]) -> Bool {
  from = max(bars.size - drift_blows, opening_blows)
  has_loose_round(bars, from, 1) or has_loose_round(bars, from, 2) or has_loose_round(bars, from, 3)
}

proof fn a_doubled_round_has_come_around(bars: [Bar], shorter: Int, length: Int) {
  require 1 <= shorter < length <= 6, has_come_around(bars, length)
  claim if repeats_every(bars, shorter, 4 * length) { has_come_around(bars, shorter) }
}

// What repeats all through four turns of a round does so for as long as that round has lasted.
proof fn a_repeat_carries_back(bars: [Bar], inner: Int, length: Int, span: Int) {
  require 1 <= inner <= 3 * length, 4 * length <= span <= bars.size
  require repeats_every(bars, inner, 4 * length), repeats_every(bars, length, span)
  claim repeats_every(bars, inner, span)

  if span > 4 * length { a_repeat_carries_back(bars, inner, length, span - 1) }
}

// Gives the length of the round that has just come four times. A long phrase may have four like
// hops in it, so a longer round wins over a shorter one that doesn't go back as far.
fn find_round(bars: [Bar]) -> Int? {
  claim every length in 1..=6 {
    if has_come_around(bars, length) {
      result is some(best) and repeats_every(bars, best, 4 * length)
    }
  }

  claim if result is some(best) {
    best <= 6
      and has_come_around(bars, best)
      and every shorter in 1..best { not repeats_every(bars, shorter, 4 * best) }
  }

  var best = 0, best_span = 0
  for length in 1..=min(longest_round, bars.size) {
    invariant every tried in 1..length {
      if has_come_around(bars, tried) { 4 * tried <= best_span }
    }

    invariant if best == 0 {
      best_span == 0
    } else {
      best < length
        and has_come_around(bars, best)
        and 4 * best <= best_span <= bars.size
        and repeats_every(bars, best, best_span)
        and (best_span == bars.size or not repeats_every(bars, best, best_span + 1))
        and every shorter in 1..best { not repeats_every(bars, shorter, 4 * best) }
    }

    if not has_landing(bars[bars.size - length..]) { continue }
    span = length + count_echoes(bars, length)
    if best_span < rounds_needed * length <= span {
      prove every shorter in 1..length { not repeats_every(bars, shorter, 4 * length) } by {
        if repeats_every(bars, shorter, 4 * length) {
          a_doubled_round_has_come_around(bars, shorter, length)
          a_repeat_carries_back(bars, best, shorter, 4 * length)
        }
      }

      best = length
      best_span = span
    }
  }

  if best > 0 { best } else { none }
}

pub fn judge(bars: [Bar], was_unsteady: Bool) -> Verdict {
  // A rhythm is repeating only after the same list of landings has come around four times.
  claim if result is :repeating(round) { ends_with_rounds(bars, round, 4) }
  claim if result is :repeating(round) { is_shortest_round(round, bars) }
  claim if result is :repeating(round) { is_whole_round(round, bars) }

  // No round is missed.
  claim if result is :listening(_) | :drifting | :clatter {
    every length in 1..=6 { not has_come_around(bars, length) }
  }

  claim (result is :still) == has_sat_still(bars)
  claim if result is :drifting | :clatter { (result is :drifting) == only_wanders(bars) }

  // Giving up on a round takes at least twelve blows, and at most thirty.
  claim if result is :drifting | :clatter { was_unsteady or bars.size >= 12 }
  claim if result is :listening(rounds) { rounds < 4 and bars.size < 30 }

  if bars.size >= rounds_needed
      and not bars[bars.size - rounds_needed..].any(bar => bar.was_airborne) {
    return :still
  }

  if find_round(bars) is some(length) { return :repeating(bars[bars.size - length..]) }

  var most_rounds = 0
  for length in 1..=min(longest_round, bars.size) {
    if not has_landing(bars[bars.size - length..]) { continue }
    most_rounds = max(most_rounds, 1 + count_echoes(bars, length) / length)
  }

  // Clatter sometimes echoes itself by chance, so it doesn't go back to counting rounds.
  if was_unsteady or bars.size >= memory or (bars.size >= patience and most_rounds < 2) {
    return if is_nearly_steady(bars) { :drifting } else { :clatter }
  }

  :listening(most_rounds)
}

// What each name means, as the book describes it. No round has two names.
spec fn describes(rhythm: Rhythm, round: [Bar]) -> Bool {
  match rhythm {
    :once => round is [only] and only.landings.size == 1
    :rattle => round is [only] and only.landings.size > 1
    :limp => round is [a, b] and rings(a) and rings(b)
    :every_other => round is [a, b] and rings(a) != rings(b)
    :waltz => round is [a, b, c]
      and if rings(a) { rings(b) or rings(c) } else { rings(b) and rings(c) }
    :every_third => round is [a, b, c]
      and if rings(a) { not rings(b) and not rings(c) } else { rings(b) != rings(c) }
    :phrase => round.size >= 4
    :still | :drift | :clatter => false
  }
}

fn name(round: [Bar]) -> Rhythm {
  claim result.is_repeating()
  claim if has_landing(round) { describes(result, round) }

  ringing_bars = round.count(bar => not bar.landings.is_empty())
  match round.size {
    1 => if round[0].landings.size == 1 { :once } else { :rattle }
    2 => if ringing_bars == 1 { :every_other } else { :limp }
    3 => if ringing_bars == 1 { :every_third } else { :waltz }
    else => :phrase
  }
}

pub fn Verdict.rhythm(self) -> Rhythm? {
  claim (result is some(rhythm) and rhythm.is_repeating()) == (self is :repeating(_))
  claim if self is :repeating(round) and any bar in round { rings(bar) } {
    every rhythm: Rhythm { (result == rhythm) == describes(rhythm, round) }
  }

  claim (result is none) == (self is :listening(_))
  claim (result == Rhythm.still) == (self is :still)
  claim (result == Rhythm.drift) == (self is :drifting)

  match self {
    :listening(_) => none
    :still => Rhythm.still
    :repeating(round) => name(round)
    :drifting => Rhythm.drift
    :clatter => Rhythm.clatter
  }
}

// Follows one cup, a bar at a time.
pub type Listener { pub readonly bars: List<Bar>, pub readonly verdict: Verdict }
  // So a label goes as soon as a bar breaks the round.
  claim if @verdict is :repeating(round) { ends_with_rounds(@bars, round, 4) }
  claim if @verdict is :repeating(round) { is_shortest_round(round, @bars) }
  claim if @verdict is :repeating(round) { is_whole_round(round, @bars) }
  // Nor does a label ever come late.
  claim if @verdict is :listening(_) | :drifting | :clatter {
    every length in 1..=6 { not has_come_around(@bars, length) }
  }
  claim (@verdict is :still) == has_sat_still(@bars)
  claim if @verdict is :drifting | :clatter { (@verdict is :drifting) == only_wanders(@bars) }
  claim if @verdict is :drifting | :clatter { @bars.size >= 12 }
  claim if @verdict is :listening(_) { @bars.size < 30 }
  claim @bars.size <= 30

pub fn Listener.new() -> Listener { Listener { bars: [], verdict: :listening(0) } }

pub fn Listener.hear(edit self, take bar: Bar) {
  claim @bars == (old @bars)[if old @bars.size < memory { 0 } else { 1 }..] + [bar]

  if @bars.size >= memory { _ = @bars.remove(0) }
  @bars.push(bar)
  @verdict = judge(@bars, @verdict is :drifting | :clatter)
}
