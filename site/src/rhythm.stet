// Decides whether a cup's landings repeat, and names the rhythm that they make.
import json { Json }

pub const rounds_needed = 4

// The longest round that's listened for, in blows.
pub const longest_round = 6

// How many blows have to pass with no round taking hold before a cup is said to have none.
pub const patience = 12

// A landing that moves by no more than this from one round to the next is only drifting.
const slack = 5

// How many blows are remembered. By then a cup has a name, even if a round still seems to be taking
// hold. It leaves the longest round one turn in which to settle.
const memory = (rounds_needed + 1) * longest_round

pub table Rhythm | title: Str {
  still          | "Sitting still"
  once           | "Once a blow"
  rattle         | "Hop and rattle"
  limp           | "Limp"
  waltz          | "Waltz"
  phrase         | "Long phrase"
  every_other    | "Every other blow"
  every_third    | "Every third blow"
  drift          | "Drifting"
  clatter        | "Wild clatter"
}

Rhythm is Json

pub fn Rhythm.is_repeating(self) -> Bool { self is not (:still | :drift | :clatter) }

// What one cup did from one blow to the next. `landings` says when in the blow each one came.
pub data Bar { landings: List<Int> = [], was_airborne: Bool = false }

pub type Verdict =
  | listening(rounds: Size)
  | still
  | repeating(round: List<Bar>)
  | drifting
  | clatter

// Whether `bars` ends with the landings of `round`, played `times` times in a row.
pub spec fn ends_with_rounds(bars: [Bar], round: [Bar], times: Int) -> Bool {
  times * round.size <= bars.size and every time in 1..=times {
    every i in 0..round.size {
      bars[bars.size - time * round.size + i].landings == round[i].landings
    }
  }
}

// Counts back from the latest bar, for as long as each has the landings of the bar that came
// `length` before it.
fn count_echoes(bars: [Bar], length: Size) -> Size {
  require length <= bars.size
  claim result + length <= bars.size
  claim every i in bars.size - result..bars.size { bars[i].landings == bars[i - length].landings }

  var start = bars.size
  while start > length and bars[start - 1].landings == bars[start - 1 - length].landings {
    invariant length <= start <= bars.size
    invariant every i in start..bars.size { bars[i].landings == bars[i - length].landings }

    start -= 1
  }

  bars.size - start
}

fn has_landing(bars: [Bar]) -> Bool { bars.any(bar => not bar.landings.is_empty()) }

fn are_alike(a: Bar, b: Bar) -> Bool {
  if a.landings.size != b.landings.size { return false }
  for i, landing in a.landings {
    if (landing - b.landings[i]).abs() > slack { return false }
  }

  true
}

fn has_loose_round(bars: [Bar], length: Size) -> Bool {
  for i in length..bars.size {
    if not are_alike(bars[i], bars[i - length]) { return false }
  }

  true
}

// A short round whose landings wander a little doesn't repeat, but nobody would call it wild.
fn is_nearly_steady(bars: [Bar]) -> Bool {
  latest = bars[max(bars.size - 2 * rounds_needed, 0)..]
  has_loose_round(latest, 1) or has_loose_round(latest, 2) or has_loose_round(latest, 3)
}

pub fn judge(bars: [Bar], was_unsteady: Bool) -> Verdict {
  // A rhythm is repeating only after the same list of landings has come around four times.
  claim if result is :repeating(round) { ends_with_rounds(bars, round, 4) }

  // Silence is never called a rhythm, and a cup that has just been in the air is never called
  // still.
  claim if result is :repeating(round) {
    any bar in round { bar.landings.size > 0 }
  }

  claim if result is :still { bars.size >= 4 and not bars[bars.size - 1].was_airborne }

  if bars.size >= rounds_needed
      and not bars[bars.size - rounds_needed..].any(bar => bar.was_airborne) {
    return :still
  }

  var most_rounds = 0
  for length in 1..=min(longest_round, bars.size) {
    round = bars[bars.size - length..]
    if not has_landing(round) { continue }
    echoes = count_echoes(bars, length)
    if echoes >= (rounds_needed - 1) * length { return :repeating(round) }
    most_rounds = max(most_rounds, 1 + echoes / length)
  }

  // Clatter sometimes echoes itself by chance, so it doesn't go back to counting rounds.
  if was_unsteady or bars.size >= memory or (bars.size >= patience and most_rounds < 2) {
    return if is_nearly_steady(bars) { :drifting } else { :clatter }
  }

  :listening(most_rounds)
}

fn name(round: [Bar]) -> Rhythm {
  claim result.is_repeating()

  ringing_bars = round.count(bar => not bar.landings.is_empty())
  match round.size {
    1 => if round[0].landings.size == 1 { :once } else { :rattle }
    2 => if ringing_bars == 1 { :every_other } else { :limp }
    3 => if ringing_bars == 1 { :every_third } else { :waltz }
    else => :phrase
  }
}

pub fn Verdict.rhythm(self) -> Rhythm? {
  claim (result is some(rhythm) and rhythm.is_repeating()) == (self is :repeating(_))

  match self {
    :listening(_) => none
    :still => Rhythm.still
    :repeating(round) => name(round)
    :drifting => Rhythm.drift
    :clatter => Rhythm.clatter
  }
}

// Follows one cup, a bar at a time.
pub type Listener { pub readonly bars: List<Bar>, pub readonly verdict: Verdict }
  // So a label goes as soon as a bar breaks the round.
  claim if @verdict is :repeating(round) { ends_with_rounds(@bars, round, 4) }

pub fn Listener.new() -> Listener { Listener { bars: [], verdict: :listening(0) } }

pub fn Listener.hear(edit self, take bar: Bar) {
  claim @bars == (old @bars)[if old @bars.size < memory { 0 } else { 1 }..] + [bar]

  if @bars.size >= memory { _ = @bars.remove(0) }
  @bars.push(bar)
  @verdict = judge(@bars, @verdict is :drifting | :clatter)
}
