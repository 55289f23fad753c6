fn bar(landings: [Int]) -> Bar { Bar { landings, was_airborne: true } }

fn listener_after(bars: [List<Int>]) -> Listener {
  var listener = Listener()
  for landings in bars { listener.hear(bar(landings)) }
  listener
}

const rounds: List<(Rhythm, List<List<Int>>)> = [
  (:once, [[7]]),
  (:rattle, [[7, 12]]),
  (:every_other, [[], [7]]),
  (:limp, [[7], [9]]),
  (:every_third, [[], [], [3]]),
  (:waltz, [[7], [], [9, 20]]),
  (:phrase, [[1], [2], [1], [3]]),
  (:phrase, [[1], [2], [3], [4], []]),
  (:phrase, [[1], [1], [1], [2], [2], [2]]),
]

test "a round is named as it ends for the fourth time, and no sooner" {
  (rhythm, round) = rounds[each(0..rounds.size)]
  var listener = Listener()
  for _ in 0..4 {
    for landings in round {
      expect listener.verdict.rhythm() is none
      listener.hear(bar(landings))
    }
  }

  expect listener.verdict == :repeating(round.map(landings => bar(landings)))
  expect listener.verdict.rhythm() == rhythm
}

test "a cup's rounds are counted while it's being listened to" {
  expect listener_after([[7]]).verdict == :listening(1)
  expect listener_after([[7], [7], [7]]).verdict == :listening(3)
  expect listener_after([[2], [], [7], [], [7]]).verdict == :listening(2)
}

test "a landing that's late, extra or missing takes the label away" {
  var listener = listener_after([[7], [7], [7], [7], [7]])
  odd_bars: List<List<Int>> = [[8], [7, 9], []]
  listener.hear(bar(odd_bars[each(0..3)]))
  for _ in 0..3 {
    listener.hear(bar([7]))
    expect listener.verdict.rhythm() is none
  }
}

test "a silent cup is still only if it's seated" {
  expect judge(List.filled(4, Bar {}), false) == :still
  expect judge(List.filled(3, Bar {}), false) == :listening(0)
  expect listener_after([[], [], [], []]).verdict == :listening(0)
}

test "twelve blows with no round are clatter, until a round is confirmed" {
  var listener = listener_after(List.filled_by(11, i => List.filled(1, i * 17 % 48)))
  expect listener.verdict == :listening(1)
  for _ in 0..3 {
    listener.hear(bar([30]))
    expect listener.verdict == :clatter
  }

  listener.hear(bar([30]))
  expect listener.verdict.rhythm() == :once
}

test "a landing that comes a little later each time is drifting, and isn't repeating" {
  listener = listener_after(List.filled_by(12, i => List.filled(1, i)))
  expect listener.verdict.rhythm() == :drift and not Rhythm.drift.is_repeating()
}

test "one wild blow rules out drifting for sixteen, unless it's among the first four" {
  wild = each(1..35)
  var listener = Listener()
  for blow in 1..=52 {
    listener.hear(if blow == wild { bar([]) } else { bar([(blow - 26).abs()]) })
    if blow < 12 { continue }
    is_in_window = wild > 4 and wild <= blow < wild + 16
    expect listener.verdict == if is_in_window { :clatter } else { :drifting }
  }
}

test "a round that has come four times is always found, whole and not doubled" (
  before: List<Bool>,
  tail: List<Bool>,
) {
  round = tail[..min(tail.size, 7)]
  heard = before + round + round + round + round
  bars = heard.map(is_late => bar([if is_late { 9 } else { 7 }]))
  whole = [1, 2, 3, 4, 5, 6].last_where(length => {
    if heard.size < 4 * length { return false }
    last = heard[heard.size - length..]
    is_doubled = [1, 2, 3].any(turn => turn < length and last[turn..] + last[..turn] == last)
    heard[heard.size - 4 * length..] == last + last + last + last and not is_doubled
  })

  found: Int? = if judge(bars, false) is :repeating(repeated) { repeated.size } else { none }
  expect found == whole
}

// Some shorter round has always just come twice in this one, but none ever comes four times.
test "a cup that keeps starting rounds and never finishes one is named after thirty blows" {
  round = [8, 7, 8, 7, 7, 8, 7, 7]
  var listener = Listener()
  for blow in 1..=60 {
    listener.hear(bar([round[blow % 8]]))
    expect listener.verdict.rhythm() == if blow < 30 { none } else { Rhythm.drift }
  }
}

// These are all the rounds of up to six blows that two kinds of hop can make.
test "once a round has come four times, its name stays for as long as it's played" {
  (length, late_hops) = (each(1..7), each(0..64))
  var listener = Listener(), names = Set<Rhythm?>()
  for blow in 1..=40 {
    listener.hear(bar([7 + ((late_hops >> (blow % length)) & 1)]))
    if blow >= 4 * length { _ = names.add(listener.verdict.rhythm()) }
  }

  expect names.size == 1 and listener.verdict is :repeating(_)
}
