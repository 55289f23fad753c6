// Turns what happened on the shelf into sounds.
import ./setting { Setting }
import ./shelf { Blow, Landing, Shelf }

pub port Speaker {
  // A browser allows sound only after a click or a key press, so each of those calls this.
  wake()

  // Says what time it is on the shelf, before the sounds that follow that time. None of those
  // comes before `quiet_until`.
  keep_time(time: Int, quiet_until: Int)
  thud(blow: Blow)
  chime(landing: Landing)
}

// Runs the shelf until `time`, sounds what happens, and returns the landings. It takes the shelf
// and not a list of landings, so that a caller can't make one up or play one twice.
pub fn play(edit tea_shelf: Shelf, time: Int, wanted: Setting, is_muted: Bool) -> List<Landing> {
  // Each chime comes from exactly one new landing, and each of those has its chime.
  claim tea_shelf.reported == old tea_shelf.reported + result
  claim chimes() == if is_muted { [] } else { result }

  // The shelf does move on, muted or not, and no further than it was asked to.
  claim if time > old tea_shelf.time { time <= tea_shelf.time < time + 1_000_000 }

  // The speaker is told the time first, and is never asked for a chime that's already past.
  claim before Speaker.keep_time(now, quiet_until) { now <= quiet_until }
  claim before Speaker.chime(landing) {
    last Speaker.keep_time(now, quiet_until) returned _
      and now < landing.time
      and quiet_until <= landing.time
  }

  start = tea_shelf.time
  events = tea_shelf.run_until(time, wanted)
  times = events.landings.map(landing => landing.time) + events.blows.map(blow => blow.time)
  Speaker.keep_time(start, times.min() else tea_shelf.time)
  if not is_muted {
    for blow in events.blows { Speaker.thud(blow) }
    for landing in events.landings { Speaker.chime(landing) }
  }

  events.landings
}

// The landings that the speaker has been asked to ring.
pub spec fn chimes() -> [Landing] { Speaker.chime.calls.map(call => call.args.landing) }

// Frames come unevenly, so a sound is booked this many seconds ahead, to play exactly in time.
const lead = 0.03

// Gives what to add to the shelf's time to get the audio clock's. It keeps the last offset for as
// long as it can, since every change is a stumble in the rhythm. So after a slow frame, the shelf
// is left to catch up if it has nothing to sound meanwhile.
pub fn clock_offset(
  last_offset: F64,
  shelf_seconds: F64,
  quiet_until: F64,
  audio_seconds: F64,
) -> F64 {
  // For the first thirty years, the shelf's next sound is never in the audio clock's past, where it
  // would play late, nor is the shelf an eighth of a second ahead.
  claim if 0.0 <= shelf_seconds <= quiet_until <= 1e9 and 0.0 <= audio_seconds <= 1e9 {
    quiet_until + result - audio_seconds > 0.0 and shelf_seconds + result - audio_seconds < 0.125
  }

  is_in_time = quiet_until + last_offset - audio_seconds > 0.0
  is_prompt = shelf_seconds + last_offset - audio_seconds < 4.0 * lead
  if is_in_time and is_prompt { last_offset } else { audio_seconds + lead - shelf_seconds }
}
