// Turns what happened on the shelf into sounds.
import ./shelf { Blow, Events, Landing }

pub port Speaker {
  // A browser allows sound only after a click or a key press, so each of those calls this.
  wake()

  // Says what time it is on the shelf, before the sounds that follow that time.
  keep_time(time: Int)
  thud(blow: Blow)
  chime(landing: Landing)
}

pub fn play(events: Events) {
  // Each chime comes from exactly one landing, and each landing has its chime.
  claim Speaker.chime.calls.map(call => call.args.landing) == events.landings

  for blow in events.blows { Speaker.thud(blow) }
  for landing in events.landings { Speaker.chime(landing) }
}

// Frames come unevenly, so a sound is booked this many seconds ahead, to play exactly in time.
const lead = 0.03

// Gives what to add to the shelf's time to get the audio clock's. It keeps the last offset for as
// long as it can, since every change is a stumble in the rhythm.
pub fn clock_offset(last_offset: F64, shelf_seconds: F64, audio_seconds: F64) -> F64 {
  ahead = shelf_seconds + last_offset - audio_seconds
  if 0.0 < ahead < 4.0 * lead { last_offset } else { audio_seconds + lead - shelf_seconds }
}
