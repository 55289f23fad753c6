// The page's state: the control, and the shelf that it plays.
import ./speaker { Speaker }
import ./setting { Setting }
import ./shelf { Landing, Shelf }
import ./plank { ticks_per_blow }

// How many blows back the landings are kept, for drawing.
pub const blows_remembered = 12

// A hidden tab gets no frames, so a longer gap than this many milliseconds is cut short.
const longest_frame = 100.0

pub var control = Setting { speed: 170, force: 30 }
pub var is_running = false
pub var is_muted = false
pub var tea_shelf = Shelf()
pub var recent_landings: List<Landing> = []

// The latest blow that came while the driver was stopped. To the shelf, it just had no force.
var missed_blow = 0
pub live blows_since_stop = max(@tea_shelf.tick / ticks_per_blow - @missed_blow - 1, 0)

pub live next_blow = if @is_running { @control } else { Setting { ..@control, force: 0 } }

pub fn allow_sound() { Speaker.wake() }

pub fn move_control(to: Setting) { @control = to }

pub fn start() {
  allow_sound()
  @is_running = true
}

pub fn stop() { @is_running = false }

pub fn switch_driver() {
  if @is_running { stop() } else { start() }
}

pub fn switch_sound() {
  allow_sound()
  @is_muted = not @is_muted
}

// The cups go on moving after the driver stops, until they've all come down.
task animate {
  run while @is_running or not @tea_shelf.is_at_rest()

  var last_frame = await Window.next_frame()
  var time = @tea_shelf.time
  loop {
    now = await Window.next_frame()
    time += (min(now - last_frame, longest_frame) * 1e6).to_int() else panic("a frame has no time")
    last_frame = now
    play_until(time)
  }
}

fn play_until(time: Int) {
  claim @tea_shelf.time >= time

  // The shelf that's heard is the one that's drawn.
  claim if old @is_muted {
    speaker.chimes().is_empty()
  } else {
    @tea_shelf.reported == (old @tea_shelf).reported + speaker.chimes()
  }

  // A running driver takes the control's setting at its next blow.
  claim if old @is_running
      and @tea_shelf.tick / ticks_per_blow > (old @tea_shelf).tick / ticks_per_blow {
    @tea_shelf.setting == old @control
  }

  last_blow = @tea_shelf.tick / ticks_per_blow
  landings = speaker.play(edit @tea_shelf, time, @next_blow, @is_muted)
  blow = @tea_shelf.tick / ticks_per_blow
  if blow > last_blow and not @is_running { @missed_blow = blow }
  if landings.is_empty() { return }
  oldest = @tea_shelf.tick - blows_remembered * ticks_per_blow
  @recent_landings = @recent_landings.filter(landing => landing.tick >= oldest) + landings
}
