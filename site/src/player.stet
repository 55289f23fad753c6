// The page's state: the control, any tune that has it, and the shelf that it plays.
import ./draft { Draft }
import ./performance { Performance }
import ./speaker { Speaker }
import ./setting { Setting }
import ./shelf { Landing, Shelf, blow_at }
import ./plank { ticks_per_blow }

// How many blows back the landings are kept, for drawing.
pub const blows_remembered = 12

// A hidden tab gets no frames, so a longer gap than this many nanoseconds is cut short. That's less
// than a blow, so a tune gets to choose every one.
const longest_frame = 100_000_000

pub var control = Setting { speed: 170, force: 30 }
pub var is_running = false
pub var is_muted = false
pub var tea_shelf = Shelf()
pub var recent_landings: List<Landing> = []
pub var recital: Performance? = none
pub var is_looping = false

pub live playing_draft = @recital?.draft
pub live is_playing_tune = @recital is not none
pub live is_waiting = @recital is some(now) and now.is_waiting()
pub live is_paused = @recital is some(now) and now.is_paused

// Whether the driver is giving the control's setting, by hand or for a tune.
pub live is_driving = @is_running and not @is_waiting

// The latest blow that came while the driver was stopped or waiting. To the shelf, it just had no
// force.
var missed_blow = 0
pub live blows_since_stop = max(@tea_shelf.blow_number() - @missed_blow - 1, 0)

live is_settled = @tea_shelf.is_settled()
live coming = @recital?.next(@is_settled, @is_looping)

pub live next_blow = if @coming is some(then) {
  then.setting()
} else if @is_running and not @is_playing_tune {
  @control
} else {
  Setting { ..@control, force: 0 }
}

pub fn allow_sound() { Speaker.wake() }

// These two are the player's hand, which takes over from a tune.
pub fn move_control(to: Setting) {
  @recital = none
  @control = to
}

pub fn start() {
  allow_sound()
  @recital = none
  @is_running = true
}

pub fn stop() {
  @recital = none
  @is_running = false
}

pub fn play_tune(draft: Draft) {
  called = Performance.of(draft, @control.speed) else return
  start()
  @recital = called
}

// A driver that's going by hand is left alone.
pub fn stop_tune() {
  if @is_playing_tune { stop() }
}

pub fn switch_pause() {
  allow_sound()
  pause_or_resume()
}

fn pause_or_resume() {
  claim @recital?.is_paused == (old @recital).map(was => not was.is_paused)

  // The tune keeps its place, and the shelf and the knob keep theirs, so no blow is lost or added.
  claim @recital?.draft == old @recital?.draft and @recital?.stage == old @recital?.stage
  claim identical(@tea_shelf, old @tea_shelf) and @control == old @control
  claim @is_running == old @is_running

  if edit @recital is some(now) { now.switch_pause() }
}

pub fn set_looping(is_on: Bool) { @is_looping = is_on }

// `was_running` is from when the press began.
pub fn switch_driver(was_running: Bool) {
  claim @is_running == not (was_running or old @is_running) and @recital is none

  if was_running or @is_running { stop() } else { start() }
}

pub fn switch_sound() {
  allow_sound()
  @is_muted = not @is_muted
}

// The cups go on moving after the driver stops, until they've all come down. A pause holds them
// where they are, or else the rest of the tune would land differently.
task animate {
  run while not @is_paused and (@is_running or not @tea_shelf.is_at_rest())

  var last_frame = await Window.next_frame()

  // The shelf moves in whole ticks, so a frame leaves it this many nanoseconds ahead.
  var ahead: Size = 0
  loop {
    now = await Window.next_frame()

    // A pause stops this task, but a proof can't see that.
    if @is_paused { continue }
    gap = ((now - last_frame) * 1e6).to_int() else panic("a frame has no time")
    time = @tea_shelf.time - ahead + min(gap, longest_frame)
    last_frame = now
    play_until(time)
    ahead = @tea_shelf.time - time
  }
}

fn play_until(time: Int) {
  proved require time <= @tea_shelf.time + longest_frame

  // Nothing else can run the shelf, so a paused tune has no blow.
  proved require not @is_paused

  spec began_in = blow_at((old @tea_shelf).tick)
  claim @tea_shelf.time >= time

  // The shelf that's heard is the one that's drawn.
  claim if old @is_muted {
    speaker.chimes().is_empty()
  } else {
    @tea_shelf.reported == (old @tea_shelf).reported + speaker.chimes()
  }

  // A running driver takes the control's setting at its next blow.
  claim if old @is_running
      and old @recital is none
      and blow_at(@tea_shelf.tick) > blow_at((old @tea_shelf).tick) {
    @tea_shelf.setting == old @control
  }

  // No frame has two blows. A tune moves on by one just when the shelf does, and that blow is its.
  claim began_in <= blow_at(@tea_shelf.tick) <= began_in + 1
  claim if blow_at(@tea_shelf.tick) == began_in or old @recital is none {
    follow_tune.calls.is_empty()
  }

  claim if blow_at(@tea_shelf.tick) > began_in and old @recital is some(was) {
    performance.follows(was, @recital, (old @tea_shelf).is_settled(), old @is_looping)
      and if @recital is some(now) {
        @is_running
          and @tea_shelf.setting == now.setting()
          and (now.is_waiting() or @control == now.setting())
      } else {
        not @is_running and @tea_shelf.setting.force == 0
      }
  }

  last_blow = @tea_shelf.blow_number()
  (has_tune, after_blow) = (@is_playing_tune, copy @coming)
  landings = speaker.play(edit @tea_shelf, time, @next_blow, @is_muted)
  blow = @tea_shelf.blow_number()
  if blow > last_blow and has_tune { follow_tune(after_blow) }
  if blow > last_blow and not @is_driving { @missed_blow = blow }
  if landings.is_empty() { return }
  oldest = @tea_shelf.tick - blows_remembered * ticks_per_blow
  @recent_landings = @recent_landings.filter(landing => landing.tick >= oldest) + landings
}

// The knob goes with the blow that has just been struck, and stays where the tune leaves it.
fn follow_tune(take now: Performance?) {
  if now is some(playing) and not playing.is_waiting() { @control = playing.setting() }
  @is_running = now is not none
  @recital = now
}
