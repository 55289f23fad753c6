// The page's state: the control, any tune that has it, and the shelf that it plays.
import ./draft { Draft }
import ./performance { Performance, follows }
import ./speaker { Speaker }
import ./setting { Setting }
import ./shelf { Landing, Shelf, blow_at }
import ./plank { ticks_per_blow }

// How many blows back the landings are kept, for drawing.
pub const blows_remembered = 12

// A hidden tab gets no frames, so a longer gap than this many nanoseconds is cut short. That's less
// than a blow, so a tune gets to choose every one.
const longest_frame = 100_000_000

pub var control = Setting { speed: 170, force: 30 }
pub var is_running = false
pub var is_muted = false
pub var tea_shelf = Shelf()
pub var recent_landings: List<Landing> = []
pub var performance: Performance? = none
pub var is_looping = false

pub live playing_draft = @performance?.draft
pub live is_playing_tune = @performance is not none
pub live is_waiting = @performance is some(now) and now.is_waiting()
pub live is_paused = @performance is some(now) and now.is_paused

// Whether the driver is giving the control's setting, by hand or for a tune.
pub live is_driving = @is_running and not @is_waiting

// The latest blow that came while the driver was stopped or waiting. To the shelf, it just had no
// force.
var missed_blow = 0
pub live blows_since_stop = max(@tea_shelf.blow_number() - @missed_blow - 1, 0)

live is_settled = @tea_shelf.is_settled()

// Where the next blow will take the tune.
live next_performance = @performance?.next(@is_settled, @is_looping)

// The setting that the next blow will have.
pub live next_blow = if @next_performance is some(next) {
  next.setting()
} else if @is_running and not @is_playing_tune {
  @control
} else {
  Setting { ..@control, force: 0 }
}

pub fn allow_sound() { Speaker.wake() }

// These two are the player's hand, which takes over from a tune.
pub fn move_control(to: Setting) {
  @performance = none
  @control = to
}

pub fn start() {
  allow_sound()
  @performance = none
  @is_running = true
}

pub fn stop() {
  @performance = none
  @is_running = false
}

pub fn play_tune(draft: Draft) {
  next = Performance.of(draft, @control.speed) else return
  start()
  @performance = next
}

// A driver that's going by hand is left alone.
pub fn stop_tune() {
  if @is_playing_tune { stop() }
}

pub fn switch_pause() {
  allow_sound()
  pause_or_resume()
}

// This is apart from `switch_pause` for its claims' sake. To a proof, a call to the speaker may
// change any var, so they couldn't be proved of a function that wakes it.
fn pause_or_resume() {
  claim @performance?.is_paused == (old @performance).map(was => not was.is_paused)

  // The tune keeps its place, and the shelf and the knob keep theirs, so no blow is lost or added.
  claim @performance?.draft == old @performance?.draft
    and @performance?.stage == old @performance?.stage
  claim identical(@tea_shelf, old @tea_shelf) and @control == old @control
  claim @is_running == old @is_running

  if edit @performance is some(now) { now.switch_pause() }
}

pub fn set_looping(is_on: Bool) { @is_looping = is_on }

// `was_running` is from when the press began.
pub fn switch_driver(was_running: Bool) {
  claim @is_running == not (was_running or old @is_running) and @performance is none

  if was_running or @is_running { stop() } else { start() }
}

pub fn switch_sound() {
  allow_sound()
  @is_muted = not @is_muted
}

// The cups go on moving after the driver stops, until they've all come down. A pause holds them
// where they are, or else the rest of the tune would land differently.
task animate {
  run while not @is_paused and (@is_running or not @tea_shelf.is_at_rest())

  var last_frame = await Window.next_frame()

  // The shelf moves in whole ticks, so a frame leaves it this many nanoseconds ahead.
  var ahead: Size = 0
  loop {
    now = await Window.next_frame()

    // A pause stops this task, but a proof can't see that.
    if @is_paused { continue }
    gap = ((now - last_frame) * 1e6).to_int() else panic("a frame has no time")
    time = @tea_shelf.time - ahead + min(gap, longest_frame)
    last_frame = now
    play_until(time)
    ahead = @tea_shelf.time - time
  }
}

fn play_until(time: Int) {
  proved require time <= @tea_shelf.time + longest_frame

  // Nothing else can run the shelf, so a paused tune has no blow.
  proved require not @is_paused

  spec began_in = blow_at((old @tea_shelf).tick)
  claim @tea_shelf.time >= time

  // The shelf that's heard is the one that's drawn.
  claim if old @is_muted {
    speaker.chimes().is_empty()
  } else {
    @tea_shelf.reported == (old @tea_shelf).reported + speaker.chimes()
  }

  // A running driver takes the control's setting at its next blow.
  claim if old @is_running and old @performance is none and blow_at(@tea_shelf.tick) > began_in {
    @tea_shelf.setting == old @control
  }

  // No frame has two blows. A tune moves on by one just when the shelf does, and that blow is its.
  claim began_in <= blow_at(@tea_shelf.tick) <= began_in + 1
  claim if blow_at(@tea_shelf.tick) == began_in or old @performance is none {
    follow_tune.calls.is_empty()
  }

  claim if blow_at(@tea_shelf.tick) > began_in and old @performance is some(was) {
    follows(was, @performance, (old @tea_shelf).is_settled(), old @is_looping)
      and if @performance is some(now) {
        @is_running
          and @tea_shelf.setting == now.setting()
          and (now.is_waiting() or @control == now.setting())
      } else {
        not @is_running and @tea_shelf.setting.force == 0
      }
  }

  // A blow that the shelf strikes as it runs is the one that was planned before it ran.
  last_blow = @tea_shelf.blow_number()
  (has_tune, next) = (@is_playing_tune, copy @next_performance)
  landings = speaker.play(edit @tea_shelf, time, @next_blow, @is_muted)
  if @tea_shelf.blow_number() > last_blow {
    if has_tune { follow_tune(next) }
    if not @is_driving { @missed_blow = @tea_shelf.blow_number() }
  }

  remember(landings)
}

// The knob goes with the blow that has just been struck, and stays where the tune leaves it.
fn follow_tune(take next: Performance?) {
  @is_running = next is not none
  @performance = next
  if @performance is some(now) and not now.is_waiting() { @control = now.setting() }
}

fn remember(landings: [Landing]) {
  if landings.is_empty() { return }
  oldest = @tea_shelf.tick - blows_remembered * ticks_per_blow
  @recent_landings = @recent_landings.filter(landing => landing.tick >= oldest) + landings
}
