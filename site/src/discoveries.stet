// What the player has found, which the browser keeps from one visit to the next.
import storage
import widgets/dialog
import widgets/toasts
import ./atlas { Atlas, Find }
import ./player
import ./rhythm { Rhythm }
import ./shelf

// Only :unsent outlasts a crash of the browser. Until something is saved there, the map is whatever
// an earlier version of the page left in :local.
live earlier = storage.slot("atlas", Atlas())
live saved = storage.slot("atlas", @earlier.value, area: :unsent)
pub live found = @saved.value
pub live playing = find_playing()
pub live blows_to_go = player.tea_shelf.blows_to_go(player.blows_since_stop)
live earned = find_earned()

// The pattern that's playing, once the driver is at the control's setting and every cup is named.
fn find_playing() -> Find? {
  // A pattern is credited to the setting that played it, and not to one that's yet to be struck.
  claim if result is some(find) {
    find.setting == player.tea_shelf.setting and player.tea_shelf.pattern() == find.pattern
  }

  // The wait before a tune discovers nothing.
  claim if player.performance is some(now) and now.is_waiting() { result is none }

  if not player.is_driving or player.tea_shelf.setting != player.control { return none }
  Find { setting: player.control, pattern: try player.tea_shelf.pattern() }
}

// The pattern that's playing, once it counts.
fn find_earned() -> Find? {
  spec is_waiting = player.performance is some(now) and now.is_waiting()
  spec is_going = player.is_running and not is_waiting and not player.is_paused
  spec is_held = is_going and player.tea_shelf.setting == player.control
  spec in_a_row = min(shelf.blows_at_setting(player.tea_shelf), player.blows_since_stop)
  spec is_steady =
    player.tea_shelf.pattern() is some(named) and not named.has(:drift) and not named.has(:clatter)

  // Nothing waits for more than thirty blows, and a steady pattern doesn't wait at all.
  claim if is_held and (in_a_row >= 30 or is_steady) { result is not none }

  if @blows_to_go == 0 and not player.is_paused { @playing } else { none }
}

task record_patterns {
  restart on @earned

  record(@earned else return)

  // If another tab clears the map or saves over it, what's playing here goes back on it. A hidden
  // tab isn't playing, and gets no frames.
  loop {
    _ = await Window.next_frame()
    heard = @earned else return
    if not @found.has_near(heard) { record(heard) }
  }
}

// Whether the shelf is playing this, and has had thirty blows if any cup drifts or clatters.
spec fn is_earned(find: Find, tea_shelf: shelf.Shelf, blows_since_stop: Int) -> Bool {
  find.setting == tea_shelf.setting
    and tea_shelf.pattern() == find.pattern
    and if find.pattern.has(:drift) or find.pattern.has(:clatter) {
      shelf.blows_at_setting(tea_shelf) >= 30 and blows_since_stop >= 30
    }
}

fn record(heard: Find) {
  proved require is_earned(heard, player.tea_shelf, player.blows_since_stop)
  proved require not player.is_paused

  save_and_announce(heard)
}

// New labels, a large map's save and a toast would hold up the beat together, so each has a frame.
action save_and_announce(heard: Find) {
  overlap if running

  _ = await Window.next_frame()
  fresh = Rhythm.all.filter(rhythm => heard.pattern.has(rhythm) and not @found.has_rhythm(rhythm))
  @saved.change(it => it.record(heard))
  if fresh.is_empty() { return }

  _ = await Window.next_frame()
  toasts.show("New in the book: {fresh.map(rhythm => rhythm.title).join(", ")}", duration: 3s)
}

fn cancel_saving() { save_and_announce.stop() }

pub action ask_to_clear() {
  skip if running

  detail = "Every pattern and rhythm that you’ve found will be forgotten."
  if await dialog.confirm("Clear the map?", detail: detail, accept: "Clear", is_destructive: true) {
    player.stop()
    cancel_saving()
    @saved.set(Atlas())
    @earlier.set(Atlas())
  }
}
