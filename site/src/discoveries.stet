// What the player has found, which the browser keeps from one visit to the next.
import storage
import ./atlas { Atlas, Find }
import ./player

live saved = storage.slot("atlas", Atlas())
pub live found = @saved.value
pub live playing = find_playing()

// The pattern that's playing, once the driver is at the control's setting and every cup is named.
fn find_playing() -> Find? {
  if not player.is_running or player.tea_shelf.setting != player.control { return none }
  Find { setting: player.control, pattern: try player.tea_shelf.pattern() }
}

task record_patterns {
  restart on @playing

  heard = @playing else return
  @saved.change(it => it.record(heard))
}
