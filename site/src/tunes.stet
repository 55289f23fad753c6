// The player's tunes, which the browser keeps, and the one that's open.
import storage
import uuid
import widgets/dialog
import ./draft { Draft, Edit }
import ./player

// Each tune is saved by itself, so an edit to one can't lose another.
live saved = storage.records<Draft>("tunes")

pub data Kept { key id: Text, draft: Draft }

// The oldest comes first, since an id begins with the time.
pub live kept = @saved.all.map((id, draft) => Kept { id, draft }).sorted_by(it => it.id)
pub live is_loading = @saved.is_loading

pub var open_id: Text? = none
live latest: Draft? = if @open_id is some(id) { @saved.all.get(id) } else { none }
pub live can_play = @latest is some(open) and not open.rows.is_empty()

// Only the open tune ever plays. Until it ends, it shows the steps that it had at "Play", whatever
// another tab does to them.
var played = Draft()

pub live shown: Draft? = if player.is_playing_tune {
  @played.with_name(@latest?.name else @played.name)
} else {
  @latest
}

// A sentence about the latest thing that was asked for, such as why it was refused.
pub var notice = ""

fn save_new(draft: Draft) -> Text {
  id = "{uuid.v7(Clock.now(), Random.bytes(16))}"
  @saved.set(id, draft)
  id
}

pub fn open(id: Str) {
  @notice = ""
  if @open_id != id { player.stop_tune() }
  @open_id = id
}

pub fn start_new() { open(save_new(Draft())) }

pub fn add_setting() {
  if @latest is none { start_new() }
  change(:add(player.control))
}

pub fn change(wanted: Edit) {
  id = @open_id else return
  @notice = ""
  is_there = @saved.change(id, it => it.apply(wanted)) catch refusal {
    @notice = refusal.sentence()
    return
  }

  if not is_there {
    @notice = "This tune has been deleted in another tab."
  } else if wanted is not :rename(_) and @latest?.rows != @played.rows {
    player.stop_tune()
  }
}

pub fn set_blows(id: Size, typed: Str) {
  if typed.trim().to_int() is some(blows) {
    change(:set_blows(id, blows))
  } else {
    @notice = draft.Refusal.bad_blows.sentence()
  }
}

pub fn play() {
  @notice = ""
  @played = @latest else return
  player.play_tune(@played.tune().steps)
}

pub action ask_to_delete(tune: Kept) {
  skip if running

  question = "Delete “{tune.draft.name}”?"
  if await dialog.confirm(question, accept: "Delete", is_destructive: true) { delete(tune.id) }
}

fn delete(id: Str) {
  @notice = ""
  if @open_id == id { player.stop_tune() }
  @saved.remove(id)
}
