// The player's tunes, which the browser keeps, and the one that's open.
import storage
import uuid
import widgets/dialog
import ./draft { Draft, Edit }
import ./player

// Each tune is saved by itself, so an edit to one can't lose another.
live saved = storage.records<Draft>("tunes")

pub data Kept { key id: Text, draft: Draft }

// The oldest comes first, since an id begins with the time.
pub live kept = @saved.all.map((id, draft) => Kept { id, draft }).sorted_by(it => it.id)
pub live is_loading = @saved.is_loading

pub var open_id: Text? = none
pub live shown: Draft? = if @open_id is some(id) { @saved.all.get(id) } else { none }

// A sentence about the latest thing that was asked for, such as why it was refused.
pub var notice = ""

fn save_new(draft: Draft) -> Text {
  id = "{uuid.v7(Clock.now(), Random.bytes(16))}"
  @saved.set(id, draft)
  id
}

pub fn open(id: Str) {
  @notice = ""
  @open_id = id
}

pub fn start_new() { open(save_new(Draft())) }

pub fn add_setting() {
  if @shown is none { start_new() }
  change(:add(player.control))
}

pub fn change(wanted: Edit) {
  id = @open_id else return
  @notice = ""
  _ = @saved.change(id, it => it.apply(wanted)) catch refusal { @notice = refusal.sentence() }
}

pub fn set_blows(id: Size, typed: Str) {
  if typed.trim().to_int() is some(blows) {
    change(:set_blows(id, blows))
  } else {
    @notice = draft.Refusal.bad_blows.sentence()
  }
}

pub action ask_to_delete(tune: Kept) {
  skip if running

  question = "Delete “{tune.draft.name}”?"
  if await dialog.confirm(question, accept: "Delete", is_destructive: true) { delete(tune.id) }
}

fn delete(id: Str) {
  @notice = ""
  @saved.remove(id)
}
