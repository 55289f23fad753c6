// The player's tunes, which the browser keeps and its tabs share.
import storage
import uuid
import ./draft { Draft, Edit }

// Each tune is saved by itself, so an edit to one can't lose another.
live saved = storage.records<Draft>("tunes")

pub data Kept { key id: Text, draft: Draft }

// The oldest comes first, since an id begins with the time.
pub live kept = @saved.all.map((id, draft) => Kept { id, draft }).sorted_by(it => it.id)
pub live is_loading = @saved.is_loading

pub fn get(id: Str) -> Draft? { @saved.all.get(id) }

// Returns the new tune's id.
pub fn add(draft: Draft) -> Text {
  id = "{uuid.v7(Clock.now(), Random.bytes(16))}"
  @saved.set(id, draft)
  id
}

// Returns false if the tune has gone, and fails with a Refusal if the edit is refused.
pub fn change(id: Str, wanted: Edit) -> Bool { @saved.change(id, it => it.apply(wanted)) }

pub fn remove(id: Str) { @saved.remove(id) }
