// The player's tunes, which the browser keeps, and the one that's open.
import browser
import router
import storage
import uuid
import widgets/dialog
import ./draft { Draft, Edit }
import ./link
import ./notices
import ./player
import ./scrolling

// Each tune is saved by itself, so an edit to one can't lose another.
live saved = storage.records<Draft>("tunes")

pub data Kept { key id: Text, draft: Draft }

// The oldest comes first, since an id begins with the time.
pub live kept = @saved.all.map((id, draft) => Kept { id, draft }).sorted_by(it => it.id)
pub live is_loading = @saved.is_loading

// Where the open tune is from. One from a link has no id until it's kept, so no edit can reach it.
type Source = nothing | own(id: Text) | linked(Draft)

var source = Source.nothing
pub live open_id: Text? = if @source is :own(id) { id } else { none }
pub live is_linked = @source is :linked(_)

// The open tune as it's now saved, or as it came in its link. "Play" and edits go by this.
live current: Draft? = match @source {
  :nothing => none
  :own(id) => @saved.all.get(id)
  :linked(sent) => sent
}

pub live can_play = @current is some(open) and not open.rows.is_empty()

// Only the open tune ever plays. Until it ends, it shows the steps that it had at "Play", whatever
// another tab does to them.
pub live shown: Draft? = if player.playing_draft is some(playing) {
  playing.with_name(@current?.name else playing.name)
} else {
  @current
}

pub live can_send = @shown is some(open) and not open.rows.is_empty()

// The browser wouldn't copy the link, so the page shows it.
pub var is_showing_link = false

fn save_new(draft: Draft) -> Text {
  id = "{uuid.v7(Clock.now(), Random.bytes(16))}"
  @saved.set(id, draft)
  id
}

fn show(next: Source) {
  @is_showing_link = false
  @source = next

  // Otherwise a reload would bring the link back.
  if next is :own(_) and not router.fragment().is_empty() { router.replace("/") }
}

pub fn open(id: Str) {
  if @open_id != id { player.stop_tune() }
  show(:own(id))
}

pub fn start_new() { open(save_new(Draft())) }

pub fn add_setting() {
  if @current is none { start_new() }
  change(:add(player.control))
}

pub fn change(wanted: Edit) {
  id = @open_id else return
  is_there = @saved.change(id, it => it.apply(wanted)) catch refusal {
    notices.say(refusal.sentence())
    return
  }

  if not is_there {
    notices.say("This tune has been deleted in another tab.")
  } else if wanted is not :rename(_) and @current?.rows != player.playing_draft?.rows {
    player.stop_tune()
  }
}

pub fn set_blows(id: Size, typed: Str) {
  if typed.trim().to_int() is some(blows) {
    change(:set_blows(id, blows))
  } else {
    notices.say(draft.Refusal.bad_blows.sentence())
  }
}

pub fn play() { player.play_tune(@current else return) }

pub action ask_to_delete(tune: Kept) {
  skip if running

  question = "Delete “{tune.draft.name}”?"
  if await dialog.confirm(question, accept: "Delete", is_destructive: true) { delete(tune.id) }
}

fn delete(id: Str) {
  if @open_id == id { player.stop_tune() }
  @saved.remove(id)
}

pub fn link_to(written: Draft) -> Text { "{window.origin}/#{link.write(written.tune())}" }

pub action copy_link() {
  skip if running

  written = @shown else return
  is_copied = await Clipboard.write(link_to(written))
  @is_showing_link = not is_copied
  if is_copied { notices.say("The link is copied.") }
}

// A link may also be pasted into a tab that's playing, or left by Back.
task follow_link {
  restart on router.fragment()

  if @is_linked {
    player.stop_tune()
    show(:nothing)
  }

  if router.fragment().is_empty() { return }
  notices.clear()
  if link.read(router.fragment()) is some(sent) {
    player.stop()
    show(:linked(Draft.of(sent)))
  } else {
    notices.say(
      "The tune in this link is cut short, malformed or past a limit, so it wasn’t opened."
    )
  }

  scrolling.reveal_toolbar()
}

// It's still the same tune, so it plays on.
pub fn keep() {
  :linked(sent) = copy @source else return
  show(:own(save_new(sent)))
}
