// The tune that's open, and what the player can do to it.
import router
import widgets/dialog
import ./draft { Draft, Edit }
import ./notices
import ./player
import ./saved_tunes { Kept }
import ./sending

// Where the open tune is from. One from a link has no id until it's kept, so no edit can reach it.
type Source = nothing | own(id: Text) | linked(Draft)

var source = Source.nothing
pub live open_id: Text? = if @source is :own(id) { id } else { none }
pub live is_linked = @source is :linked(_)

// The open tune as it's now saved, or as it came in its link. "Play" and edits go by this.
live current: Draft? = match @source {
  :nothing => none
  :own(id) => saved_tunes.get(id)
  :linked(sent) => sent
}

pub live can_play = @current is some(open) and not open.rows.is_empty()

// Only the open tune ever plays. Until it ends, it shows the steps that it had at "Play", whatever
// another tab does to them.
pub live shown: Draft? = if player.playing_draft is some(playing) {
  playing.with_name(@current?.name else playing.name)
} else {
  @current
}

pub live can_send = @shown is some(open) and not open.rows.is_empty()

fn show(next: Source) {
  sending.hide_link()
  @source = next

  // Otherwise a reload would bring the link back.
  if next is :own(_) and not router.fragment().is_empty() { router.replace("/") }
}

pub fn open(id: Str) {
  if @open_id != id { player.stop_tune() }
  show(:own(id))
}

pub fn start_new() { open(saved_tunes.add(Draft())) }

pub fn open_linked(sent: Draft) {
  player.stop()
  show(:linked(sent))
}

pub fn close_linked() {
  if not @is_linked { return }
  player.stop_tune()
  show(:nothing)
}

// It's still the same tune, so it plays on.
pub fn keep() {
  :linked(sent) = copy @source else return
  show(:own(saved_tunes.add(sent)))
}

pub fn add_setting() {
  if @current is none { start_new() }
  change(:add(player.control))
}

pub fn change(wanted: Edit) {
  id = @open_id else return
  is_there = saved_tunes.change(id, wanted) catch refusal {
    notices.say(refusal.sentence())
    return
  }

  if not is_there {
    notices.say("This tune has been deleted in another tab.")
  } else if wanted is not :rename(_) and @current?.rows != player.playing_draft?.rows {
    player.stop_tune()
  }
}

pub fn set_blows(id: Size, typed: Str) {
  if typed.trim().to_int() is some(blows) {
    change(:set_blows(id, blows))
  } else {
    notices.say(draft.Refusal.bad_blows.sentence())
  }
}

pub fn play() { player.play_tune(@current else return) }

pub action ask_to_delete(tune: Kept) {
  skip if running

  question = "Delete “{tune.draft.name}”?"
  if await dialog.confirm(question, accept: "Delete", is_destructive: true) { delete(tune.id) }
}

fn delete(id: Str) {
  if @open_id == id { player.stop_tune() }
  saved_tunes.remove(id)
}
