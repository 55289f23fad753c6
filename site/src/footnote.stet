// What the footnote has to say. That's the line under a tune's steps, which tray.stet draws.
import ./notices
import ./player
import ./tunes

pub type Content = notices(Text) | waiting | linked | hint

pub live latest: Content = if not notices.sentences.is_empty() {
  :notices(notices.sentences.join(" "))
} else if player.is_waiting and not player.is_paused {
  :waiting
} else if tunes.is_linked {
  :linked
} else {
  :hint
}

// A pinned footnote stays in view however many steps there are, so it may lie over them.
pub fn Content.is_pinned(self) -> Bool { self is :notices(_) | :waiting }
