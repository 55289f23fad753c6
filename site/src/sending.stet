// Gives the player a link to a tune.
import browser
import ./draft { Draft }
import ./link
import ./notices

// The browser wouldn't copy the link, so the page shows it.
pub var is_showing_link = false

pub fn hide_link() { @is_showing_link = false }

pub fn link_to(written: Draft) -> Text { "{window.origin}/#{link.write(written.tune())}" }

pub action copy_link(written: Draft) {
  skip if running

  is_copied = await Clipboard.write(link_to(written))
  @is_showing_link = not is_copied
  if is_copied { notices.say("The link is copied.") }
}
