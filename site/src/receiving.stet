// Opens the tune in the page's address, for as long as that's a link.
import router
import ./draft { Draft }
import ./link
import ./notices
import ./scrolling
import ./tunes

// A link may also be pasted into a tab that's playing, or left by Back.
task follow_link {
  restart on router.fragment()

  tunes.close_linked()
  if router.fragment().is_empty() { return }
  notices.clear()
  if link.read(router.fragment()) is some(sent) {
    tunes.open_linked(Draft.of(sent))
  } else {
    notices.say(
      "The tune in this link is cut short, malformed or past a limit, so it wasn’t opened."
    )
  }

  scrolling.reveal_toolbar()
}
