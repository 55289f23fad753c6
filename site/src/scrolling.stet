// Scrolls the page for a tune that came in a link. It goes by ids in tray.stet and scene.stet.
import page

pub fn reveal_toolbar() { Window.scroll_into_view("toolbar") }

// Returns whether it had to scroll. The whole scene comes too, so that the cups have room to hop.
pub fn reveal_cups() -> Bool {
  cups = page.rect("#cups") else panic("the cups are always drawn")
  (_, height) = Window.size()
  is_cut_off = cups.y < 0.0 or cups.y + cups.height > F64(height)
  if is_cut_off { Window.scroll_into_view("scene") }
  is_cut_off
}
