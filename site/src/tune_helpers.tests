// What the page tests share for saving, opening, playing and reading tunes.
import json
import test_tabs { BrowserTab, becomes_true, css, open_tab }
import ./draft { Draft }
import ./helpers { count_landings, rung_since, thuds }
import ./link
import ./setting { Setting }

// A tune's steps are written as a speed, a force and a number of blows.
pub const elevenses = [(170, 30, 8), (220, 56, 12), (140, 0, 2), (180, 70, 8)]
pub const nap = [(150, 24, 6), (200, 26, 8), (120, 0, 2), (170, 30, 4)]
pub const jig = [(240, 40, 3), (200, 70, 3)]
pub const longest_tune = List.filled(32, (240, 100, 64))

pub const nap_shown: List<Text> = [
  "150 at 24% × 6", "200 at 26% × 8", "Rest at 120 × 2", "170 at 30% × 4",
]

pub const link_to_nap = "/#tune=BJYYBsgaCHgAAqoeBE5hcA.tea"

pub fn draft_of(name: Str, steps: [(Int, Int, Int)]) -> Draft {
  var written = Draft()
  written.apply(:rename(name))
  for id, (speed, force, blows) in steps {
    written.apply(:add(Setting.nearest(speed, force)))
    written.apply(:set_blows(id, blows))
  }

  written
}

pub fn address_of(name: Str, steps: [(Int, Int, Int)]) -> Text {
  "/#{link.write(draft_of(name, steps).tune())}"
}

// Saves a tune, as another tab would.
pub fn save_tune(tab: BrowserTab, id: Str, name: Str, steps: [(Int, Int, Int)]) {
  tab.store_file("tunes/{id}", json.encode(draft_of(name, steps)).bytes)
}

pub fn open_tune(tab: BrowserTab, name: Str) { tab.click(css(".tune-list b", text: name)) }

// The tune is saved with the id "01".
pub fn keep_and_open(tab: BrowserTab, name: Str, steps: [(Int, Int, Int)]) {
  save_tune(tab, "01", name, steps)
  open_tune(tab, name)
}

pub fn open_with_tune(name: Str, steps: [(Int, Int, Int)]) -> BrowserTab {
  tab = open_tab("/")
  tab.set_frame_rate(10)
  keep_and_open(tab, name, steps)
  tab
}

pub fn enter(tab: BrowserTab, field: Str, text: Str) {
  tab.type(field, text)
  tab.press("enter")
}

// The open tune's steps, as in "170 at 30% × 8".
pub fn steps_shown(tab: BrowserTab) -> List<Text> {
  settings = tab.texts(css(".tile b"))
  List.filled_by(settings.size, i => "{settings[i]} × {tab.value("Blows in step {i + 1}")}")
}

pub fn tunes_listed(tab: BrowserTab) -> List<Text> { tab.texts(css(".tune-list .open")) }

pub fn length_shown(tab: BrowserTab) -> Text { tab.texts(css(".length")).join("") }

pub fn notice_shown(tab: BrowserTab) -> Text { tab.texts(css(".tray .notice")).join("") }

// Which step is playing and which blow it's on, as in "220 at 56%, on blow 3", or "" if none is.
pub fn place_shown(tab: BrowserTab) -> Text {
  tab.texts(css(".tile[aria-current] b, .tile[aria-current] strong")).join(", ")
}

pub fn shows_pause(tab: BrowserTab) -> Bool {
  tab.texts(css(".advice")) == ["The tune is paused. Press Resume to go on."]
    and tab.is_enabled("Resume")
}

pub fn wait_for_place(tab: BrowserTab, place: Str) {
  expect becomes_true(30s, () => place_shown(tab) == place)
}

pub fn wait_for_stop(tab: BrowserTab) {
  expect becomes_true(30s, () => tab.is_visible("Start the driver"))
}

pub fn play_nap() -> BrowserTab {
  tab = open_with_tune("Nap", nap)
  tab.click("Play")
  tab
}

pub fn pause_nap_at(place: Str) -> BrowserTab {
  tab = play_nap()
  wait_for_place(tab, place)
  tab.click("Pause")
  tab
}

// Waits for the driver to stop, and checks all that it has played since the `earlier` thuds.
pub fn expect_whole_nap(tab: BrowserTab, earlier: Int = 0) {
  wait_for_stop(tab)
  expect thuds()[earlier..].map(blow => blow.force)
    == List.filled(6, 24) + List.filled(8, 26) + List.filled(4, 30)
  expect count_landings(rung_since(thuds()[earlier], 150), 1, 20) == [18, 30, 22, 30, 18]
  expect tab.is_disabled("Pause")
}
