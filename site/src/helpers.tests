// Steps that several page tests take.
import json
import test_tabs { BrowserTab, TabStorageArea, becomes_true, css, open_tab, wait }
import ./atlas { Atlas, Find }
import ./cups { Cup }
import ./draft { Draft }
import ./plank { ticks_per_blow }
import ./setting { Setting, Speed }
import ./shelf { Blow, Landing }
import ./speaker { Speaker }

pub data FakeSpeaker {}

pub FakeSpeaker is Speaker {
  fn wake(self) {}
  fn keep_time(self, _time: Int, _quiet_until: Int) {}
  fn thud(self, _blow: Blow) {}
  fn chime(self, _landing: Landing) {}
}

// The pad has four units for each step of speed or force.
pub fn point_at(tab: BrowserTab, speed: Int, force: Int) {
  tab.point_at(css(".pad"), F64(speed - 120) * 4.0, F64(100 - force) * 4.0)
}

pub fn click_at(tab: BrowserTab, speed: Int, force: Int) {
  point_at(tab, speed, force)
  tab.pointer_down()
  tab.pointer_up()
}

// Starts the driver from rest, and waits until just after its first blow has been struck.
pub fn start_at(tab: BrowserTab, speed: Int, force: Int) {
  tab.set_frame_rate(10)
  click_at(tab, speed, force)
  wait(720ms)
}

// Waits until the landings of this many more blows have been judged.
pub fn wait_blows(blows: Int, speed: Int) { wait(1m * blows / speed) }

// The speed and the force that the page shows, as in "170 30%".
pub fn reading(tab: BrowserTab) -> Text { tab.texts(css(".readings dd"))[..2].join(" ") }

// Saves a map, as another tab would.
pub fn save_finds(tab: BrowserTab, finds: List<Find>) {
  tab.store(:unsent, "atlas", `{"finds":` + json.encode(finds) + "}")
}

pub fn saved_finds(tab: BrowserTab) -> List<Find>? {
  json.try_decode<Atlas>(try tab.stored(:unsent, "atlas"))?.finds
}

// Opens the page with three finds saved. Two of them have the same pattern.
pub fn open_with_finds(area: TabStorageArea = :unsent) -> BrowserTab {
  tab = open_tab("/")
  finds = [
    `{"setting":{"speed":140,"force":20},"pattern":["once","once","once","once","once"]}`,
    `{"setting":{"speed":150,"force":18},"pattern":["once","once","once","once","once"]}`,
    `{"setting":{"speed":220,"force":56},"pattern":["once","every_other","phrase","clatter","every_other"]}`,
  ]
  tab.store(area, "atlas", `{"finds":[` + finds.join(",") + "]}")
  tab.reload()
  tab.set_frame_rate(10)
  tab
}

// A tune's steps are written as a speed, a force and a number of blows.
pub const elevenses = [(170, 30, 8), (220, 56, 12), (140, 0, 2), (180, 70, 8)]
pub const nap = [(150, 24, 6), (200, 26, 8), (120, 0, 2), (170, 30, 4)]

pub fn draft_of(name: Str, steps: [(Int, Int, Int)]) -> Draft {
  var written = Draft()
  written.apply(:rename(name))
  for id, (speed, force, blows) in steps {
    written.apply(:add(Setting.nearest(speed, force)))
    written.apply(:set_blows(id, blows))
  }

  written
}

// Saves a tune, as another tab would.
pub fn save_tune(tab: BrowserTab, id: Str, name: Str, steps: [(Int, Int, Int)]) {
  tab.store_file("tunes/{id}", json.encode(draft_of(name, steps)).bytes)
}

pub fn open_tune(tab: BrowserTab, name: Str) { tab.click(css(".tune-list b", text: name)) }

// Opens the page, and a tune called Elevenses that has these steps.
pub fn open_with_tune(steps: [(Int, Int, Int)]) -> BrowserTab {
  tab = open_tab("/")
  tab.set_frame_rate(10)
  save_tune(tab, "01", "Elevenses", steps)
  open_tune(tab, "Elevenses")
  tab
}

pub fn enter(tab: BrowserTab, field: Str, text: Str) {
  tab.type(field, text)
  tab.press("enter")
}

// The open tune's steps, as in "170 at 30% × 8".
pub fn steps_shown(tab: BrowserTab) -> List<Text> {
  settings = tab.texts(css(".tile b"))
  List.filled_by(settings.size, i => "{settings[i]} × {tab.value("Blows in step {i + 1}")}")
}

pub fn tunes_listed(tab: BrowserTab) -> List<Text> { tab.texts(css(".tune-list .open")) }

pub fn notice_shown(tab: BrowserTab) -> Text { tab.texts(css(".tray .notice")).join("") }

// Which step is playing and which blow it's on, as in "220 at 56%, on blow 3", or "" if none is.
pub fn place_shown(tab: BrowserTab) -> Text {
  tab.texts(css(".tile[aria-current] b, .tile[aria-current] strong")).join(", ")
}

pub fn wait_for_place(tab: BrowserTab, place: Str) {
  expect becomes_true(30s, () => place_shown(tab) == place)
}

pub fn wait_for_stop(tab: BrowserTab) {
  expect becomes_true(30s, () => tab.is_visible("Start the driver"))
}

pub fn thuds() -> List<Blow> { Speaker.thud.calls.map(call => call.args.blow) }

// The landings that have rung since a blow, with their times and ticks counted from that blow.
pub fn rung_since(blow: Blow, speed: Speed) -> List<Landing> {
  later = Speaker.chime.calls.map(call => call.args.landing).filter(it => it.time > blow.time)
  first = later.first() else return []

  // This takes the first of them to come while the driver is still at `speed`.
  start = first.tick - (first.time - blow.time) / plank.tick_nanoseconds(speed)
  later.map(it => Landing { ..it, time: it.time - blow.time, tick: it.tick - start })
}

// How many landings each cup has in the blows `from` to `to`, where the first blow is 1.
pub fn count_landings(landings: [Landing], from: Int, to: Int) -> List<Int> {
  within = landings.filter(it => (from - 1) * ticks_per_blow < it.tick <= to * ticks_per_blow)
  Cup.all.map(cup => within.count(it => it.cup == cup))
}
