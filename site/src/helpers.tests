// What the page tests share for working the knob, reading the map and hearing the shelf.
import json
import test_tabs { BrowserTab, TabStorageArea, css, open_tab, wait }
import ./atlas { Atlas, Find }
import ./cups { Cup }
import ./plank { ticks_per_blow }
import ./setting { Speed }
import ./shelf { Blow, Landing }
import ./speaker { Speaker }

pub data FakeSpeaker {}

pub FakeSpeaker is Speaker {
  fn wake(self) {}
  fn keep_time(self, _time: Int, _quiet_until: Int) {}
  fn thud(self, _blow: Blow) {}
  fn chime(self, _landing: Landing) {}
}

// The pad has four units for each step of speed or force.
pub fn point_at(tab: BrowserTab, speed: Int, force: Int) {
  tab.point_at(css(".pad"), F64(speed - 120) * 4.0, F64(100 - force) * 4.0)
}

pub fn click_at(tab: BrowserTab, speed: Int, force: Int) {
  point_at(tab, speed, force)
  tab.pointer_down()
  tab.pointer_up()
}

// Starts the driver from rest, and waits until just after its first blow has been struck.
pub fn start_at(tab: BrowserTab, speed: Int, force: Int) {
  tab.set_frame_rate(10)
  click_at(tab, speed, force)
  wait(720ms)
}

// Waits until the landings of this many more blows have been judged.
pub fn wait_blows(blows: Int, speed: Int) { wait(1m * blows / speed) }

// The speed and the force that the page shows, as in "170 30%".
pub fn reading(tab: BrowserTab) -> Text { tab.texts(css(".readings dd"))[..2].join(" ") }

pub fn patterns_found(tab: BrowserTab) -> Text { tab.texts(css(".readings dd"))[2] }

// How many patterns the page counts, and how many rhythms are in its book.
pub fn tally(tab: BrowserTab) -> Text {
  "{patterns_found(tab)}, {tab.texts(css(".book header b"))[0]}"
}

// Saves a map, as another tab would.
pub fn save_finds(tab: BrowserTab, finds: List<Find>) {
  tab.store(:unsent, "atlas", `{"finds":` + json.encode(finds) + "}")
}

pub fn saved_finds(tab: BrowserTab) -> List<Find>? {
  json.try_decode<Atlas>(try tab.stored(:unsent, "atlas"))?.finds
}

// Opens the page with three finds saved. Two of them have the same pattern.
pub fn open_with_finds(area: TabStorageArea = :unsent) -> BrowserTab {
  tab = open_tab("/")
  finds = [
    `{"setting":{"speed":140,"force":20},"pattern":["once","once","once","once","once"]}`,
    `{"setting":{"speed":150,"force":18},"pattern":["once","once","once","once","once"]}`,
    `{"setting":{"speed":220,"force":56},"pattern":["once","every_other","phrase","clatter","every_other"]}`,
  ]
  tab.store(area, "atlas", `{"finds":[` + finds.join(",") + "]}")
  tab.reload()
  tab.set_frame_rate(10)
  tab
}

pub fn thuds() -> List<Blow> { Speaker.thud.calls.map(call => call.args.blow) }

// The landings that have rung since a blow, with their times and ticks counted from that blow.
pub fn rung_since(blow: Blow, speed: Speed) -> List<Landing> {
  later = Speaker.chime.calls.map(call => call.args.landing).filter(it => it.time > blow.time)
  first = later.first() else return []

  // This takes the first of them to come while the driver is still at `speed`.
  start = first.tick - (first.time - blow.time) / plank.tick_nanoseconds(speed)
  later.map(it => Landing { ..it, time: it.time - blow.time, tick: it.tick - start })
}

// How many landings each cup has in the blows `from` to `to`, where the first blow is 1.
pub fn count_landings(landings: [Landing], from: Int, to: Int) -> List<Int> {
  within = landings.filter(it => (from - 1) * ticks_per_blow < it.tick <= to * ticks_per_blow)
  Cup.all.map(cup => within.count(it => it.cup == cup))
}
