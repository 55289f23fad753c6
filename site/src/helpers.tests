// Steps that several page tests take.
import json
import test_tabs { BrowserTab, TabStorageArea, css, open_tab, wait }
import ./atlas { Atlas, Find }
import ./draft { Draft }
import ./setting { Setting }

// The pad has four units for each step of speed or force.
pub fn point_at(tab: BrowserTab, speed: Int, force: Int) {
  tab.point_at(css(".pad"), F64(speed - 120) * 4.0, F64(100 - force) * 4.0)
}

pub fn click_at(tab: BrowserTab, speed: Int, force: Int) {
  point_at(tab, speed, force)
  tab.pointer_down()
  tab.pointer_up()
}

// Starts the driver from rest, and waits until just after its first blow has been struck.
pub fn start_at(tab: BrowserTab, speed: Int, force: Int) {
  tab.set_frame_rate(10)
  click_at(tab, speed, force)
  wait(720ms)
}

// Waits until the landings of this many more blows have been judged.
pub fn wait_blows(blows: Int, speed: Int) { wait(1m * blows / speed) }

// The speed and the force that the page shows, as in "170 30%".
pub fn reading(tab: BrowserTab) -> Text { tab.texts(css(".readings dd"))[..2].join(" ") }

// Saves a map, as another tab would.
pub fn save_finds(tab: BrowserTab, finds: List<Find>) {
  tab.store(:unsent, "atlas", `{"finds":` + json.encode(finds) + "}")
}

pub fn saved_finds(tab: BrowserTab) -> List<Find>? {
  json.try_decode<Atlas>(try tab.stored(:unsent, "atlas"))?.finds
}

// Opens the page with three finds saved. Two of them have the same pattern.
pub fn open_with_finds(area: TabStorageArea = :unsent) -> BrowserTab {
  tab = open_tab("/")
  finds = [
    `{"setting":{"speed":140,"force":20},"pattern":["once","once","once","once","once"]}`,
    `{"setting":{"speed":150,"force":18},"pattern":["once","once","once","once","once"]}`,
    `{"setting":{"speed":220,"force":56},"pattern":["once","every_other","phrase","clatter","every_other"]}`,
  ]
  tab.store(area, "atlas", `{"finds":[` + finds.join(",") + "]}")
  tab.reload()
  tab.set_frame_rate(10)
  tab
}

// A tune's steps are written as a speed, a force and a number of blows.
pub const elevenses = [(170, 30, 8), (220, 56, 12), (140, 0, 2), (180, 70, 8)]

pub fn draft_of(name: Str, steps: [(Int, Int, Int)]) -> Draft {
  var written = Draft()
  written.apply(:rename(name))
  for id, (speed, force, blows) in steps {
    written.apply(:add(Setting.nearest(speed, force)))
    written.apply(:set_blows(id, blows))
  }

  written
}

// Saves a tune, as another tab would.
pub fn save_tune(tab: BrowserTab, id: Str, name: Str, steps: [(Int, Int, Int)]) {
  tab.store_file("tunes/{id}", json.encode(draft_of(name, steps)).bytes)
}

pub fn open_tune(tab: BrowserTab, name: Str) { tab.click(css(".tune-list b", text: name)) }

// Opens the page, and a tune called Elevenses that has these steps.
pub fn open_with_tune(steps: [(Int, Int, Int)]) -> BrowserTab {
  tab = open_tab("/")
  tab.set_frame_rate(10)
  save_tune(tab, "01", "Elevenses", steps)
  open_tune(tab, "Elevenses")
  tab
}

pub fn enter(tab: BrowserTab, field: Str, text: Str) {
  tab.type(field, text)
  tab.press("enter")
}

// The open tune's steps, as in "170 at 30% × 8".
pub fn steps_shown(tab: BrowserTab) -> List<Text> {
  settings = tab.texts(css(".tile b"))
  List.filled_by(settings.size, i => "{settings[i]} × {tab.value("Blows in step {i + 1}")}")
}

pub fn tunes_listed(tab: BrowserTab) -> List<Text> { tab.texts(css(".tune-list .open")) }

pub fn notice_shown(tab: BrowserTab) -> Text { tab.texts(css(".tray .notice")).join("") }
