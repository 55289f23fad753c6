import test_tabs { BrowserTab, css, open_tab, wait }
import ./helpers { saved_finds, start_at, wait_blows }
import ./setting { Setting }

with test_tabs

// How many patterns the page counts, and how many rhythms are in its book.
fn tally(tab: BrowserTab) -> Text {
  "{tab.texts(css(".readings dd"))[2]}, {tab.texts(css(".book header b"))[0]}"
}

test "a long phrase isn't mapped as clatter while it's taking hold" {
  set_time_limit(120s)
  tab = open_tab("/")
  start_at(tab, 150, 54)
  wait_blows(12, 150)
  expect tab.texts(css(".rose .verdict b")) == ["Wild clatter"]
  expect tally(tab) == "0, 0 of 10 found."

  phrase = Find {
    setting: Setting { speed: 150, force: 54 },
    pattern: [:once, :rattle, :rattle, :phrase, :rattle],
  }

  for blows in [25 - 12, 60 - 25] {
    wait_blows(blows, 150)
    expect saved_finds(tab) == [phrase] and tally(tab) == "1, 3 of 10 found."
    expect tab.texts(css(".found h3")) == ["Once a blow", "Hop and rattle", "Long phrase"]
  }
}
