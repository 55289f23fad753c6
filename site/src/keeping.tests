// Keeping tunes between visits, and sharing them between tabs.
import test_tabs { css, open_tab, wait }
import ./helpers { open_with_finds }
import ./tune_helpers { elevenses, open_tune, open_with_tune, save_tune, tunes_listed }

with test_tabs

test "two tabs edit a tune each, and clearing the map leaves both" {
  set_time_limit(120s)
  first = open_with_finds()
  save_tune(first, "01", "Elevenses", elevenses)
  save_tune(first, "02", "Supper", [(120, 20, 4)])
  second = open_tab("/")
  open_tune(first, "Elevenses")
  open_tune(second, "Supper")
  first.click("Add this setting")
  second.click("Add this setting")
  first.click("Clear the map")
  first.click("Clear")
  both: List<Text> = ["Elevenses 5 steps, 12.4 seconds", "Supper 2 steps, 4.8 seconds"]
  expect tunes_listed(first) == both and tunes_listed(second) == both
  wait(3s)
  second.reload()
  expect tunes_listed(second) == both and second.count(css(".shard")) == 0
}

test "a damaged tune doesn't hide the others" {
  tab = open_with_tune("Elevenses", elevenses)
  tab.store_file("tunes/00", `{"name":"Cracked","rows":[{"id"`.bytes)
  tab.reload()
  expect tunes_listed(tab) == ["Elevenses 4 steps, 9.6 seconds"]
}

test "an edit that there's no room for is saved once there is" {
  tab = open_with_tune("Elevenses", elevenses)
  tab.set_storage_full(true)
  tab.click("Remove step 4")
  tab.set_storage_full(false)
  tab.click("Remove step 3")
  tab.reload()
  expect tunes_listed(tab) == ["Elevenses 2 steps, 6.1 seconds"]
}
