// The page as a whole. README.md says which file tests each of its rules.
import test_tabs { css, open_tab, wait }
import ./helpers { click_at, open_with_finds, reading }
import ./tune_helpers { open_with_tune }

with test_tabs

test "README.md's example finds two patterns, and goes back to the first" {
  set_time_limit(120s)
  first: List<Text> = [
    "Once a blow", "Hop and rattle", "Hop and rattle", "Hop and rattle", "Once a blow",
  ]
  tab = open_tab("/")
  tab.click("Start the driver")
  wait(3s)
  expect reading(tab) == "170 30%" and tab.texts(css(".verdict b")) == first
  expect tab.count(css(".shard")) == 1

  click_at(tab, 170, 30)
  for _ in 0..2 { tab.press("shift+down") }
  wait(4s)
  expect reading(tab) == "170 10%" and tab.count(css(".shard")) == 2
  expect tab.texts(css(".celadon .verdict b")) == ["Once a blow"]
  expect tab.count(css(".verdict b", text: "Sitting still")) == 4

  click_at(tab, 175, 35)
  wait(4s)
  expect reading(tab) == "170 30%" and tab.texts(css(".verdict b")) == first
}

test "random use doesn't break the page" {
  set_time_limit(120s)
  open_with_finds().run_random_steps(40)
}

test "random use doesn't break the page while a tune is playing" {
  set_time_limit(120s)
  tab = open_with_tune("Etude", [(240, 40, 3), (140, 0, 1), (200, 70, 3)])
  tab.click("Loop")
  tab.click("Play")
  tab.run_random_steps(40)
}
