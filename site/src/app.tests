// The page as a whole. README.md says which file tests each of its rules.
import test_tabs
import ./helpers { open_with_finds }
import ./tune_helpers { open_with_tune }

with test_tabs

test "random use doesn't break the page" {
  set_time_limit(120s)
  open_with_finds().run_random_steps(40)
}

test "random use doesn't break the page while a tune is playing" {
  set_time_limit(120s)
  tab = open_with_tune("Etude", [(240, 40, 3), (140, 0, 1), (200, 70, 3)])
  tab.click("Loop")
  tab.click("Play")
  tab.run_random_steps(40)
}
