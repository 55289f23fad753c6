import test_tabs { css, open_tab, wait }
import ./helpers { click_at, open_with_finds, reading }
import ./setting { Setting }
import ./shelf { Shelf }

test "an empty book has hints, and nothing to press" with test_tabs {
  tab = open_tab("/")
  expect tab.is_visible("0 of 10 found.") and tab.is_visible("Hint: Give it everything.")
  expect tab.count(css(".players button:enabled")) == 0
}

test "a cup can be pressed only under a rhythm that it has played, and goes back there"
    with test_tabs {
  tab = open_with_finds()
  expect tab.is_visible("4 of 10 found.")
  expect tab.texts(css(".found h3"))
    == ["Once a blow", "Long phrase", "Every other blow", "Wild clatter"]
  expect tab.count(css(".players button:enabled")) == 9 and tab.is_disabled("Gilt: Wild clatter")
  tab.click("Rose: Wild clatter")
  expect reading(tab) == "220 56%" and tab.is_visible("Stop the driver")
  tab.click("Rose: Once a blow")
  expect reading(tab) == "150 18%"
}

test "only a rhythm that's new is announced" with test_tabs {
  tab = open_with_finds()
  click_at(tab, 130, 12)
  wait(3s)
  expect tab.is_visible("New in the book: Sitting still") and tab.is_visible("5 of 10 found.")
}

test "the book marks what each cup is playing now" with test_tabs {
  tab = open_tab("/")
  click_at(tab, 130, 12)
  wait(3s)
  expect tab.count(css(".playing")) == 5
  expect tab.count(css(".once .playing")) == 2 and tab.count(css(".still .playing")) == 3
}

table following_hint(rhythm: Rhythm) -> (Int, Int) {
  :still       => (180, 3)
  :once        => (180, 15)
  :rattle      => (180, 32)
  :limp        => (225, 86)
  :waltz       => (180, 46)
  :phrase      => (220, 56)
  :every_other => (180, 100)
  :every_third => (178, 100)
  :drift       => (180, 70)
  :clatter     => (240, 100)
}

test "each hint leads to its rhythm" {
  rhythm = Rhythm.all[each(0..10)]
  (speed, force) = following_hint(rhythm)
  var tea_shelf = Shelf()
  _ = tea_shelf.run_until(16_000_000_000, Setting.nearest(speed, force))
  expect tea_shelf.pattern() is some(pattern) and pattern.has(rhythm)
}
