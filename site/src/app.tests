import test_tabs { css, open_tab }
import ./artist { drag, places_in, put_down }
import ./doodles { Doodle }

with test_tabs

test "a stroke shows while it's drawn, and is ink once the pen lifts" {
  tab = open_tab("/")
  put_down(tab, Doodle.scale.at(3000.0, 2000.0))
  expect places_in(tab, ".wet") == [(3000, 2000)] and places_in(tab, ".ink").is_empty()
  tab.pointer_up()
  expect places_in(tab, ".ink") == [(3000, 2000)] and places_in(tab, ".wet").is_empty()
}

test "a resting palm draws nothing, and nor does an interrupted touch" {
  tab = open_tab("/")
  tab.finger_down(css("#paper"), 1000.0, 1000.0)
  tab.finger_down(css("#paper"), 5000.0, 5000.0, finger: 2)
  tab.finger_move(css("#paper"), 6000.0, 5000.0, finger: 2)
  tab.finger_up(finger: 2)
  tab.finger_move(css("#paper"), 2000.0, 1000.0)
  tab.finger_up()
  expect places_in(tab, ".ink") == [(1500, 1000)]

  tab.finger_down(css("#paper"), 3000.0, 3000.0)
  tab.cancel_touch()
  expect places_in(tab, ".ink") == [(1500, 1000)] and places_in(tab, ".wet").is_empty()
}
