import test_tabs { css, wait }
import ./artist {
  blank_sheet, blank_sheet_on_a_phone, drag, drag_a_finger, draw_three_scales, paths_in, places_in,
  put_down, row,
}
import ./doodles { Doodle, straight }

with test_tabs

test "a stroke shows while it's drawn, and is ink once the pen lifts" {
  tab = blank_sheet()
  put_down(tab, Doodle.scale.at(3000.0, 2000.0))
  expect places_in(tab, ".wet") == [(3000, 2000)] and places_in(tab, ".ink").is_empty()
  tab.pointer_up()
  expect places_in(tab, ".ink") == [(3000, 2000)] and places_in(tab, ".wet").is_empty()
}

test "a resting palm draws nothing, and nor does an interrupted touch" {
  tab = blank_sheet()
  tab.finger_down(css("#paper"), 1000.0, 1000.0)
  tab.finger_down(css("#paper"), 5000.0, 5000.0, finger: 2)
  tab.finger_move(css("#paper"), 6000.0, 5000.0, finger: 2)
  tab.finger_up(finger: 2)
  tab.finger_move(css("#paper"), 2000.0, 1000.0)
  tab.finger_up()
  expect places_in(tab, ".ink") == [(1500, 1000)]

  tab.finger_down(css("#paper"), 3000.0, 3000.0)
  tab.cancel_touch()
  expect places_in(tab, ".ink") == [(1500, 1000)] and places_in(tab, ".wet").is_empty()
}

test "the right button draws nothing" {
  tab = blank_sheet()
  tab.right_click(css("#paper"))
  expect places_in(tab, ".ink").is_empty()
  tab.click(css("#paper"))
  expect places_in(tab, ".ink").size == 1
}

test "a dozen guesses come with the third similar mark, and not before" {
  tab = blank_sheet()
  drag(tab, Doodle.zigzag.at(600.0, 1000.0))
  for x in [1000.0, 1400.0, 1800.0] {
    expect places_in(tab, ".guesses").is_empty()
    drag(tab, Doodle.scale.at(x, 1000.0))
  }

  expect places_in(tab, ".guesses") == row(2200, 6600)
  expect places_in(tab, ".ink") == row(600, 1800)
}

test "a sweep inks just the guesses that it passed over, exactly as they were shown" {
  tab = blank_sheet()
  draw_three_scales(tab)
  (drawn, shown) = (paths_in(tab, ".ink"), paths_in(tab, ".guesses"))
  put_down(tab, straight(2100.0, 1020.0, 3400.0, 1020.0))
  expect tab.count(css(".swept:nth-child(-n + 4)")) == 4
  expect tab.count(css(".swept")) == 4 and paths_in(tab, ".ink") == drawn
  tab.pointer_up()
  expect paths_in(tab, ".ink") == drawn + shown[..4]
  expect places_in(tab, ".guesses") == row(3800, 8200)
}

test "hovering, waiting, an interrupted sweep and drawing on all leave the guesses uninked" {
  set_time_limit(120s)
  tab = blank_sheet()
  draw_three_scales(tab)
  for x in [2200.0, 2600.0, 3000.0] { tab.point_at(css("#paper"), x, 1020.0) }
  wait(1m)
  tab.finger_down(css("#paper"), 2100.0, 1020.0)
  tab.finger_move(css("#paper"), 5000.0, 1020.0)
  tab.cancel_touch()
  expect places_in(tab, ".ink") == row(1000, 1800)

  drag(tab, Doodle.scale.at(2200.0, 1100.0))
  expect places_in(tab, ".ink") == row(1000, 1800) + [(2200, 1100)]
}

test "a palm that lifts during a sweep accepts nothing" {
  tab = blank_sheet()
  draw_three_scales(tab)
  tab.finger_down(css("#paper"), 2100.0, 1020.0)
  tab.finger_move(css("#paper"), 3400.0, 1020.0)
  tab.finger_down(css("#paper"), 5000.0, 1020.0, finger: 2)
  tab.finger_up(finger: 2)
  expect places_in(tab, ".ink") == row(1000, 1800)
  tab.finger_up()
  expect places_in(tab, ".ink") == row(1000, 3400)
}

// Page tests have no stylus, so the mouse stands in for one. test/stylus.mjs has a real one.
test "a palm that lands on a guess before the pen does neither accepts it nor blocks the pen" {
  tab = blank_sheet()
  draw_three_scales(tab)
  tab.finger_down(css("#paper"), 4200.0, 1020.0)
  drag(tab, Doodle.dash.at(2000.0, 3000.0))
  tab.finger_up()
  expect places_in(tab, ".ink") == row(1000, 1800) + [(2000, 3000)]
}

test "only the pen's stroke is inked, whenever a sliding palm lands and lifts" {
  set_time_limit(120s)
  (lands_first, lifts_first) = (each(false, true), each(false, true))
  tab = test_tabs.open_tab("/")
  tab.click("Show me")
  wait(5s)
  before = places_in(tab, ".ink")
  for is_palm in [lands_first, not lands_first] {
    if is_palm {
      tab.finger_down(css("#paper"), 5000.0, 2400.0)
      tab.finger_move(css("#paper"), 6500.0, 2700.0)
    } else {
      put_down(tab, straight(500.0, 500.0, 1500.0, 500.0))
    }
  }

  for is_palm in [lifts_first, not lifts_first] {
    if is_palm { tab.finger_up() } else { tab.pointer_up() }
  }

  expect places_in(tab, ".ink") == before + [(1000, 500)]
}

test "the guesses stop at an outline, even one that's drawn across them afterward" {
  set_time_limit(120s)
  tab = blank_sheet()
  draw_three_scales(tab)
  drag(tab, straight(4000.0, 200.0, 4000.0, 3000.0))
  expect places_in(tab, ".ink") == row(1000, 1800) + [(4000, 1600)]
  expect places_in(tab, ".guesses").is_empty()

  for x in [2200.0, 2600.0, 3000.0] { drag(tab, Doodle.scale.at(x, 1000.0)) }
  expect places_in(tab, ".guesses") == row(3400, 3800)
}

test "on a phone, the page fits and a finger can draw and sweep" {
  tab = blank_sheet_on_a_phone()
  for (from, to) in [(500.0, 1500.0), (2000.0, 3000.0), (3500.0, 4500.0), (5000.0, 8500.0)] {
    drag_a_finger(tab, straight(from, 3000.0, to, 3000.0))
  }

  expect places_in(tab, ".ink") == List.filled_by(6, i => (1000 + 1500 * i, 3000))
  expect not tab.overflows_horizontally(css("html"))
}

test "pressing things at random breaks nothing" {
  set_time_limit(120s)
  tab = test_tabs.open_tab("/")
  tab.click("Show me")
  wait(3s)
  tab.run_random_steps(40)
}
