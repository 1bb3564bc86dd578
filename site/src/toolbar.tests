import test_tabs { BrowserTab, css, role, wait }
import ./artist {
  are_round, blank_sheet, blank_sheet_on_a_phone, boxes_in, circle, drag, drag_a_finger, draw,
  draw_afresh, draw_the_rings, paths_in, press, put_down, rings, shows, tally_in, with_the_rings,
}
import ./curves { vec }
import ./doodles { level, marks, straight }
import ./figures { brick_with_ends_last, drawn_at }
import ./walls { five_bricks, the_box, wall }

with test_tabs

fn percent_in(tab: BrowserTab) -> Text { tab.texts(css(".sizes span"))[0] }

test "smaller guesses keep their places, and a tap inks one as it was shown, with its pen" {
  set_time_limit(120s)
  tab = blank_sheet()
  tab.click("Red ink")
  tab.click("Bold nib")
  draw_the_rings(tab)
  press(tab, "[", 2)
  expect percent_in(tab) == "80%" and tally_in(tab) == ["3", "0"]
  expect are_round(boxes_in(tab, ".guesses"), rings(12, 2500.0, 240.0), swell: 27.6)

  shown = paths_in(tab, ".guesses")
  drag(tab, [vec(2500.0, 1880.0)])
  expect paths_in(tab, ".ink")[3..] == shown[..1] and tally_in(tab) == ["3", "1"]
  expect tab.count(css(".ink > .guessed[stroke-width='23'][style*='200, 64, 42']")) == 1
}

test "the size stops at 150% and 50%, and neither the ink nor what undo does is changed" {
  set_time_limit(120s)
  tab = with_the_rings()
  (ink, first) = (paths_in(tab, ".ink"), paths_in(tab, ".guesses"))
  press(tab, "]", 7)
  expect percent_in(tab) == "150%" and shows(tab, rings(12, 2500.0, 450.0))
  expect tab.is_disabled("Larger") and not tab.is_disabled("Smaller")
  press(tab, "[", 12)
  expect percent_in(tab) == "50%" and shows(tab, rings(12, 2500.0, 150.0))
  press(tab, "]", 5)
  expect paths_in(tab, ".guesses") == first and paths_in(tab, ".ink") == ink
  tab.press("ctrl+z")
  expect paths_in(tab, ".ink") == ink[..2]
}

test "the size carries on to the next dozen, and comes back with an undo" {
  set_time_limit(120s)
  tab = with_the_rings()
  press(tab, "[", 2)
  shown = paths_in(tab, ".guesses")
  expect shows(tab, rings(12, 2500.0, 240.0))
  tab.press("a")
  ink = paths_in(tab, ".ink")
  expect ink[3..] == shown and shows(tab, rings(7, 8500.0, 240.0))
  tab.press("]")
  expect paths_in(tab, ".ink") == ink and shows(tab, rings(7, 8500.0, 270.0))

  tab.press("ctrl+z")
  expect paths_in(tab, ".guesses") == shown and percent_in(tab) == "80%"
  tab.press("]")
  tab.press("ctrl+shift+z")
  expect paths_in(tab, ".ink") == ink
}

test "drawing, erasing and Escape each go back to 100%" {
  set_time_limit(120s)
  tab = with_the_rings()
  press(tab, "[", 2)
  if each(false, true) {
    tab.press("escape")
    press(tab, "[", 2)
    expect percent_in(tab) == "100%" and tab.is_disabled("Smaller") and tab.is_disabled("Larger")
  }

  drag(tab, circle(2500.0))
  expect percent_in(tab) == "100%" and shows(tab, rings(12, 3000.0, 300.0))

  tab.press("]")
  tab.press("e")
  drag(tab, [vec(2500.0, 1850.0)])
  expect percent_in(tab) == "100%" and shows(tab, rings(12, 2500.0, 300.0))
}

test "a brick of four strokes is resized and inked whole" {
  set_time_limit(120s)
  tab = blank_sheet()
  draw(tab, drawn_at(brick_with_ends_last(), level(3, 1400.0, 1200.0, 600.0)))
  press(tab, "[", 5)
  half = figures.halved(brick_with_ends_last())
  expect shows(tab, drawn_at(half, level(12, 3200.0, 1200.0, 600.0)))

  shown = paths_in(tab, ".guesses")
  drag(tab, [vec(3200.0, 1150.0)])
  expect paths_in(tab, ".ink")[12..] == shown[..4] and tally_in(tab) == ["12", "4"]
}

test "a fill is resized in its places, until it's asked for again" {
  set_time_limit(120s)
  tab = blank_sheet()
  draw(tab, [the_box()])
  for strokes in [five_bricks()[..3], five_bricks()[3..]] { draw_afresh(tab, strokes) }

  places = wall().filter(at => not walls.five_downward().has(at))
  tab.press("f")
  press(tab, "[", 2)
  expect shows(tab, marks(:brick, 400.0, places))
  tab.press("f")
  expect percent_in(tab) == "100%" and shows(tab, marks(:brick, 500.0, places))

  press(tab, "[", 2)
  drag(tab, [vec(4400.0, 2320.0)])
  expect are_round(boxes_in(tab, ".ink")[6..], marks(:brick, 400.0, [vec(4400.0, 2400.0)]))
  expect shows(tab, marks(:brick, 400.0, places.filter(at => at != vec(4400.0, 2400.0))))
  shown = paths_in(tab, ".guesses")
  tab.press("a")
  expect paths_in(tab, ".ink")[7..] == shown and tally_in(tab) == ["6", "48"]
}

test "on a phone, both buttons and the percentage can be seen, and a finger works them" {
  set_time_limit(120s)
  width = each(320, 390)
  tab = blank_sheet_on_a_phone(width: width)
  sheet = tab.bounding_box(css("#paper"))
  for x in [1000.0, 1500.0, 2000.0] { drag_a_finger(tab, circle(x)) }

  first = boxes_in(tab, ".guesses")
  expect tab.is_visible("Smaller") and tab.is_visible("Larger") and tab.is_visible("100%")
  expect ["html", ".toolbar", ".sizes"].all(part => not tab.overflows_horizontally(css(part)))
  tab.tap("Smaller")
  tab.tap("Smaller")
  expect percent_in(tab) == "80%"
  tab.tap("Larger")
  expect percent_in(tab) == "90%" and tab.bounding_box(css("#paper")) == sheet

  // On so small a screen the pen's smoothing takes a little off the rings that were drawn, and most
  // off their height.
  across = first[0].1.x - first[0].0.x - 16.2
  expect shows(tab, rings(12, 2500.0, 0.9 * across))
  if width == 390 {
    expect boxes_in(tab, ".guesses").all(((low, high)) => (high.x - low.x).is_near(270.0, 15.0))
  }
}

test "a sweep inks larger guesses as they were shown, and a key during it resizes nothing" {
  set_time_limit(120s)
  tab = with_the_rings()
  press(tab, "]", 2)
  shown = paths_in(tab, ".guesses")
  put_down(tab, straight(2400.0, 2000.0, 3500.0, 2000.0))
  press(tab, "[", 3)
  tab.pointer_up()
  expect percent_in(tab) == "120%" and paths_in(tab, ".ink")[3..] == shown[..3]
}

test "a second finger on Smaller ends a sweep, so that it can't ink what it didn't show" {
  set_time_limit(120s)
  tab = with_the_rings()
  tab.finger_down(css("#paper"), 2400.0, 2000.0)
  tab.finger_move(css("#paper"), 3500.0, 2000.0)
  tab.click("Smaller")
  tab.finger_up()
  expect percent_in(tab) == "90%" and tally_in(tab) == ["3", "0"]
}

test "the page says when guesses have no room, and they can be brought back" {
  set_time_limit(120s)
  tab = blank_sheet()
  drag(tab, straight(4000.0, 2190.0, 4000.0, 4000.0))
  draw_the_rings(tab)
  press(tab, "]", 4)
  expect tab.texts(css(".prompt p"))
    == ["3 guesses with room at this size. Drag along them to accept, or keep drawing."]
  tab.press("a")
  expect tab.texts(css(".prompt p")) == ["No guess has room at this size. Try Smaller."]
  expect percent_in(tab) == "140%"
  for _ in 0..3 { tab.click("Smaller") }
  expect shows(tab, rings(12, 4000.0, 330.0))
}

test "the keys still work once the button that has the focus can go no further" {
  set_time_limit(120s)
  tab = with_the_rings()
  for _ in 0..5 { tab.click("Smaller") }
  tab.press("]")
  expect percent_in(tab) == "60%"
}

test "a key with nothing to resize doesn't stop Show me" {
  tab = test_tabs.open_tab("/")
  tab.click("Show me")
  wait(300ms)
  tab.press("[")
  wait(5s)
  expect tab.count(css(".guesses > .mark")) == 12 and percent_in(tab) == "100%"
}

test "in the middle of a cross that's close to the last, the first guess is just the rest of it" {
  set_time_limit(120s)
  (tab, gap) = (blank_sheet(), each(330.0, 300.0))
  crosses = drawn_at(figures.cross(), level(4, 1000.0, 2000.0, gap))
  draw(tab, crosses[..7])
  drag(tab, [vec(1000.0 + 3.0 * gap, 2000.0)])
  expect are_round(boxes_in(tab, ".ink")[7..], crosses[7..])
  tab.press("ctrl+z")
  tab.press("a")
  expect tally_in(tab) == ["7", "23"]
  tab.press("ctrl+z")
  press(tab, "[", 5)
  smaller = drawn_at(figures.halved(figures.cross()), level(11, 1000.0 + 4.0 * gap, 2000.0, gap))
  expect shows(tab, crosses[7..] + smaller)
}

test "in the middle of a brick that's close to the last, the other guesses are whole bricks" {
  set_time_limit(120s)
  (tab, drawn) = (blank_sheet(), each(13..=15))
  row = drawn_at(brick_with_ends_last(), level(4, 1400.0, 1200.0, 540.0))
  draw(tab, row[..drawn])
  press(tab, "[", 5)
  smaller = drawn_at(figures.halved(brick_with_ends_last()), level(11, 3560.0, 1200.0, 540.0))
  expect shows(tab, row[drawn..] + smaller)
}
