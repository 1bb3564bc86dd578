import test_tabs { css }
import ./answers { are_at_places }
import ./artist {
  are_round, blank_sheet, blank_sheet_on_a_phone, boxes_in, circle, drag, drag_a_finger, middles_in,
  paths_in,
}
import ./curves { vec }
import ./doodles { level, marks, straight }
import ./walls { five_bricks, the_box }

with test_tabs

test "on a phone, a sweep inks just the rows of bricks that it goes along" {
  set_time_limit(120s)
  tab = blank_sheet_on_a_phone()
  for one in [the_box()] + five_bricks() {
    tab.press("escape")
    drag_a_finger(tab, one.curve())
  }

  tab.press("f")
  (along, row) = (straight(1500.0, 2700.0, 5500.0, 2700.0), level(7, 1700.0, 2700.0, 600.0))
  drag_a_finger(tab, along)
  expect middles_in(tab, ".guesses").size == 41 and are_at_places(middles_in(tab, ".ink")[6..], row)

  tab.press("ctrl+z")
  drag_a_finger(tab, along + straight(5500.0, 2400.0, 1500.0, 2400.0))
  expect are_at_places(middles_in(tab, ".ink")[6..], row + level(8, 1400.0, 2400.0, 600.0))

  tab.press("ctrl+z")
  drag_a_finger(tab, [vec(3500.0, 2700.0)])
  expect are_at_places(middles_in(tab, ".ink")[6..], [vec(3500.0, 2700.0)])

  // The second time, the row has nothing left to take.
  for _ in 0..2 {
    drag_a_finger(tab, along)
    expect middles_in(tab, ".guesses").size == 41
      and are_at_places(middles_in(tab, ".ink")[6..], row)
  }
}

test "with a mouse, a sweep shows and inks one row of small rings" {
  set_time_limit(120s)
  tab = blank_sheet()
  for x in [1000.0, 1300.0, 1600.0] { drag(tab, circle(x, y: 1000.0, across: 120.0)) }
  tab.press("escape")
  for x in [1150.0, 1450.0] { drag(tab, circle(x, y: 1130.0, across: 120.0)) }
  tab.press("f")
  artist.put_down(tab, straight(1000.0, 1520.0, 3100.0, 1520.0))
  expect tab.count(css(".swept")) == 8
  tab.pointer_up()
  expect are_at_places(middles_in(tab, ".ink")[5..], level(8, 1000.0, 1520.0, 300.0))
}

test "on a phone, a sweep inks just one row of a fill at 50%, and an undo brings it back" {
  set_time_limit(120s)
  tab = blank_sheet_on_a_phone()
  drag_a_finger(tab, the_box().curve())
  for row in [five_bricks()[..3], five_bricks()[3..]] {
    tab.press("escape")
    for brick in row { drag_a_finger(tab, brick.curve()) }
  }

  tab.tap("Fill the area")
  for _ in 0..5 { tab.tap("Smaller") }
  (ink, pale) = (paths_in(tab, ".ink"), paths_in(tab, ".guesses"))
  expect pale.size == 48
  for (y, count, x) in [(2700.0, 7, 1700.0), (2400.0, 8, 1400.0)] {
    drag_a_finger(tab, straight(1500.0, y, 5500.0, y))
    expect are_round(boxes_in(tab, ".ink")[6..], marks(:brick, 250.0, level(count, x, y, 600.0)))
    tab.tap("Undo")
    expect paths_in(tab, ".ink") == ink and paths_in(tab, ".guesses") == pale
  }
}
