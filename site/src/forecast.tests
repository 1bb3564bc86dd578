import test_tabs { css }
import ./artist {
  blank_sheet, circle, drag, places_in, press, rings, shows, tally_in, with_the_rings,
}
import ./curves { vec }
import ./doodles { marks, straight }

with test_tabs

test "erasing one ring leaves the guesses in step, if there are still three by hand" {
  set_time_limit(120s)
  tab = with_the_rings()
  tab.press("a")
  tab.click("Eraser")
  for (x, count) in [(5500.0, 7), (2500.0, 7), (7500.0, 7), (8000.0, 8), (1500.0, 0)] {
    drag(tab, straight(x, 1700.0, x, 2300.0))
    expect shows(tab, rings(count, 12_000.0 - 500.0 * F64(count), 300.0))
    if count > 0 {
      expect tab.texts(css(".noticed dd"))
        == ["One mark", "Straight on", "Steady", "Steady", "Steady"]
    }

    tab.click("Undo")
  }
}

test "skipping one ring leaves the guesses in step" {
  set_time_limit(120s)
  tab = with_the_rings()
  drag(tab, straight(2500.0, 2000.0, 4500.0, 2000.0))
  drag(tab, straight(5500.0, 2000.0, 7000.0, 2000.0))
  drag(tab, circle(7500.0))
  expect shows(tab, rings(8, 8000.0, 300.0))
}

test "rings that are drawn in pairs still bring pairs" {
  set_time_limit(120s)
  tab = blank_sheet()
  for x in [1000.0, 1500.0, 2500.0, 3000.0, 4000.0, 4500.0] { drag(tab, circle(x)) }
  expect places_in(tab, ".guesses").map(((x, _)) => x)
    == [5500, 6000, 7000, 7500, 8500, 9000, 10_000, 10_500, 11_500]
}

test "the guesses beyond a hole of two rings can be resized, and are in step after a reload too" {
  set_time_limit(120s)
  tab = with_the_rings()
  tab.press("a")
  tab.press("e")
  for x in [5500.0, 6000.0] { drag(tab, straight(x, 1700.0, x, 2300.0)) }
  expect shows(tab, rings(7, 8500.0, 300.0))
  press(tab, "[", 2)
  expect shows(tab, rings(7, 8500.0, 240.0))

  tab.reload()
  tab.click("Blank")
  expect shows(tab, [])
  drag(tab, circle(8500.0))
  expect shows(tab, rings(6, 9000.0, 300.0))
}

test "erasing a ring from a row that goes up the sheet leaves the guesses in step" {
  set_time_limit(120s)
  tab = blank_sheet()
  for y in [7500.0, 7100.0, 6700.0] { drag(tab, circle(3000.0, y: y)) }
  tab.press("a")
  tab.press("e")
  drag(tab, straight(2700.0, 4300.0, 3300.0, 4300.0))
  expect tally_in(tab) == ["3", "11"]
  expect shows(tab, marks(:ring, 300.0, [1500.0, 1100.0, 700.0, 300.0].map(y => vec(3000.0, y))))
}
