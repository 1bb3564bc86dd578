import test_tabs { css }
import ./artist { blank_sheet, circle, drag, places_in, rings, shows, with_the_rings }
import ./doodles { straight }

with test_tabs

test "erasing one ring leaves the guesses in step, if there are still three by hand" {
  set_time_limit(120s)
  tab = with_the_rings()
  tab.press("a")
  tab.click("Eraser")
  for (x, count) in [(5500.0, 7), (2500.0, 7), (7500.0, 7), (8000.0, 8), (1500.0, 0)] {
    drag(tab, straight(x, 1700.0, x, 2300.0))
    expect shows(tab, rings(count, 12_000.0 - 500.0 * F64(count), 300.0))
    if count > 0 {
      expect tab.texts(css(".noticed dd"))
        == ["One mark", "Straight on", "Steady", "Steady", "Steady"]
    }

    tab.click("Undo")
  }
}

test "skipping one ring leaves the guesses in step" {
  set_time_limit(120s)
  tab = with_the_rings()
  drag(tab, straight(2500.0, 2000.0, 4500.0, 2000.0))
  drag(tab, straight(5500.0, 2000.0, 7000.0, 2000.0))
  drag(tab, circle(7500.0))
  expect shows(tab, rings(8, 8000.0, 300.0))
}

test "rings that are drawn in pairs still bring pairs" {
  set_time_limit(120s)
  tab = blank_sheet()
  for x in [1000.0, 1500.0, 2500.0, 3000.0, 4000.0, 4500.0] { drag(tab, circle(x)) }
  expect places_in(tab, ".guesses").map(((x, _)) => x)
    == [5500, 6000, 7000, 7500, 8500, 9000, 10_000, 10_500, 11_500]
}
