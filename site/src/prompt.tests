import test_tabs { css }
import ./artist { advice_in, blank_sheet, circle, drag, draw_the_rings, paths_in }
import ./doodles { Doodle, straight }

with test_tabs

test "the line under the sheet leads through a row, and into the next" {
  tab = blank_sheet()
  expect tab.is_visible("Draw the same small mark three times in a row.")
  drag(tab, straight(2800.0, 200.0, 2800.0, 2000.0))
  drag(tab, Doodle.vee.at(1000.0, 1000.0))
  expect tab.is_visible("That's one. Draw two more like it, in a row.")
  drag(tab, Doodle.vee.at(1400.0, 1000.0))
  expect tab.is_visible("That's two. One more, and the pen can guess.")
  drag(tab, Doodle.vee.at(1800.0, 1000.0))
  expect tab.is_visible("2 guesses up to the outline. Drag along them to accept, or keep drawing.")
  drag(tab, Doodle.dot.at(2200.0, 1000.0))
  expect tab.is_visible("1 guess up to the outline. Tap it to accept, or keep drawing.")
  drag(tab, Doodle.dot.at(2600.0, 1000.0))
  expect tab.is_visible("Start another row beside that one. Two repeats are usually enough.")
  for x in [1200.0, 1600.0] { drag(tab, Doodle.vee.at(x, 1250.0)) }
  expect tab.texts(css(".noticed dd"))
    == ["One mark", "Beside a row", "In step", "Steady", "Steady"]
}

test "the page says that a row has reached an outline, and what the eraser and the hand do" {
  tab = blank_sheet()
  drag(tab, straight(2250.0, 1000.0, 2250.0, 3000.0))
  draw_the_rings(tab)
  expect paths_in(tab, ".guesses").is_empty()
  expect advice_in(tab) == "The row has reached an outline. Start another beside it."
  tab.press("e")
  expect advice_in(tab) == "Rub over your own strokes to take them out."
  tab.press("m")
  expect advice_in(tab) == "Zoom in, then drag the sheet to move it."
}

test "the page says to keep going after three marks that are in no row" {
  tab = blank_sheet()
  for (x, y) in [(1000.0, 1000.0), (5000.0, 6000.0), (9000.0, 1000.0)] {
    drag(tab, circle(x, y: y))
  }

  expect paths_in(tab, ".guesses").is_empty()
  expect advice_in(tab) == "Keep going. The pen is watching for an even row."
}
