import test_tabs { css, open_tab, wait }
import ./artist { advice_in, draw, paths_in, tally_in }
import ./doodles { level, marks }

with test_tabs

test "Show me starts a row on each sheet, and accepts nothing" {
  (sheet, drawn, guessed, pattern, course) = each(
    ("Scales", 3, 12, "One mark", "Along an outline"),
    ("Bricks", 3, 4, "One mark", "Along an outline"),
    ("Stitches", 6, 24, "A mark of 2 strokes", "Along an outline"),
    ("Blank", 6, 12, "2 marks in turn", "Round a curve"),
  )
  tab = open_tab("/")
  tab.click(sheet)
  tab.click("Show me")
  wait(10s)
  expect tab.count(css(".ink > .drawn")) == drawn and tab.count(css(".ink > .guessed")) == 0
  expect tab.count(css(".guesses > .mark")) == guessed
  expect tab.texts(css(".noticed dd")) == [pattern, course, "Steady", "Steady", "Steady"]
}

test "turning to another sheet stops it" {
  tab = open_tab("/")
  tab.click("Show me")
  wait(900ms)
  expect tab.count(css(".wet")) == 1
  tab.click("Blank")
  wait(10s)
  expect tab.count(css("#paper .mark")) == 0
}

test "the wall in README.md is built as it says" {
  set_time_limit(120s)
  tab = open_tab("/")
  tab.click("Bricks")
  tab.click("Show me")
  wait(5s)
  expect advice_in(tab)
    == "4 guesses up to the outline. Drag along them to accept, or keep drawing."
  tab.press("a")
  expect tally_in(tab) == ["3", "4"]

  draw(tab, marks(:brick, 590.0, level(2, 3210.0, 6480.0, 680.0)))
  tab.press("f")
  pale = paths_in(tab, ".guesses")
  tab.press("a")
  expect pale.size == 57 and tally_in(tab) == ["5", "61"]
  tab.click("Undo")
  expect paths_in(tab, ".guesses") == pale and tally_in(tab) == ["5", "4"]
}
