import test_tabs { css, open_tab, wait }

with test_tabs

test "Show me starts a row on each sheet, and accepts nothing" {
  (sheet, drawn, guessed, pattern, course) = each(
    ("Scales", 3, 12, "One mark", "Along an outline"),
    ("Bricks", 3, 4, "One mark", "Along an outline"),
    ("Stitches", 6, 24, "A mark of 2 strokes", "Along an outline"),
    ("Blank", 6, 12, "2 marks in turn", "Round a curve"),
  )
  tab = open_tab("/")
  tab.click(sheet)
  tab.click("Show me")
  wait(10s)
  expect tab.count(css(".ink > .drawn")) == drawn and tab.count(css(".ink > .guessed")) == 0
  expect tab.count(css(".guesses > .mark")) == guessed
  expect tab.texts(css(".noticed dd")) == [pattern, course, "Steady", "Steady", "Steady"]
}

test "turning to another sheet stops it" {
  tab = open_tab("/")
  tab.click("Show me")
  wait(900ms)
  expect tab.count(css(".wet")) == 1
  tab.click("Blank")
  wait(10s)
  expect tab.count(css("#paper .mark")) == 0
}
