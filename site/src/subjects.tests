import test_tabs { css, open_tab }
import ./artist { drag, places_in }
import ./doodles { Doodle }

test "every outline is on its sheet" {
  expect each(Subject.all).outlines().all(outline => outline.line.bounds.is_on_sheet())
}

test "printed outlines bring no guesses, aren't tallied and can't be erased" with test_tabs {
  tab = open_tab("/")
  expect tab.count(css(".ink > .printed")) == 16 and tab.count(css(".guesses > *")) == 0
  expect tab.texts(css(".savings dd")) == ["0", "0", "0 s"]
  tab.click("Eraser")
  drag(tab, doodles.straight(5000.0, 100.0, 5000.0, 7000.0))
  expect tab.count(css(".ink > .printed")) == 16 and tab.is_disabled("Undo")
}

test "each sheet keeps its own ink, guesses and history" with test_tabs {
  tab = open_tab("/")
  expect tab.is_visible("Draw three scales along my back")
  for x in [5000.0, 5400.0, 5800.0] { drag(tab, Doodle.vee.at(x, 4000.0)) }
  expect not tab.is_visible("Draw three scales along my back")

  tab.click("Blank")
  expect tab.count(css("#paper .mark")) == 0 and tab.is_disabled("Undo")
  tab.click("Scales")
  expect places_in(tab, ".guesses") == List.filled_by(8, i => (6200 + 400 * i, 4000))
  expect tab.count(css(".ink > .drawn")) == 3 and tab.is_enabled("Undo")
}
