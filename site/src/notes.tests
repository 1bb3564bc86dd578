import test_tabs { BrowserTab, css, wait }
import ./artist { blank_sheet, drag, places_in, put_down }
import ./doodles { Doodle, box, hatching, sides_of, spaced, straight }

with test_tabs

fn figures(tab: BrowserTab) -> List<Text> { tab.texts(css(".savings strong, .savings dd")) }

test "the tally counts what was accepted, at the artist's pace, and follows an undo" {
  tab = blank_sheet()
  expect figures(tab) == ["0%", "0", "0", "0 s"]
  for x in [1000.0, 1400.0, 1800.0] {
    put_down(tab, Doodle.dash.at(x, 1000.0))
    wait(2s)
    tab.pointer_up()
  }

  expect figures(tab) == ["0%", "3", "0", "0 s"]
  drag(tab, straight(2100.0, 1000.0, 3400.0, 1000.0))
  expect figures(tab) == ["57%", "3", "4", "8 s"]
  expect tab.count(css(".share > [style*='57%']")) == 1

  tab.click("Show the pen's share")
  expect tab.count(css(".shows-share .ink > .guessed")) == 4
  tab.click("Undo")
  expect figures(tab) == ["0%", "3", "0", "0 s"]
}

test "the pen says that marks are growing, spreading and turning" {
  tab = blank_sheet()
  for n in [0.0, 1.0, 2.0] {
    drag(
      tab,
      Doodle.vee.at(
        1000.0 + 400.0 * n + 50.0 * n * n,
        1000.0,
        size: 250.0 + 60.0 * n,
        degrees: -20.0 * n,
      ),
    )
  }

  expect tab.texts(css(".noticed dd"))
    == ["One mark", "Straight on", "Widening", "Growing", "Turning left"]
  expect tab.count(css(".noticed .mark")) == 3
  tab.click("Dismiss")
  expect tab.count(css(".noticed dd")) == 0
}

test "the pen says that marks are shrinking, tightening and turning, until they're dismissed" {
  tab = blank_sheet()
  for (x, size, degrees) in [(1000.0, 370.0, 0.0), (1550.0, 310.0, 20.0), (2000.0, 250.0, 40.0)] {
    drag(tab, Doodle.vee.at(x, 1000.0, size: size, degrees: degrees))
  }

  expect tab.texts(css(".noticed dd"))
    == ["One mark", "Straight on", "Tightening", "Shrinking", "Turning right"]
  tab.press("escape")
  expect tab.has_text(css(".noticed"), "No row to carry on just now.")
}

test "the pen says that marks alternate along an outline" {
  tab = blank_sheet()
  drag(tab, straight(500.0, 1300.0, 6000.0, 1300.0))
  for x in [1000.0, 1800.0, 2600.0] {
    drag(tab, Doodle.vee.at(x, 1000.0))
    drag(tab, Doodle.dot.at(x + 400.0, 1000.0))
  }

  expect tab.texts(css(".noticed dd"))
    == ["2 marks in turn", "Along an outline", "Steady", "Steady", "Steady"]
}

test "hatching in a box of four strokes goes on steadily up to the outline" {
  set_time_limit(120s)
  (first, count) = each((2300, 4), (1500, 8))
  tab = blank_sheet()
  ink = sides_of(box(1000.0, 1000.0, 4000.0, 2000.0)) + hatching(spaced(3, F64(first), 200.0))
  for one in ink {
    tab.press("escape")
    drag(tab, one.curve())
  }

  expect places_in(tab, ".guesses") == List.filled_by(count, i => (first + 600 + 200 * i, 1500))
  expect tab.is_visible(
    "{count} guesses up to the outline. Drag along them to accept, or keep drawing."
  )
  expect tab.texts(css(".noticed dd"))
    == ["One mark", "Along an outline", "Steady", "Steady", "Steady"]
}
