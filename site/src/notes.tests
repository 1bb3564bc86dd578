import test_tabs { BrowserTab, css, open_tab, wait }
import ./artist { drag, put_down }
import ./doodles { Doodle, straight }

with test_tabs

fn figures(tab: BrowserTab) -> List<Text> { tab.texts(css(".savings strong, .savings dd")) }

test "the tally counts what was accepted, at the artist's pace, and follows an undo" {
  tab = open_tab("/")
  expect figures(tab) == ["0%", "0", "0", "0 s"]
  for x in [1000.0, 1400.0, 1800.0] {
    put_down(tab, Doodle.dash.at(x, 1000.0))
    wait(2s)
    tab.pointer_up()
  }

  expect figures(tab) == ["0%", "3", "0", "0 s"]
  drag(tab, straight(2100.0, 1000.0, 3400.0, 1000.0))
  expect figures(tab) == ["57%", "3", "4", "8 s"]

  tab.click("Show the pen's share")
  expect tab.count(css(".shows-share .ink > .guessed")) == 4
  tab.click("Undo")
  expect figures(tab) == ["0%", "3", "0", "0 s"]
}
