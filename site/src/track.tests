import test_tabs
import ./artist { are_round, blank_sheet, boxes_in, draw, shows, tally_in }
import ./doodles { level }
import ./figures { drawn_at }
import ./stroke { Stroke }

// Upright lines 400 long, every 50 from this x.
fn uprights(count: Int, x: F64) -> List<Stroke> {
  drawn_at([doodles.straight(0.0, -200.0, 0.0, 200.0)], level(count, x, 1200.0, 50.0))
}

test "a row ends after 160 repeats, until one more mark is drawn" with test_tabs {
  set_time_limit(120s)
  tab = blank_sheet()
  draw(tab, uprights(3, 500.0))
  while tab.is_visible("Accept all") { tab.press("a") }
  expect shows(tab, []) and tally_in(tab) == ["3", "157"]
  expect are_round(boxes_in(tab, ".ink")[159..], uprights(1, 8450.0))
  draw(tab, uprights(1, 8500.0))
  expect shows(tab, uprights(12, 8550.0))
}
