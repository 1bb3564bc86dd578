import test_tabs { BrowserTab, css, open_blank_tab, open_tab, wait }
import ./artist { paths_in }

fn with_a_row() -> BrowserTab {
  tab = open_tab("/")
  tab.click("Show me")
  wait(5s)
  tab.click("Accept all")
  tab
}

test "a reload keeps the ink and the tally, and inks no guess" with test_tabs {
  tab = with_a_row()
  before = paths_in(tab, ".ink")
  expect tab.count(css(".guesses > .mark")) > 0
  tab.reload()
  expect paths_in(tab, ".ink") == before
  expect tab.texts(css(".savings dd")) == ["3", "12", "6 s"]
}

test "an undo is saved too" with test_tabs {
  tab = with_a_row()
  tab.click("Undo")
  tab.reload()
  expect tab.texts(css(".savings dd")) == ["3", "0", "0 s"]
}

test "two tabs that draw on different sheets at once both keep their work" with test_tabs {
  (first, second) = (open_tab("/"), open_tab("/"))
  second.click("Stitches")
  first.click("Show me")
  second.click("Show me")
  wait(10s)
  expect first.count(css(".ink > .drawn")) == 3 and first.is_enabled("Undo")
  first.click("Stitches")
  expect first.count(css(".ink > .drawn")) == 6
}

test "Undo can't take back what another tab did" with test_tabs {
  first = with_a_row()
  for _ in 0..4 { first.click("Undo") }
  second = with_a_row()
  expect paths_in(first, ".ink") == paths_in(second, ".ink")
  expect first.is_disabled("Undo") and first.is_disabled("Redo")
}

test "a damaged save opens as clean sheets" with test_tabs {
  tab = open_blank_tab()
  tab.store(
    :local,
    "sketchbook",
    `{"sheets":{"fish":[{"moves":[],"color":"red","nib":"fine","was_guessed":true,"millis":1}]}}`,
  )
  tab.visit("/")
  expect tab.is_visible("Show me")
}

test "a stroke comes back with its pen, its origin and its time" (
  color: Color,
  nib: Nib,
  millis: u16,
) {
  curve = [curves.vec(900.0, 20.0), curves.vec(40.0, 700.0)]
  original = Stroke(
    curve,
    pen: Pen { color, nib },
    origin: each(stroke.Origin.drawn, stroke.Origin.guessed),
    millis: millis,
  )
  expect SavedStroke(original).restored() == original
}
