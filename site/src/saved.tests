import test_tabs { BrowserTab, css, open_blank_tab, open_tab, wait }
import ./artist { blank_sheet, drag, draw_three_scales, paths_in, places_in, put_down, row }
import ./commands
import ./doodles { straight }

fn with_a_row() -> BrowserTab {
  tab = open_tab("/")
  tab.click("Show me")
  wait(5s)
  tab.click("Accept all")
  tab
}

test "a reload keeps the ink and the tally, and inks no guess" with test_tabs {
  tab = with_a_row()
  before = paths_in(tab, ".ink")
  expect tab.count(css(".guesses > .mark")) > 0
  tab.reload()
  expect paths_in(tab, ".ink") == before
  expect tab.texts(css(".savings dd")) == ["3", "12", "6 s"]
}

test "an undo is saved too" with test_tabs {
  tab = with_a_row()
  tab.click("Undo")
  tab.reload()
  expect tab.texts(css(".savings dd")) == ["3", "0", "0 s"]
}

test "two tabs that draw on different sheets at once both keep their work" with test_tabs {
  (first, second) = (open_tab("/"), open_tab("/"))
  second.click("Stitches")
  first.click("Show me")
  second.click("Show me")
  wait(10s)
  expect first.count(css(".ink > .drawn")) == 3 and first.is_enabled("Undo")
  first.click("Stitches")
  expect first.count(css(".ink > .drawn")) == 6
}

test "Undo can't take back what another tab did" with test_tabs {
  first = with_a_row()
  for _ in 0..4 { first.click("Undo") }
  second = with_a_row()
  expect paths_in(first, ".ink") == paths_in(second, ".ink")
  expect first.is_disabled("Undo") and first.is_disabled("Redo")
}

test "rubbing out ends if another tab changes the sheet, so the wrong stroke isn't erased"
    with test_tabs {
  (first, second) = (blank_sheet(), blank_sheet())
  draw_three_scales(first)
  for tab in [first, second] { tab.click("Eraser") }
  over_first_scale = straight(1000.0, 500.0, 1000.0, 1500.0)
  put_down(first, over_first_scale)
  drag(second, over_first_scale)
  first.pointer_up()
  expect places_in(first, ".ink") == row(1400, 1800)
}

// A tab that's frozen, or that Back returns to, isn't told what another has saved meanwhile.
fn miss_a_row(tab: BrowserTab) {
  other = open_tab("/", browser: "other")
  other.click("Show me")
  wait(5s)
  other.click("Accept all")
  tab.hide()
  tab.store(:local, "sketchbook", other.stored(:local, "sketchbook"), is_heard: false)
  tab.show()
}

test "a stroke in a tab that was asleep is added to what another tab drew" with test_tabs {
  tab = open_tab("/")
  miss_a_row(tab)
  drag(tab, straight(500.0, 500.0, 1500.0, 500.0))
  tab.reload()
  expect tab.texts(css(".savings dd")) == ["4", "12", "6 s"]
}

test "no key in a tab that was asleep loses what another tab drew" with test_tabs {
  set_time_limit(120s)
  tab = open_tab("/")
  tab.click("Show me")
  wait(5s)
  tab.click("Undo")
  miss_a_row(tab)
  tab.press(each(commands.with_keys).keys.replace("mod", "ctrl"))
  tab.reload()
  expect tab.count(css(".ink > .guessed")) == 12
}

test "rubbing out ends if the sheet turns out to have changed, so the wrong stroke isn't erased"
    with test_tabs {
  tab = open_tab("/")
  drag(tab, straight(500.0, 500.0, 1500.0, 500.0))
  tab.click("Eraser")
  put_down(tab, straight(1000.0, 300.0, 1000.0, 700.0))
  miss_a_row(tab)
  tab.pointer_up()
  expect tab.texts(css(".savings dd")) == ["3", "12", "6 s"]
}

test "while storage is full the work stays on the sheet, and is saved once there's room"
    with test_tabs {
  tab = open_tab("/")
  tab.set_storage_full(true)
  tab.click("Show me")
  wait(5s)
  expect tab.count(css(".ink > .drawn")) == 3 and tab.count(test_tabs.role(:alert)) == 1
  tab.set_storage_full(false)
  tab.click("Accept all")
  tab.reload()
  expect tab.texts(css(".savings dd")) == ["3", "12", "6 s"]
}

test "a damaged save opens as clean sheets" with test_tabs {
  tab = open_blank_tab()
  tab.store(
    :local,
    "sketchbook",
    `{"sheets":{"fish":[{"moves":[],"color":"red","nib":"fine","was_guessed":true,"millis":1}]}}`,
  )
  tab.visit("/")
  expect tab.is_visible("Show me")
}

test "a stroke comes back with its pen, its origin and its time" (
  color: Color,
  nib: Nib,
  millis: u16,
) {
  curve = [curves.vec(900.0, 20.0), curves.vec(40.0, 700.0)]
  original = Stroke(
    curve,
    pen: Pen { color, nib },
    origin: each(stroke.Origin.drawn, stroke.Origin.guessed),
    millis: millis,
  )
  expect SavedStroke(original).restored() == original
}
