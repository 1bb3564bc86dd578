import test_tabs { BrowserTab, css, open_blank_tab, wait }
import ./artist { blank_sheet, circle, drag, press, shows }
import ./curves { vec }
import ./doodles { level, marks, straight }
import ./figures { drawn_at }

with test_tabs

// A line's is half its nib's width, and a dot's is far more.
fn edgings_in(tab: BrowserTab, layer: Str) -> List<Text> {
  List.filled_by(tab.count(css("{layer} > .mark")), i => {
    tab.attribute(css("{layer} > .mark:nth-child({i + 1})"), "stroke-width") else panic("no width")
  })
}

fn reopen(tab: BrowserTab) {
  tab.reload()
  tab.click("Blank")
}

fn zoomed_in() -> BrowserTab {
  tab = blank_sheet()
  for _ in 0..3 { tab.click("Zoom in") }
  tab.click("Fine nib")
  wait(1s)
  tab
}

test "zoomed in, a small ring, dash and vee are thin lines, and bring no guesses" {
  set_time_limit(120s)
  tab = zoomed_in()
  drag(tab, circle(5400.0, y: 4000.0, across: 48.0))
  drag(tab, straight(5500.0, 3976.0, 5500.0, 4024.0))
  artist.put_down(tab, [vec(5580.0, 3985.0), vec(5600.0, 4015.0), vec(5620.0, 3985.0)])
  expect edgings_in(tab, ".wet") == ["8"]
  tab.pointer_up()
  expect edgings_in(tab, ".ink") == ["8", "8", "8"] and edgings_in(tab, ".guesses").is_empty()
  reopen(tab)
  expect edgings_in(tab, ".ink") == ["8", "8", "8"]
}

test "zoomed in, three small rings bring open rings, and three taps bring dots" {
  set_time_limit(120s)
  (across, width) = each((48.0, "8"), (0.0, "28"))
  tab = zoomed_in()
  for x in [5400.0, 5500.0, 5600.0] { drag(tab, circle(x, y: 4000.0, across: across)) }
  expect shows(tab, marks(:ring, across, level(12, 5700.0, 4000.0, 100.0)))
  expect edgings_in(tab, ".guesses").all(one => one == width)
}

test "short dashes stay thin at 50%, as guesses, as ink, after a reload and in the download" {
  set_time_limit(120s)
  tab = blank_sheet()
  tab.click("Bold nib")
  for x in [1000.0, 1300.0, 1600.0] { drag(tab, straight(x, 1955.0, x, 2045.0)) }
  press(tab, "[", 5)
  halves = drawn_at([straight(0.0, -22.5, 0.0, 22.5)], level(12, 1900.0, 2000.0, 300.0))
  expect artist.are_round(artist.boxes_in(tab, ".guesses"), halves, swell: 27.6)
  expect edgings_in(tab, ".guesses").all(one => one == "23")
  tab.press("a")
  for _ in 0..2 {
    expect edgings_in(tab, ".ink").count(one => one == "23") == 15
    reopen(tab)
  }

  tab.click("Download")
  expect tab.downloads()[0].text().split_text("stroke-width='23'").list().size == 1 + 15
}

test "ink that an earlier version saved is a dot up to 50 across, and otherwise a line" {
  tab = open_blank_tab()
  rest = `"color":"red","nib":"fine","was_guessed":false,"millis":1`
  strokes = [0, 48, 52, 300].map(length => "\{\"moves\":[500,500,0,{length}],{rest}}")
  tab.store(:local, "sketchbook", `{"sheets":{"blank":[` + strokes.join(",") + "]}}")
  tab.visit("/")
  tab.click("Blank")
  tab.click("Fine nib")
  drag(tab, [vec(3000.0, 3000.0)])
  reopen(tab)
  expect edgings_in(tab, ".ink") == ["28", "28", "8", "8", "28"]
}
