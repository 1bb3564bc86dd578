import test_tabs { BrowserTab, css, role }
import ./answers { are_at_places }
import ./artist {
  advice_in, blank_sheet, blank_sheet_on_a_phone, circle, drag, drag_a_finger, draw_afresh,
  draw_the_rings, middles_in, paths_in, tally_in,
}
import ./curves { Vec, vec }
import ./doodles { Doodle, level, marks, straight }
import ./figures { Figure, drawn_at }
import ./walls { five_bricks, the_box, wall }

with test_tabs

fn with_five_bricks() -> BrowserTab {
  tab = blank_sheet()
  draw_afresh(tab, [the_box()] + five_bricks()[..3])
  draw_afresh(tab, five_bricks()[3..])
  tab
}

// How many guesses show, and how many strokes the tally gives the artist and the pen.
fn counts(tab: BrowserTab) -> List<Text> {
  ["{tab.count(css(".guesses > .mark"))}"] + tally_in(tab)
}

test "F says what to draw first, and fills the box once a second row has been started" {
  set_time_limit(120s)
  tab = blank_sheet()
  draw_afresh(tab, [the_box()] + five_bricks()[..3])
  row = paths_in(tab, ".guesses")
  tab.press("f")
  expect row.size == 5 and paths_in(tab, ".guesses") == row
  expect advice_in(tab)
    == "To fill the area, draw a row of marks, then start a second row beside it."

  draw_afresh(tab, five_bricks()[3..])
  expect advice_in(tab)
    == "5 guesses up to the outline. Drag along them to accept, or fill the area."
  tab.press("escape")
  expect advice_in(tab) == "Two rows are enough. Fill the area, or keep drawing."

  ink = paths_in(tab, ".ink")
  tab.press("f")
  expect advice_in(tab) == "48 guesses to fill the area. Drag along a row to accept."
  expect paths_in(tab, ".ink") == ink
  expect are_at_places(middles_in(tab, ".ink")[1..] + middles_in(tab, ".guesses"), wall())
  expect tab.texts(css(".noticed dd"))
    == ["One mark", "Along an outline", "Steady", "Steady", "Steady"]
}

test "a tap, a sweep and A each accept one batch of a fill, until the area is full" {
  set_time_limit(120s)
  tab = with_five_bricks()
  tab.press("f")
  drag(tab, [vec(4400.0, 2400.0)])
  expect counts(tab) == ["47", "6", "1"]
  drag(tab, straight(1500.0, 2700.0, 5500.0, 2700.0))
  expect counts(tab) == ["40", "6", "8"]
  tab.press("a")
  expect counts(tab) == ["0", "6", "48"]
  tab.press("f")
  expect counts(tab) == ["0", "6", "48"] and advice_in(tab) == "The area is full."

  tab.press("ctrl+z")
  expect counts(tab) == ["40", "6", "8"]
  tab.press("ctrl+z")
  expect counts(tab) == ["47", "6", "1"]
  tab.press("ctrl+shift+z")
  expect counts(tab) == ["40", "6", "8"]
}

test "Escape, drawing and erasing each dismiss a fill" {
  set_time_limit(120s)
  tab = with_five_bricks()
  tab.click("Fill the area")
  tab.press("escape")
  expect counts(tab) == ["0", "6", "0"]

  tab.click("Fill the area")
  expect counts(tab) == ["48", "6", "0"]
  drag(tab, straight(4400.0, 1100.0, 4400.0, 3100.0))
  expect counts(tab) == ["0", "7", "0"]

  tab.press("ctrl+z")
  tab.click("Eraser")
  expect counts(tab) == ["48", "6", "0"]
  drag(tab, [vec(2300.0, 1600.0)])
  expect counts(tab) == ["0", "5", "0"]
}

test "a pale fill isn't saved or downloaded, and can be finished after a reload" {
  set_time_limit(120s)
  tab = with_five_bricks()
  tab.press("f")
  drag(tab, straight(1500.0, 2700.0, 5500.0, 2700.0))
  pale = paths_in(tab, ".guesses")
  tab.click("Download")
  expect tab.downloads()[0].text().split_text("stroke-width=").list().size == 1 + 6 + 7

  tab.reload()
  tab.click("Blank")
  expect counts(tab) == ["0", "6", "7"]
  tab.press("f")
  expect paths_in(tab, ".guesses") == pale
}

test "the page says when there are more than 500, with any tool, and then offers more" {
  set_time_limit(120s)
  tab = blank_sheet()
  draw_afresh(tab, marks(:ring, 120.0, level(3, 5750.0, 4000.0, 250.0)))
  draw_afresh(tab, marks(:ring, 120.0, level(2, 5750.0, 4250.0, 250.0)))
  tab.press(each("p", "m"))
  tab.press("f")
  expect advice_in(tab) == "500 guesses nearby, and there are more. Drag along a row to accept."
  tab.press("p")
  tab.press("a")
  expect counts(tab) == ["0", "5", "500"]
  expect advice_in(tab) == "There are more to come. Fill the area again."
  tab.press("f")
  expect counts(tab) == ["500", "5", "500"]
}

test "on the page, a pattern fills its box" {
  set_time_limit(120s)
  tab = blank_sheet()
  draw_afresh(tab, [the_box()])
  for i, mark in walls.checkers() {
    if i == 8 { tab.press("escape") }
    tab.click(css("[aria-label='{mark.pen.color.label} ink']"))
    drag(tab, mark.curve())
  }

  tab.press("f")
  tab.press("a")
  expect counts(tab) == ["0", "13", "48"]
  expect tab.count(css(".ink > [style*='200, 64, 42']")) == 30
}

test "on the page, the cottage and the fish are each filled from five marks" {
  set_time_limit(120s)
  tab = test_tabs.open_tab("/")
  draw_afresh(tab, walls.five_scales()[..3])
  draw_afresh(tab, walls.five_scales()[3..])
  tab.press("f")
  expect counts(tab) == ["80", "5", "0"]

  tab.click("Bricks")
  for row in [level(3, 2900.0, 6830.0, 600.0), level(2, 3200.0, 6530.0, 600.0)] {
    draw_afresh(tab, doodles.bricks(row))
    tab.press("a")
  }

  tab.press("f")
  tab.press("a")
  expect tab.count(css(".ink > :not(.printed)")) >= 65
}

test "on the page, a brick with its ends drawn last is offered, inked and undone whole" {
  set_time_limit(120s)
  tab = blank_sheet()
  brick = figures.brick_with_ends_last()
  draw_afresh(tab, figures.drawn_at(brick, level(3, 1400.0, 1200.0, 600.0)))
  expect tab.texts(css(".noticed dd"))[0] == "A mark of 4 strokes"
  dozen = figures.drawn_at(brick, level(12, 3200.0, 1200.0, 600.0)).map(answers.place_of)
  expect are_at_places(middles_in(tab, ".guesses"), dozen)

  drag(tab, [vec(3200.0, 1100.0)])
  expect counts(tab)[1..] == ["12", "4"]
    and are_at_places(middles_in(tab, ".ink")[12..], dozen[..4])
  tab.press("ctrl+z")
  expect counts(tab) == ["48", "12", "0"] and are_at_places(middles_in(tab, ".guesses"), dozen)
}

// The first three places are one row, and the rest are a second.
fn draw_two_rows(tab: BrowserTab, figure: Figure, places: [Vec]) {
  draw_afresh(tab, drawn_at(figure, places[..3]))
  draw_afresh(tab, drawn_at(figure, places[3..]))
}

test "on the page, bricks, pairs and tufts are built upward until the box is full" {
  set_time_limit(120s)
  (figure, pattern, count) = each(
    (figures.brick_drawn_round(bottom: 10.0), "A mark of 4 strokes", 192),
    (figures.brick_with_ends_last(), "A mark of 4 strokes", 192),
    (figures.pair_of_lines(), "A mark of 2 strokes", 96),
    (figures.tuft(), "3 marks in turn", 156),
  )

  tab = blank_sheet()
  draw_afresh(tab, [the_box()])
  draw_two_rows(tab, figure, walls.five_upward())
  tab.press("f")
  expect counts(tab) == ["{count}", "{1 + 5 * figure.size}", "0"]
  expect tab.texts(css(".noticed dd"))[0] == pattern

  tab.press("a")
  inked = middles_in(tab, ".ink")
  expect drawn_at(figure, wall())
    .all(one => inked.any(at => curves.distance(at, one.center()) <= 50.0))
  tab.press("f")
  expect advice_in(tab) == "The area is full."
}

test "on the page, the cottage's wall is built upward in bricks of four strokes" {
  set_time_limit(120s)
  tab = test_tabs.open_tab("/")
  tab.click("Bricks")
  brick = each(figures.brick_drawn_round(bottom: 10.0), figures.brick_with_ends_last(bottom: 10.0))
  draw_two_rows(tab, brick, level(3, 2900.0, 6830.0, 600.0) + level(2, 3200.0, 6530.0, 600.0))
  tab.press("f")
  expect advice_in(tab) == "72 guesses to fill the area. Drag along a row to accept."
  expect counts(tab) == ["288", "20", "0"]
}

test "the help explains filling" {
  tab = blank_sheet()
  tab.click("Help")
  expect tab.has_text(role(:dialog), "Fill the area once you've started a second row")
}

test "on a phone, a finger can ask for a fill and accept it, and the sheet never moves" {
  set_time_limit(120s)
  tab = blank_sheet_on_a_phone(width: each(320, 390))
  sheet = tab.bounding_box(css("#paper"))
  for at in level(3, 1500.0, 1500.0, 1500.0) + level(2, 2250.0, 2700.0, 1500.0) {
    drag_a_finger(tab, Doodle.vee.at(at.x, at.y, size: 900.0))
  }

  tab.tap("Fill the area")
  shown = counts(tab)[0]
  expect (shown.to_int() else 0) > 35
  expect not tab.overflows_horizontally(css("html"))
    and not tab.overflows_horizontally(css(".prompt"))
  expect tab.bounding_box(css("#paper")) == sheet
  tab.tap("Accept all")
  expect counts(tab) == ["0", "5", shown]
}

test "the page says that a row has reached an outline, and what the eraser and the hand do" {
  tab = blank_sheet()
  drag(tab, straight(2250.0, 1000.0, 2250.0, 3000.0))
  draw_the_rings(tab)
  expect paths_in(tab, ".guesses").is_empty()
  expect advice_in(tab) == "The row has reached an outline. Start another beside it."
  tab.press("e")
  expect advice_in(tab) == "Rub over your own strokes to take them out."
  tab.press("m")
  expect advice_in(tab) == "Zoom in, then drag the sheet to move it."
}

test "the page says to keep going after three marks that are in no row" {
  tab = blank_sheet()
  for (x, y) in [(1000.0, 1000.0), (5000.0, 6000.0), (9000.0, 1000.0)] {
    drag(tab, circle(x, y: y))
  }

  expect paths_in(tab, ".guesses").is_empty()
  expect advice_in(tab) == "Keep going. The pen is watching for an even row."
}
