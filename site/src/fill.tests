import test_tabs { BrowserTab, css }
import ./answers { are_at_places }
import ./artist {
  advice_in, blank_sheet, blank_sheet_on_a_phone, drag, drag_a_finger, draw_afresh, middles_in,
  paths_in, tally_in,
}
import ./curves { Vec, vec }
import ./doodles { Doodle, bricks, level, marks, straight }
import ./figures { Figure, drawn_at }
import ./walls { five_bricks, the_box, wall }

// A proposal of bricks at these places, with a straight way from each to the next.
fn proposal_of(ink: [Stroke], places: [Vec]) -> Proposal {
  found = swatch.find(ink) else panic("no swatch")
  guesses = bricks(places).map(brick => Guess([brick.guessed_at(point => point)]))
  stops = [found.start()] + guesses.map(guess => guess.strokes[0].line.points[0])
  Proposal {
    swatch: found,
    guesses,
    ways: List.filled_by(guesses.size, i => Line(stops[i..=i + 1])),
  }
}

// The bricks are 500 wide, at x = 2900, 3500, 4100 and so on.
fn bricks_allowed(outline: [Vec]) -> Int {
  ink = [Stroke(outline)] + five_bricks()
  allowed(ink, proposal_of(ink, level(8, 2900.0, 1500.0, 600.0))).size
}

test "no guess touches an outline" {
  expect bricks_allowed(straight(4200.0, 1600.0, 4200.0, 3000.0)) == 2
  expect bricks_allowed(straight(4200.0, 1601.0, 4200.0, 3000.0)) == 8
}

test "no guess is reached by crossing an outline" {
  expect bricks_allowed(straight(4400.0, 0.0, 4400.0, 3000.0)) == 3
}

test "a way has to join the last, come to its guess and stay on the sheet" {
  ink = five_bricks()
  var proposal = proposal_of(ink, level(8, 2900.0, 1500.0, 600.0))
  [from, to] = copy proposal.ways[3].points else panic("not straight")
  elsewhere = Point { x: 5000, y: 5000 }
  proposal.ways[3] =
    each(Line([elsewhere, to]), Line([from, elsewhere]), Line([from, Point { x: 0, y: -1 }, to]))
  expect allowed(ink, proposal).size == 3
}

test "a guess that's on a mark or on another guess is left out, and the rest are kept" {
  ink = five_bricks()
  places = [vec(2900.0, 1500.0), vec(2010.0, 1190.0), vec(2900.0, 1500.0), vec(3500.0, 1500.0)]
  expect allowed(ink, proposal_of(ink, places)).map(guess => guess.center.x) == [2900.0, 3500.0]
}

test "it takes three marks by hand" {
  guessed = five_bricks()[..3].map(brick => brick.guessed_at(point => point))
  proposal = proposal_of(five_bricks(), level(8, 2900.0, 1500.0, 600.0))
  expect allowed(guessed + five_bricks()[3..], proposal).is_empty()
  expect allowed(five_bricks()[..1] + guessed[1..] + five_bricks()[3..], proposal).size == 8
}

test "at most 500 are shown" {
  ink = five_bricks()
  places =
    List.filled_by(40, i => i).flat_map(i => level(15, 1000.0, 2000.0 + 100.0 * F64(i), 600.0))
  expect allowed(ink, proposal_of(ink, places)).size == 500
}

test "a guess that was accepted later is an outline just if it's unlike the marks" {
  (kind, count) = each((doodles.Doodle.brick, 8), (:zigzag, 2))
  ink = five_bricks() + [Stroke(kind.at(4100.0, 1650.0, size: 500.0), origin: :guessed)]
  expect allowed(ink, proposal_of(ink, level(8, 2900.0, 1500.0, 600.0))).size == count
}

fn with_five_bricks() -> BrowserTab {
  tab = blank_sheet()
  draw_afresh(tab, [the_box()] + five_bricks()[..3])
  draw_afresh(tab, five_bricks()[3..])
  tab
}

// How many guesses show, and how many strokes the tally gives the artist and the pen.
fn counts(tab: BrowserTab) -> List<Text> {
  ["{tab.count(css(".guesses > .mark"))}"] + tally_in(tab)
}

test "F says what to draw first, and fills the box once a second row has been started"
    with test_tabs {
  set_time_limit(120s)
  tab = blank_sheet()
  draw_afresh(tab, [the_box()] + five_bricks()[..3])
  row = paths_in(tab, ".guesses")
  tab.press("f")
  expect row.size == 5 and paths_in(tab, ".guesses") == row
  expect advice_in(tab)
    == "To fill the area, draw a row of marks, then start a second row beside it."

  draw_afresh(tab, five_bricks()[3..])
  expect advice_in(tab)
    == "5 guesses up to the outline. Drag along them to accept, or fill the area."
  tab.press("escape")
  expect advice_in(tab) == "Two rows are enough. Fill the area, or keep drawing."

  ink = paths_in(tab, ".ink")
  tab.press("f")
  expect advice_in(tab) == "48 guesses to fill the area. Drag along a row to accept."
  expect paths_in(tab, ".ink") == ink
  expect are_at_places(middles_in(tab, ".ink")[1..] + middles_in(tab, ".guesses"), wall())
  expect tab.texts(css(".noticed dd"))
    == ["One mark", "Along an outline", "Steady", "Steady", "Steady"]
}

test "a tap, a sweep and A each accept one batch of a fill, until the area is full" with test_tabs {
  set_time_limit(120s)
  tab = with_five_bricks()
  tab.press("f")
  drag(tab, [vec(4400.0, 2400.0)])
  expect counts(tab) == ["47", "6", "1"]
  drag(tab, straight(1500.0, 2700.0, 5500.0, 2700.0))
  expect counts(tab) == ["40", "6", "8"]
  tab.press("a")
  expect counts(tab) == ["0", "6", "48"]
  tab.press("f")
  expect counts(tab) == ["0", "6", "48"] and advice_in(tab) == "The area is full."

  tab.press("ctrl+z")
  expect counts(tab) == ["40", "6", "8"]
  tab.press("ctrl+z")
  expect counts(tab) == ["47", "6", "1"]
  tab.press("ctrl+shift+z")
  expect counts(tab) == ["40", "6", "8"]
}

test "Escape, drawing and erasing each dismiss a fill" with test_tabs {
  set_time_limit(120s)
  tab = with_five_bricks()
  tab.click("Fill the area")
  tab.press("escape")
  expect counts(tab) == ["0", "6", "0"]

  tab.click("Fill the area")
  expect counts(tab) == ["48", "6", "0"]
  drag(tab, straight(4400.0, 1100.0, 4400.0, 3100.0))
  expect counts(tab) == ["0", "7", "0"]

  tab.press("ctrl+z")
  tab.click("Eraser")
  expect counts(tab) == ["48", "6", "0"]
  drag(tab, [vec(2300.0, 1600.0)])
  expect counts(tab) == ["0", "5", "0"]
}

test "a pale fill isn't saved or downloaded, and can be finished after a reload" with test_tabs {
  set_time_limit(120s)
  tab = with_five_bricks()
  tab.press("f")
  drag(tab, straight(1500.0, 2700.0, 5500.0, 2700.0))
  pale = paths_in(tab, ".guesses")
  tab.click("Download")
  expect tab.downloads()[0].text().split_text("stroke-width=").list().size == 1 + 6 + 7

  tab.reload()
  tab.click("Blank")
  expect counts(tab) == ["0", "6", "7"]
  tab.press("f")
  expect paths_in(tab, ".guesses") == pale
}

test "the page says when there are more than 500, with any tool, and then offers more"
    with test_tabs {
  set_time_limit(120s)
  tab = blank_sheet()
  draw_afresh(tab, marks(:ring, 120.0, level(3, 5750.0, 4000.0, 250.0)))
  draw_afresh(tab, marks(:ring, 120.0, level(2, 5750.0, 4250.0, 250.0)))
  tab.press(each("p", "m"))
  tab.press("f")
  expect advice_in(tab) == "500 guesses nearby, and there are more. Drag along a row to accept."
  tab.press("p")
  tab.press("a")
  expect counts(tab) == ["0", "5", "500"]
  expect advice_in(tab) == "There are more to come. Fill the area again."
  tab.press("f")
  expect counts(tab) == ["500", "5", "500"]
}

test "on the page, a pattern fills its box" with test_tabs {
  set_time_limit(120s)
  tab = blank_sheet()
  draw_afresh(tab, [the_box()])
  for i, mark in walls.checkers() {
    if i == 8 { tab.press("escape") }
    tab.click(css("[aria-label='{mark.pen.color.label} ink']"))
    drag(tab, mark.curve())
  }

  tab.press("f")
  tab.press("a")
  expect counts(tab) == ["0", "13", "48"]
  expect tab.count(css(".ink > [style*='200, 64, 42']")) == 30
}

test "on the page, the cottage and the fish are each filled from five marks" with test_tabs {
  set_time_limit(120s)
  tab = test_tabs.open_tab("/")
  draw_afresh(tab, walls.five_scales()[..3])
  draw_afresh(tab, walls.five_scales()[3..])
  tab.press("f")
  expect counts(tab) == ["80", "5", "0"]

  tab.click("Bricks")
  for row in [level(3, 2900.0, 6830.0, 600.0), level(2, 3200.0, 6530.0, 600.0)] {
    draw_afresh(tab, doodles.bricks(row))
    tab.press("a")
  }

  tab.press("f")
  tab.press("a")
  expect tab.count(css(".ink > :not(.printed)")) >= 65
}

// The first three places are one row, and the rest are a second.
fn draw_two_rows(tab: BrowserTab, figure: Figure, places: [Vec]) {
  draw_afresh(tab, drawn_at(figure, places[..3]))
  draw_afresh(tab, drawn_at(figure, places[3..]))
}

test "on the page, bricks, pairs and tufts are built upward until the box is full" with test_tabs {
  set_time_limit(120s)
  (figure, pattern, count) = each(
    (figures.brick_drawn_round(bottom: 10.0), "A mark of 4 strokes", 192),
    (figures.brick_with_ends_last(), "A mark of 4 strokes", 192),
    (figures.pair_of_lines(), "A mark of 2 strokes", 96),
    (figures.tuft(), "3 marks in turn", 156),
  )

  tab = blank_sheet()
  draw_afresh(tab, [the_box()])
  draw_two_rows(tab, figure, walls.five_upward())
  tab.press("f")
  expect counts(tab) == ["{count}", "{1 + 5 * figure.size}", "0"]
  expect tab.texts(css(".noticed dd"))[0] == pattern

  tab.press("a")
  inked = middles_in(tab, ".ink")
  expect drawn_at(figure, wall())
    .all(one => inked.any(at => curves.distance(at, one.center()) <= 50.0))
  tab.press("f")
  expect advice_in(tab) == "The area is full."
}

test "on the page, the cottage's wall is built upward in bricks of four strokes" with test_tabs {
  set_time_limit(120s)
  tab = test_tabs.open_tab("/")
  tab.click("Bricks")
  brick = each(figures.brick_drawn_round(bottom: 10.0), figures.brick_with_ends_last(bottom: 10.0))
  draw_two_rows(tab, brick, level(3, 2900.0, 6830.0, 600.0) + level(2, 3200.0, 6530.0, 600.0))
  tab.press("f")
  expect advice_in(tab) == "72 guesses to fill the area. Drag along a row to accept."
  expect counts(tab) == ["288", "20", "0"]
}

test "on a phone, a finger can ask for a fill and accept it, and the sheet never moves"
    with test_tabs {
  set_time_limit(120s)
  tab = blank_sheet_on_a_phone(width: each(320, 390))
  sheet = tab.bounding_box(css("#paper"))
  for at in level(3, 1500.0, 1500.0, 1500.0) + level(2, 2250.0, 2700.0, 1500.0) {
    drag_a_finger(tab, Doodle.vee.at(at.x, at.y, size: 900.0))
  }

  tab.tap("Fill the area")
  shown = counts(tab)[0]
  expect (shown.to_int() else 0) > 35
  expect not tab.overflows_horizontally(css("html"))
    and not tab.overflows_horizontally(css(".prompt"))
  expect tab.bounding_box(css("#paper")) == sheet
  tab.tap("Accept all")
  expect counts(tab) == ["0", "5", shown]
}
