import test_tabs { css }
import ./answers { are_at_places }
import ./artist {
  are_round, blank_sheet, blank_sheet_on_a_phone, boxes_in, circle, drag, drag_a_finger, middles_in,
  paths_in,
}
import ./curves { vec }
import ./desk
import ./doodles { Doodle, between, level, marks, straight }
import ./drawing { Drawing }
import ./figures
import ./gesture { Gesture }
import ./stroke { Stroke }
import ./walls { after_filling, five_bricks, the_box }

// Staggered rows of marks 120 across, which are this far apart from y = 1200 down.
fn close_rows(kind: Doodle, apart: F64, outlines: [Stroke] = []) -> Drawing {
  places = level(3, 1300.0, 1200.0, 300.0) + level(2, 1450.0, 1200.0 + apart, 300.0)
  after_filling([the_box()] + outlines + marks(kind, 120.0, places))
}

// A pixel is 33 wide on a phone.
fn swept(turns: [Vec], drawing: Drawing, pixel: F64 = 33.0, step: F64 = 50.0) -> List<Int> {
  var gesture = Gesture(turns[0], 0.0, pixel, lanes: drawing.sheet.lanes())
  for i in 1..turns.size {
    for point in curves.resample_every(turns[i - 1..=i], step) {
      gesture.move_to(point, drawing.offered())
    }
  }

  gesture.chosen(drawing.offered()).sorted()
}

fn offered_where(drawing: Drawing, holds: fn(Vec) -> Bool) -> List<Int> {
  List.filled_by(drawing.offered().size, i => i).filter(i => holds(drawing.offered()[i].center))
}

test "a sweep along a row of a fill takes what's left of it and nothing else, on any screen" (
  kind: Doodle,
  shares: [u8; 6],
  has_window: Bool,
  asks_again: Bool,
) {
  apart = between(130.0, 300.0, shares[0])
  y = 1200.0 + 4.0 * apart
  window = Stroke(doodles.box(3000.0, y - 30.0, 4200.0, y + 30.0))
  var drawing = close_rows(kind, apart, outlines: if has_window { [window] } else { [] })
  (from, to) = (between(1000.0, 6000.0, shares[1]), between(6000.0, 1000.0, shares[2]))
  drawing.accept(offered_where(drawing, at => at.y.is_near(y, 50.0) and from < at.x < to))
  if asks_again { desk.offer_fill(edit drawing) }

  height = y + between(-0.35, 0.35, shares[3]) * apart
  chosen = swept(
    straight(700.0, height, 6300.0, height),
    drawing,
    pixel: between(17.0, 40.0, shares[4]),
    step: between(100.0, 6000.0, shares[5]),
  )

  // A long line over just a few guesses is drawing.
  left = offered_where(drawing, at => at.y.is_near(y, 50.0))
  expect chosen == left or (chosen.is_empty() and left.size < 11)
}

test "a finger that strays over halfway to the next row, or lifts on it, still takes just its own" {
  drawing = close_rows(:ring, 200.0)
  turns: List<Vec> = each<List<(F64, F64)>>(
    [(1100.0, 2000.0), (3000.0, 2000.0), (3500.0, 2140.0), (4000.0, 2000.0), (5900.0, 2000.0)],
    [(1100.0, 2000.0), (5800.0, 2000.0), (5900.0, 2450.0)],
  ).map(((x, y)) => vec(x, y))
  expect swept(each(turns, turns.reversed()), drawing)
    == offered_where(drawing, at => at.y.is_near(2000.0, 50.0))
}

test "a sweep that turns onto another row takes just the part of each that it goes along" {
  (drawing, y, end) =
    (close_rows(:ring, 200.0), each(1600.0, 1800.0, 2200.0, 2600.0), each(2875.0, 5875.0))
  chosen = swept(straight(1100.0, 2000.0, 3775.0, 2000.0) + straight(3775.0, y, end, y), drawing)
  expect chosen == offered_where(drawing, at => {
    (at.y.is_near(2000.0, 50.0) and at.x < 4070.0)
      or (at.y.is_near(y, 50.0) and min(3775.0, end) - 295.0 < at.x < max(3775.0, end) + 295.0)
  })
}

test "a sweep round a curved row of a fill takes just that row" {
  (hub, radius) = (vec(6000.0, 4000.0), each(700.0, 1000.0, 1300.0))
  places = [(1450.0, 0.0), (1450.0, 12.0), (1450.0, 24.0), (1300.0, 6.0), (1300.0, 19.0)].map(
    ((out, degrees)) => hub + curves.toward(degrees.to_radians()) * out
  )
  round = List.filled_by(61, i => curves.toward((6.0 * F64(i)).to_radians()))
  drawing =
    after_filling([Stroke(round.map(way => hub + way * 1600.0))] + marks(:ring, 120.0, places))
  row = offered_where(drawing, at => curves.distance(at, hub).is_near(radius, 50.0))
  expect row.size > 10 and swept(round.map(way => hub + way * radius), drawing, pixel: 17.0) == row
}

test "a sweep takes all of a row whose marks are high and low in turn" {
  figure: figures.Figure = [
    Doodle.ring.at(0.0, 0.0, size: 160.0),
    Doodle.vee.at(250.0, 150.0, size: 120.0),
  ]
  places = level(3, 1300.0, 1200.0, 500.0) + level(2, 1300.0, 1550.0, 500.0)
  (drawing, y) =
    (after_filling([the_box()] + figures.drawn_at(figure, places)), each(2200.0, 2325.0, 2450.0))
  row = offered_where(drawing, at => at.y.is_near(2325.0, 120.0))
  expect row.size > 15 and swept(straight(1000.0, y, 6000.0, y), drawing) == row
}

test "on a phone, a sweep inks just the rows of bricks that it goes along" with test_tabs {
  set_time_limit(120s)
  tab = blank_sheet_on_a_phone()
  for one in [the_box()] + five_bricks() {
    tab.press("escape")
    drag_a_finger(tab, one.curve())
  }

  tab.press("f")
  (along, row) = (straight(1500.0, 2700.0, 5500.0, 2700.0), level(7, 1700.0, 2700.0, 600.0))
  drag_a_finger(tab, along)
  expect middles_in(tab, ".guesses").size == 41 and are_at_places(middles_in(tab, ".ink")[6..], row)

  tab.press("ctrl+z")
  drag_a_finger(tab, along + straight(5500.0, 2400.0, 1500.0, 2400.0))
  expect are_at_places(middles_in(tab, ".ink")[6..], row + level(8, 1400.0, 2400.0, 600.0))

  tab.press("ctrl+z")
  drag_a_finger(tab, [vec(3500.0, 2700.0)])
  expect are_at_places(middles_in(tab, ".ink")[6..], [vec(3500.0, 2700.0)])

  // The second time, the row has nothing left to take.
  for _ in 0..2 {
    drag_a_finger(tab, along)
    expect middles_in(tab, ".guesses").size == 41
      and are_at_places(middles_in(tab, ".ink")[6..], row)
  }
}

test "with a mouse, a sweep shows and inks one row of small rings" with test_tabs {
  set_time_limit(120s)
  tab = blank_sheet()
  for x in [1000.0, 1300.0, 1600.0] { drag(tab, circle(x, y: 1000.0, across: 120.0)) }
  tab.press("escape")
  for x in [1150.0, 1450.0] { drag(tab, circle(x, y: 1130.0, across: 120.0)) }
  tab.press("f")
  artist.put_down(tab, straight(1000.0, 1520.0, 3100.0, 1520.0))
  expect tab.count(css(".swept")) == 8
  tab.pointer_up()
  expect are_at_places(middles_in(tab, ".ink")[5..], level(8, 1000.0, 1520.0, 300.0))
}

test "on a phone, a sweep inks just one row of a fill at 50%, and an undo brings it back"
    with test_tabs {
  set_time_limit(120s)
  tab = blank_sheet_on_a_phone()
  drag_a_finger(tab, the_box().curve())
  for row in [five_bricks()[..3], five_bricks()[3..]] {
    tab.press("escape")
    for brick in row { drag_a_finger(tab, brick.curve()) }
  }

  tab.tap("Fill the area")
  for _ in 0..5 { tab.tap("Smaller") }
  (ink, pale) = (paths_in(tab, ".ink"), paths_in(tab, ".guesses"))
  expect pale.size == 48
  for (y, count, x) in [(2700.0, 7, 1700.0), (2400.0, 8, 1400.0)] {
    drag_a_finger(tab, straight(1500.0, y, 5500.0, y))
    expect are_round(boxes_in(tab, ".ink")[6..], marks(:brick, 250.0, level(count, x, y, 600.0)))
    tab.tap("Undo")
    expect paths_in(tab, ".ink") == ink and paths_in(tab, ".guesses") == pale
  }
}
