import test_tabs { css }
import ./answers { guesses, strokes_of }
import ./artist {
  blank_sheet, circle, drag, places_in, press, rings, shows, tally_in, with_the_rings,
}
import ./curves { vec }
import ./doodles { Doodle, by_shaky_hand, level, marks, straight }
import ./figures { Figure, drawn_at }
import ./stroke { Stroke }
import ./walls

fn without(ink: [Stroke], from: Int, count: Int) -> List<Stroke> {
  ink[..from] + ink[from + count..]
}

// Whether the first few guesses are those that the whole row brings.
fn goes_on_as(ink: [Stroke], whole: [Stroke], leeway: F64 = 30.0) -> Bool {
  (found, meant) = (guesses(ink), guesses(whole))
  found.size >= 2 and List.filled_by(min(min(found.size, meant.size), 4), i => i).all(i => {
    found[i].strokes.size == meant[i].strokes.size
      and found[i].strokes[0].is_like(meant[i].strokes[0])
      and curves.distance(found[i].center, meant[i].center) <= leeway
  })
}

// Each is a repeat, the gap to the next, and how many strokes make one of its marks.
fn even_rows() -> List<(Figure, F64, Int)> {
  (ring, vee) = (Doodle.ring.at(0.0, 0.0, size: 200.0), Doodle.vee.at(300.0, 0.0, size: 200.0))
  [
    ([Doodle.scale.at(0.0, 0.0)], 280.0, 1),
    ([Doodle.dot.at(0.0, 0.0)], 100.0, 1),
    ([Doodle.dash.at(0.0, 0.0, size: 800.0, degrees: 60.0)], 130.0, 1),
    ([ring], 500.0, 1),
    ([ring, vee], 600.0, 1),
    ([ring, Doodle.ring.at(300.0, 150.0, size: 200.0)], 600.0, 1),
    (figures.cross(), 330.0, 2),
    (figures.tuft(), 600.0, 3),
    (figures.brick_with_ends_last(), 600.0, 4),
  ]
}

// Three repeats by hand, and then the pen's.
fn begun_by_hand(figure: Figure, gap: F64, repeats: Int) -> List<Stroke> {
  answers.accepted(drawn_at(figure, level(3, 600.0, 2000.0, gap)))[..repeats * figure.size]
}

test "one hole anywhere in an even row changes none of its guesses" (
  shares: [u8; 3],
  is_by_hand: Bool,
) {
  (figure, gap, mark) = even_rows()[shares[0] % 9]
  (repeats, lost) = (4 + shares[1] % 12, each(1, mark))
  whole = if is_by_hand {
    drawn_at(figure, level(repeats, 600.0, 2000.0, gap))
  } else {
    begun_by_hand(figure, gap, repeats + 1)
  }

  first = if is_by_hand { lost } else { 3 * figure.size }
  hole = first + lost * (shares[2] % ((whole.size - first) / lost - 1))
  expect goes_on_as(without(whole, hole, lost), whole)
}

test "whichever guesses are accepted, in whatever order, no later one is out of step" (
  share: u8,
  taps: [u8; 8],
  count: u8,
  is_in_order: Bool,
) {
  (figure, gap, mark) = even_rows()[share % 9]
  drawn = drawn_at(figure, level(3, 600.0, 2000.0, gap))
  ahead = strokes_of(guesses(drawn))
  var chosen = List<Int>()
  for tap in taps[..=count % 8] {
    if not chosen.has(tap % 12) { chosen.push(tap % 12) }
  }

  if is_in_order { chosen.sort() }
  ink = drawn + chosen.flat_map(i => ahead[i * mark..(i + 1) * mark])
  in_step = drawn_at(figure, level(130, 600.0 - 6.0 * gap, 2000.0, gap))
  for one in strokes_of(guesses(ink)) {
    expect in_step.any(
      meant => curves.distance(one.center(), meant.center()) <= 30.0 and one.is_like(meant)
    )
  }
}

test "a hole in a row that bends, grows or spins changes none of its guesses" {
  (bend, growth, spin) =
    each((8.0, 0.0, 8.0), (20.0, 0.0, 20.0), (20.0, 0.0, 0.0), (0.0, 30.0, 0.0), (0.0, 0.0, 15.0))
  var whole = List<Stroke>(), at = vec(4000.0, 1000.0)
  for n in doodles.spaced(9, 0.0, 1.0) {
    whole.push(
      Stroke(Doodle.dash.at(at.x, at.y, size: 200.0 + growth * n, degrees: 60.0 + spin * n))
    )
    at += curves.toward((bend * n).to_radians()) * 500.0
  }

  expect goes_on_as(without(whole, each(1..8), 1), whole)
}

// Other marks are copied, and the slips of those that set the spacing add up.
test "a hole in a shaky hand's row is no change of spacing" (kind: Doodle, share: u8, seed: u16) {
  whole = answers.accepted(by_shaky_hand(marks(kind, 300.0, level(3, 1000.0, 4000.0, 500.0)), seed))
  if whole.size < 15 { return }
  expect goes_on_as(without(whole[..15], 3 + share % 11, 1), whole[..15], leeway: 100.0)
}

test "gaps that come three times are a pattern, and gaps that grow evenly are a change of spacing" {
  (steps, next) = each<(List<Int>, List<Int>)>(
    ([0, 1, 3, 4, 6, 7], [9, 10, 12]),
    ([0, 1, 2, 4, 5, 6, 8, 9, 10], [12, 13, 14, 16]),
    ([0, 1, 2, 4, 6, 8], [10, 12]),
    ([0, 1, 3, 6, 10], [15, 21]),
  )

  row = guesses(marks(:ring, 200.0, steps.map(step => vec(1000.0 + 300.0 * F64(step), 2000.0))))
  expect answers.are_at_xs(row[..next.size], next.map(step => 1000.0 + 300.0 * F64(step)))
}

test "a fill from a second row with a hole is in step, and fills that too" {
  places = level(8, 1400.0, 1200.0, 600.0) + level(7, 1700.0, 1500.0, 600.0)
  ink = without(doodles.bricks(places), each(9..14), 1)
  expect answers.are_at_places(
    (ink + walls.filled([walls.the_box()] + ink)).map(answers.place_of),
    walls.wall(),
  )
}

test "hatching that happens to be in line with earlier hatching is a row of its own" {
  earlier = doodles.strokes(
    12,
    n => Doodle.dash.at(6400.0 + 159.8 * n, 4000.0, size: 1200.0, degrees: 30.0),
  )
  own = doodles.strokes(
    3,
    n => Doodle.dash.at(5500.0 + 151.2 * n, 4000.0, size: 1200.0, degrees: 90.0),
  )
  expect guesses(own).size >= 12 and guesses(earlier + own) == guesses(own)
}

test "erasing one ring leaves the guesses in step, if there are still three by hand"
    with test_tabs {
  set_time_limit(120s)
  tab = with_the_rings()
  tab.press("a")
  tab.click("Eraser")
  for (x, count) in [(5500.0, 7), (2500.0, 7), (7500.0, 7), (8000.0, 8), (1500.0, 0)] {
    drag(tab, straight(x, 1700.0, x, 2300.0))
    expect shows(tab, rings(count, 12_000.0 - 500.0 * F64(count), 300.0))
    if count > 0 {
      expect tab.texts(css(".noticed dd"))
        == ["One mark", "Straight on", "Steady", "Steady", "Steady"]
    }

    tab.click("Undo")
  }
}

test "skipping one ring leaves the guesses in step" with test_tabs {
  set_time_limit(120s)
  tab = with_the_rings()
  drag(tab, straight(2500.0, 2000.0, 4500.0, 2000.0))
  drag(tab, straight(5500.0, 2000.0, 7000.0, 2000.0))
  drag(tab, circle(7500.0))
  expect shows(tab, rings(8, 8000.0, 300.0))
}

test "rings that are drawn in pairs still bring pairs" with test_tabs {
  set_time_limit(120s)
  tab = blank_sheet()
  for x in [1000.0, 1500.0, 2500.0, 3000.0, 4000.0, 4500.0] { drag(tab, circle(x)) }
  expect places_in(tab, ".guesses").map(((x, _)) => x)
    == [5500, 6000, 7000, 7500, 8500, 9000, 10_000, 10_500, 11_500]
}

test "the guesses beyond a hole of two rings can be resized, and are in step after a reload too"
    with test_tabs {
  set_time_limit(120s)
  tab = with_the_rings()
  tab.press("a")
  tab.press("e")
  for x in [5500.0, 6000.0] { drag(tab, straight(x, 1700.0, x, 2300.0)) }
  expect shows(tab, rings(7, 8500.0, 300.0))
  press(tab, "[", 2)
  expect shows(tab, rings(7, 8500.0, 240.0))

  tab.reload()
  tab.click("Blank")
  expect shows(tab, [])
  drag(tab, circle(8500.0))
  expect shows(tab, rings(6, 9000.0, 300.0))
}

test "erasing a ring from a row that goes up the sheet leaves the guesses in step" with test_tabs {
  set_time_limit(120s)
  tab = blank_sheet()
  for y in [7500.0, 7100.0, 6700.0] { drag(tab, circle(3000.0, y: y)) }
  tab.press("a")
  tab.press("e")
  drag(tab, straight(2700.0, 4300.0, 3300.0, 4300.0))
  expect tally_in(tab) == ["3", "11"]
  expect shows(tab, marks(:ring, 300.0, [1500.0, 1100.0, 700.0, 300.0].map(y => vec(3000.0, y))))
}
