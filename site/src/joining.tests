import random
import test_tabs { css }
import ./answers { are_at_places }
import ./artist { blank_sheet, drag, draw_afresh, middles_in, tally_in }
import ./curves { vec }
import ./doodles { level }
import ./figures { Figure, drawn_at, in_any_order }
import ./run { Run }

// Straight strokes, of which each sets out from an end or the middle of one before it.
fn twig(count: Int, seed: Int) -> Figure {
  var rng = random.new(u64(seed)), figure = Figure(), from = vec(0.0, 0.0)
  for _ in 0..count {
    figure.push([from, from + curves.toward(6.3 * rng.float()) * (120.0 + 80.0 * rng.float())])
    from = curves.point_at(figure[rng.below(figure.size)], F64(rng.below(3)) / 2.0)
  }

  figure
}

test "strokes that join up are one mark in any order, and those that don't are separate" (
  seed: u16,
) {
  sizes = each<List<Int>>([3], [4], [6], [1, 3], [4, 1], [3, 3], [1, 1, 1], [2, 1, 3])
  var pattern = Figure()
  for i, size in sizes {
    figure = in_any_order(twig(size, seed + i), seed)
    pattern += figure.map(curve => curve.map(point => point + vec(0.0, 2500.0 * F64(i))))
  }

  ink = drawn_at(pattern, doodles.level(3, 1500.0, 1500.0, 1500.0))
  expect Run { strokes: ink, period: pattern.size }.marks().map(((from, to)) => to - from) == sizes
}

test "how near two strokes must come to join doesn't depend on which was drawn first" {
  (gap, count) = each((35.0, 1), (45.0, 2))
  (bar, stem) = (doodles.straight(-200.0, 0.0, 200.0, 0.0), doodles.straight(0.0, gap, 0.0, 400.0))
  ink = drawn_at(each<Figure>([bar, stem], [stem, bar]), doodles.level(3, 1000.0, 1000.0, 600.0))
  expect Run { strokes: ink, period: 2 }.marks().size == count
}

test "a brick of four strokes is guessed whole, in whatever order they're drawn" (seed: u16) {
  ink = drawn_at(
    in_any_order(figures.brick_drawn_round(), seed),
    doodles.level(3, 1400.0, 1200.0, 600.0),
  )
  row = answers.guesses(ink)
  expect answers.are_at_xs(row, doodles.spaced(15, 3200.0, 600.0))
  expect row.all(guess => guess.strokes.size == 4)
}

test "on the page, a brick with its ends drawn last is offered, inked and undone whole"
    with test_tabs {
  set_time_limit(120s)
  tab = blank_sheet()
  brick = figures.brick_with_ends_last()
  draw_afresh(tab, figures.drawn_at(brick, level(3, 1400.0, 1200.0, 600.0)))
  expect tab.texts(css(".noticed dd"))[0] == "A mark of 4 strokes"
  dozen = figures.drawn_at(brick, level(12, 3200.0, 1200.0, 600.0)).map(answers.place_of)
  expect are_at_places(middles_in(tab, ".guesses"), dozen)

  drag(tab, [vec(3200.0, 1100.0)])
  expect tally_in(tab) == ["12", "4"] and are_at_places(middles_in(tab, ".ink")[12..], dozen[..4])
  tab.press("ctrl+z")
  expect tab.count(css(".guesses > .mark")) == 48 and tally_in(tab) == ["12", "0"]
  expect are_at_places(middles_in(tab, ".guesses"), dozen)
}
