import ./answers
import ./doodles
import ./figures { Figure, drawn_at, in_any_order }

test "the two ends of a brick aren't a row of their own, whichever is drawn last" {
  [top, right, bottom, left] = figures.brick_drawn_round() else panic("not four strokes")
  brick = each<Figure>([top, bottom, right, left], [top, bottom, left, right])
  row = answers.guesses(drawn_at(brick, doodles.level(3, 1400.0, 1200.0, 600.0)))
  expect answers.are_at_xs(row, doodles.spaced(15, 3200.0, 600.0))
}

test "no part of a brick is guessed alone, in a second row either" (seed: u16) {
  places = doodles.level(6, 1400.0, 1200.0, 600.0)
    + doodles.level(each(1..=3), each(1400.0, 1700.0), each(900.0, 1500.0), 600.0)
  row = answers.guesses(drawn_at(in_any_order(figures.brick_drawn_round(), seed), places))
  expect row.all(guess => guess.strokes.size == 4)
}

test "two bricks start a row beside another, in whatever order their strokes are drawn" (
  seed: u16,
) {
  places =
    doodles.level(6, 1400.0, 1200.0, 600.0) + doodles.level(2, 1700.0, each(900.0, 1500.0), 600.0)
  row = answers.guesses(drawn_at(in_any_order(figures.brick_drawn_round(), seed), places))
  expect row.size >= 3 and answers.are_at_xs(row, doodles.spaced(row.size, 2900.0, 600.0))
}
