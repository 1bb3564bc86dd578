import ./answers { guesses }
import ./curves { vec }
import ./doodles { Doodle, between, by_shaky_hand, level, row_of, strokes }
import ./figures { Figure, crosses, drawn_at, in_any_order }

fn second_row(count: Int, spacing: F64) -> List<Stroke> {
  strokes(count, n => Doodle.brick.at(1200.0 + spacing * n, 1200.0))
}

test "two bricks beside a finished course are enough, and two on their own aren't" {
  course = row_of([Doodle.brick], 15)
  expect guesses(course + second_row(1, 400.0)).is_empty()
  expect guesses(course + second_row(2, 400.0)).size == 25
  expect guesses(course + strokes(2, n => Doodle.brick.at(1200.0 + 400.0 * n, 5000.0))).is_empty()
}

test "two marks of a new kind aren't enough, even beside a row" {
  expect guesses(row_of([Doodle.zigzag], 15) + second_row(2, 400.0)).is_empty()
  expect guesses(strokes(15, n => Doodle.ring.at(1000.0 + 400.0 * n, 600.0)) + crosses(2))
    .is_empty()
}

test "two bricks beside a course aren't enough if they're out of step with it" {
  expect guesses(row_of([Doodle.brick], 15) + second_row(2, 600.0)).is_empty()
}

test "a staggered course keeps in step, though the artist's spacing was off" {
  row = guesses(row_of([Doodle.brick], 15) + second_row(2, 440.0))
  for i, guess in row[..12] {
    expect curves.distance(guess.center, vec(2040.0 + 400.0 * F64(i), 1200.0)) < 3.0
  }
}

test "a shaky second course follows a shaky first" (seed: u16) {
  row = guesses(by_shaky_hand(row_of([Doodle.brick], 15) + second_row(2, 400.0), seed))
  expect row.size >= 12
  for i, guess in row[..12] {
    expect curves.distance(guess.center, vec(2000.0 + 400.0 * F64(i), 1200.0)) < 110.0
  }
}

test "a row bends where the earlier one does, in whatever order that was inked" {
  bent =
    strokes(20, n => Doodle.ring.at(1000.0 + 400.0 * n, 1000.0 + 10.0 * max(n - 5.0, 0.0).powi(2)))
  row = guesses(
    each(bent, bent.reversed()) + strokes(2, n => Doodle.ring.at(1200.0 + 400.0 * n, 1350.0))
  )
  middles = bent.map(mark => mark.center())
  expect row[..17].all(guess => curves.distance_to(middles, guess.center).is_near(350.0, 15.0))
}

test "a row can turn back along the one that it has just finished" {
  row = guesses(
    row_of([Doodle.ring], 8) + strokes(2, n => Doodle.ring.at(3600.0 - 400.0 * n, 1300.0))
  )
  expect row.map(guess => guess.center.y.round()) == [1300.0; 7]
}

test "a row stops where it would land on marks that are already there" {
  others = strokes(4, n => Doodle.ring.at(3400.0, 200.0 + 400.0 * n))
  expect guesses(others + row_of([Doodle.ring], 3)).size == 3
}

test "two crosses aren't enough beside a row of dashes, though their strokes are dashes too" {
  expect guesses(strokes(15, n => Doodle.dash.at(1000.0 + 400.0 * n, 600.0)) + crosses(2))
    .is_empty()
}

test "two marks of several strokes are enough beside a row of that mark, but not of its parts" (
  shares: [u8; 2],
) {
  kinds =
    each([Doodle.dash, :dash], [Doodle.ring, :dash], [Doodle.dash, :zigzag], [Doodle.ring, :dot])
  (slant, turn) = (between(0.0, 180.0, shares[0]), between(60.0, 120.0, shares[1]))
  mark = [kinds[0].at(0.0, 0.0, degrees: slant), kinds[1].at(0.0, 0.0, degrees: slant + turn)]
  two = drawn_at(mark, level(2, 1200.0, 1400.0, 400.0))
  expect guesses(drawn_at(mark, level(15, 1000.0, 1000.0, 400.0)) + two).size >= 12

  // Each part has been drawn three times, but never with the other.
  parts = drawn_at(mark[1..], level(3, 1000.0, 5000.0, 400.0))
    + drawn_at(mark[..1], level(15, 1000.0, 1000.0, 400.0))
  expect guesses(parts + two).is_empty()
}

test "a row beside marks of several strokes keeps its line and its spacing, however they're drawn" (
  shares: [u8; 3],
  seeds: [u16; 2],
) {
  (gap, apart) =
    (between(600.0, 750.0, shares[0]), between(280.0, 450.0, shares[1]) * each(1.0, -1.0))
  figure = each<Figure>(figures.brick_drawn_round(), figures.pair_of_lines())
  first = level(each(4, 7), 1000.0, 4000.0, gap)
  second = level(3, 1000.0 + between(0.0, gap / 2.0, shares[2]), 4000.0 + apart, gap)
  row = guesses(
    drawn_at(in_any_order(figure, seeds[0]), first)
      + drawn_at(in_any_order(figure, seeds[1]), second)
  )
  expect row.size >= 10
  expect answers.are_at_places(
    answers.middles_of_marks(row),
    level(row.size, second[2].x + gap, second[2].y, gap),
  )
}
