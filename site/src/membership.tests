import ./doodles {
  Doodle, are_at, box, guesses, hatching, row_of, sides_of, spaced, straight, strokes,
}
import ./stroke { Stroke }

test "hatching stops at the far side of a box that was drawn in four strokes" {
  ink = sides_of(box(1000.0, 1000.0, 4000.0, 2000.0)) + hatching(spaced(3, 2300.0, 200.0))
  expect are_at(guesses(ink), spaced(4, 2900.0, 200.0))
}

test "dashes stop at an upright line that's hardly longer than they are" {
  dashes = strokes(3, n => straight(500.0 + 900.0 * n, 1100.0, 1250.0 + 900.0 * n, 1100.0))
  expect are_at(guesses([Stroke(straight(4000.0, 1000.0, 4000.0, 2000.0))] + dashes), [3575.0])
}

test "bubbles stop at a slightly larger circle" {
  circle = Stroke(Doodle.ring.at(4000.0, 1150.0, size: 420.0))
  expect are_at(guesses([circle] + row_of([Doodle.ring], 3)), spaced(4, 2200.0, 400.0))
}
