import ./answers
import ./doodles { Doodle, more_scales, nth_scale, straight, strokes }

fn three_scales() -> List<Stroke> { List.filled_by(3, i => nth_scale(i)) }

// The guesses are 300 wide, at x = 2200, 2600, 3000 and so on.
fn scales_allowed(other: [Vec], edge: Stretch? = none) -> Int {
  allowed([Stroke(other)] + three_scales(), Proposal { ..more_scales(10), edge }).size
}

// A proposal that rests on just the second and third scales, as one beside an earlier row can.
fn from_two_scales() -> Proposal {
  Proposal { ..more_scales(10), run: Run { strokes: [nth_scale(1), nth_scale(2)], period: 1 } }
}

test "it takes three similar marks" {
  count = each(0..=4)
  ink = List.filled_by(count, i => nth_scale(3 - count + i))
  expect has_seen_enough(ink, [nth_scale(2)]) == (count >= 3)
  if count >= 2 {
    expect allowed(ink, from_two_scales()).size == if count < 3 { 0 } else { 10 }
  }
}

test "other shapes, printed marks and accepted guesses don't make up the three" {
  third = each(
    Stroke(Doodle.ring.at(1000.0, 1000.0)),
    nth_scale(0, origin: :printed),
    nth_scale(0, origin: :guessed),
  )
  expect allowed([third, nth_scale(1), nth_scale(2)], from_two_scales()).is_empty()
}

test "the row stops before the mark that would touch an outline" {
  expect scales_allowed(straight(3150.0, 0.0, 3150.0, 3000.0)) == 2
  expect scales_allowed(straight(3151.0, 0.0, 3151.0, 3000.0)) == 3
}

test "the row doesn't step over an outline that lies between two marks" {
  expect scales_allowed(straight(2000.0, 0.0, 2000.0, 3000.0)) == 0
  expect scales_allowed(straight(3600.0, 0.0, 3600.0, 3000.0)) == 4
}

test "a small shape that stands alone is an outline too" {
  expect scales_allowed(Doodle.ring.at(3400.0, 1050.0, size: 200.0)) == 3
}

test "an earlier row of marks isn't an outline, but one or two such marks on their own are" {
  count = each(1..=3)
  earlier = strokes(count, n => Doodle.scale.at(3100.0 + 400.0 * n, 950.0))
  expect allowed(earlier + three_scales(), more_scales(10)).size == if count < 3 { 2 } else { 10 }
}

test "a seam that the artist's marks cross can be crossed, but the rest of that outline can't" {
  seam_and_corner = straight(0.0, 1000.0, 4100.0, 1000.0) + [curves.vec(4100.0, 3000.0)]
  expect scales_allowed(seam_and_corner) == 0
  expect scales_allowed(seam_and_corner, edge: Stretch { stroke: 0, from: 0, to: 1 }) == 5
}

test "an edge that the artist's marks keep off is no seam" {
  slope = straight(0.0, 0.0, 6000.0, 1800.0)
  expect scales_allowed(slope, edge: Stretch { stroke: 0, from: 0, to: 1 }) == 2
}

test "a row of the very same marks is an outline if it was printed, and isn't if it was accepted" {
  (origin, count) = each((stroke.Origin.printed, 2), (:drawn, 10), (:guessed, 10))
  earlier = [3100.0, 3500.0, 3900.0].map(x => Stroke(Doodle.scale.at(x, 950.0), origin: origin))
  expect allowed(earlier + three_scales(), more_scales(10)).size == count
}

test "short fences are outlines, even when there are three alike" {
  fences = [2800.0, 4000.0, 5200.0].map(x => Stroke(straight(x, 800.0, x, 1300.0)))
  expect allowed(fences + three_scales(), more_scales(10)).size == 2
}

test "a curve of the marks' own shape is an outline if it's plainly larger" {
  expect scales_allowed(Doodle.scale.at(3100.0, 1000.0, size: 500.0, degrees: 90.0)) == 2
}

test "a mark of two strokes doesn't straddle an outline" {
  pair = Guess([nth_scale(3, origin: :guessed), nth_scale(4, origin: :guessed)])
  fence = Stroke(straight(2430.0, 0.0, 2430.0, 3000.0))
  expect allowed([fence] + three_scales(), Proposal { ..more_scales(0), guesses: [pair] })
    .is_empty()
}

test "hatching stays in a box that the pen drew" {
  boxes = strokes(3, n => doodles.box(500.0 + 2200.0 * n, 1000.0, 2300.0 + 2200.0 * n, 2000.0))
  fourth = answers.guesses(boxes)[0].strokes
  marks = strokes(3, n => Doodle.dash.at(7300.0 + 200.0 * n, 1200.0, size: 200.0, degrees: 60.0))
  expect answers.are_at_xs(
    answers.guesses(boxes + fourth + marks),
    doodles.spaced(5, 7900.0, 200.0),
  )
}
