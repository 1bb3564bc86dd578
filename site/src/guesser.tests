import ./answers { are_at_xs, guesses }
import ./curves { Vec, vec }
import ./doodles {
  Doodle, between, box, by_shaky_hand, hatching, row_of, sides_of, spaced, strokes,
}
import ./figures { crosses }
import ./shape

// Whether the guesses after the first `drawn` strokes begin with the rest, point for point.
fn foresees(whole: [Stroke], drawn: Int, within: F64 = 5.0) -> Bool {
  guessed = guesses(whole[..drawn]).flat_map(guess => guess.strokes)
  for i, meant in whole[drawn..] {
    (guess, curve) = (guessed.get(i) else return false, meant.curve())
    if guess.line.points.size != curve.size { return false }
    for at, point in guess.curve() {
      if curves.distance(point, curve[at]) > within { return false }
    }
  }

  true
}

fn round_a_circle(radius: F64, degrees: F64) -> Vec {
  vec(6000.0, 4000.0) + curves.toward(degrees.to_radians()) * radius
}

test "an even row goes on to the edge of the sheet" {
  expect foresees(row_of([each(Doodle.all)], 28), 3)
  expect guesses(row_of([Doodle.scale], 3)).size == 25
}

test "a pattern goes on from wherever the artist stopped in it" {
  expect foresees(row_of([Doodle.ring, Doodle.dash], 20), each(6, 7))
  expect foresees(row_of([Doodle.dot, Doodle.dot, Doodle.vee], 24), each(9, 10, 11))
}

test "a cross is one guess, and a ring and a dash are two" {
  expect foresees(crosses(15), 6)
  expect guesses(crosses(3)).map(guess => guess.strokes.size) == [2; 25]
  expect guesses(row_of([Doodle.ring, Doodle.dash], 6)).map(guess => guess.strokes.size) == [1; 22]
}

test "marks go on growing, shrinking, turning and spreading" {
  expect foresees(
    strokes(12, n => Doodle.vee.at(1000.0 + 600.0 * n, 1000.0, size: 200.0 + 40.0 * n)),
    3,
  )
  expect foresees(
    strokes(6, n => Doodle.vee.at(1000.0 + 600.0 * n, 1000.0, size: 500.0 - 60.0 * n)),
    3,
  )
  expect foresees(
    strokes(15, n => Doodle.dash.at(1000.0 + 400.0 * n, 1000.0, degrees: 15.0 * n)),
    3,
  )
  expect foresees(strokes(10, n => Doodle.ring.at(1000.0 + 300.0 * n + 40.0 * n * n, 1000.0)), 4)
}

test "a row that bends goes once round its circle, whether its marks turn or stay upright" {
  turn = each(0.0, 20.0)
  wreath = strokes(18, n => {
    spot = round_a_circle(1500.0, 20.0 * n)
    Doodle.dash.at(spot.x, spot.y, degrees: turn * n)
  })

  // Rounding three marks to the grid changes their circle by half a percent, which adds up in a
  // lap.
  expect foresees(wreath, 3, within: 60.0)
  expect guesses(wreath[..3]).size == 15
}

test "a shaky hand's slips aren't taken for trends" (seed: u16) {
  meant = Stroke(Doodle.scale.at(0.0, 0.0))
  dozen = guesses(by_shaky_hand(row_of([Doodle.scale], 3), seed))[..12]
  for i, guess in dozen {
    expect curves.distance(guess.center, vec(2200.0 + 400.0 * F64(i), 1020.0))
      < 110.0 + 45.0 * F64(i)
    expect (guess.strokes[0].size() / meant.size()).is_near(1.0, 0.2)
    expect shape.fit(meant.shape, guess.strokes[0].shape).turn.to_degrees().abs() < 15.0
  }
}

test "the guesses copy each of the last three marks in turn" {
  widths = [300.0, 330.0, 280.0]
  expect foresees(
    List.filled_by(
      12,
      i => Stroke(Doodle.dash.at(1000.0 + 400.0 * F64(i), 1000.0, size: widths[i % 3])),
    ),
    3,
  )
}

test "each guess has the very shape of one of the artist's tries at its mark" (seed: u16) {
  kinds = each([Doodle.scale, :zigzag], [Doodle.ring, :dash], [Doodle.vee, :brick])
  ink = by_shaky_hand(row_of(kinds, 6), seed)
  guessed = guesses(ink).flat_map(guess => guess.strokes)
  expect guessed.size >= 12

  // Only rounding to the grid tells them apart.
  for i, one in guessed {
    tries = [0, 2, 4].map(at => ink[at + i % 2])
    expect tries.any(source => shape.fit(source.shape, one.shape).mismatch < 0.015)
  }
}

test "shaky hatching goes straight on, though its gaps are as small as its slips" (seed: u16) {
  hatching = strokes(3, n => Doodle.dash.at(3000.0 + 130.0 * n, 4000.0, size: 600.0, degrees: 60.0))
  row = guesses(by_shaky_hand(hatching, seed))
  expect row.size >= 12
  expect row[11].center.x.is_near(3000.0 + 130.0 * 14.0, 500.0)
}

type Across = Int where 4000 <= it <= 9000
type Tilt = Int where -3000 <= it <= 3000

// This is checked by the fence's own equation, and shares no code with offer.stet.
test "no guess gets past a fence, at any slant" (
  kinds: [Doodle; 2],
  x: Across,
  tilt: Tilt,
  seed: u16,
) {
  fence = Stroke(doodles.straight(F64(x), 0.0, F64(x + tilt), 8000.0))
  for guess in guesses([fence] + by_shaky_hand(row_of(kinds, 6), seed)) {
    points = guess.strokes.flat_map(one => one.line.points)
    expect points.all(point => point.x * 8000 < x * 8000 + tilt * point.y)
  }
}

test "scribbles, however odd, never make it panic or guess off the sheet" (
  outline: List<(u8, u8)>,
  mark: List<(u8, u8)>,
  step: (u8, u8),
) {
  long = [vec(0.0, 0.0)] + outline.map(((x, y)) => vec(F64(x), F64(y)) * 8.0)
  short = [vec(0.0, 0.0)] + mark.map(((x, y)) => vec(F64(x), F64(y)))
  ink = [Stroke(long)]
    + strokes(4, n => short.map(point => point + vec(F64(step.0), F64(step.1)) * n))
  expect guesses(ink).all(guess => guess.strokes.all(one => one.line.bounds.is_on_sheet()))
}

test "one misplaced mark out of three doesn't make the row tighten" {
  ink = [1000.0, 1470.0, 1800.0].map(x => Stroke(Doodle.dash.at(x, 1000.0)))
  expect guesses(ink)[..3].map(guess => guess.center.x.round()) == [2200.0, 2600.0, 3000.0]
}

test "hatching that starts beside the last side of a box keeps its own spacing" {
  ink = sides_of(box(1000.0, 1000.0, 4000.0, 2000.0)) + hatching(spaced(3, 1500.0, 200.0))
  expect are_at_xs(guesses(ink), spaced(8, 2100.0, 200.0))
}

// The guesses before the first that touches the outline or steps over it.
fn up_to(outline: Stroke, row: [Guess], latest: Stroke) -> [Guess] {
  var from = latest.center()
  for i, guess in row {
    step = curves.to_line([from, guess.center])
    if step.touches(outline.line) or guess.strokes[0].line.touches(outline.line) { return row[..i] }
    from = guess.center
  }

  row
}

test "a stroke that came just before a row, and is out of step with it, changes no guess" (
  kind: Doodle,
  shares: [u8; 5],
) {
  (size, gap) = (between(200.0, 1200.0, shares[0]), between(120.0, 500.0, shares[1]))
  marks = strokes(each(3..=6), n => kind.at(3000.0 + gap * n, 2000.0, size: size, degrees: 60.0))
  before = Stroke(
    kind.at(
      3000.0 - gap - between(100.0, 800.0, shares[2]),
      2000.0,
      size: size * between(0.7, 1.3, shares[3]),
      degrees: between(0.0, 120.0, shares[4]),
    )
  )

  // It's an outline, which may be followed as a seam if the latest mark touches it.
  (ink, latest) = ([before] + marks, marks[marks.size - 1])
  is_seam = propose(ink)?.edge is not none and latest.line.touches(before.line)
  if not is_seam { expect guesses(ink) == up_to(before, guesses(marks), latest) }
}

test "a stroke that came just before a row stops it, if it lies along the way to the first guess" {
  marks = strokes(3, n => Doodle.dash.at(3000.0 + 120.0 * n, 2000.0, size: 933.0, degrees: 60.0))
  expect guesses([Stroke(Doodle.dash.at(2780.0, 2000.0, size: 900.0))] + marks) == guesses(marks)
  expect guesses([Stroke(Doodle.dash.at(2780.0, 2000.0, size: 940.0))] + marks).is_empty()
}

test "hatching keeps the artist's spacing all across a box of four strokes" (shares: [u8; 3]) {
  (gap, lean) = (between(120.0, 300.0, shares[0]), between(-400.0, 400.0, shares[1]))
  first = 1000.0 + max(lean.abs(), gap) + between(80.0, 600.0, shares[2])
  marks = hatching(spaced(each(3..=6), first, gap), lean: lean)
  row = guesses(sides_of(box(1000.0, 1000.0, 5000.0, 2000.0)) + marks)
  expect are_at_xs(row, spaced(row.size, first + gap * F64(marks.size), gap))

  // One more would touch the far side, or crowd its middle.
  next = row[row.size - 1].center.x + gap
  expect 5000.0 - next < max(lean.abs(), gap / 2.0) + 3.0
}

test "hatching goes on past the middle of a box that was drawn in one stroke" {
  ink = [Stroke(box(1000.0, 1000.0, 3000.0, 2000.0))] + hatching(spaced(3, 1450.0, 120.0))
  expect are_at_xs(guesses(ink), spaced(7, 1810.0, 120.0))
}

test "cross-hatching goes on where its lines cross the middles of the first" {
  ink = hatching(spaced(30, 1500.0, 200.0)) + hatching(spaced(3, 1550.0, 130.0), lean: -400.0)
  expect guesses(ink).size >= 12
}

test "lines that a row doesn't touch, or only crosses as hatching, change none of its guesses" (
  shares: [u8; 4],
) {
  (gap, radius) = (between(100.0, 250.0, shares[0]), between(900.0, 1400.0, shares[1]))
  marks = strokes(3, n => Doodle.dash.at(5500.0 + gap * n, 4000.0, size: 1200.0, degrees: 90.0))
  (other_gap, slant) = (between(150.0, 400.0, shares[2]), between(30.0, 60.0, shares[3]))
  around = Stroke(Doodle.ring.at(6200.0, 4000.0, size: 2.0 * radius + 200.0))
  crossed =
    strokes(12, n => Doodle.dash.at(6400.0 + other_gap * n, 4000.0, size: 1200.0, degrees: slant))
  expect guesses([around] + marks) == up_to(around, guesses(marks), marks[2])
  expect guesses(crossed + marks) == guesses(marks)
}
