import ./answers
import ./curves
import ./doodles { Doodle, between, by_shaky_hand, row_of, strokes }
import ./figures { crosses }
import ./stroke { Pen }

fn period_of(ink: [Stroke]) -> Int? { find(ink)?.period }

test "a run takes three repeats" {
  kind = each(Doodle.all)
  expect period_of(row_of([kind], each(0..3))) is none
  expect period_of(row_of([kind], 3)) == 1
}

test "a long plain row is still the simplest pattern" {
  expect period_of(row_of([Doodle.scale], 25)) == 1
}

test "shapes can alternate" {
  expect period_of(row_of([Doodle.ring, Doodle.dash], 5)) is none
  expect period_of(row_of([Doodle.ring, Doodle.dash], 6)) == 2
  expect period_of(row_of([Doodle.scale, Doodle.vee], 7)) == 2
  expect period_of(row_of([Doodle.dot, Doodle.dot, Doodle.dash], 9)) == 3
  expect period_of(row_of([Doodle.ring, Doodle.dash, Doodle.dash, Doodle.dash], 12)) == 4
}

test "so can sizes, angles, heights and gaps" {
  odd = [0.0, 1.0, 0.0, 1.0, 0.0, 1.0]
  (size, angle, height, gap) = each(
    (90.0, 0.0, 0.0, 0.0),
    (0.0, 180.0, 0.0, 0.0),
    (0.0, 0.0, 150.0, 0.0),
    (0.0, 0.0, 0.0, 100.0),
  )
  ink = List.filled_by(6, i => {
    (x, y) = (1000.0 + 400.0 * F64(i) + gap * odd[i], 1000.0 + height * odd[i])
    Stroke(Doodle.scale.at(x, y, size: 250.0 + size * odd[i], degrees: angle * odd[i]))
  })

  expect period_of(ink) == 2
}

test "so can colors" {
  plain = row_of([Doodle.scale], 6)
  ink = List.filled_by(6, i => Stroke(plain[i].curve(), pen: Pen {
    color: if i % 2 == 0 { :red } else { :blue },
  }))

  expect period_of(ink) == 2
}

test "two crosses aren't a run, though they have four similar strokes" {
  expect period_of(crosses(2)) is none
  expect period_of(crosses(3)) == 2
}

test "marks that are scattered, or drawn over each other, aren't a run" {
  expect period_of(strokes(3, n => Doodle.ring.at(1000.0 + 300.0 * n * n, 1000.0))) is none
  expect period_of(strokes(3, _ => Doodle.ring.at(1000.0, 1000.0))) is none
}

test "a new row is a run of its own" {
  ink = row_of([Doodle.scale], 8) + strokes(3, n => Doodle.scale.at(3600.0 - 400.0 * n, 1300.0))
  expect find(ink).map(found => found.strokes.size) == 3
}

test "a shaky hand's patterns are found" (kind: Doodle, seed: u16) {
  expect period_of(by_shaky_hand(row_of([kind], 3), seed)) == 1
  expect period_of(by_shaky_hand(crosses(3), seed)) == 2
}

test "a shaky zigzag is found even if its corners come early in one mark and late in the next" {
  ink = by_shaky_hand(row_of([Doodle.zigzag], 3), each(25_710, 65_000))
  expect period_of(ink) == 1 and answers.guesses(ink).size >= 12
}

test "no mark of a run that bends sharply but evenly is a stray" {
  wreath = strokes(6, n => {
    spot = curves.toward((60.0 * n).to_radians()) * 1500.0
    Doodle.ring.at(6000.0 + spot.x, 4000.0 + spot.y, size: 800.0)
  })

  expect find(wreath)?.repeats() == 6 and hand.is_steady_from(wreath, each(0..=3), 1)
}

test "three hatch lines aren't the third repeat of a curve that was drawn in six pieces" {
  pieces = strokes(6, n => {
    [0.05, 0.5, 1.0].map(part => {
      y = 788.0 + 1241.0 * (n + part)
      curves.vec(5000.0 + 17.0 * n.floor_mod(2.0) + 0.0000757 * (y - 1500.0).powi(2), y)
    })
  })

  expect period_of(pieces.reversed() + doodles.hatching([2300.0, 2500.0, 2700.0])) == 1
}

test "a close row is a run of its own, even if it's in line with two widely spaced ones" (
  kind: Doodle,
  shares: [u8; 2],
) {
  (wide, close) = (between(700.0, 1200.0, shares[0]), between(120.0, 250.0, shares[1]))
  ink = [(1000.0, wide), (2500.0, wide), (4000.0, close)].flat_map(((y, gap)) => {
    strokes(3, n => kind.at(5000.0 + gap * (n - 1.0), y))
  })

  expect period_of(ink) == 1
}

test "scales and vees that take turns are a pattern of two, even by a shaky hand" {
  expect period_of(by_shaky_hand(row_of([Doodle.scale, Doodle.vee], 6), 1)) == 2
}

// A shaky try at one mark is now and then nearer to another, so this can't hold for every hand.
test "any two shapes that take turns are told apart, and one shape isn't taken for two" {
  (first, second) = (each(Doodle.all), each(Doodle.all))
  row = row_of([first, second], each(6, 9))
  meant = if first == second { 1 } else { 2 }
  misread =
    List.filled_by(100, seed => seed).count(seed => period_of(by_shaky_hand(row, seed)) != meant)
  expect misread <= if first == second { 1 } else { 5 }
}

// The ink once these marks' first guesses are accepted, and the next is drawn by hand.
fn resumed_by_hand(marks: [Stroke], accepted: Int, seed: Int) -> List<Stroke> {
  row = answers.guesses(marks).flat_map(guess => guess.strokes)
  marks + row[..accepted] + by_shaky_hand([row[accepted]], seed)
}

test "a plain row is still one mark after a dozen are accepted and one more is drawn" {
  expect period_of(resumed_by_hand(by_shaky_hand(row_of([Doodle.scale], 3), 1), 12, 2)) == 1
}

test "accepting guesses doesn't change what the pattern is" (seed: u16, share: u8) {
  kinds: List<Doodle> = each(
    [Doodle.scale],
    [Doodle.dash],
    [Doodle.zigzag],
    [Doodle.ring, :dash],
    [Doodle.scale, :vee],
    [Doodle.vee, :vee, :scale],
  )
  marks = by_shaky_hand(row_of(kinds, 3 * kinds.size), seed)
  ink = marks + answers.guesses(marks).flat_map(guess => guess.strokes)[..share % 16]
  if period_of(marks) == kinds.size { expect period_of(ink) == kinds.size }
}
