import random
import ./curves { vec }
import ./doodles { Doodle, between, by_shaky_hand, crosses, row_of, strokes }
import ./stroke { Pen }
import ./walls { Figure, drawn_at, in_any_order }

fn period_of(ink: [Stroke]) -> Int? { find(ink)?.period }

test "a run takes three repeats" {
  kind = each(Doodle.all)
  expect period_of(row_of([kind], each(0..3))) is none
  expect period_of(row_of([kind], 3)) == 1
}

test "a long plain row is still the simplest pattern" {
  expect period_of(row_of([Doodle.scale], 25)) == 1
}

test "shapes can alternate" {
  expect period_of(row_of([Doodle.ring, Doodle.dash], 5)) is none
  expect period_of(row_of([Doodle.ring, Doodle.dash], 6)) == 2
  expect period_of(row_of([Doodle.scale, Doodle.vee], 7)) == 2
  expect period_of(row_of([Doodle.dot, Doodle.dot, Doodle.dash], 9)) == 3
  expect period_of(row_of([Doodle.ring, Doodle.dash, Doodle.dash, Doodle.dash], 12)) == 4
}

test "so can sizes, angles, heights and gaps" {
  odd = [0.0, 1.0, 0.0, 1.0, 0.0, 1.0]
  (size, angle, height, gap) = each(
    (90.0, 0.0, 0.0, 0.0),
    (0.0, 180.0, 0.0, 0.0),
    (0.0, 0.0, 150.0, 0.0),
    (0.0, 0.0, 0.0, 100.0),
  )
  ink = List.filled_by(6, i => {
    (x, y) = (1000.0 + 400.0 * F64(i) + gap * odd[i], 1000.0 + height * odd[i])
    Stroke(Doodle.scale.at(x, y, size: 250.0 + size * odd[i], degrees: angle * odd[i]))
  })

  expect period_of(ink) == 2
}

test "so can colors" {
  plain = row_of([Doodle.scale], 6)
  ink = List.filled_by(6, i => Stroke(plain[i].curve(), pen: Pen {
    color: if i % 2 == 0 { :red } else { :blue },
  }))

  expect period_of(ink) == 2
}

test "two crosses aren't a run, though they have four similar strokes" {
  expect period_of(crosses(2)) is none
  expect period_of(crosses(3)) == 2
}

test "marks that are scattered, or drawn over each other, aren't a run" {
  expect period_of(strokes(3, n => Doodle.ring.at(1000.0 + 300.0 * n * n, 1000.0))) is none
  expect period_of(strokes(3, _ => Doodle.ring.at(1000.0, 1000.0))) is none
}

test "a new row is a run of its own" {
  ink = row_of([Doodle.scale], 8) + strokes(3, n => Doodle.scale.at(3600.0 - 400.0 * n, 1300.0))
  expect find(ink).map(found => found.strokes.size) == 3
}

test "a shaky hand's patterns are found" (kind: Doodle, seed: u16) {
  expect period_of(by_shaky_hand(row_of([kind], 3), seed)) == 1
  expect period_of(by_shaky_hand(crosses(3), seed)) == 2
}

test "a shaky zigzag is found even if its corners come early in one mark and late in the next" {
  ink = by_shaky_hand(row_of([Doodle.zigzag], 3), each(25_710, 65_000))
  expect period_of(ink) == 1 and doodles.guesses(ink).size >= 12
}

test "no mark of a run that bends sharply but evenly is a stray" {
  wreath = strokes(6, n => {
    spot = curves.toward((60.0 * n).to_radians()) * 1500.0
    Doodle.ring.at(6000.0 + spot.x, 4000.0 + spot.y, size: 800.0)
  })

  expect find(wreath)?.repeats() == 6 and hand.is_steady_from(wreath, each(0..=3), 1)
}

test "three hatch lines aren't the third repeat of a curve that was drawn in six pieces" {
  pieces = strokes(6, n => {
    [0.05, 0.5, 1.0].map(part => {
      y = 788.0 + 1241.0 * (n + part)
      curves.vec(5000.0 + 17.0 * n.floor_mod(2.0) + 0.0000757 * (y - 1500.0).powi(2), y)
    })
  })

  expect period_of(pieces.reversed() + doodles.hatching([2300.0, 2500.0, 2700.0])) == 1
}

test "a close row is a run of its own, even if it's in line with two widely spaced ones" (
  kind: Doodle,
  shares: [u8; 2],
) {
  (wide, close) = (between(700.0, 1200.0, shares[0]), between(120.0, 250.0, shares[1]))
  ink = [(1000.0, wide), (2500.0, wide), (4000.0, close)].flat_map(((y, gap)) => {
    strokes(3, n => kind.at(5000.0 + gap * (n - 1.0), y))
  })

  expect period_of(ink) == 1
}

test "scales and vees that take turns are a pattern of two, even by a shaky hand" {
  expect period_of(by_shaky_hand(row_of([Doodle.scale, Doodle.vee], 6), 1)) == 2
}

// A shaky try at one mark is now and then nearer to another, so this can't hold for every hand.
test "any two shapes that take turns are told apart, and one shape isn't taken for two" {
  (first, second) = (each(Doodle.all), each(Doodle.all))
  row = row_of([first, second], each(6, 9))
  meant = if first == second { 1 } else { 2 }
  misread =
    List.filled_by(100, seed => seed).count(seed => period_of(by_shaky_hand(row, seed)) != meant)
  expect misread <= if first == second { 1 } else { 5 }
}

// The ink once these marks' first guesses are accepted, and the next is drawn by hand.
fn carried_on(marks: [Stroke], accepted: Int, seed: Int) -> List<Stroke> {
  row = doodles.guesses(marks).flat_map(guess => guess.strokes)
  marks + row[..accepted] + by_shaky_hand([row[accepted]], seed)
}

test "a plain row is still one mark after a dozen are accepted and one more is drawn" {
  expect period_of(carried_on(by_shaky_hand(row_of([Doodle.scale], 3), 1), 12, 2)) == 1
}

test "accepting guesses doesn't change what the pattern is" (seed: u16, share: u8) {
  kinds: List<Doodle> = each(
    [Doodle.scale],
    [Doodle.dash],
    [Doodle.zigzag],
    [Doodle.ring, :dash],
    [Doodle.scale, :vee],
    [Doodle.vee, :vee, :scale],
  )
  marks = by_shaky_hand(row_of(kinds, 3 * kinds.size), seed)
  ink = marks + doodles.guesses(marks).flat_map(guess => guess.strokes)[..share % 16]
  if period_of(marks) == kinds.size { expect period_of(ink) == kinds.size }
}

// Straight strokes, of which each sets out from an end or the middle of one before it.
fn twig(count: Int, seed: Int) -> Figure {
  var rng = random.new(u64(seed)), figure = Figure(), from = vec(0.0, 0.0)
  for _ in 0..count {
    figure.push([from, from + curves.toward(6.3 * rng.float()) * (120.0 + 80.0 * rng.float())])
    from = curves.point_at(figure[rng.below(figure.size)], F64(rng.below(3)) / 2.0)
  }

  figure
}

test "strokes that join up are one mark in any order, and those that don't are separate" (
  seed: u16,
) {
  sizes = each<List<Int>>([3], [4], [6], [1, 3], [4, 1], [3, 3], [1, 1, 1], [2, 1, 3])
  var pattern = Figure()
  for i, size in sizes {
    figure = in_any_order(twig(size, seed + i), seed)
    pattern += figure.map(curve => curve.map(point => point + vec(0.0, 2500.0 * F64(i))))
  }

  ink = drawn_at(pattern, walls.level(3, 1500.0, 1500.0, 1500.0))
  expect Run { strokes: ink, period: pattern.size }.marks().map(((from, to)) => to - from) == sizes
}

test "how near two strokes must come to join doesn't depend on which was drawn first" {
  (gap, count) = each((35.0, 1), (45.0, 2))
  (bar, stem) = (doodles.straight(-200.0, 0.0, 200.0, 0.0), doodles.straight(0.0, gap, 0.0, 400.0))
  ink = drawn_at(each<Figure>([bar, stem], [stem, bar]), walls.level(3, 1000.0, 1000.0, 600.0))
  expect Run { strokes: ink, period: 2 }.marks().size == count
}

test "a brick of four strokes is guessed whole, in whatever order they're drawn" (seed: u16) {
  ink = drawn_at(
    in_any_order(walls.brick_drawn_round(), seed),
    walls.level(3, 1400.0, 1200.0, 600.0),
  )
  row = doodles.guesses(ink)
  expect doodles.are_at(row, doodles.spaced(15, 3200.0, 600.0))
  expect row.all(guess => guess.strokes.size == 4)
}

test "the two ends of a brick aren't a row of their own, whichever is drawn last" {
  [top, right, bottom, left] = walls.brick_drawn_round() else panic("not four strokes")
  brick = each<Figure>([top, bottom, right, left], [top, bottom, left, right])
  row = doodles.guesses(drawn_at(brick, walls.level(3, 1400.0, 1200.0, 600.0)))
  expect doodles.are_at(row, doodles.spaced(15, 3200.0, 600.0))
}

test "no part of a brick is guessed alone, in a second row either" (seed: u16) {
  places = walls.level(6, 1400.0, 1200.0, 600.0)
    + walls.level(each(1..=3), each(1400.0, 1700.0), each(900.0, 1500.0), 600.0)
  row = doodles.guesses(drawn_at(in_any_order(walls.brick_drawn_round(), seed), places))
  expect row.all(guess => guess.strokes.size == 4)
}

test "two bricks start a row beside another, in whatever order their strokes are drawn" (
  seed: u16,
) {
  places =
    walls.level(6, 1400.0, 1200.0, 600.0) + walls.level(2, 1700.0, each(900.0, 1500.0), 600.0)
  row = doodles.guesses(drawn_at(in_any_order(walls.brick_drawn_round(), seed), places))
  expect row.size >= 3 and doodles.are_at(row, doodles.spaced(row.size, 2900.0, 600.0))
}

test "in the middle of a brick, the guesses are the rest of it and then whole ones" {
  bricks = drawn_at(walls.brick_drawn_round(), walls.level(4, 1400.0, 1200.0, 600.0))
  expect doodles.guesses(bricks[..13]).map(guess => guess.strokes.size)[..3] == [3, 4, 4]
}

// Marks of several strokes, with their widths.
fn joined_marks() -> List<(Figure, F64)> {
  vee: Figure = [
    doodles.straight(-150.0, -150.0, 0.0, 150.0),
    doodles.straight(0.0, 150.0, 150.0, -150.0),
  ]
  star = walls.cross() + [doodles.straight(0.0, -180.0, 0.0, 180.0)]
  [(walls.cross(), 300.0), (vee, 300.0), (star, 300.0), (walls.brick_drawn_round(), 500.0)]
}

// Whether the guesses are the rest of the mark at the first place, and then whole marks.
fn go_on_whole(ink: [Stroke], figure: Figure, begun: Int, places: [Vec]) -> Bool {
  row = doodles.guesses(ink)
  row.size >= places.size
    and row[1..].all(guess => guess.strokes.size == figure.size)
    and row[0].finishes_a_mark == (begun > 0)
    and List.filled_by(places.size, i => i).all(i => {
      walls.are_strokes(row[i].strokes, drawn_at(figure[if i == 0 { begun } else { 0 }..], [
        places[i],
      ]))
    })
}

test "beginning a mark doesn't change which strokes make the marks, however close or many they are" (
  shares: [u8; 4],
  seed: u16,
) {
  (mark, width) = joined_marks()[shares[0] % 4]
  (figure, count, begun) = (in_any_order(mark, seed), 3 + shares[1] % 15, shares[2] % mark.size)
  places = walls.level(count + 3, 500.0, 2000.0, width + each(0.0, between(0.0, 120.0, shares[3])))
  ink = drawn_at(figure, places)[..count * figure.size + begun]
  expect go_on_whole(ink, figure, begun, places[count..])
}

test "nor does it in a second row, even if the first was left in the middle of a mark" (
  shares: [u8; 5],
  seed: u16,
) {
  (mark, width) = joined_marks()[shares[0] % 4]
  (figure, count, begun) = (in_any_order(mark, seed), 2 + shares[1] % 3, shares[2] % mark.size)
  gap = width + between(20.0, 120.0, shares[3])
  first =
    drawn_at(figure, walls.level(10, 500.0, 1500.0, gap))[..9 * mark.size + shares[4] % mark.size]
  second = drawn_at(figure, walls.level(count + 1, 500.0, 2000.0, gap))[..count * mark.size + begun]
  sizes = doodles.guesses(first + second).map(guess => guess.strokes.size)

  // Two marks and part of a third aren't always enough to find the row beside.
  if sizes.is_empty() and count == 2 and begun > 0 { return }
  expect sizes[0] == mark.size - begun and sizes[1..].all(size => size == mark.size)
}

test "close marks stay whole if the row's first stroke has been erased" {
  (figure, gap) =
    each((walls.cross(), 330.0), (walls.cross(), 300.0), (walls.brick_with_ends_last(), 540.0))
  (places, begun) = (walls.level(7, 500.0, 2000.0, gap), each(0..figure.size))
  ink = drawn_at(figure, places)[1..4 * figure.size + begun]
  expect go_on_whole(ink, figure, begun, places[4..])
}

test "a fill of close marks is the same whether or not the next has been begun" {
  (figure, gap) = each((walls.cross(), 330.0), (walls.brick_with_ends_last(), 540.0))
  places = walls.level(6, 1400.0, 1300.0, gap) + walls.level(each(4, 5), 1400.0, 1700.0, gap)
  ink = [walls.the_box()] + drawn_at(figure, places)
  before = walls.middles_of_marks(walls.fill_of(ink[..ink.size - figure.size]))
  after = walls.middles_of_marks(walls.fill_of(ink[..ink.size - each(1..figure.size)]))
  expect walls.are_at(after + places[places.size - 1..], before)
}
