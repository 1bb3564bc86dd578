import ./answers { accepted }
import ./curves { vec }
import ./doodles { Doodle, between, bricks, by_shaky_hand, level, marks, spaced, strokes }
import ./figures { Figure, crosses }
import ./stroke { Color }
import ./subjects { Subject }
import ./walls { checkers, five_bricks, five_scales, in_turn, the_box }

// The period of the pattern, and how many repeats were found in the artist's row and the other.
fn sizes(ink: [Stroke]) -> (Int, Int, Int)? {
  find(ink).map(found => (found.run.period, found.own.size, found.beside.size))
}

test "it takes a row, and two marks of a second" {
  count = each(0..=5)
  expect sizes([the_box()] + five_bricks()[..count])
    == if count == 5 { some((1, 2, 3)) } else { none }
}

test "one row is never two, however long, shaky or bent" (kind: Doodle, seed: u16, share: u8) {
  bend = between(0.0, 12.0, share)
  row = by_shaky_hand(strokes(12, n => kind.at(1000.0 + 400.0 * n, 1000.0 + bend * n * n)), seed)
  for count in 0..=row.size { expect find(row[..count]) is none }
}

test "one row of bricks is never two, in whatever order their strokes are drawn" (seed: u16) {
  brick = figures.in_any_order(figures.brick_drawn_round(), seed)
  expect find(figures.drawn_at(brick, level(each(1..=5), 1400.0, 1200.0, 600.0))) is none
}

test "it doesn't matter whether either row's guesses were accepted" {
  first = [the_box()] + five_bricks()[..3]
  (earlier, count) = each((first, 3), (accepted(first), 8))
  both = earlier + five_bricks()[3..]
  expect sizes(each(both, accepted(both))) == (1, 2, count)
}

test "the second row may be as long as the first or longer, and may turn back along it" {
  (count, x, gap) = (each(2..=8), each(2000.0, 2300.0), each(600.0, -600.0))
  first = bricks(level(3, 5000.0, 1200.0, 600.0))
  start = if gap > 0.0 { x + 3000.0 } else { x + 3900.0 }
  expect sizes(first + bricks(level(count, start, 1500.0, gap))) == (1, count, 3)
}

test "a third row is beside the second, though that has only two marks" {
  ink = bricks(level(6, 1400.0, 900.0, 600.0) + level(2, 1700.0, 1200.0, 600.0))
  expect sizes(ink + bricks(level(2, 1400.0, 1500.0, 600.0))) == (1, 2, 2)
}

test "three short rows aren't taken for one row that goes down the sheet" {
  ink = [900.0, 1200.0, 1500.0, 1800.0].flat_map(y => bricks(level(3, 1400.0, y, 600.0)))
  expect sizes(ink[..each(6, 9, 12)]) == (1, 3, 3)
}

test "other marks, a row that's far off or askew, and two on their own aren't a row beside" {
  first = each(
    marks(:ring, 300.0, level(3, 1400.0, 1200.0, 600.0)),
    bricks(level(3, 1400.0, 4000.0, 600.0)),
    bricks([vec(2000.0, 1900.0), vec(2000.0, 2200.0), vec(2000.0, 2500.0)]),
    bricks(level(2, 1400.0, 1200.0, 600.0)),
  )
  expect find(first + five_bricks()[3..]) is none
}

test "a stroke after the two rows ends them" {
  expect find(five_bricks() + marks(:ring, 300.0, [vec(8000.0, 5000.0)])) is none
}

test "a shaky hand's two rows are found" (kind: Doodle, seed: u16) {
  ink = marks(kind, 300.0, level(3, 1400.0, 1200.0, 400.0) + level(2, 1600.0, 1550.0, 400.0))
  shaky = by_shaky_hand(ink, seed)
  if not answers.guesses(shaky).is_empty() { expect sizes(shaky) == (1, 2, 3) }
}

test "a pair that points at the other row's first mark doesn't take it for its own" {
  expect sizes(by_shaky_hand(five_bricks(), 34160)) == (1, 2, 3)
}

test "the fish's two rows are found" {
  expect sizes(Subject.fish.outlines() + five_scales()) == (1, 2, 3)
}

test "a pattern's rows are matched up by shape and by color" {
  expect sizes(checkers()) == (2, 2, 4)

  pattern: List<(Doodle, Color)> = [(:ring, :blue), (:ring, :red), (:ring, :red)]
  ink = in_turn(pattern, level(9, 1300.0, 1300.0, 400.0) + level(6, 1700.0, 1700.0, 400.0))
  found = find(ink) else panic("no swatch")
  expect found.run.period == 3 and found.beside.size == 3
  expect found.beside.all(one => one.key().pen == found.own[0].key().pen)
}

test "two crosses need a row of whole crosses beside them" {
  above = crosses(4).map(one => Stroke(one.curve().map(point => point - vec(200.0, 400.0))))
  expect sizes(above + crosses(2)) == (2, 2, 4)
  expect find(strokes(8, n => Doodle.dash.at(800.0 + 400.0 * n, 600.0)) + crosses(2)) is none
}

test "rows of hatching are told from the hatching that they cross" {
  under = [1000.0, 1350.0, 1700.0].flat_map(y => {
    strokes(12, n => Doodle.dash.at(1000.0 + 200.0 * n, y, size: 400.0, degrees: 45.0))
  })

  over = (level(4, 1450.0, 1100.0, 200.0) + level(2, 1450.0, 1450.0, 200.0)).map(at => {
    Stroke(Doodle.dash.at(at.x, at.y, size: 400.0, degrees: -45.0))
  })

  expect find(under + over).map(found => keys_of(found.beside)) == over[..4]
}

test "a shaky hand's small rings are a row, whichever way they seem to face" {
  rings = marks(:ring, 120.0, level(3, 2000.0, 3800.0, 250.0) + level(2, 2000.0, 4050.0, 250.0))
  expect sizes(by_shaky_hand(rings, each(5, 59, 84, 92, 124))) == (1, 2, 3)
}

test "two repeats of a herringbone aren't one mark that spins" (seed: u16) {
  places = level(6, 2000.0, 3800.0, 300.0) + level(4, 2000.0, 4150.0, 300.0)
  bones = List.filled_by(10, i => {
    Stroke(Doodle.dash.at(places[i].x, places[i].y, degrees: if i % 2 == 0 { 50.0 } else { -50.0 }))
  })

  for shake in [Int(seed), 11089, 31350] { expect sizes(by_shaky_hand(bones, shake)) == (2, 2, 3) }
}

test "a row that ends askew is measured from where the other is abreast of it" {
  dots = marks(:dot, 0.0, level(3, 2000.0, 3800.0, 200.0) + level(3, 2100.0, 4000.0, 200.0))
  expect sizes(by_shaky_hand(dots, each(43, 111))) == (1, 3, 3)
}

test "tufts are found whole, however many blades the second row has got to" (seed: u16) {
  places = level(each(3, 6), 1400.0, 3000.0, 600.0) + level(4, 1700.0, 2700.0, 600.0)
  ink = figures.by_steady_hand(figures.drawn_at(figures.tuft(), places), seed)
  expect find(ink[..ink.size - each(0..=6)])?.run.period == 3
}

test "hatching is one mark, even beside its own guesses or a row of tufts" (seed: u16) {
  line: Figure = [Doodle.dash.at(0.0, 0.0, size: 210.0, degrees: 90.0)]
  row = by_shaky_hand(figures.drawn_at(line, level(18, 1400.0, 3000.0, 200.0)), seed)
  first =
    each(row, accepted(row[..3]), figures.drawn_at(figures.tuft(), level(6, 1400.0, 3000.0, 600.0)))
  second =
    by_shaky_hand(figures.drawn_at(line, level(each(4, 6, 12), 1500.0, 2700.0, 200.0)), seed + 1)
  plain = patterns.find(first + second) else return
  if plain.period == 1 and swatch_of(first + second, plain) is not none {
    expect find(first + second)?.run.period == 1
  }
}

test "two rows of three marks are one mark, even next to a field of them" {
  field = spaced(6, 1000.0, 300.0).flat_map(y => level(8, 1000.0, y, 150.0))
  places = field + level(3, 2300.0, 1600.0, 150.0) + level(3, 2300.0, 1900.0, 150.0)
  expect sizes(places.map(at => Stroke(Doodle.dash.at(at.x, at.y, size: 200.0, degrees: 90.0))))
      .map(found => found.0)
    == 1
}
