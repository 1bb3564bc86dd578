import random
import ./answers { are_at_xs, guesses }
import ./curves { vec }
import ./doodles {
  Doodle, between, box, by_shaky_hand, hatching, row_of, sides_of, spaced, straight, strokes,
}
import ./guesser
import ./patterns
import ./stroke { Guess, Pen, Stroke }

test "hatching stops at the far side of a box that was drawn in four strokes" {
  ink = sides_of(box(1000.0, 1000.0, 4000.0, 2000.0)) + hatching(spaced(3, 2300.0, 200.0))
  expect are_at_xs(guesses(ink), spaced(4, 2900.0, 200.0))
}

test "dashes stop at an upright line that's hardly longer than they are" {
  dashes = strokes(3, n => straight(500.0 + 900.0 * n, 1100.0, 1250.0 + 900.0 * n, 1100.0))
  expect are_at_xs(guesses([Stroke(straight(4000.0, 1000.0, 4000.0, 2000.0))] + dashes), [3575.0])
}

test "bubbles stop at a slightly larger circle" {
  circle = Stroke(Doodle.ring.at(4000.0, 1150.0, size: 420.0))
  expect are_at_xs(guesses([circle] + row_of([Doodle.ring], 3)), spaced(4, 2200.0, 400.0))
}

test "no guess touches or steps over a stroke that stands alone, however like the marks it is" (
  kind: Doodle,
  shares: [u8; 4],
  seed: u16,
) {
  alone = Stroke(
    kind.at(
      between(2000.0, 6000.0, shares[0]),
      between(850.0, 1150.0, shares[1]),
      size: between(150.0, 450.0, shares[2]),
      degrees: between(0.0, 360.0, shares[3]),
    )
  )

  marks = by_shaky_hand(row_of([kind], 3), seed)
  var from = marks[2].center()
  for guess in guesses([alone] + marks) {
    expect not guess.strokes[0].line.touches(alone.line)
    expect not curves.to_line([from, guess.center]).touches(alone.line)
    from = guess.center
  }
}

test "hatching and then cross-hatching fill a box of four strokes, and stay inside it" (
  shares: [u8; 4],
) {
  (right, gap) = (between(4000.0, 6000.0, shares[0]), between(120.0, 300.0, shares[1]))
  (lean, margin) = (between(250.0, 400.0, shares[2]), between(40.0, 150.0, shares[3]))
  figure = box(500.0, 1100.0 - margin, right, 1900.0 + margin)
  var ink = sides_of(each(figure, figure.reversed()))
  for (from, slant) in [(2000.0, lean), (2000.0 + gap / 2.0, -lean)] {
    ink.extend(hatching(spaced(3, from, gap), lean: slant))
    row = guesses(ink).flat_map(guess => guess.strokes)
    reached = F64(row.map(one => one.line.bounds.right).max() else 0)
    expect right - gap - 30.0 < reached < right
    ink.extend(row)
  }
}

// The lower halves of circles that are 400 across.
fn scales(count: Int, from: F64, y: F64) -> List<Stroke> {
  strokes(count, n => Doodle.scale.at(from + 400.0 * n, y, size: 400.0))
}

test "scales overlap an earlier row" {
  ink = scales(10, 1000.0, 1000.0) + scales(3, 1200.0, 1170.0)
  expect are_at_xs(guesses(ink)[..12], spaced(12, 2400.0, 400.0))
}

test "hatching crosses earlier hatching, however open that is" {
  earlier = each(
    hatching(spaced(10, 1500.0, 200.0)),
    strokes(10, n => straight(1900.0 + 1000.0 * n, 1300.0, 1100.0 + 1000.0 * n, 2100.0)),
  )
  ink = earlier + hatching(spaced(3, 1500.0, 200.0), lean: -400.0)
  expect are_at_xs(guesses(ink)[..12], spaced(12, 2100.0, 200.0))
}

fn with_accepted(ink: [Stroke], count: Int) -> List<Stroke> {
  ink + guesses(ink)[..count].flat_map(guess => guess.strokes)
}

type Inking =
  | in_order
  | in_any_order
  | between_other_strokes
  | in_two_colors
  | with_guesses
  | with_a_gap
  | with_one_redrawn

// A row of eight scales, from (3000, 1000).
fn Inking.row(self, seed: u16) -> List<Stroke> {
  var row = by_shaky_hand(scales(8, 3000.0, 1000.0), seed), rng = random.new(u64(seed))
  match self {
    :in_order => {}
    :in_any_order => rng.shuffle(edit row)
    :between_other_strokes =>
      row = row.flat_map(one => [one, Stroke(Doodle.dot.at(9000.0 * rng.float(), 7000.0))])
    :in_two_colors => row = List.filled_by(8, i => Stroke(row[i].curve(), pen: Pen {
      color: if i % 2 == 0 { :red } else { :blue },
    }))
    :with_guesses => row = with_accepted(row[..3], 5)
    :with_a_gap => _ = row.remove(2 + rng.below(4))
    :with_one_redrawn => {
      row = with_accepted(row[..3], 5)
      erased = row.remove(rng.below(8))
      row.push(Stroke(erased.curve()))
    }
  }

  row
}

// Whether an outline cuts short a new row of scales that sets out across the sheet at this height.
fn stops_scales(earlier: [Stroke], y: F64) -> Bool {
  ink = earlier + scales(3, 400.0, y)
  proposal = guesser.propose(ink) else panic("no row was found")
  guesses(ink).size < proposal.guesses.size
}

test "an earlier row doesn't stop a new one, however it was inked" (seed: u16) {
  expect not stops_scales(each(Inking.all).row(seed), 1170.0)
}

test "an earlier row's guesses don't stop a new one, whichever were accepted and in any order" (
  seed: u16,
) {
  marks = by_shaky_hand(scales(3, 3000.0, 1000.0), seed)
  var dozen: List<Guess> = copy guesses(marks)[..12], rng = random.new(u64(seed))
  rng.shuffle(edit dozen)
  expect not stops_scales(marks + dozen[..rng.below(13)].flat_map(guess => guess.strokes), 1170.0)
}

test "the two that start a row beside another don't stop a third, whatever was accepted" {
  ink = with_accepted(scales(10, 1200.0, 1000.0) + scales(2, 3400.0, 1170.0), each(0, 1, 6))
  expect are_at_xs(guesses(ink + scales(3, 400.0, 1340.0)), spaced(26, 1600.0, 400.0))
}

test "a circle is still an outline once a row of bubbles has come up to it" {
  circle = Stroke(Doodle.ring.at(3800.0, 1000.0, size: each(300.0, 420.0)))
  ink = with_accepted([circle] + row_of([Doodle.ring], 3), 4)
  second_row = strokes(3, n => Doodle.ring.at(1200.0 + 400.0 * n, 1190.0))
  expect are_at_xs(guesses(ink + second_row), spaced(3, 2400.0, 400.0))
}

test "the sides of three boxes that stand in line aren't a row of hatching" {
  step = each(vec(3500.0, 0.0), vec(0.0, 1300.0))
  boxes = [0.0, 1.0, 2.0].flat_map(n => {
    sides_of(box(1000.0, 1000.0, 4000.0, 2000.0).map(corner => corner + step * n))
  })

  expect are_at_xs(guesses(boxes + hatching(spaced(3, 2300.0, 200.0))), spaced(4, 2900.0, 200.0))
}

test "stitches cross a seam that's hardly longer than they are" {
  seam = Stroke(straight(1000.0, 1500.0, 2100.0, 1500.0))
  stitches = strokes(3, n => straight(1100.0 + 150.0 * n, 1250.0, 1100.0 + 150.0 * n, 2050.0))
  expect are_at_xs(guesses([seam] + stitches), spaced(4, 1550.0, 150.0))
}

test "bubbles go straight past a stray bubble that isn't in their way" {
  stray = Stroke(Doodle.ring.at(1400.0, 2000.0, size: 400.0))
  expect guesses([stray] + row_of([Doodle.ring], 3)) == guesses(row_of([Doodle.ring], 3))
}

test "a side that's drawn just before or after some hatching still stops a later row" {
  side = [Stroke(straight(4000.0, 1000.0, 4000.0, 2000.0))]
  earlier = hatching(spaced(3, 3100.0, 200.0))
  ink = each(earlier + side, side + earlier.reversed())
    + strokes(3, n => straight(1100.0 + 200.0 * n, 1000.0, 1800.0 + 200.0 * n, 1700.0))
  expect are_at_xs(guesses(ink), spaced(8, 2050.0, 200.0))
}

test "a box's last side and its first hatch line aren't two that start a row" {
  below = strokes(16, n => straight(800.0 + 200.0 * n, 2500.0, 400.0 + 200.0 * n, 3300.0))
  hatched =
    sides_of(box(1000.0, 1000.0, 4000.0, 2000.0)) + hatching(spaced(3, 1400.0, 200.0), lean: 200.0)
  back = strokes(3, n => straight(3300.0 - 200.0 * n, 1050.0, 3700.0 - 200.0 * n, 1750.0))
  expect are_at_xs(guesses(below + hatched + back), spaced(9, 2900.0, -200.0))
}

test "hatching stays in a box of any proportions, whichever side was drawn first" (
  shares: [u8; 2],
  seed: u16,
) {
  (right, lean) = (between(2200.0, 3500.0, shares[0]), between(-200.0, 200.0, shares[1]))
  var sides = sides_of(box(1000.0, 1000.0, right, 2000.0)), rng = random.new(u64(seed))
  rng.shuffle(edit sides)
  row = guesses(sides + by_shaky_hand(hatching(spaced(3, 1350.0, 170.0), lean: lean), seed))
  expect row.all(guess => not sides.any(side => side.line.touches(guess.strokes[0].line)))
}

test "the sides of a hexagon aren't a row, though each repeats the last" {
  corners = spaced(7, 30.0, 60.0)
    .map(degrees => vec(2000.0, 1500.0) + curves.toward(degrees.to_radians()) * 1100.0)
  ink = sides_of(corners) + hatching(spaced(3, 1400.0, 200.0), lean: 200.0)
  expect are_at_xs(guesses(ink), spaced(4, 2000.0, 200.0))
}

test "bricks of four strokes each may touch the course before" {
  course = spaced(8, 1000.0, 500.0).flat_map(x => sides_of(box(x, 1000.0, x + 400.0, 1300.0)))
  next = spaced(3, 1250.0, 500.0).flat_map(x => sides_of(box(x, 1280.0, x + 400.0, 1580.0)))
  expect are_at_xs(guesses(course + next)[..12], spaced(12, 2950.0, 500.0))
}

test "two fences don't make a row with the first mark that's drawn after them" {
  fences = [6000.0, 4000.0].map(x => Stroke(straight(x, 1000.0, x, 2000.0)))
  expect are_at_xs(guesses(fences + hatching(spaced(3, 2300.0, 200.0))), spaced(4, 2900.0, 200.0))
}

test "an earlier row counts even if its marks wobble too much to be carried on" {
  wobbly = strokes(3, n => {
    Doodle.scale.at(
      3000.0 + 400.0 * n,
      1000.0,
      size: 400.0,
      degrees: 15.0 - 30.0 * n.floor_mod(2.0),
    )
  })

  expect guesses(wobbly).is_empty() and not stops_scales(wobbly, 1170.0)
}

// Whether this stroke is in a row, when the new one is of scales 400 apart, far below it.
fn is_in_a_row(earlier: [Stroke], index: Int) -> Bool {
  ink = earlier + scales(3, 400.0, 7000.0)
  is_in_row(ink, index, patterns.find(ink) else panic("no row was found"))
}

fn scale_at(x: F64, size: F64 = 400.0, degrees: F64 = 0.0) -> Stroke {
  Stroke(Doodle.scale.at(x, 1000.0, size: size, degrees: degrees))
}

// In these, the middle one comes first, so that the three aren't a run.
test "three in line are a row only up to two and a half of the new row's steps apart" {
  (gap, is_row) = each((990.0, true), (1010.0, false))
  expect is_in_a_row([3000.0, 3000.0 - gap, 3000.0 + gap].map(x => scale_at(x)), each(0..3))
    == is_row
}

test "three in line are a row with one mark missing, but not with two" {
  (last, is_row) = each((3800.0, true), (4200.0, false))
  expect is_in_a_row([3000.0, 2600.0, last].map(x => scale_at(x)), 0) == is_row
}

test "three in line are a row only if they match closely in size and angle" {
  (size, degrees, is_row) =
    each((500.0, 0.0, true), (560.0, 0.0, false), (400.0, 18.0, true), (400.0, 26.0, false))
  odd = scale_at(3000.0, size: size, degrees: degrees)
  expect is_in_a_row([odd, scale_at(2600.0), scale_at(3400.0)], 0) == is_row
}

test "a mark isn't in a row by being evenly spaced with every other mark of one" {
  expect not is_in_a_row([3600.0, 2400.0, 3000.0, 2700.0, 2100.0].map(x => scale_at(x)), 0)
}

test "the two that start a row beside another are only a row up to the same distance apart" {
  (gap, is_row) = each((950.0, true), (1050.0, false))
  beside = strokes(8, n => Doodle.scale.at(1000.0 + gap * n, 700.0, size: 400.0))
  expect is_in_a_row(beside + [scale_at(2500.0), scale_at(2500.0 + gap)], each(8, 9)) == is_row
}

test "figures in line aren't a row if they take more strokes than the new row's pattern" {
  figures = [1000.0, 2500.0, 4000.0].flat_map(x => [scale_at(x), Stroke(Doodle.ring.at(x, 1500.0))])
  expect patterns.find(figures)?.period == 2 and not is_in_a_row(figures, each(0..6))
}

test "a figure guides and stops a row in the same way, whether the artist or the pen drew it" (
  kind: Doodle,
  shares: [u8; 3],
) {
  (width, size) = (between(2000.0, 3000.0, shares[0]), between(200.0, 800.0, shares[1]))
  frame = box(1000.0, 1000.0, 1000.0 + width, 2000.0)
  figure =
    each([Stroke(frame)], sides_of(frame), [Stroke(Doodle.ring.at(2000.0, 1500.0, size: width))])
  accepted = figure.map(one => one.guessed_at(point => point))
  gap = between(120.0, 250.0, shares[2])
  marks = strokes(3, n => kind.at(1600.0 + gap * n, 1500.0, size: size, degrees: 70.0))
  expect guesses(accepted + marks) == guesses(figure + marks)
}

test "hatching stops at a wall that was drawn in three strokes, end to end" {
  wall = strokes(3, n => straight(4000.0, 1000.0 * n, 4000.0, 1000.0 * (n + 1.0)))
  expect are_at_xs(guesses(wall + hatching(spaced(3, 2300.0, 200.0))), spaced(4, 2900.0, 200.0))
}

test "no guess gets past a line, however many strokes it was drawn in" (shares: [u8; 5]) {
  (length, overlap) = (between(700.0, 1400.0, shares[0]), between(-0.05, 0.3, shares[1]))
  (top, bend) = (between(0.0, 1000.0, shares[2]), between(-0.0001, 0.0001, shares[3]))
  pieces = strokes(each(3..=6), n => {
    [-overlap, 0.5, 1.0].map(part => {
      (y, aside) = (top + length * (n + part), between(0.0, 40.0, shares[4]) * n.floor_mod(2.0))
      vec(5000.0 + aside + bend * (y - 1500.0).powi(2), y)
    })
  })

  line = each(pieces, pieces.reversed())
  marks = hatching(spaced(3, 1300.0, 900.0))
  crosses = marks.flat_map(one => [one] + hatching([one.center().x], lean: -400.0))
  row = guesses(line + each(hatching(spaced(3, 2300.0, 200.0)), crosses))
  expect not row.is_empty()
  for one in row.flat_map(guess => guess.strokes) {
    expect one.center().x < 5000.0 and not line.any(piece => piece.line.touches(one.line))
  }
}

test "a mark that leans on a long line isn't a piece of it" {
  edge = Stroke(straight(500.0, 1000.0, 9000.0, 1000.0))
  feathers = strokes(4, n => straight(1000.0 + 300.0 * n, 1000.0, 1500.0 + 300.0 * n, 1290.0))
  expect is_in_a_row([edge] + feathers, each(1..=4))
}

// Marks that are scattered over most of the sheet, as in stippling.
fn scattered(kind: Doodle, count: Int, seed: Int) -> List<Stroke> {
  var rng = random.new(u64(seed)), ink = List<Stroke>()
  for _ in 0..count {
    ink.push(
      Stroke(kind.at(2000.0 + 8000.0 * rng.float(), 1000.0 + 6000.0 * rng.float(), size: 200.0))
    )
  }

  ink
}

// This fails by running past a test's limit on steps.
test "a wide row on a sheet of 2,500 scattered rings is guessed without a long wait" {
  marks = strokes(3, n => Doodle.ring.at(500.0 + 1200.0 * n, 2000.0, size: 200.0))
  expect guesses(scattered(:ring, 2500, 1) + marks).all(guess => guess.is_on_sheet())
}

test "guessing stays quick on a crowded sheet, whatever the marks and however wide their row" {
  (kind, gap) = (each(Doodle.all), each(400.0, 1000.0, 1700.0))
  ink = scattered(kind, 2500, 2) + strokes(3, n => kind.at(500.0 + gap * n, 4000.0, size: 200.0))

  // Scattered marks now and then make a row by chance, so the pen is asked after each of them too.
  for count in ink.size - 10..=ink.size {
    expect guesses(ink[..count]).all(guess => guess.is_on_sheet())
  }
}
