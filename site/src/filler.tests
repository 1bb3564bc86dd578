import random
import ./answers { accepted, are_at_places, are_strokes, lies_along, middles_of_marks, place_of }
import ./curves { Vec, vec }
import ./doodles {
  Doodle, between, box, bricks, by_shaky_hand, level, marks, sides_of, spaced, straight,
}
import ./figures {
  Figure, brick_drawn_round, brick_with_ends_last, by_steady_hand, drawn_at, in_any_order,
  pair_of_lines, small_cross, tuft,
}
import ./subjects { Subject }
import ./walls {
  checkers, fill_of, filled, five_bricks, five_downward, five_scales, five_upward, in_turn,
  ring_and_vee, the_box, wall,
}

// The places of the artist's marks and of their fill.
fn covered(outlines: [Stroke], drawn: [Stroke]) -> List<Vec> {
  (drawn + filled(outlines + drawn)).map(place_of)
}

fn wall_without(gaps: [(F64, F64)]) -> List<Vec> { wall().filter(at => not gaps.has((at.x, at.y))) }

test "five bricks fill the box, from a corner or from the middle" {
  expect are_at_places(
    covered([the_box()], each(five_bricks(), five_bricks(x: 2900.0, y: 2100.0))),
    wall(),
  )
}

fn window() -> Stroke { Stroke(box(3000.0, 1800.0, 4600.0, 2400.0)) }

fn wall_round_window() -> List<Vec> {
  wall_without(
    [3200.0, 3800.0, 4400.0].flat_map(x => [(x, 1800.0), (x, 2400.0)])
      + spaced(4, 2900.0, 600.0).map(x => (x, 2100.0))
  )
}

test "a fill goes round a window, and its rows resume beyond it" {
  expect are_at_places(covered([the_box(), window()], five_bricks()), wall_round_window())
}

test "bricks of four strokes are left out whole round a window, even with their ends drawn last" {
  brick = each(brick_drawn_round(), brick_with_ends_last())
  guesses = fill_of([the_box(), window()] + drawn_at(brick, five_downward()))
  expect guesses.size == 38 and guesses.all(guess => guess.strokes.size == 4)
  expect are_at_places(five_downward() + middles_of_marks(guesses), wall_round_window())
}

test "bricks of four strokes keep their rows, upward or downward, whichever stroke is longest" {
  brick = each(brick_drawn_round(bottom: 10.0), brick_drawn_round(top: 10.0))
  drawn = drawn_at(brick, each(five_upward(), five_downward()))
  guesses = fill_of([the_box()] + drawn)
  expect guesses.size == 48 and guesses.all(guess => guess.strokes.size == 4)
  all = drawn + guesses.flat_map(guess => guess.strokes)
  expect are_strokes(all, drawn_at(brick, wall()))
  expect fill_of([the_box()] + all).is_empty()
}

test "the cottage's wall is built upward in whole bricks that don't touch" {
  brick = each(brick_drawn_round(bottom: 10.0), brick_with_ends_last(bottom: 10.0))
  drawn = drawn_at(brick, level(3, 2900.0, 6830.0, 600.0) + level(2, 3200.0, 6530.0, 600.0))
  guesses = fill_of(Subject.cottage.outlines() + drawn)
  expect 65 <= guesses.size <= 85
  all = drawn + guesses.flat_map(guess => guess.strokes)
  for guess in guesses {
    expect guess.strokes.size == 4 and (6830.0 + 10.0 - guess.center.y).floor_mod(300.0) < 20.0
    expect all.count(other => guess.strokes.any(one => one.line.touches(other.line))) == 4
  }
}

test "a nearly steady hand's wall is built upward in its 53 places" (seed: u16) {
  brick = each(brick_drawn_round(), brick_with_ends_last())
  places = level(4, 1400.0, 3000.0, 600.0) + level(3, 1700.0, 2700.0, 600.0)
  guesses = fill_of([the_box()] + by_steady_hand(drawn_at(brick, places), seed))
  expect guesses.size == 46 and guesses.all(guess => guess.strokes.size == 4)
  expect are_at_places(places + middles_of_marks(guesses), wall())
}

test "pairs of lines keep their rows, upward or downward" {
  drawn = drawn_at(pair_of_lines(), each(five_upward(), five_downward()))
  expect are_strokes(drawn + filled([the_box()] + drawn), drawn_at(pair_of_lines(), wall()))
}

test "five tufts fill the box with tufts, and with the blades that fit at its sides" {
  drawn = drawn_at(tuft(), each(five_upward(), five_downward()))
  blades = filled([the_box()] + drawn)
  at_sides = [1500.0, 2100.0, 2700.0].flat_map(y => {
    drawn_at(tuft()[1..], [vec(1100.0, y)]) + drawn_at(tuft()[..2], [vec(5900.0, y)])
  })

  expect blades.size == 156 and are_strokes(drawn + blades, drawn_at(tuft(), wall()) + at_sides)
  expect fill_of([the_box()] + drawn + blades).is_empty()
}

test "a wall with an opening of 60 stops a fill, and one with a wide opening doesn't" {
  closed = filled([the_box(), Stroke(straight(3650.0, 1000.0, 3650.0, 3140.0))] + five_bricks())
  expect closed.size == 20 and closed.all(brick => brick.line.bounds.right < 3650)

  open = covered([the_box(), Stroke(straight(3650.0, 1000.0, 3650.0, 2100.0))], five_bricks())
  gaps = [(3800.0, 1200.0), (3800.0, 1800.0), (3500.0, 1500.0), (3500.0, 2100.0)]
  expect are_at_places(open, wall_without(gaps))
}

test "red rings and blue vees make a checkerboard" {
  all = checkers() + filled([the_box()] + checkers())
  expect all.size == 60
  for row in 0..5 {
    for column in 0..12 {
      at = vec(1300.0 + 400.0 * F64(column), 1300.0 + 400.0 * F64(row))
      model = in_turn(ring_and_vee, [at, at])[(row + column) % 2]
      expect all.any(mark => {
        curves.distance(place_of(mark), at) <= 50.0
          and mark.pen == model.pen
          and mark.is_like(model)
      })
    }
  }
}

test "the nearest 500 come first, and then 500 more in the same rows" {
  drawn = marks(:ring, 120.0, level(3, 5750.0, 4000.0, 250.0) + level(2, 5750.0, 4250.0, 250.0))
  first = filled(drawn)
  expect first.size == 500 and propose(drawn)?.has_more == true
  expect first.all(ring => curves.distance(place_of(ring), vec(6000.0, 4250.0)) <= 3400.0)

  all = (drawn + first + filled(drawn + first)).map(place_of)
  expect all.size == 1005
  expect all.all(one => all.count(other => curves.distance(one, other) <= 180.0) == 1)
  expect all.all(one => [one.x, one.y].all(part => (part + 2.0).floor_mod(250.0) < 4.0))
}

test "the cottage's wall is filled round its window and door" {
  first = accepted(Subject.cottage.outlines() + bricks(level(3, 2900.0, 6830.0, 600.0)))
  ink = accepted(first + bricks(level(2, 3200.0, 6530.0, 600.0)))
  all = (ink + filled(ink)).filter(one => one.origin != :printed).map(place_of)
  expect all.size >= 65
  expect all.any(at => 6140.0 < at.x < 7350.0 and 5000.0 < at.y < 5800.0)
  expect all.any(at => 4700.0 < at.x < 6000.0 and at.y < 4700.0)
  expect all.any(at => 7350.0 < at.x < 8650.0 and at.y < 4940.0)
  expect all.any(at => at.x > 8650.0 and at.y > 5600.0)
  for at in all {
    expect 2500.0 < at.x < 9500.0 and 3740.0 < at.y < 7000.0
    expect not (4700.0 < at.x < 6000.0 and 4700.0 < at.y < 5930.0)
    expect not (7350.0 < at.x < 8650.0 and at.y > 5200.0)
  }
}

test "the fish is filled from gill to tail and from back to belly, in rows that bend with its back" {
  outlines = Subject.fish.outlines()
  (back, belly, gill) = (outlines[0].curve(), outlines[1].curve(), outlines[3].curve())
  guesses = fill_of(outlines + five_scales())
  middles = guesses.map(guess => place_of(guess.strokes[0]))
  expect guesses.size >= 55
  expect middles.any(at => at.x < 4000.0) and middles.any(at => at.x > 8300.0)
  expect middles.any(at => at.y < 2600.0) and middles.any(at => at.y > 5400.0)
  for at in middles {
    expect curves.aside_of(back, at) > 0.0 and curves.aside_of(belly, at) < 0.0
    expect curves.aside_of(gill, at) < 0.0 and at.x < 9180.0
  }

  for i in 1..guesses.size {
    if guesses[i].lane != guesses[i - 1].lane { continue }
    (before, after) = (middles[i - 1], middles[i])
    expect curves.distance_to(back, after).is_near(curves.distance_to(back, before), 50.0)
    skips_drawn = five_scales()
      .any(one => before.x < place_of(one).x < after.x and place_of(one).y.is_near(after.y, 250.0))
    expect skips_drawn or 275.0 <= curves.distance(before, after) <= 465.0
  }
}

fn nearest_gap(middles: [Vec], to: Vec) -> F64 {
  middles.map(one => curves.distance(one, to)).filter(gap => gap > 0.0).min() else F64.infinity()
}

test "a shaky hand's wall has no bald patch and no knot, whatever it accepted first" (
  seed: u16,
  takes_first: Bool,
  takes_second: Bool,
) {
  drawn = by_shaky_hand(five_bricks(), seed)
  var ink = [Stroke(box(900.0, 900.0, 6100.0, 3300.0))] + drawn[..3]
  if takes_first { ink = accepted(ink) }
  ink += drawn[3..]
  if takes_second { ink = accepted(ink) }

  middles = (ink + filled(ink))[1..].map(one => one.center())
  expect middles.all(middle => nearest_gap(middles, middle) > 270.0)
  for y in spaced(16, 1350.0, 100.0) {
    expect level(36, 1700.0, y, 100.0).all(spot => nearest_gap(middles, spot) < 400.0)
  }
}

test "a shaky hand's fish is covered too" (seed: u16) {
  drawn = by_shaky_hand(five_scales(), seed)
  middles = (drawn + filled(Subject.fish.outlines() + drawn)).map(one => one.center())
  expect middles.size >= 60 and middles.all(middle => nearest_gap(middles, middle) > 250.0)
  for y in spaced(9, 3000.0, 250.0) {
    expect level(11, 4300.0, y, 250.0).all(spot => nearest_gap(middles, spot) < 450.0)
  }
}

// Two rows of a mark that takes these strokes, which are given round the origin.
fn two_rows(mark: Figure, gap: F64, apart: F64, stagger: F64) -> List<Stroke> {
  places = level(4, 2000.0, 1800.0, gap) + level(3, 2000.0 + stagger, 1800.0 + apart, gap)
  drawn_at(mark, places)
}

fn lines_of(ink: [Stroke]) -> Set<List<Point>> { Set.of(ink.map(one => one.line.points)) }

fn brick_in_four() -> Figure {
  sides_of(Doodle.brick.at(0.0, 0.0, size: 400.0)).map(side => side.curve())
}

test "however often a fill is asked for and partly accepted, it offers just what's missing" (
  kind: Doodle,
  shares: [u8; 3],
  seed: u16,
) {
  mark = each<Figure>([kind.at(0.0, 0.0)], small_cross(), brick_in_four(), tuft())
  (gap, apart) = (between(500.0, 700.0, shares[0]), between(300.0, 450.0, shares[1]))
  drawn = by_shaky_hand(two_rows(mark, gap, apart, between(0.0, gap, shares[2])), seed)
  var ink = [the_box(), Stroke(Doodle.ring.at(4800.0, 2300.0, size: 900.0))] + drawn
  if swatch.find(ink) is none { return }

  var rng = random.new(u64(seed)), missing = fill_of(ink)
  for round in 0..4 {
    var left = List<Guess>()
    for guess in missing {
      if round == 3 or rng.below(3) == 0 { ink.extend(guess.strokes) } else { left.push(guess) }
    }

    missing = fill_of(ink)
    expect lines_of(missing.flat_map(one => one.strokes))
      == lines_of(left.flat_map(one => one.strokes))
  }
}

test "a mark of several strokes is filled whole, and isn't doubled once a part has been erased" {
  mark = each(small_cross(), brick_in_four())
  ink = [the_box()] + two_rows(mark, 500.0, 400.0, 250.0)
  guesses = fill_of(ink)
  expect guesses.size == 41 and guesses.all(guess => guess.strokes.size == mark.size)
  expect fill_of(ink + filled(ink)[each(1..mark.size)..]).is_empty()
}

// Two rows in the middle of a box. The first has a mark at the origin, and runs due right until
// the whole drawing is turned.
data Rows { counts: (Int, Int), gap: F64, apart: F64, stagger: F64, degrees: F64, turns_back: Bool }

// The stagger is none, half a gap, or too far from those to be taken for a slip.
fn any_rows(shares: [u8; 6]) -> Rows {
  gap = between(600.0, 750.0, shares[0])
  Rows {
    counts: [(3, 2), (4, 2), (4, 3), (3, 4)][shares[1] % 4],
    gap,
    apart: between(280.0, 450.0, shares[2]) * if shares[2] % 2 == 0 { 1.0 } else { -1.0 },
    stagger: gap * [0.0, 0.5, 0.13, 0.21, 0.3, 0.38][shares[3] % 6],
    degrees: [0.0, 180.0, 90.0, 30.0, -125.0][shares[4] % 5],
    turns_back: shares[5] % 2 == 1,
  }
}

fn Rows.on_sheet(self, ink: [Stroke]) -> List<Stroke> {
  way = curves.toward(@degrees.to_radians())
  ink.map(one => Stroke(one.curve().map(point => vec(6000.0, 4000.0) + point.rotate(way))))
}

fn Rows.places(self, row: Int, from: Int, count: Int) -> List<Vec> {
  level(count, F64(from) * @gap + F64(row) * @stagger, F64(row) * @apart, @gap)
}

fn Rows.outline(self) -> List<Stroke> { @on_sheet([Stroke(box(-1500.0, -1400.0, 3300.0, 1400.0))]) }

fn Rows.drawn(self, first: Figure, second: Figure) -> List<Stroke> {
  places = @places(1, 0, @counts.1)
  @on_sheet(
    drawn_at(first, @places(0, 0, @counts.0))
      + drawn_at(second, if @turns_back { places.reversed() } else { places })
  )
}

// Whether each stroke is where the rows would have one, and each that's well inside the box is
// there just once.
fn Rows.are_kept_by(self, all: [Stroke], figure: Figure) -> Bool {
  places = List.filled_by(11, i => i - 5).flat_map(row => @places(row, -6, 16))
  meant = @on_sheet(drawn_at(figure, places))
  inside = @on_sheet(
    drawn_at(figure, places.filter(at => -1100.0 < at.x < 2900.0 and at.y.abs() < 1100.0))
  )
  all.all(one => meant.any(goal => lies_along(one, goal, 30.0)))
    and inside.all(goal => all.count(one => lies_along(one, goal, 30.0)) == 1)
}

// The figure in any order, with one of its strokes a little longer at each end.
fn one_try_at(figure: Figure, seed: Int) -> Figure {
  var strokes = in_any_order(figure, seed)
  edit longer = strokes[seed % figure.size]
  over = (longer[1] - longer[0]).normalize_or_zero() * 10.0
  longer = [longer[0] - over, longer[1] + over]
  strokes
}

// Lines of this length, one above another.
fn stack(count: Int, length: F64, gap: F64) -> Figure {
  spaced(count, -gap * F64(count - 1) / 2.0, gap)
    .map(y => straight(-length / 2.0, y, length / 2.0, y))
}

test "a fill keeps the distance and stagger of any two rows, however each row's marks were drawn" (
  shares: [u8; 6],
  seeds: [u16; 2],
) {
  figure = each(
    brick_drawn_round(),
    doodles.sides_of(box(-100.0, -100.0, 100.0, 100.0)).map(side => side.curve()),
    stack(3, 400.0, 90.0) + [straight(0.0, -90.0, 0.0, 90.0)],
    stack(2, 400.0, 80.0),
    stack(2, 260.0, 100.0) + fan(2, 160.0, 0.0),
    small_cross(),
  )

  rows = any_rows(shares)
  drawn = rows.drawn(one_try_at(figure, seeds[0]), one_try_at(figure, seeds[1]))
  expect rows.are_kept_by(drawn + filled(rows.outline() + drawn), figure)
}

// Upright blades whose middles are this far apart, and which each lean this much more than the
// last.
fn fan(count: Int, gap: F64, degrees: F64) -> Figure {
  spaced(count, -F64(count - 1) / 2.0, 1.0).map(n => {
    Doodle.dash.at(gap * n, 0.0, size: 200.0, degrees: 90.0 + degrees * n)
  })
}

fn fills_with(figure: Figure, rows: Rows, seeds: [u16; 2]) -> Bool {
  drawn = rows.drawn(in_any_order(figure, seeds[0]), in_any_order(figure, seeds[1]))
  rows.are_kept_by(drawn + filled(rows.outline() + drawn), figure)
}

test "a fill repeats a whole huddle, however alike its strokes are" (
  shares: [u8; 6],
  spread: u8,
  seeds: [u16; 2],
) {
  figure = each(
    fan(2 + spread % 4, 85.0, between(0.0, 20.0, spread)),
    fan(6, 75.0, 0.0),
    stack(3, 200.0, 70.0),
    stack(2, 300.0, 130.0),
  )

  expect fills_with(figure, any_rows(shares), seeds)
}

test "a fill repeats a whole pattern of evenly spaced strokes, however alike they are" (
  shares: [u8; 6],
  spread: u8,
  seeds: [u16; 2],
) {
  var rows = any_rows(shares)
  dashes = [(-0.25, 160.0), (0.25, 230.0)].map(
    ((x, size)) => Doodle.dash.at(x * rows.gap, 0.0, size: size)
  )
  figure = each(fan(3, rows.gap / 3.0, between(15.0, 33.0, spread)), dashes)

  // Here a gap is from one stroke to the next, and a stagger near half of that is taken for it.
  half_gap = rows.gap / F64(2 * figure.size)
  rows.stagger = (rows.stagger / half_gap).round() * half_gap
  expect fills_with(figure, rows, seeds)
}

test "shaky bricks of four strokes are as far apart as the rows that were drawn" (seed: u16) {
  for shake in [Int(seed), 260, 1890, 36522] {
    found =
      swatch.find(by_shaky_hand(two_rows(brick_in_four(), 500.0, 300.0, 0.0), shake)) else continue
    expect found.apart.is_near(300.0, 100.0)
  }
}

test "rows that were drawn overlapping still overlap, in a shaky hand too" (seed: u16) {
  drawn = two_rows([Doodle.scale.at(0.0, 0.0, size: 600.0)], 480.0, 220.0, 240.0)
  scales = filled([the_box()] + drawn)
  expect scales.size == 8 * 9 - 7
  expect scales.all(one => scales.count(other => other.line.touches(one.line)) > 1)

  shaky = by_shaky_hand(drawn, seed)
  middles = (shaky + filled([the_box()] + shaky)).map(one => one.center())
  for y in spaced(12, 1500.0, 100.0) {
    expect level(34, 1800.0, y, 100.0).all(spot => nearest_gap(middles, spot) < 330.0)
  }
}

test "no guess touches the seam that the artist's stitches cross, or lies beyond it" {
  seam = Stroke(straight(0.0, 1800.0, 12000.0, 1800.0))
  (apart, is_first_on_seam) = (each(400.0, -400.0), each(true, false))
  rows = two_rows(small_cross(), 400.0, apart, 0.0)
  drawn = rows.map(
    one => Stroke(one.curve().map(p => p - vec(0.0, if is_first_on_seam { 0.0 } else { apart })))
  )
  stitches = filled([seam] + drawn)
  is_below = (apart > 0.0) == is_first_on_seam
  expect stitches.size > 200
  expect stitches.all(one => if is_below {
    one.line.bounds.top > 1800
  } else {
    one.line.bounds.bottom < 1800
  })
}

test "a guess that would land on a mark is left out, and its neighbors keep their places" {
  (others, gaps) = each<(List<Stroke>, List<(F64, F64)>)>(
    (marks(:ring, 100.0, [vec(4450.0, 2400.0)]), [(4400.0, 2400.0)]),
    (marks(:dot, 0.0, [vec(4400.0, 2550.0)]), []),
    (bricks([vec(4100.0, 2400.0)]), [(3800.0, 2400.0), (4400.0, 2400.0)]),
    (bricks(level(3, 3330.0, 2400.0, 600.0)), spaced(4, 3200.0, 600.0).map(x => (x, 2400.0))),
  )

  expect are_at_places(covered([the_box()] + others, five_bricks()), wall_without(gaps))
}

fn touches_any(strokes: [Stroke], others: [Stroke]) -> Bool {
  strokes.any(one => others.any(other => other.line.touches(one.line)))
}

test "no guess runs through bricks or tufts that are out of step with the fill" {
  (figure, x, y) = each((brick_drawn_round(), 3350.0, 2250.0), (tuft(), 3350.0, 2400.0))
  earlier = drawn_at(figure, level(3, x, y, 600.0))
  expect not touches_any(filled([the_box()] + earlier + drawn_at(figure, five_downward())), earlier)
}

test "a fill keeps off an earlier row wherever it lies, however many strokes a mark takes" (
  shares: [u8; 2],
  seed: u16,
) {
  figure = in_any_order(
    each<Figure>(
      [box(-250.0, -100.0, 250.0, 100.0)],
      brick_drawn_round(),
      pair_of_lines(),
      small_cross(),
      tuft(),
    ),
    seed,
  )
  places = level(3, between(3000.0, 3600.0, shares[0]), between(2200.0, 2500.0, shares[1]), 600.0)
  (earlier, drawn) = (drawn_at(figure, places), drawn_at(figure, five_downward()))
  shown = filled([the_box()] + earlier + drawn)
  expect not touches_any(shown, earlier)

  // All the places that it doesn't overlap are still filled.
  free = wall().filter(
    at => places.all(other => (at.x - other.x).abs() >= 600.0 or (at.y - other.y).abs() >= 300.0)
  )
  expect drawn_at(figure, free).all(goal => (drawn + shown).any(one => lies_along(one, goal, 50.0)))
}

test "hatching crosses the hatching that filled the area before it" {
  line = Doodle.dash.at(0.0, 0.0, size: 400.0, degrees: 45.0)
  first = [the_box()] + two_rows([line], 200.0, 400.0, 0.0)
  ink = first + filled(first) + two_rows([line.map(p => vec(-p.x, p.y))], 200.0, 400.0, 0.0)
  expect filled(first).size > 100 and filled(ink).size == filled(first).size
}

test "a fill keeps to its side of any lines, and touches none of them" (kind: Doodle, seed: u16) {
  var rng = random.new(u64(seed)), fence: List<Vec> = [vec(4500.0, 0.0)]
  for y in spaced(8, 1000.0, 1000.0) { fence.push(vec(4500.0 + 2000.0 * rng.float(), y)) }

  // The fence is drawn in pieces, which stop up to 110 short of each other.
  pieces = sides_of(fence).map(side => {
    [from, to] = side.ends()
    Stroke(
      [from, to + (from - to).normalize_or_zero() * (110.0 * F64(seed % 3) / 2.0)],
      origin: :printed,
    )
  })

  shown = filled(pieces + by_shaky_hand(two_rows([kind.at(0.0, 0.0)], 450.0, 400.0, 200.0), seed))
  expect shown.size > 100
  for one in shown {
    expect not pieces.any(piece => piece.line.touches(one.line))
    expect one.center().x < curves.point_at(fence, one.center().y / 1000.0).x + 60.0
  }
}

test "the check takes nothing away from what the filler proposes" (kind: Doodle, seed: u16) {
  ink = Subject.cottage.outlines() + by_shaky_hand(
    marks(kind, 250.0, level(3, 2900.0, 6700.0, 400.0) + level(3, 3100.0, 6400.0, 400.0)),
    seed,
  )
  proposal = propose(ink) else return
  expect proposal.guesses.size > 80 and fill.allowed(ink, proposal).size == proposal.guesses.size
}

// Whatever is made of the rows, nothing may panic or hang, and the rules hold.
test "any two rows, however tight, bent or uneven, give a fill that's clear of the outlines" (
  kinds: [Doodle; 2],
  shares: [u8; 8],
  seed: u16,
) {
  (size, gap) = (between(60.0, 900.0, shares[0]), between(60.0, 900.0, shares[1]))
  (apart, turn) = (between(-700.0, 700.0, shares[2]), between(-0.5, 0.5, shares[3]))
  (growth, period) = (between(0.7, 1.3, shares[4]), 1 + Int(shares[5]) % 2)
  var ink = Subject.all[seed % 4].outlines()
  for row, count in [3 + Int(shares[6]) % 14, 2 + Int(shares[7]) % 6] {
    var at = vec(5000.0, 3000.0 + apart * F64(row)), marks_drawn = List<Stroke>()
    for i in 0..count * period {
      marks_drawn.push(Stroke(kinds[i % period].at(at.x, at.y, size: size)))
      at += curves.toward(turn * F64(i)) * gap * growth.powi(min(i, 6))
    }

    // The pointer keeps a stroke on the sheet.
    drawn = if seed % 3 == 0 { marks_drawn } else { by_shaky_hand(marks_drawn, seed + row) }
    ink += drawn.map(
      one => Stroke(one.curve().map(point => point.max(vec(0.0, 0.0)).min(vec(12000.0, 8000.0))))
    )
    if seed % 5 == 0 { ink = accepted(ink) }
  }

  proposal = propose(ink) else return
  shown = fill.allowed(ink, proposal)
  expect shown.size == proposal.guesses.size
  for one in shown.flat_map(guess => guess.strokes) {
    expect not ink.any(other => other.origin == :printed and other.line.touches(one.line))
  }
}

test "a second row of bricks of four strokes is carried on in step, and then filled" {
  brick = each(brick_drawn_round(), brick_with_ends_last())
  places = level(4, 1400.0, 3000.0, 600.0) + level(3, 1700.0, 2700.0, 600.0)
  ink = accepted([the_box()] + drawn_at(brick, places))
  expect ink.size > 1 + 4 * 7 and are_strokes(ink[1..] + filled(ink), drawn_at(brick, wall()))
}

test "a fill leaves no stray top line if it's asked for in the middle of a brick" {
  begun = drawn_at(brick_drawn_round(), [vec(2900.0, 1500.0)])[..1]
  guesses = fill_of([the_box(), window()] + drawn_at(brick_drawn_round(), five_downward()) + begun)
  expect guesses.size == 37 and guesses.all(guess => guess.strokes.size == 4)
}

test "bricks are guessed and filled whole, in any order and wherever the hand has got to" (
  seed: u16,
) {
  (brick, begun) = (in_any_order(brick_drawn_round(), seed), each(1..=3))
  row = drawn_at(brick, level(4, 1400.0, 1200.0, 600.0))[..12 + begun]
  expect answers.guesses(row).map(guess => guess.strokes.size) == [4 - begun] + List.filled(14, 4)

  places = five_downward() + [vec(2900.0, 1500.0)]
  guesses = fill_of([the_box(), window()] + drawn_at(brick, places)[..20 + begun])
  expect guesses.all(guess => guess.strokes.size == 4)
  expect are_at_places(places + middles_of_marks(guesses), wall_round_window())
}
