import ./answers
import ./curves { vec }
import ./doodles { Doodle, between, level, marks, shaky, spaced, straight }
import ./drawing { Drawing }
import ./walls { after_filling, the_box }

fn offer_of(kind: Doodle, spacing: F64, degrees: F64 = 0.0) -> List<Guess> {
  List.filled_by(12, i => Guess([
    Stroke(kind.at(2000.0 + spacing * F64(i), 1000.0, degrees: degrees), origin: :guessed),
  ]))
}

fn chosen_by(trail: [Vec], offered: [Guess], lanes: Frozen<List<Lane>>? = none) -> List<Int> {
  var gesture = Gesture(trail[0], 0.0, 12.0, lanes: lanes)
  for point in trail[1..] { gesture.move_to(point, offered) }
  gesture.chosen(offered).sorted()
}

test "a sweep takes what it passes over, in either direction and at any speed" {
  trail = curves.resample(straight(1900.0, 1000.0, 3200.0, 1000.0), each(2, 60))
  offered = offer_of(each(Doodle.all), 400.0)
  expect chosen_by(trail, offered) == [0, 1, 2, 3]
  expect chosen_by(trail.reversed(), offered) == [0, 1, 2, 3]
}

test "a sweep can start back on the ink, or partway along" {
  offered = offer_of(:scale, 400.0)
  expect chosen_by(straight(800.0, 1000.0, 3200.0, 1000.0), offered) == [0, 1, 2, 3]
  expect chosen_by(straight(2700.0, 1000.0, 3300.0, 1000.0), offered) == [2, 3]
}

test "a sweep can overshoot the last guesses, by a little or a lot" {
  trail = curves.resample(straight(1950.0, 1000.0, each(2300.0, 2700.0, 5000.0), 1000.0), 60)
  expect chosen_by(trail, offer_of(:dot, 100.0)[..3]) == [0, 1, 2]
}

test "drawing the next mark on top of crowded guesses accepts nothing" (kind: Doodle, seed: u16) {
  expect chosen_by(shaky(kind.at(2000.0, 1000.0), seed), offer_of(kind, 280.0)).is_empty()

  hatch = shaky(Doodle.dash.at(2000.0, 1000.0, degrees: 60.0), seed)
  expect chosen_by(hatch, offer_of(:dash, 70.0, degrees: 60.0)).is_empty()
}

test "an outline across the row accepts nothing, even if it crosses twice" {
  offered = offer_of(:scale, 300.0)
  expect chosen_by(straight(2750.0, 0.0, 2750.0, 2000.0), offered).is_empty()
  expect chosen_by(straight(1750.0, 0.0, 3750.0, 2000.0), offered).is_empty()
  expect chosen_by(Doodle.ring.at(3500.0, 1000.0, size: 2100.0), offered).is_empty()
}

test "a tap accepts one guess, unless it misses or the guesses are dots" {
  expect chosen_by([vec(2800.0, 1000.0)], offer_of(:ring, 400.0)) == [2]
  expect chosen_by([vec(2800.0, 1400.0)], offer_of(:ring, 400.0)).is_empty()
  expect chosen_by([vec(2000.0, 1000.0)], offer_of(:dot, 400.0)).is_empty()
}

test "a short flick from one scale to the next takes both" {
  expect chosen_by(straight(2000.0, 1050.0, 2400.0, 1050.0), offer_of(:scale, 400.0)) == [0, 1]
}

test "the first side of a brick isn't a flick" {
  expect chosen_by(shaky(Doodle.brick.at(2000.0, 1000.0), 8091), offer_of(:brick, 280.0)).is_empty()
}

test "a sweep takes nothing that it misses by more than seven pixels" {
  (y, count) = each((1080.0, 4), (1090.0, 0))
  expect chosen_by(straight(1900.0, y, 3300.0, y), offer_of(:dash, 400.0)).size == count
}

test "a ring that's drawn on top of guessed dots is a ring, and accepts none of them" {
  ring = curves.resample(Doodle.ring.at(2100.0, 1000.0), 30)
  expect chosen_by(ring, offer_of(:dot, 250.0)).is_empty()
}

test "no small mark but a straight line accepts the guesses that it's drawn on" (
  guessed: Doodle,
  shares: [u8; 5],
  seed: u16,
) {
  offered =
    offer_of(guessed, between(70.0, 500.0, shares[0]), degrees: between(0.0, 180.0, shares[1]))
  mark = each(Doodle.scale, :ring, :brick, :vee, :zigzag).at(
    between(1900.0, 3000.0, shares[2]),
    1000.0,
    size: between(150.0, 600.0, shares[3]),
    degrees: between(0.0, 360.0, shares[4]),
  )

  expect chosen_by(shaky(mark, seed), offered).is_empty()
}

// A level row whose marks take turns at these heights. Each repeat moves on by 400.
fn offer_at(heights: [F64], stagger: F64) -> List<Guess> {
  List.filled_by(12, i => {
    x = 2000.0 + 400.0 * F64(i / heights.size) + stagger * F64(i % heights.size)
    Guess([Stroke(Doodle.dash.at(x, heights[i % heights.size], size: 200.0), origin: :guessed)])
  })
}

test "a sweep takes a double row, or just the one of its lines that it runs along" {
  trail = curves.resample(straight(1800.0, 1000.0, 3300.0, 1000.0), 60)
  expect chosen_by(trail, offer_at([940.0, 1060.0], 0.0)) == [0, 1, 2, 3, 4, 5, 6, 7]
  expect chosen_by(trail, offer_at([1000.0, 1300.0], 0.0)) == [0, 2, 4, 6]
}

test "a sweep takes just what it passes over, however the pattern is laid out" (
  lanes: [Bool; 3],
  shares: [u8; 2],
) {
  period = each(1..=3)
  near = [1000.0, between(930.0, 1070.0, shares[0]), 1060.0]
  heights =
    List.filled_by(period, i => if i == 0 or lanes[i] { near[i] } else { 1200.0 + 150.0 * F64(i) })
  offered = offer_at(each(heights, heights.reversed()), between(0.0, 130.0, shares[1]))
  trail = curves.resample(straight(1700.0, 1000.0, 7000.0, 1000.0), 200)
  passed = List.filled_by(12, i => i).filter(i => offered[i].center.y < 1100.0)
  expect chosen_by(trail, offered) == passed
}

test "an outline that slants across close hatching accepts none of it" {
  outline = curves.resample(straight(1600.0, 0.0, 3600.0, 2000.0), 60)
  expect chosen_by(outline, offer_of(:dash, 120.0, degrees: 120.0)).is_empty()
}

test "no line that cuts across a row at 40 degrees or more accepts anything" (
  guessed: Doodle,
  shares: [u8; 6],
) {
  gap = between(70.0, 500.0, shares[0])
  offered = offer_of(guessed, gap, degrees: between(0.0, 180.0, shares[1]))
  crossing = vec(2000.0 + between(0.0, 11.0 * gap, shares[2]), 1000.0)
  heading = curves.toward((each(0.0, 180.0) + between(40.0, 140.0, shares[3])).to_radians())
  ends = [-between(0.0, 1500.0, shares[4]), between(100.0, 1500.0, shares[5])]
  trail = curves.resample(ends.map(way => crossing + heading * way), 40)
  expect chosen_by(trail, offered).is_empty()
}

// Rows at y = 1300, 1700 and so on, with marks every 400 from x = 1300, apart from the first five.
fn fill_with(kind: Doodle) -> Drawing {
  places = level(3, 1300.0, 1300.0, 400.0) + level(2, 1300.0, 1700.0, 400.0)
  after_filling([the_box()] + marks(kind, 240.0, places))
}

fn places_chosen_by(trail: [Vec], drawing: Drawing) -> List<Vec> {
  offered = drawing.offered()
  chosen_by(trail, offered, lanes: drawing.sheet.lanes())
    .map(i => answers.place_of(offered[i].strokes[0]))
}

test "a sweep along any row of a fill takes what it passes over, either way" {
  (drawing, y) = (fill_with(each(Doodle.all)), each(spaced(5, 1300.0, 400.0)))
  trail = curves.resample(straight(2800.0, y, 4200.0, y), each(2, 60))
  expect answers.are_at_places(
    places_chosen_by(each(trail, trail.reversed()), drawing),
    level(4, 2900.0, y, 400.0),
  )
}

test "a sweep that turns back along the next row takes both" {
  turns = [vec(2900.0, 2100.0), vec(4100.0, 2100.0), vec(4100.0, 2500.0), vec(2900.0, 2500.0)]
  expect places_chosen_by(curves.resample(turns, 80), fill_with(:ring)).size == 8
}

test "a line across a fill's rows is drawing, however many guesses it meets" (
  kind: Doodle,
  shares: [u8; 2],
) {
  way = curves.toward(between(40.0, 140.0, shares[0]).to_radians())
  middle = vec(between(3300.0, 3700.0, shares[1]), 2100.0)
  expect places_chosen_by(
    curves.resample([middle - way * 1200.0, middle + way * 1200.0], 60),
    fill_with(kind),
  ).is_empty()
  expect places_chosen_by(straight(3300.0, 2100.0, 3300.0, 2500.0), fill_with(kind)).is_empty()
}

test "a tap takes one guess of a fill, even a dot" {
  expect answers.are_at_places(
    places_chosen_by([vec(3300.0, 2100.0)], fill_with(each(Doodle.all))),
    [vec(3300.0, 2100.0)],
  )
}
