import test_tabs { css }
import ./answers { after_drawing, are_at_xs, guesses, place_of, strokes_of }
import ./artist { drag, middles_in }
import ./curves { Vec, vec }
import ./doodles { Doodle, between, bricks, by_shaky_hand, fish_scales, level, spaced }
import ./stroke { Stroke }
import ./subjects { Subject }

// A finished row. `ink` is the whole sheet's, and `spacing` is what the page said of it.
data Finished { ink: List<Stroke>, row: List<Stroke>, spacing: Text, ends_at_outline: Bool }

// Draws the marks, and accepts guesses until there are no more.
fn finish_row(ink: [Stroke], marks: [Stroke]) -> Finished {
  drawing = after_drawing(ink + marks)
  sheet = drawing.sheet
  guessed = strokes_of(sheet.guesses)
  Finished {
    ink: sheet.ink + guessed,
    row: marks + guessed,
    spacing: sheet.reading()?.spacing else "",
    ends_at_outline: sheet.ends_at_outline(),
  }
}

// Where the scales that start each row go, from the fish's back down.
const fish_rows: List<List<(F64, F64)>> = [
  [(4100.0, 2437.0), (4470.0, 2389.0), (4840.0, 2363.0)],
  [(4280.0, 2872.0), (4650.0, 2843.0)],
  [(4100.0, 3346.0), (4470.0, 3321.0)],
  [(4280.0, 3793.0), (4650.0, 3782.0)],
  [(4100.0, 4255.0), (4470.0, 4253.0)],
  [(4280.0, 4715.0), (4650.0, 4721.0)],
  [(4100.0, 5164.0), (4470.0, 5185.0)],
  [(4280.0, 5637.0), (4650.0, 5659.0)],
]

// The first row follows the back, and so ends where that does, at the tail.
fn reaches_outline(finished: Finished) -> Bool {
  finished.ends_at_outline or finished.row[finished.row.size - 1].center().x > 8500.0
}

test "the fish's scales keep their spacing, from its back to its belly" {
  var ink = Subject.fish.outlines()
  for places in fish_rows {
    finished = finish_row(ink, fish_scales(places))
    expect finished.row.size > places.size and reaches_outline(finished)
    for gap in curves.gaps_of(finished.row.map(place_of)) { expect 275.0 <= gap <= 465.0 }
    ink = finished.ink
  }
}

// Whether each gap after the first `drawn` marks is within a quarter of the gap between those.
fn is_evenly_spaced(row: [Stroke], drawn: Int) -> Bool {
  gaps = curves.gaps_of(row.map(mark => mark.center()))
  own = curves.mean(gaps[..drawn - 1])
  gaps[drawn - 1..].all(gap => 0.75 * own <= gap <= 1.25 * own)
}

test "a shaky hand's scales keep their spacing too" (seed: u16) {
  var ink = Subject.fish.outlines()
  for i, places in fish_rows {
    ((x1, y1), (x2, y2)) = (places[0], places[1])
    three = places + [(2.0 * x2 - x1, 2.0 * y2 - y1)]
    scales = by_shaky_hand(fish_scales(three[..3]), 8 * Int(seed) + i)

    // Two that slipped out of step bring no guesses, so the artist draws a third.
    drawn = if guesses(ink + scales[..2]).is_empty() { 3 } else { 2 }
    finished = finish_row(ink, scales[..drawn])
    expect is_evenly_spaced(finished.row, drawn)
    ink = finished.ink
  }
}

// A course that sets out level from (600, 4000), bends after `lead`, and goes straight on to the
// edge.
fn bent_course(radius: F64, degrees: F64, lead: F64 = 2500.0) -> List<Vec> {
  var course: List<Vec> = [vec(600.0, 4000.0)], at = course[0]
  while 200.0 < at.x < 11800.0 and 200.0 < at.y < 7800.0 {
    turned = ((50.0 * F64(course.size) - lead) / radius).clamp(0.0, degrees.abs().to_radians())
    at = at + curves.toward(turned.copysign(degrees)) * 50.0
    course.push(at)
  }

  course
}

// Marks at these points, going round and round the kinds.
fn marks_on(points: [Vec], kinds: [Doodle]) -> List<Stroke> {
  List.filled_by(points.size, i => {
    Stroke(kinds[i % kinds.size].at(points[i].x, points[i].y, size: 200.0))
  })
}

// Whether there's no room for two more repeats between the row's last and the edge of the sheet.
fn reaches_edge(row: [Stroke], period: Int = 1) -> Bool {
  (before, last) = (row[row.size - 1 - period].center(), row[row.size - 1].center())
  next = before.mix(last, 3.0)
  not (150.0 < next.x < 11850.0 and 150.0 < next.y < 7850.0)
}

test "rows keep their spacing to the edge of the sheet, inside or outside any bend" (
  shares: [u8; 4],
  is_inside: Bool,
  is_pattern: Bool,
  starts_with_three: Bool,
) {
  degrees = between(5.0, 90.0, shares[0]) * if is_inside { 1.0 } else { -1.0 }
  kinds: List<Doodle> = if is_pattern { [:ring, :vee] } else { [:ring] }

  // The bend is gentle enough to be found as one row, and comes after the marks that start each.
  radius = between(1500.0 * F64(kinds.size), 6000.0, shares[1])
  course = bent_course(radius, degrees, lead: 2500.0 * F64(kinds.size))
  (gap, apart) = (between(350.0, 400.0, shares[2]), between(250.0, 450.0, shares[3]))
  drawn = kinds.size * if starts_with_three { 3 } else { 2 }
  var ink = marks_on(curves.resample_every(course, 370.0), kinds)
  for n in 1..=6 {
    start = level(drawn, 600.0 + 185.0 * F64(n % 2), 4000.0 + apart * F64(n), gap)
    finished = finish_row(ink, marks_on(start, kinds))
    expect is_evenly_spaced(finished.row, drawn) and reaches_edge(finished.row, period: kinds.size)
    ink = finished.ink
  }
}

test "a row keeps its spacing to the end of an outline, inside any bend" (shares: [u8; 3]) {
  course = bent_course(between(450.0, 1500.0, shares[0]), between(20.0, 120.0, shares[1]))
  start = level(3, 600.0, 4000.0 + between(200.0, 1000.0, shares[2]), 370.0)
  row = finish_row([Stroke(course)], marks_on(start, [:ring])).row
  expect is_evenly_spaced(row, 3)
  expect row[row.size - 1].center().y > 6500.0 or row[row.size - 1].center().x > 10500.0
}

test "a row keeps its spacing where the fold inside an outline's bend is only small" {
  row = finish_row([Stroke(bent_course(837.0, 61.2))], marks_on(level(3, 600.0, 4956.0, 370.0), [
    :ring,
  ])).row
  expect row.size > 12 and is_evenly_spaced(row, 3)
}

test "beside a straight, even row, the guesses keep whatever spacing was drawn" (share: u8) {
  start = level(each(2, 3), 1200.0, 1300.0, between(250.0, 1000.0, share))
  finished =
    finish_row(marks_on(level(25, 1000.0, 1000.0, 400.0), [:ring]), marks_on(start, [:ring]))
  expect is_evenly_spaced(finished.row, start.size)
}

test "a slight wave doesn't add up over many rows" (shares: [u8; 3]) {
  (height, length) = (between(20.0, 400.0, shares[0]), between(5000.0, 14000.0, shares[1]))
  wave = spaced(220, 600.0, 50.0).map(x => {
    vec(x, 1000.0 + height * (1.0 - (max(x - 2000.0, 0.0) * 6.28 / length).cos()))
  })

  var ink = marks_on(curves.resample_every(wave, 370.0), [:ring])
  for n in 1..=14 {
    y = 1000.0 + between(300.0, 420.0, shares[2]) * F64(n)
    finished = finish_row(ink, marks_on(level(2, 600.0 + 185.0 * F64(n % 2), y, 370.0), [:ring]))
    expect is_evenly_spaced(finished.row, 2) and reaches_edge(finished.row)
    ink = finished.ink
  }
}

test "a row goes once round an oval that it can't keep in step with" {
  oval = List.filled_by(201, i => {
    spoke = curves.toward((1.8 * F64(i) - 122.0).to_radians())
    vec(6000.0 + 4200.0 * spoke.x, 4000.0 + 2700.0 * spoke.y)
  })

  outer = curves.resample_every(oval, 370.0)[1..]
  start = outer[4..6].map(point => point + vec(0.0, 500.0))
  finished = finish_row(marks_on(outer, [:ring]), marks_on(start, [:ring]))
  middles = finished.row.map(mark => mark.center())
  expect finished.spacing == "Steady" and is_evenly_spaced(finished.row, 2)
  expect 275.0 < curves.distance(middles[middles.size - 1], start[0]) < 2.0 * 370.0
  expect middles.count(middle => curves.distance(middle, start[0]) < 275.0) == 1
}

test "the page says In step just where each guess is abreast of a mark of the row beside" (
  shares: [u8; 2],
) {
  course = bent_course(between(1500.0, 5000.0, shares[0]), between(-60.0, 60.0, shares[1]))
  beside = curves.resample_every(course, 370.0)
  start = [beside[0], beside[1]].map(point => point + vec(0.0, 500.0))
  finished = finish_row(marks_on(beside, [:ring]), marks_on(start, [:ring]))
  slips = List.filled_by(min(finished.row.size, beside.size - 3), i => {
    (curves.nearest_place(beside, finished.row[i].center()) - F64(i)).abs()
  })

  expect (finished.spacing == "In step") == slips.all(slip => slip < 0.25)
}

test "a bend that's beyond an outline doesn't put a row out of step" {
  beside = marks_on(curves.resample_every(bent_course(1500.0, 90.0), 370.0), [:ring])
  start = marks_on(level(2, 600.0, 4500.0, 370.0), [:ring])
  wall = Stroke(doodles.straight(2600.0, 4250.0, 2600.0, 6000.0))
  expect finish_row(beside, start).spacing == "Steady"
  expect finish_row([wall] + beside, start).spacing == "In step"
}

test "a straight course of bricks stays staggered" {
  first = finish_row([], bricks(level(3, 1000.0, 1000.0, 580.0))).ink[..15]
  second = bricks(level(2, 1290.0, 1285.0, 580.0))
  expect are_at_xs(guesses(first + second)[..12], spaced(12, 2450.0, 580.0))
  expect finish_row(first, second).spacing == "In step"
}

test "a straight row keeps in step until that's a quarter off the spacing that was drawn" {
  (drawn, kept, spacing) =
    each((315.0, 315.0, "Steady"), (325.0, 400.0, "In step"), (490.0, 400.0, "In step"))
  beside = marks_on(level(25, 1000.0, 1000.0, 400.0), [:ring])
  start = marks_on(level(2, 1200.0, 1300.0, drawn), [:ring])
  expect are_at_xs(guesses(beside + start)[..12], spaced(12, 1200.0 + drawn + kept, kept))
  expect finish_row(beside, start).spacing == spacing
}

test "one wide gap in a shaky course doesn't put the next out of step" {
  marks = level(15, 1000.0, 1000.0, 400.0) + level(2, 1200.0, 1200.0, 400.0)
  ink = by_shaky_hand(marks.map(at => Stroke(Doodle.brick.at(at.x, at.y))), each(1732, 2191))
  finished = finish_row(ink[..15], ink[15..])
  expect finished.spacing == "In step" and is_evenly_spaced(finished.row, 2)
}

fn small_rings(xs: [F64], y: F64) -> List<Stroke> {
  xs.map(x => Stroke(Doodle.ring.at(x, y, size: 150.0)))
}

test "guesses close up beside a straight row that was drawn closing up, and so does the next row" {
  xs = [1000.0, 1600.0, 2160.0, 2680.0, 3160.0, 3600.0, 4000.0, 4360.0, 4680.0, 4960.0]
  var ink = small_rings(xs, 2000.0)
  for y in [2400.0, 2800.0] {
    expect are_at_xs(guesses(ink + small_rings(xs[..2], y))[..8], xs[2..])
    finished = finish_row(ink, small_rings(xs[..2], y))
    expect finished.spacing == "In step"
    ink = finished.ink
  }
}

test "guesses follow a straight row that a shaky hand closed up or opened out" (
  share: u8,
  seed: u16,
) {
  // The gaps stay wide enough for the row to be found whole, however the hand slips.
  change = between(20.0, 40.0, share) * each(1.0, -1.0)
  xs = List.filled_by(10, i => 1000.0 + F64(i) * (800.0 + change * F64(i - 1) / 2.0))
  row = guesses(by_shaky_hand(small_rings(xs, 2000.0), seed) + small_rings(xs[..2], 2400.0))
  for i, x in xs[2..] { expect row[i].center.x.is_near(x, 130.0) }
}

test "guesses follow a shaky row that opens out by little more than a quarter" {
  xs = List.filled_by(10, i => 1000.0 + F64(i) * (590.0 + 10.0 * F64(i)))
  ink = by_shaky_hand(small_rings(xs, 2000.0), 48168)
  expect finish_row(ink, small_rings(xs[..2], 2400.0)).spacing == "In step"
}

test "on the page, the fish's scales keep their spacing, and say when they're out of step"
    with test_tabs {
  set_time_limit(240s)
  tab = test_tabs.open_tab("/")
  var said = List<Text>()
  for places in fish_rows {
    for scale in fish_scales(places) { drag(tab, scale.curve()) }
    said.push(tab.texts(css(".noticed dd"))[2])
    middles = [places[places.size - 1]].map(((x, y)) => vec(x, y)) + middles_in(tab, ".guesses")
    for gap in curves.gaps_of(middles) { expect 275.0 <= gap <= 465.0 }

    before = tab.count(css(".ink > .guessed"))
    tab.press("a")
    expect tab.count(css(".ink > .guessed")) == before + middles.size - 1
    tab.press("ctrl+z")
    expect tab.count(css(".ink > .guessed")) == before
    while tab.is_visible("Accept all") { tab.press("a") }
  }

  expect said
    == ["Steady", "In step", "Steady", "In step", "Steady", "In step", "Steady", "In step"]
}
