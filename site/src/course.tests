import ./doodles { Doodle, between, bricks, by_shaky_hand, level, marks, spaced }
import ./subjects { Subject }
import ./walls { five_bricks, five_scales, the_box }

fn course_of(ink: [Stroke]) -> Course { find(ink, swatch.find(ink) else panic("no swatch")) }

fn degrees_of(course: Course) -> F64 {
  curves.angle_of(course.points[course.points.size - 1] - course.points[0]).to_degrees()
}

// Whether all the points are within `leeway` of being the same distance from the course.
fn is_parallel(course: Course, points: [Vec], leeway: F64) -> Bool {
  gaps = points.map(point => curves.distance_to(course.points, point))
  gaps.all(gap => gap.is_near(curves.mean(gaps), leeway))
}

test "straight rows go straight on, at any angle" (share: u8) {
  degrees = between(-170.0, 170.0, share)
  places = level(3, 0.0, 0.0, 400.0) + level(2, 200.0, 350.0, 400.0)
  turned = places.map(at => vec(6000.0, 4000.0) + at.rotate(curves.toward(degrees.to_radians())))
  course = course_of(marks(:ring, 300.0, turned))
  square = (degrees / 90.0).round() * 90.0
  expect course.source == :straight
  expect degrees_of(course)
    .is_near(if degrees.is_near(square, 3.0) { square } else { degrees }, 0.2)
}

test "a shaky hand's straight rows are straight" (seed: u16) {
  places = level(each(3, 15), 1400.0, 1200.0, 600.0) + level(2, 1700.0, 1500.0, 600.0)
  course = course_of(by_shaky_hand(bricks(places), seed))
  expect course.source == :straight and degrees_of(course).abs() < 5.0
}

test "shaky rows take their direction from the wall that they run along" (seed: u16) {
  course = course_of([the_box()] + by_shaky_hand(five_bricks(), seed))
  expect degrees_of(course).abs() < 0.01
}

test "rows don't follow an outline that they aren't parallel to" {
  outline = each(
    doodles.straight(500.0, 900.0, 6000.0, 100.0),
    Doodle.ring.at(2000.0, 2800.0, size: 1800.0),
  )
  expect course_of([Stroke(outline)] + five_bricks()).source == :straight
}

test "straight rows aren't bent round a porthole that they pass, or a ring that they're amid" {
  rings = marks(:ring, 240.0, level(3, 1600.0, 1200.0, 400.0) + level(2, 1800.0, 1600.0, 400.0))
  porthole = Stroke(curves.through(Doodle.ring.at(2000.0, 2900.0, size: 1200.0), 8))
  expect course_of([porthole] + rings).source == :straight

  dots = marks(:dot, 0.0, level(3, 1968.0, 2900.0, 32.0) + level(2, 1968.0, 2932.0, 32.0))
  expect course_of([porthole] + dots).source == :straight
}

test "a shaky hand's scales follow the fish's back" (seed: u16) {
  expect course_of(Subject.fish.outlines() + by_shaky_hand(five_scales(), seed)).source == :outline
}

test "the fish's scales follow its back, both ways" {
  outlines = Subject.fish.outlines()
  course = course_of(outlines + five_scales())
  expect outlines[0].curve().all(point => curves.distance_to(course.points, point) < 25.0)
}

fn on_circle(radius: F64, degrees: [F64]) -> List<Vec> {
  degrees.map(angle => vec(6000.0, 4000.0) + curves.toward(angle.to_radians()) * radius)
}

test "rows on an arc, or inside a round outline, go all the way round" {
  (outlines, count) = each((0, 8), (1, 3))
  outline = List.filled(outlines, Stroke(on_circle(2800.0, spaced(125, 0.0, 3.0))))
  rows = on_circle(2500.0, spaced(count, 200.0, 9.0)) + on_circle(2150.0, [204.0, 214.0])
  course = course_of(outline + marks(:ring, 250.0, rows))
  expect course.is_loop and is_parallel(course, on_circle(2500.0, spaced(36, 0.0, 10.0)), 40.0)
}

fn swell_at(x: F64) -> Vec {
  vec(x, 2000.0 + 400.0 * (1.0 - (max(x - 2000.0, 0.0) / 1100.0).cos()))
}

test "a long row that waves is followed, even in a shaky hand" (seed: u16) {
  row = curves.resample_every(spaced(190, 1000.0, 50.0).map(x => swell_at(x)), 400.0)
  ink = marks(:ring, 250.0, row + level(2, 1200.0, 2350.0, 400.0))
  expect is_parallel(course_of(ink), row, 30.0)
  expect is_parallel(course_of(by_shaky_hand(ink, seed)), row, 150.0)
}

test "a parallel keeps its distance, inside any bend" (share: u8) {
  course = open_course(spaced(190, 1000.0, 50.0).map(x => swell_at(x)), :rows)
  aside = between(-6000.0, 6000.0, share)
  pieces = Parallels(course).at(aside)
  expect pieces.size == 1
  expect pieces[0].all(point => curves.distance_to(course.points, point).is_near(aside.abs(), 5.0))
}
