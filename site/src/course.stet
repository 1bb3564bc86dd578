// The line that all the rows of a fill are parallel to.
import ./curves { Vec, vec }
import ./edges
import ./geometry { sheet_height, sheet_width }
import ./hand
import ./matching { middles_of }
import ./offer
import ./stroke { Stroke }
import ./swatch { Swatch }
import ./track

// A course has a point about this often.
const point_gap = 120.0

// No two places on the sheet are further apart than this.
pub const diagonal = vec(F64(sheet_width), F64(sheet_height)).length()

// How far a hand may stray from the outline that it meant to draw, or from a row beside one.
const wobble = 60.0

// A shorter row can't show how much of its bend is only the shaking of a hand.
const shortest_telling = 6

// A row that turns by this much at each repeat plainly bends.
const plain_turn = 9.0.to_radians()

pub table Source | label: Str {
  straight       | "Straight on"
  arc            | "Round a curve"
  outline        | "Along an outline"
  rows           | "Beside a row"
}

// It goes the way that the artist's row does. A loop ends where it began, and any other course runs
// straight on past the sheet at both ends.
pub data Course { points: List<Vec>, source: Source, is_loop: Bool = false }

// Which way the course goes, where it's nearest to the point.
pub fn Course.heading_at(self, point: Vec) -> Vec {
  curves.heading_at(@points, curves.nearest_place(@points, point))
}

fn open_course(curve: [Vec], source: Source) -> Course {
  steps = curves.steps_of(curve)
  before = curve[0] - steps[0].normalize_or_zero() * diagonal
  after = curve[curve.size - 1] + steps[steps.size - 1].normalize_or_zero() * diagonal
  Course { points: curves.resample_every([before] + curve + [after], point_gap), source }
}

// Puts each point on the straight line that best fits those within `width` of it.
fn eased(points: [Vec], width: Int) -> List<Vec> {
  List.filled_by(points.size, at => {
    var total = 0.0, lean = 0.0, spread = 0.0, sum = vec(0.0, 0.0), moment = vec(0.0, 0.0)
    for i in max(at - width, 0)..min(at + width + 1, points.size) {
      away = F64(i - at)
      weight = 1.0 - (away / F64(width + 1)).powi(2)
      total += weight
      lean += weight * away
      spread += weight * away * away
      sum += points[i] * weight
      moment += points[i] * (weight * away)
    }

    (sum * spread - moment * lean) / (total * spread - lean * lean)
  })
}

// Easing flattens a bend, so what it took out is eased too, and put back.
fn ironed(points: [Vec], width: Int, is_loop: Bool) -> List<Vec> {
  laps = List.filled_by(points.size * if is_loop { 3 } else { 1 }, i => points[i % points.size])
  flat = eased(laps, width)
  lost = eased(List.filled_by(laps.size, i => laps[i] - flat[i]), width)
  whole = List.filled_by(laps.size, i => flat[i] + lost[i])
  if is_loop { whole[points.size..=2 * points.size] } else { whole }
}

fn furthest_from(curve: [Vec], points: [Vec]) -> F64 {
  points.map(point => curves.aside_of(curve, point).abs()).max() else panic("no points")
}

// The smoothest course that comes within `leeway` of all the points. Each bump that's left in it
// grows into a kink, a few rows away.
fn smoothest(points: [Vec], leeway: F64, is_loop: Bool, source: Source) -> Course {
  var width = points.size
  while width > 2 and furthest_from(ironed(points, width, is_loop), points) > leeway {
    width = width * 2 / 3
  }

  curve = curves.through(ironed(points, width, is_loop), 4)
  if not is_loop { return open_course(curve, source) }
  Course { points: curves.resample_every(curve, point_gap), source, is_loop }
}

// Each point's distance from the middle of its own row.
fn centered(rows: [List<Vec>]) -> List<Vec> {
  rows.flat_map(row => {
    middle = curves.center_of(row)
    row.map(point => point - middle)
  })
}

// The direction of the parallel lines that best fit the rows, as an angle.
fn heading_of(rows: [List<Vec>]) -> F64 {
  points = centered(rows)
  heading = points.sum(p => 2.0 * p.x * p.y).atan2(points.sum(p => p.x * p.x - p.y * p.y)) / 2.0
  goes_back = curves.toward(heading).dot(rows[0][rows[0].size - 1] - rows[0][0]) < 0.0
  if goes_back { heading + 180.0.to_radians() } else { heading }
}

fn straight(through: Vec, heading: F64, source: Source = :straight) -> Course {
  way = curves.toward(heading) * diagonal
  Course { points: [through - way, through + way], source }
}

// The circle that shares its hub with those that best fit the rows, unless that's far off.
fn circle(rows: [List<Vec>]) -> Course? {
  (points, squares) = (centered(rows), rows.flat_map(row => row.map(p => p.length_squared())))
  pull = curves.center_of(List.filled_by(points.size, i => points[i] * squares[i] / 2.0))
  across = curves.center_of(points.map(p => p * p.x))
  down = curves.center_of(points.map(p => p * p.y))
  hub = vec(pull.cross(down), across.cross(pull)) / across.cross(down)
  spoke = rows[0][0] - hub
  if not (spoke.length() < diagonal) { return none }

  count = (6.3 * spoke.length() / point_gap).to_int_clamped(48, 360)
  turn = (360.0 / F64(count)).to_radians().copysign(spoke.cross(rows[0][1] - hub))
  rim = List.filled_by(count + 1, i => hub + spoke.rotate(curves.toward(turn * F64(i))))
  Course { points: rim, source: :arc, is_loop: true }
}

// The furthest that a mark is from the parallel that its row lies along.
fn Course.misfit(self, rows: [List<Vec>]) -> F64 {
  slips = rows.flat_map(row => {
    asides = row.map(point => curves.aside_of(@points, point))
    usual = curves.mean(asides)
    asides.map(aside => (aside - usual).abs())
  })

  slips.max() else panic("no marks")
}

// The longer row, carried on at each end by as much of the other as goes further.
fn merged(long: [Vec], short: [Vec]) -> List<Vec> {
  if long.size < short.size { return merged(short, long) }

  nearest = short.min_by(p => curves.distance_to(long, p).to_int_clamped()) else panic("no marks")
  apart = curves.aside_of(long, nearest)
  smooth = eased(short, 2)
  moved = List.filled_by(short.size, i => {
    short[i] - curves.heading_at(smooth, F64(i)).perpendicular() * apart
  })

  half_step = curves.mean(curves.gaps_of(long)) / 2.0
  beyond = moved.filter(point => curves.distance_to(long, point) > half_step)
  beyond.filter(point => curves.nearest_place(long, point) == 0.0)
    + long
    + beyond.filter(point => curves.nearest_place(long, point) == F64(long.size - 1))
}

// The simplest course that the rows keep to by themselves.
fn of_rows(rows: [List<Vec>], slip: F64) -> Course {
  (row, heading) = (merged(rows[1], rows[0]), heading_of(rows))
  leeway = if row.size < shortest_telling {
    max(0.7 * slip, wobble)
  } else {
    shake = furthest_from(ironed(row, 3, false), row)
    min(20.0 + 5.0 * shake, wobble + shake)
  }

  line = straight(rows[0][0], heading)
  if line.misfit(rows) <= leeway {
    level = straight(rows[0][0], track.squared_up(heading))
    return if level.misfit(rows) <= min(leeway, line.misfit(rows) + wobble / 2.0) {
      level
    } else {
      line
    }
  }

  if circle(rows) is some(round) and round.misfit(rows) <= min(leeway, line.misfit(rows) / 2.0) {
    return round
  }

  gap = curves.mean(curves.gaps_of(row))
  is_loop = row.size >= shortest_telling and curves.distance(row[0], row[row.size - 1]) < 1.5 * gap
  smoothest(row, leeway, is_loop, :rows)
}

// The course of the side of this outline that's beside the row, unless that's too short to lead it.
fn along_outline(outline: Stroke, row: [Vec]) -> Course? {
  (side, is_loop) = edges.side_beside(outline, row)
  if side.size < 2 or curves.length_of(side) < 1.5 * curves.distance(row[0], row[row.size - 1]) {
    return none
  }

  leeway = if outline.origin == :printed { wobble / 4.0 } else { wobble }
  line = straight(curves.center_of(side), heading_of([side]), source: :outline)
  if furthest_from(line.points, side) <= leeway { return line }

  count = (curves.length_of(side) / point_gap).to_int_clamped(4, 150)
  smoothest(curves.resample(side, count), leeway, is_loop, :outline)
}

// Whether the rows keep to this course about as well as to their own, from which they stray by
// `shake`. Where it bends plainly, so must they, or a wall would be laid in rings round a porthole.
fn Course.leads(self, rows: [List<Vec>], drawn: [Vec], shake: F64, apart: F64) -> Bool {
  (first, last) = (drawn[0], drawn[drawn.size - 1])
  turn = curves.turn_between(@heading_at(first), @heading_at(last)).abs() / F64(drawn.size - 1)
  leeway = 1.5 * shake + wobble * if turn > plain_turn { 0.25 } else { 0.75 }
  @misfit(rows) <= min(leeway, 0.4 * apart)
    and curves.turn_between(@heading_at(first.mix(last, 0.5)), last - first).abs()
      < 40.0.to_radians()
}

// An outline shows where short rows will bend, so the nearest one that both keep beside leads them.
pub fn find(ink: [Stroke], found: Swatch) -> Course {
  proved require found.run.ends(ink)

  rows: List<List<Vec>> = [middles_of(found.own), middles_of(found.beside)]
  size = found.run.mark_size()
  own = of_rows(rows, hand.slip(size))

  // Where the artist drew, and the marks of the other row that are nearest to that.
  drawn = middles_of(found.in_run)
  abreast = curves.nearest_place(rows[1], drawn[0]).to_int_clamped(0, rows[1].size - 2)
  starts: List<List<Vec>> = [drawn, drawn[drawn.size - 2..], rows[1][abreast..abreast + 2]]

  var near = List<(Int, Int)>()
  for index, outline in ink {
    if outline.size() < 1.5 * max(size, curves.length_of(drawn)) { continue }
    gaps = starts.map(start => curves.distance_to(outline.curve(), start[0]))
    gap = gaps.min() else panic("no starts")
    if gap <= edges.farthest_followed(size) { near.push((gap.to_int_clamped(), index)) }
  }

  for (_, index) in near.sorted() {
    if not offer.is_outline(ink, index, found.run) { continue }
    for start in starts {
      led = along_outline(ink[index], start) else continue
      if led.leads(rows, drawn, min(own.misfit(rows), wobble), found.apart.abs()) { return led }
    }
  }

  own
}

// The lines at any distance from a course.
pub type Parallels {
  course: Course,
  normals: List<Vec>,
  // How far each point can move to its left and its right, before it's nearer to some other point.
  room: List<(F64, F64)>,
}

pub fn Parallels.new(take course: Course) -> Parallels {
  if course.points.size == 2 {
    course.points = curves.resample_every(course.points, point_gap)
  }

  (points, last) = (course.points, course.points.size - 1)
  normals = List.filled_by(points.size, i => {
    is_join = course.is_loop and (i == 0 or i == last)
    (before, after) = if is_join { (last - 1, 1) } else { (max(i - 1, 0), min(i + 1, last)) }
    (points[after] - points[before]).normalize_or_zero().perpendicular()
  })

  room = List.filled_by(points.size, i => {
    var left = -diagonal, right = diagonal
    for other in points {
      way = other - points[i]
      (toward, square) = (way.dot(normals[i]), way.length_squared())
      if square < 1.0 { continue }
      if toward > 0.0 { right = min(right, square / (2.0 * toward)) }
      if toward < 0.0 { left = max(left, square / (2.0 * toward)) }
    }

    (left, right)
  })

  Parallels { course, normals, room }
}

// The line that's this far to the course's right. Inside a bend, the part that would fold over
// itself is cut out, which leaves a corner, or breaks the line in two where the bend has a neck.
pub fn Parallels.at(self, aside: F64) -> List<List<Vec>> {
  var pieces = List<List<Vec>>(), piece = List<Vec>(), is_cut = false
  for i, point in @course.points {
    if not (@room[i].0 <= aside <= @room[i].1) {
      is_cut = true
      continue
    }

    moved = point + @normals[i] * aside
    if is_cut and piece.last() is some(last) and curves.distance(last, moved) > 5.0 * point_gap {
      pieces.push(replace(edit piece, []))
    }

    piece.push(moved)
    is_cut = false
  }

  (pieces + [piece]).filter(one => one.size >= 2)
}
