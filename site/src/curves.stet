// Measuring and reshaping curves. Guessing is done in floats, and is rounded to the grid at the
// end.
import vectors
import ./geometry { Line, Point }

pub type Vec = vectors.Vec2<F64>

const half_turn = 180.0.to_radians()

pub fn vec(x: F64, y: F64) -> Vec { vectors.vec2(x, y) }

pub fn from_line(line: Line) -> List<Vec> {
  line.points.map(point => vec(F64(point.x), F64(point.y)))
}

pub fn to_line(curve: [Vec]) -> Line { Line(curve.map(point => Point.nearest(point.x, point.y))) }

pub fn distance(a: Vec, b: Vec) -> F64 { (b - a).length() }

pub fn angle_of(direction: Vec) -> F64 { direction.y.atan2(direction.x) }

pub fn toward(angle: F64) -> Vec { vec(angle.cos(), angle.sin()) }

// The same turn, taken the short way round.
pub fn shortest(turn: F64) -> F64 { (turn + half_turn).floor_mod(2.0 * half_turn) - half_turn }

pub fn turn_between(from: Vec, to: Vec) -> F64 { from.cross(to).atan2(from.dot(to)) }

pub fn mean(values: [F64]) -> F64 { values.sum() / F64(values.size) }

pub fn center_of(points: [Vec]) -> Vec {
  vec(points.sum(point => point.x), points.sum(point => point.y)) / F64(points.size)
}

pub fn extent_along(points: [Vec], direction: Vec) -> F64 {
  distances = points.map(point => point.dot(direction))
  (distances.max() else panic("no points")) - (distances.min() else panic("no points"))
}

// The move from each point to the next.
pub fn steps_of(curve: [Vec]) -> List<Vec> {
  List.filled_by(curve.size - 1, i => curve[i + 1] - curve[i])
}

pub fn gaps_of(curve: [Vec]) -> List<F64> { steps_of(curve).map(step => step.length()) }

pub fn length_of(curve: [Vec]) -> F64 { steps_of(curve).sum(step => step.length()) }

// A place on a curve is the index of a point, plus the fraction of the way to the next one.
// Places beyond the ends carry straight on.
pub fn point_at(curve: [Vec], place: F64) -> Vec {
  index = place.floor().to_int_clamped(0, curve.size - 2)
  curve[index].mix(curve[index + 1], place - F64(index))
}

pub fn heading_at(curve: [Vec], place: F64) -> Vec {
  (point_at(curve, place + 0.5) - point_at(curve, place - 0.5)).normalize_or_zero()
}

pub fn nearest_place(curve: [Vec], point: Vec) -> F64 {
  var place = 0.0, least = F64.infinity()
  for i in 0..curve.size - 1 {
    step = curve[i + 1] - curve[i]
    fraction = ((point - curve[i]).dot(step) / max(step.length_squared(), 1e-9)).clamp(0.0, 1.0)
    gap = (curve[i] + step * fraction - point).length_squared()
    if gap < least {
      least = gap
      place = F64(i) + fraction
    }
  }

  place
}

pub fn distance_to(curve: [Vec], point: Vec) -> F64 {
  distance(point_at(curve, nearest_place(curve, point)), point)
}

// How far the point is to the curve's right, or to that of the line that carries it straight on.
pub fn aside_of(curve: [Vec], point: Vec) -> F64 {
  index = nearest_place(curve, point).to_int_clamped(0, curve.size - 2)
  (curve[index + 1] - curve[index]).normalize_or_zero().cross(point - curve[index])
}

// Spaces `count` points evenly from one end of the curve to the other.
pub fn resample(curve: [Vec], count: Int) -> List<Vec> {
  require curve.size >= 2 and count >= 2

  lengths = gaps_of(curve)
  spacing = lengths.sum() / F64(count - 1)
  var points = List<Vec>(), index = 0, passed = 0.0
  for i in 0..count {
    goal = spacing * F64(i)
    while index < lengths.size - 1 and passed + lengths[index] < goal {
      passed += lengths[index]
      index += 1
    }

    points.push(curve[index].mix(curve[index + 1], (goal - passed) / max(lengths[index], 1e-9)))
  }

  points
}

pub fn resample_every(curve: [Vec], spacing: F64) -> List<Vec> {
  resample(curve, (length_of(curve) / spacing + 1.5).to_int_clamped(2, 4000))
}

// Takes the tremble out of a curve, and leaves its ends where they are.
pub fn smooth(curve: [Vec], passes: Int) -> List<Vec> {
  var points: List<Vec> = curve
  for _ in 0..passes {
    var before = points[0]
    for i in 1..points.size - 1 {
      eased = (before + points[i] * 2.0 + points[i + 1]) / 4.0
      before = replace(edit points[i], eased)
    }
  }

  points
}

// A Catmull-Rom curve through the knots, with `detail` segments from each knot to the next.
pub fn through(knots: [Vec], detail: Int) -> List<Vec> {
  List.filled_by((knots.size - 1) * detail + 1, i => {
    (knot, t) = (F64(i / detail), F64(i % detail) / F64(detail))
    (a, b) = (point_at(knots, knot - 1.0), point_at(knots, knot))
    (c, d) = (point_at(knots, knot + 1.0), point_at(knots, knot + 2.0))
    bend = a * 2.0 - b * 5.0 + c * 4.0 - d
    twist = (b - c) * 3.0 + d - a
    b + (c - a + (bend + twist * t) * t) * (t / 2.0)
  })
}
