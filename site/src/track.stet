// The line that a row of marks runs along.
import ./curves { Vec }
import ./hand { slip }
import ./offer { Stretch }
import ./run { Run }

// A track has about this many points for each repeat of the pattern.
pub const detail = 8

// It begins this many strides before the run's first repeat, so that all of that lies beside it.
pub const lead_in = 0.6

pub const most_repeats = 160

const full_turn = 360.0.to_radians()

pub type Guide = straight | arc | edge(Stretch) | row(is_in_step: Bool)

// `gap` is how far the track is from what it follows.
pub data Track { points: List<Vec>, guide: Guide, gap: F64 = 0.0 }

pub fn Track.end(self) -> F64 { F64(@points.size - 1) }

// Only the start of the track is searched, where the run is, since it may come round again.
pub fn Track.place_of(self, point: Vec) -> F64 {
  curves.nearest_place(@points[..min(@points.size, (run.repeats_kept + 3) * detail)], point)
}

pub fn Track.point_at(self, place: F64) -> Vec { curves.point_at(@points, place) }

pub fn Track.heading_at(self, place: F64) -> F64 {
  curves.angle_of(@point_at(place + 2.0) - @point_at(place - 2.0))
}

// Round a corner, two places are closer than the way between them is long. This is how much further
// on the second has to be, for marks there not to look bunched.
pub fn Track.detour(self, from: F64, to: F64) -> F64 {
  way = List.filled_by(detail + 1, i => @point_at(from + (to - from) * F64(i) / F64(detail)))

  // The way is measured by its middling step, since those that cut a corner come out short.
  least = 0.85 * curves.gaps_of(way).sorted()[detail / 2] * F64(detail)
  var further = 0.0
  while to + further < @end() and curves.distance(way[0], @point_at(to + further)) < least {
    further += 0.25
  }

  further
}

// Whether the run has been keeping to this track, and has room to go on along it.
pub fn Track.suits(self, run: Run) -> Bool {
  centers = run.centers()
  leeway = max(
    min(0.13 * curves.length_of(centers), 0.25 * (run.stride() + run.mark_size())),
    slip(run.mark_size()),
  )
  (first, last) = (@place_of(centers[0]), @place_of(centers[centers.size - 1]))
  centers.all(center => curves.distance_to(@points, center) <= leeway)
    and last - first >= 0.7 * F64(detail * (centers.size - 1))
    and last + F64(detail) <= @end()
}

// The curve that runs beside a guide as far from it as the centers are, and that distance. The
// guide's direction is taken over `span` points each way, so that its bumps aren't magnified.
pub fn parallel_to(guide: [Vec], centers: [Vec], span: Int) -> (List<Vec>, F64) {
  normals = List.filled_by(guide.size, i => {
    (at, steps) = (F64(i), F64(min(i, guide.size - 1 - i).clamp(1, span)))
    chord = curves.point_at(guide, at + steps) - curves.point_at(guide, at - steps)
    chord.normalize_or_zero().perpendicular()
  })

  offsets = centers.map(center => {
    place = curves.nearest_place(guide, center)
    (center - curves.point_at(guide, place)).dot(curves.point_at(normals, place))
  })

  offset = curves.mean(offsets)
  (List.filled_by(guide.size, i => guide[i] + normals[i] * offset), offset.abs())
}

// Inside a tight bend a parallel folds back over itself, and marks would pile up there. This cuts
// out the fold, which is nearer to the guide than the rest, and leaves a corner.
pub fn unfolded(parallel: [Vec], guide: [Vec], gap: F64) -> List<Vec> {
  (steps, guide_steps) = (curves.steps_of(parallel), curves.steps_of(guide))
  turns_back = List.filled_by(steps.size, i => steps[i].dot(guide_steps[i])).any(way => way < 0.0)
  if not turns_back { return parallel }

  kept = parallel.filter(point => curves.distance_to(guide, point) >= 0.97 * gap)
  if kept.size < 2 { parallel } else { kept }
}

// A row that's within a few degrees of level or upright was probably meant to be.
pub fn squared_up(heading: F64) -> F64 {
  square = (heading / (full_turn / 4.0)).round() * (full_turn / 4.0)
  if (heading - square).abs() < 3.0.to_radians() { square } else { heading }
}

fn straight(centers: [Vec], stride: F64) -> Track {
  chord = centers[centers.size - 1] - centers[0]
  direction = curves.toward(squared_up(curves.angle_of(chord)))
  middle = curves.center_of(centers)
  start = middle + direction * ((centers[0] - middle).dot(direction) - lead_in * stride)
  points =
    List.filled_by(most_repeats * detail, i => start + direction * (stride * F64(i) / F64(detail)))
  Track { points, guide: :straight }
}

// At most one lap of the circle through three points.
fn arc(first: Vec, middle: Vec, last: Vec, stride: F64) -> Track {
  (a, b) = (middle - first, last - first)
  hub = first
    + (a * b.length_squared() - b * a.length_squared()).perpendicular() / (2.0 * a.cross(b))
  spoke = first - hub
  turn = (stride / spoke.length() / F64(detail)).copysign(a.cross(b))
  count = (full_turn / turn.abs()).to_int_clamped(2, most_repeats * detail)
  points = List.filled_by(
    count,
    i => hub + spoke.rotate(curves.toward(turn * (F64(i) - lead_in * F64(detail)))),
  )
  Track { points, guide: :arc }
}

// With nothing to follow, a row goes straight on, unless it has plainly been bending.
pub fn freehand(run: Run) -> Track {
  (centers, stride) = (run.centers(), run.stride())
  (first, middle, last) = (centers[0], centers[centers.size / 2], centers[centers.size - 1])
  least_bend = (if centers.size == 3 { 18.0 } else { 14.0 }).to_radians()
  is_bending = curves.turn_between(middle - first, last - middle).abs() > least_bend
    and curves.distance_to([first, last], middle) > slip(run.mark_size())
  if is_bending { arc(first, middle, last, stride) } else { straight(centers, stride) }
}
