// Finds the outline that a run is working along, and lays a track beside it.
import ./curves { Vec }
import ./offer { Stretch }
import ./run { Run }
import ./stroke { Guess, Stroke }
import ./track { Track }

// An outline is studied at points this far apart.
const sample_gap = 60.0

// A corner turns by this much between the few samples before it and the few after.
const corner_turn = 50.0.to_radians()
const corner_span = 3

// An outline whose ends are this close is a loop, and a row can go on past the join.
const widest_join = 200.0

fn is_corner(samples: [Vec], at: Int) -> Bool {
  before = samples.get(at - corner_span) else return false
  after = samples.get(at + corner_span) else return false
  curves.turn_between(samples[at] - before, after - samples[at]).abs() > corner_turn
}

fn index_near(curve: [Vec], point: Vec) -> Int {
  curves.nearest_place(curve, point).round().to_int_clamped(0, curve.size - 1)
}

// A loop without the overlap that a hand leaves in closing it, or none if the curve is open.
fn as_loop(samples: [Vec]) -> List<Vec>? {
  if samples.size < 12 { return none }

  half = samples.size / 2
  join = half + index_near(samples[half..], samples[0])
  if curves.distance(samples[join], samples[0]) > widest_join { return none }
  samples[..join]
}

// The outline's samples in the direction that the run is going. A loop is opened just behind the
// run.
fn in_run_order(curve: [Vec], centers: [Vec]) -> List<Vec> {
  all = curves.resample_every(curve, sample_gap)
  closed = as_loop(all)
  var samples = closed else all

  at = curves.nearest_place(samples, centers[0])
  tangent = curves.point_at(samples, at + 2.0) - curves.point_at(samples, at - 2.0)
  if tangent.dot(centers[1] - centers[0]) < 0.0 { samples.reverse() }
  if closed is none { return samples }

  opening = index_near(samples, centers[0].mix(centers[1], -track.lead_in))
  samples[opening..] + samples[..opening]
}

// The part from just behind the run to the next corner.
fn smooth_part(samples: [Vec], centers: [Vec]) -> [Vec] {
  start = index_near(samples, centers[0])
  lead_in = (curves.distance(centers[0], centers[1]) / sample_gap).to_int_clamped(1, 1000)
  var from = start, to = start
  while from > max(start - lead_in, 0) and not is_corner(samples, from - 1) { from -= 1 }
  while to < samples.size - 1 and not is_corner(samples, to + 1) { to += 1 }

  samples[from..=to]
}

// The part of an outline that's beside the first of these centers, from corner to corner, and
// whether that's a whole loop. It goes the way that they do.
pub fn side_beside(outline: Stroke, centers: [Vec]) -> (List<Vec>, Bool) {
  samples = in_run_order(outline.curve(), centers)
  is_loop = as_loop(curves.resample_every(outline.curve(), sample_gap)) is not none

  // With a lap on each side, the part can run past the join either way.
  (laps, lead) = if is_loop { (samples + samples + samples, samples.size) } else { (samples, 0) }
  var from = lead + index_near(samples, centers[0]), to = from
  while from > 0 and not is_corner(laps, from - 1) { from -= 1 }
  while to < laps.size - 1 and not is_corner(laps, to + 1) { to += 1 }

  if to - from > samples.size { (samples, true) } else { (laps[from..=to], false) }
}

// Which of the stroke's own segments the part lies on.
fn stretch_of(part: [Vec], curve: [Vec], index: Int) -> Stretch {
  ends = [part[0], part[part.size - 1]].map(point => curves.nearest_place(curve, point))
  (low, high) = (min(ends[0], ends[1]), max(ends[0], ends[1]))
  inside = part.count(point => low <= curves.nearest_place(curve, point) <= high)
  crosses_join = 2 * inside < part.size
  (from, to) = if crosses_join { (high, low) } else { (low, high) }
  Stretch {
    stroke: index,
    from: from.floor().to_int_clamped(),
    to: to.ceil().to_int_clamped(),
    crosses_join,
  }
}

fn track_beside(outline: Stroke, index: Int, run: Run) -> Track? {
  (curve, centers) = (outline.curve(), run.centers())
  samples = in_run_order(curve, centers)
  part = smooth_part(samples, centers)
  if part.size <= 2 * corner_span { return none }

  guide = curves.smooth(part, 10)
  (parallel, gap) = track.parallel_to(guide, centers, 5)
  course = curves.smooth(track.unfolded(parallel, guide, gap), 2)
  points = curves.resample_every(course, run.stride() / F64(track.detail))
  beside = Track { points, gap, guide: :edge(stretch_of(part, curve, index)) }
  if beside.suits(run) { beside } else { none }
}

// An outline that resembles the marks is only followed as a seam, which they touch. Otherwise a row
// of bubbles would curl round any stray bubble that it passed.
fn can_follow(ink: [Stroke], index: Int, run: Run) -> Bool {
  proved require run.ends(ink)

  outline = ink[index]
  is_passed_by = outline.origin != :printed
    and offer.resembles(outline, run.latest())
    and not run.latest().any(model => model.line.touches(outline.line))
  not is_passed_by and offer.is_outline(ink, index, run)
}

pub fn farthest_followed(mark_size: F64) -> F64 { 3.0 * mark_size + 500.0 }

// A track for each outline that the run is keeping beside.
pub fn tracks(ink: [Stroke], run: Run) -> List<Track> {
  proved require run.ends(ink)

  latest = stroke.center_of(run.latest())
  farthest = farthest_followed(run.mark_size())
  var found = List<Track>()
  for index, outline in run.ink_before(ink) {
    is_near = curves.distance(outline.center(), latest) <= outline.size() + farthest
      and curves.distance_to(outline.curve(), latest) <= farthest
    if not is_near or not can_follow(ink, index, run) { continue }
    if track_beside(outline, index, run) is some(beside) { found.push(beside) }
  }

  found
}

// Eases a guess away from the edge that it follows, where a bump or its own growth would end the
// row.
pub fn kept_off(guess: Guess, outline: Stroke, edge: Stretch) -> Guess {
  claim result.strokes.size == guess.strokes.size
  claim every i in 0..guess.strokes.size { result.strokes[i].is_copy_of(guess.strokes[i]) }

  curve = outline.curve()
  nearest = curves.point_at(curve, curves.nearest_place(curve, guess.center))
  away = (guess.center - nearest).normalize_or_zero()
  nudge = away * max(guess.strokes[0].size() / 25.0, 15.0)
  var eased = guess
  for _ in 0..12 {
    if not eased.strokes.any(one => edge.is_touched_by(one.line, outline.line)) { return eased }
    eased = Guess(eased.strokes.map(one => one.guessed_at(point => point + nudge)))
    if not eased.is_on_sheet() { break }
  }

  guess
}
