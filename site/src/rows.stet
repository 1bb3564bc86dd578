// Finds the earlier row that a run is working along, as with courses of bricks or scales.
import ./curves { Vec }
import ./hand
import ./likeness
import ./run { Run }
import ./spacing
import ./stroke { Stroke }
import ./swatch
import ./track { Track }

// A course is carried this many steps past each end of the row that it's taken from.
const overrun = 8

// Whether rows of marks of this size are side by side, when they're this far apart.
pub fn is_beside(apart: F64, size: F64) -> Bool { 0.15 * size <= apart <= 2.0 * size + 400.0 }

// The earlier mark that's most nearly abreast of the run's latest.
fn neighbor(earlier: [Stroke], run: Run, heading: Vec) -> Stroke? {
  (latest, size) = (stroke.center_of(run.latest()), run.mark_size())
  stride = run.stride()
  abreast = earlier.filter(mark => {
    offset = mark.center() - latest
    mark.origin != :printed
      and mark.size() <= 2.0 * max(size, stride)
      and offset.dot(heading).abs() <= max(stride, mark.size())
      and is_beside(offset.cross(heading).abs(), size)
  })

  abreast.min_by(mark => curves.distance(mark.center(), latest).to_int_clamped())
}

// The step from a mark to the next in its row, where that goes much the same way as the heading.
pub fn first_step(centers: [Vec], from: Vec, heading: Vec, shortest: F64) -> Vec? {
  steps = centers.map(center => (center - from) * (center - from).dot(heading).sign())
  in_line = steps.filter(
    step => step.length() > shortest and step.cross(heading).abs() < 0.45 * step.length()
  )
  in_line.min_by(step => (step.dot(heading) + 4.0 * step.cross(heading).abs()).to_int_clamped())
}

// The position of the guess that comes next in the order of the marks visited, if it goes on from
// them. Rows inside a bend turn ever more sharply, until their last step doesn't point to the next.
fn next_accepted(marks: [Stroke], visited: [Int]) -> Int? {
  [.., before, last] = visited else return none
  position = 2 * last - before
  next = try marks.get(position)
  step = marks[last].center() - marks[before].center()
  onward = next.center() - marks[last].center()
  goes_on = onward.dot(step) > 0.0 and (onward.length() / step.length()).ln().abs() < 0.4
  if next.origin == :guessed and goes_on { position } else { none }
}

fn mark_ahead(marks: [Stroke], from: Vec, step: Vec) -> Int? {
  goal = from + step
  nearest = List
      .filled_by(marks.size, i => i)
      .min_by(i => curves.distance(marks[i].center(), goal).to_int_clamped())
    else panic("a row has no marks")
  if curves.distance(marks[nearest].center(), goal) > 0.45 * step.length() { none } else { nearest }
}

// Goes from mark to mark for as long as there's one about a step ahead. The order in which they
// were inked can't be relied on, since guesses can be accepted in any order.
fn walk(marks: [Stroke], from: Int, first: Vec, most_steps: Int) -> List<Stroke> {
  var visited: List<Int> = [from], step = first
  for _ in 0..most_steps {
    at = marks[visited[visited.size - 1]].center()
    next = next_accepted(marks, visited) else (mark_ahead(marks, at, step) else break)
    visited.push(next)
    step = step.mix(marks[next].center() - at, 0.7)
  }

  visited[1..].map(i => marks[i])
}

// Whether some mark has a stroke that's well away from its first, as a brick does and a cross
// doesn't.
fn is_spread_out(repeats: Run) -> Bool {
  latest = repeats.latest()
  repeats.marks().any(((from, to)) => {
    latest[from..to].any(
      one => curves.distance(one.center(), latest[from].center()) > 2.0 * hand.least_slip
    )
  })
}

// The earlier row's marks, from behind the run to the row's end.
fn earlier_row(before: [Stroke], run: Run) -> List<Stroke>? {
  // Going from one brick's left end to the next one's right would put the row out of step.
  keys = if is_spread_out(run) { swatch.keys_beside(before, run) } else { none }
  earlier: [Stroke] = if keys is some(some_keys) { some_keys } else { before }
  heading = try (try curves.steps_of(run.centers()).last()).normalize()
  beside = try neighbor(earlier, run, heading)
  if run.is_pair() and not run.latest().any(mark => mark.is_like(beside)) { return none }

  marks = earlier.filter(mark => mark.is_like(beside))
  centers = marks.map(mark => mark.center())
  step = try first_step(centers, beside.center(), heading, 0.3 * run.stride())

  steps_back = (curves.length_of(run.centers()) / step.length() + 2.0).to_int_clamped(2, 30)
  from = try centers.find(beside.center())
  behind = walk(marks, from, -step, steps_back)
  ahead = walk(marks, from, step, track.most_repeats)
  if ahead.is_empty() or behind.size + ahead.size < 2 { return none }
  behind.reversed() + [beside] + ahead
}

// The new row may begin before the old one, and go on after it.
fn guide_along(row: [Vec]) -> List<Vec> {
  [curves.point_at(row, -2.0), curves.point_at(row, -1.0)] + curves.smooth(row, 1)
}

// A track that keeps pace with the row's marks, and so closes up or opens out wherever they do.
fn paced_by(row: [Vec], run: Run) -> Track? {
  centers = run.centers()
  (knots, gap) = track.parallel_to(guide_along(row), centers, 2)
  parallel = curves.through(knots, track.detail)

  // A run that has about one repeat to each earlier mark is held to exactly that, so that staggered
  // rows stay staggered however long they are.
  places = centers.map(center => curves.nearest_place(parallel, center))
  measured = (places[places.size - 1] - places[0]) / F64(track.detail * (places.size - 1))
  is_in_step = measured > 0.5 and measured.is_near(measured.round(), 0.24)
  pace = if is_in_step { measured.round() } else { measured }

  points = List.filled_by(track.most_repeats * track.detail, i => {
    curves.point_at(parallel, places[0] + pace * (F64(i) - track.lead_in * F64(track.detail)))
  })

  beside = Track { points, gap, guide: :row(is_in_step) }
  if beside.suits(run) { beside } else { none }
}

pub fn track_beside(ink: [Stroke], run: Run) -> Track? {
  row = try earlier_row(run.ink_before(ink), run)
  paced_by(row.map(mark => mark.center()), run)
}

// A track that takes only its course from the row, and is spaced as the run is.
fn self_paced(row: [Vec], run: Run) -> Track? {
  (centers, stride, along) = (run.centers(), run.stride(), guide_along(row))

  // The course runs on both ways, so that it starts behind the run, and ends past any fold.
  guide = List.filled_by(overrun, i => curves.point_at(along, F64(i - overrun))) + along
  (knots, gap) = track.parallel_to(guide, centers, 2)
  course = curves.through(track.unfolded(knots, guide, gap), track.detail)
  beyond = knots[knots.size - 1] + (along[along.size - 1] - along[along.size - 2]) * F64(overrun)

  first = curves.nearest_place(course, centers[0]).to_int_clamped(1, course.size - 1)
  start = curves.nearest_place(course[..=first], centers[0].mix(centers[1], -track.lead_in))
  even =
    curves.resample_every(course[start.to_int_clamped()..] + [beyond], stride / F64(track.detail))
  points = List.filled_by(track.most_repeats * track.detail, i => curves.point_at(even, F64(i)))

  // Round a loop, a second lap would fall between the marks of the first.
  past_run = (centers.size + 1) * track.detail
  lap = points[past_run..].find_where(point => curves.distance(point, centers[0]) < 0.75 * stride)
  end = if lap is some(further) { past_run + further } else { points.size }
  beside = Track { points: points[..end], gap, guide: :row(false) }
  if beside.suits(run) { beside } else { none }
}

// Whether no mark is off the line between the row's ends by more than a twentieth of its length.
fn keeps_to_a_line(row: [Vec]) -> Bool {
  ends = [row[0], row[row.size - 1]]
  row.all(center => curves.distance_to(ends, center) <= curves.distance(ends[0], ends[1]) / 20.0)
}

// The straight row without its slips, unless they're too large to be slips.
fn evened(row: [Vec]) -> List<Vec>? {
  even = curves.resample(curves.smooth(row, 2), row.size)
  slips = List.filled_by(row.size, i => curves.distance(row[i], even[i]))
  if slips.all(slip => slip <= curves.distance(even[0], even[1]) / 4.0) { even } else { none }
}

// The tracks to try in turn, where keeping pace with the row beside strains the run's spacing. A
// straight row stays staggered if it can, and one that was meant to close up is followed anyway.
pub fn steadier_tracks(ink: [Stroke], run: Run) -> List<Track> {
  marks = earlier_row(run.ink_before(ink), run) else return []
  row = marks.map(mark => mark.center())
  var tracks = List<Track>()
  if keeps_to_a_line(row) {
    if spacing.is_meant_to_change(marks) { return [] }
    if paced_by(row, run) is some(staggered) { tracks.push(staggered) }
    if evened(row) is some(even) and paced_by(even, run) is some(staggered) {
      tracks.push(staggered)
    }
  }

  if self_paced(row, run) is some(own) { tracks.push(own) }
  tracks
}

// Whether some of these strokes are put together as the mark's are, and face the same way.
pub fn has_whole(strokes: [Stroke], mark: [Stroke]) -> Bool {
  strokes.any(first => {
    shift = first.center() - mark[0].center()
    var used = List<Int>()
    for part in mark {
      match_at = List.filled_by(strokes.size, i => i).first_where(i => {
        curves.distance(strokes[i].center(), part.center() + shift) < hand.slip(part.size())
          and not used.has(i)
          and likeness.are_fellows(strokes[i], part)
      })

      used.push(match_at else return false)
    }

    true
  })
}

// Two repeats are enough to start a row, if they're in step with the one beside them.
pub fn track_in_step(ink: [Stroke], pair: Run) -> Track? {
  beside = try track_beside(ink, pair)
  if beside.guide is not :row(true) { return none }

  // offer.stet counts strokes, and two crosses have four. So a third whole cross has to be close
  // by.
  (latest, farthest) = (stroke.center_of(pair.latest()), beside.gap + 3.0 * pair.stride())
  near = pair.ink_before(ink).filter(one => {
    one.origin != :printed and curves.distance(one.center(), latest) <= farthest
  })

  is_third =
    pair.marks().all(((from, to)) => to - from == 1 or has_whole(near, pair.latest()[from..to]))
  if is_third { beside } else { none }
}
