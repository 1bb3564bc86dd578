// Finds the earlier row that a run is working along, as with courses of bricks or scales.
import ./curves { Vec }
import ./run { Run }
import ./stroke { Stroke }
import ./track { Track }

// The earlier mark that's most nearly abreast of the run's latest.
fn neighbor(earlier: [Stroke], run: Run, heading: Vec) -> Stroke? {
  (latest, size) = (stroke.center_of(run.latest()), run.mark_size())
  stride = run.stride()
  abreast = earlier.filter(mark => {
    offset = mark.center() - latest
    mark.origin != :printed
      and mark.size() <= 2.0 * max(size, stride)
      and offset.dot(heading).abs() <= max(stride, mark.size())
      and 0.15 * size <= offset.cross(heading).abs() <= 2.0 * size + 400.0
  })

  abreast.min_by(mark => curves.distance(mark.center(), latest).to_int_clamped())
}

// The step from a mark to the next in its row, where that goes much the same way as the heading.
fn first_step(centers: [Vec], from: Vec, heading: Vec, shortest: F64) -> Vec? {
  steps = centers.map(center => (center - from) * (center - from).dot(heading).sign())
  in_line = steps.filter(
    step => step.length() > shortest and step.cross(heading).abs() < 0.45 * step.length()
  )
  in_line.min_by(step => (step.dot(heading) + 4.0 * step.cross(heading).abs()).to_int_clamped())
}

// Goes from mark to mark for as long as there's one about a step ahead. The order in which they
// were inked is no guide, since guesses can be accepted in any order.
fn walk(centers: [Vec], from: Vec, first: Vec, most_steps: Int) -> List<Vec> {
  var visited = List<Vec>(), at = from, step = first
  for _ in 0..most_steps {
    goal = at + step
    next = centers.min_by(center => curves.distance(center, goal).to_int_clamped())
      else panic("a row has no marks")
    if curves.distance(next, goal) > 0.45 * step.length() { break }
    visited.push(next)
    step = step.mix(next - at, 0.7)
    at = next
  }

  visited
}

// The middles of the earlier row's marks, from behind the run to the row's end.
fn earlier_row(earlier: [Stroke], run: Run) -> List<Vec>? {
  heading = try (try curves.steps_of(run.centers()).last()).normalize()
  beside = try neighbor(earlier, run, heading)
  if run.is_pair() and not run.latest().any(mark => mark.is_like(beside)) { return none }

  centers = earlier.filter(mark => mark.is_like(beside)).map(mark => mark.center())
  step = try first_step(centers, beside.center(), heading, 0.3 * run.stride())

  steps_back = (curves.length_of(run.centers()) / step.length() + 2.0).to_int_clamped(2, 30)
  behind = walk(centers, beside.center(), -step, steps_back)
  ahead = walk(centers, beside.center(), step, track.most_repeats)
  if ahead.is_empty() or behind.size + ahead.size < 2 { return none }
  behind.reversed() + [beside.center()] + ahead
}

pub fn track_beside(ink: [Stroke], run: Run) -> Track? {
  row = try earlier_row(ink[..ink.size - run.strokes.size], run)

  // The new row may begin before the old one, and go on after it.
  guide = [curves.point_at(row, -2.0), curves.point_at(row, -1.0)] + curves.smooth(row, 1)
  centers = run.centers()
  (knots, gap) = track.parallel_to(guide, centers, 2)
  parallel = curves.through(knots, track.detail)

  // A run that has about one repeat to each earlier mark is held to exactly that, so that staggered
  // rows stay staggered however long they are.
  places = centers.map(center => curves.nearest_place(parallel, center))
  measured = (places[places.size - 1] - places[0]) / F64(track.detail * (places.size - 1))
  is_in_step = measured > 0.5 and measured.is_near(measured.round(), 0.24)
  pace = if is_in_step { measured.round() } else { measured }

  points = List.filled_by(track.most_repeats * track.detail, i => {
    curves.point_at(parallel, places[0] + pace * (F64(i) - track.lead_in * F64(track.detail)))
  })

  beside = Track { points, gap, guide: :row(is_in_step) }
  if beside.suits(run) { beside } else { none }
}

// Whether some of these strokes are put together as the mark's are, and face the same way.
fn has_whole(strokes: [Stroke], mark: [Stroke]) -> Bool {
  strokes.any(first => {
    shift = first.center() - mark[0].center()
    var used = List<Int>()
    for part in mark {
      match_at = List.filled_by(strokes.size, i => i).first_where(i => {
        curves.distance(strokes[i].center(), part.center() + shift) < run.slip(part.size())
          and not used.has(i)
          and run.are_fellows(strokes[i], part)
      })

      used.push(match_at else return false)
    }

    true
  })
}

// Two repeats are enough to start a row, if they're in step with the one beside them.
pub fn track_in_step(ink: [Stroke], pair: Run) -> Track? {
  beside = try track_beside(ink, pair)
  if beside.guide is not :row(true) { return none }

  // offer.stet counts strokes, and two crosses have four. So a third whole cross has to be close
  // by.
  (latest, farthest) = (stroke.center_of(pair.latest()), beside.gap + 3.0 * pair.stride())
  near = ink[..ink.size - pair.strokes.size].filter(one => {
    one.origin != :printed and curves.distance(one.center(), latest) <= farthest
  })

  is_third =
    pair.marks().all(((from, to)) => to - from == 1 or has_whole(near, pair.latest()[from..to]))
  if is_third { beside } else { none }
}
