// One pen both draws and accepts, and the artist's next mark usually lands right on the first
// guess. So a stroke only counts as a sweep once it has gone further along the row than one of its
// marks would, and can't be some other small mark.
import ./curves { Vec }
import ./stroke { Guess, Stroke }

// A small mark is at most this many times the pen's reach across.
const widest_mark = 10.0

// A line that's at more than this to a row cuts across it.
pub const widest_slant = 35.0.to_radians()

// The points of a move, close enough together that a fast hand skips nothing within its reach.
pub fn points_along(from: Vec, to: Vec, reach: F64) -> List<Vec> {
  curves.resample([from, to], (2.0 + curves.distance(from, to) / reach).to_int_clamped(2, 2000))
}

pub fn passes_over(from: Vec, to: Vec, stroke: Stroke, reach: F64) -> Bool {
  if curves.distance_to([from, to], stroke.center()) > stroke.size() + reach { return false }

  curve = stroke.curve()
  points_along(from, to, reach).any(point => curves.distance_to(curve, point) <= reach)
}

pub fn reaches(from: Vec, to: Vec, guess: Guess, reach: F64) -> Bool {
  curves.distance_to([from, to], guess.center) <= reach
    or guess.strokes.any(stroke => passes_over(from, to, stroke, reach))
}

// The length of the row between guesses that are `step` apart, and were both reached. A sweep may
// only meet one mark of each repeat, but it takes three to tell that from crossing the row twice.
fn length_covered(offered: [Guess], reached: [Int], step: Int) -> F64 {
  joined = reached.filter(i => {
    reached.has(i + step) and (step == 1 or reached.has(i - step) or reached.has(i + 2 * step))
  })

  joined.sum(i => curves.distance(offered[i].center, offered[i + step].center))
}

// Whether a finished trail goes straight from the middle of one guess to that of another, when no
// stroke of theirs is straight. Until it's finished, it could be the first side of a brick.
pub fn is_flick(trail: [Vec], offered: [Guess], reached: [Int], reach: F64) -> Bool {
  if reached.size != 2 { return false }

  pair = reached.map(i => offered[i])
  gap = curves.distance(pair[0].center, pair[1].center)
  is_direct(trail)
    and gap > 3.0 * reach
    and 0.8 * gap < curves.length_of(trail) < 2.0 * gap
    and pair.all(guess => curves.distance_to(trail, guess.center) <= reach)
    and not pair.any(guess => guess.strokes.any(stroke => is_direct(stroke.curve())))
}

// Whether it gets from one end to the other without much of a detour. A quick hand is allowed more
// than `Stroke.is_straight` allows a mark.
pub fn is_direct(curve: [Vec]) -> Bool {
  curves.distance(curve[0], curve[curve.size - 1]) > 0.85 * curves.length_of(curve)
}

// `reached` has the positions of the guesses that the trail has passed over, in that order.
pub fn runs_along(trail: [Vec], offered: [Guess], reached: [Int], reach: F64) -> Bool {
  if reached.size < 2 { return false }

  // The first two may be abreast, as in a double row.
  along =
    (offered[reached[reached.size - 1]].center - offered[reached[0]].center).normalize_or_zero()
  traveled = curves.extent_along(trail, along)
  is_past_one_mark = reached.all(i => {
    width = curves.extent_along(offered[i].strokes.flat_map(stroke => stroke.curve()), along)
    traveled > 1.4 * width + reach
  })

  // A line that only cuts across the row is a new outline, even if it comes back across further on.
  cuts_across = curves.extent_along(trail, along.perpendicular()) > widest_slant.tan() * traveled
  steps = List.filled_by(offered.size / 2, i => i + 1)
  is_past_one_mark
    and not cuts_across
    and steps.any(step => length_covered(offered, reached, step) >= 0.4 * traveled)
}

pub fn is_larger_than_a_mark(trail: [Vec], reach: F64) -> Bool {
  trail.any(point => curves.distance(trail[0], point) > widest_mark * reach)
}

// Whether a test holds for any one row that was reached. It's given that row's guesses, and the
// positions among those of the ones that were. So a line across a fill's rows is no sweep.
pub fn in_any_row(offered: [Guess], reached: [Int], holds: fn([Guess], [Int]) -> Bool) -> Bool {
  var tried = Set<Int>()
  for at in reached {
    lane = offered[at].lane
    if not tried.add(lane) { continue }

    var from = at, to = at + 1
    while from > 0 and offered[from - 1].lane == lane { from -= 1 }
    while to < offered.size and offered[to].lane == lane { to += 1 }
    if holds(offered[from..to], reached.filter(i => from <= i < to).map(i => i - from)) {
      return true
    }
  }

  false
}

// The guess that a tap accepts. There's none while the next of several is a dot, since a tap is how
// the artist would draw that. A fill has no next.
pub fn tapped(point: Vec, offered: [Guess], reach: F64, is_fill: Bool) -> Int? {
  if not is_fill and offered is [next, _, ..] and next.strokes.any(one => one.shape.is_dot()) {
    return none
  }

  under = List.filled_by(offered.size, i => i).filter(i => reaches(point, point, offered[i], reach))
  under.min_by(i => curves.distance(point, offered[i].center).to_int_clamped())
}
