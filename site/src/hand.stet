// How steady a hand is: whether strokes that differ a little are still keeping to one row.
import ./curves
import ./likeness { Difference }
import ./run { repeats_kept }
import ./stroke { Stroke }

// How far a hand may put even the smallest mark from where it was meant to go.
pub const least_slip = 30.0

// A smaller jolt than this never makes a stroke a stray, however even the other marks are.
pub const least_jolt = 0.3

// How far a hand may put a mark of this size from where it was meant to go. Between marks that are
// close together, as in hatching, that can be a large part of the gap.
pub fn slip(size: F64) -> F64 { least_slip + 0.15 * size }

// Going over a mark again doesn't repeat it, and nor does drawing its like across the sheet.
pub fn is_repeated_by(earlier: Stroke, later: Stroke, period: Int) -> Bool {
  gap = curves.distance(earlier.center(), later.center())
  earlier.origin != :printed
    and later.origin != :printed
    and earlier.pen == later.pen
    and earlier.is_like(later)
    and max(0.05 * later.size(), 30.0) <= gap <= (4.0 * later.size() + 1000.0) * F64(period)
}

fn bend(first: Difference, second: Difference) -> F64 {
  curves.turn_between(first.step, second.step)
}

fn is_smooth_course(changes: [Difference]) -> Bool {
  [first, second, ..] = changes else return true
  has_kink = changes.get(2) is some(third)
    and (bend(first, second) - bend(second, third)).abs() > 45.0.to_radians()
  not has_kink
    and bend(first, second).abs() < 76.0.to_radians()
    and (second.step.length() / first.step.length()).ln().abs() < 0.6
}

fn keeps_course(changes: [Difference], size: F64) -> Bool {
  [first, second, ..] = changes else return true
  is_only_a_slip = first.step.dot(second.step) > 0.0
    and curves.distance(first.step, second.step) < 2.0 * slip(size)
  is_only_a_slip or is_smooth_course(changes)
}

// Whether a stroke's changes over a few repeats agree. The limits are wide enough for a mouse, and
// still tell a new row from the old one.
pub fn are_steady(changes: [Difference], size: F64) -> Bool {
  [first, second, ..] = changes else return true
  keeps_course(changes, size)
    and (second.growth - first.growth).abs() < 0.65
    and curves.shortest(second.turn - first.turn).abs() < 50.0.to_radians()
}

// Whether the gap after the stroke at this position is anything like the one that's a repeat later.
pub fn keeps_layout(strokes: [Stroke], at: Int, period: Int) -> Bool {
  if period == 1 or at + period + 1 >= strokes.size { return true }

  first = curves.distance(strokes[at].center(), strokes[at + 1].center())
  second = curves.distance(strokes[at + period].center(), strokes[at + period + 1].center())
  (first - second).abs() < max(0.6 * max(first, second), 2.0 * slip(strokes[at].size()))
}

// How much two changes in a row differ in step, growth and turn. A shaky hand's is usually under 1.
pub fn jolt(first: Difference, second: Difference) -> F64 {
  stride = min(first.step.length(), second.step.length())
  parts = [
    curves.distance(first.step, second.step) / (120.0 + 0.2 * stride),
    (second.growth - first.growth) / 0.42,
    curves.shortest(second.turn - first.turn) / 35.0.to_radians(),
  ]

  parts.sum(part => part * part).sqrt()
}

// The worst jolt in the three repeats that begin at this position, or none if they don't keep to
// one course.
fn jolt_at(ink: [Stroke], from: Int, period: Int) -> F64? {
  if from < 0 or from + 3 * period > ink.size { return none }

  var worst = 0.0
  for i in from..from + period {
    (first, second, third) = (ink[i], ink[i + period], ink[i + 2 * period])
    if not is_repeated_by(first, second, period) or not is_repeated_by(second, third, period) {
      return none
    }

    changes = [Difference(first, second), Difference(second, third)]
    if not keeps_course(changes, first.size()) { return none }
    worst = max(worst, jolt(changes[0], changes[1]))
  }

  worst
}

// Whether the three repeats at this position are far less even than the rest of their run, which
// comes after them if `direction` is 1 and before them if it's -1. Three strokes alone are forgiven
// a lot, so it takes a fourth to show that the one at the end was something else, such as the side
// of a box. Later guesses are even whatever the hand did, so they show nothing.
pub fn stands_out(ink: [Stroke], from: Int, period: Int, direction: Int) -> Bool {
  own = jolt_at(ink, from, period) else return false
  if own <= least_jolt { return false }

  var compared = 0
  for repeat in 1..=repeats_kept - 3 {
    at = from + direction * repeat * period
    other = jolt_at(ink, at, period) else break
    if direction > 0 and not ink[at + 3 * period - 1].is_by_hand() { break }

    // The root allows for a shaky hand that has been steady by chance.
    if own <= least_jolt + 1.5 * max(other, other.sqrt()) { return false }
    compared += 1
  }

  compared > 0
}

// Whether three repeats of a pattern begin at this position, with no stray stroke among them.
pub fn is_steady_from(ink: [Stroke], from: Int, period: Int) -> Bool {
  own = jolt_at(ink, from, period) else return false
  [1, -1].all(direction => {
    // Where one run ends on the repeat that another begins with, that belongs to the more even one.
    is_borrowed = own > least_jolt
      and jolt_at(ink, from + direction * period, period) is none
      and jolt_at(ink, from + 2 * direction * period, period) is some(other)
      and other < own
    not is_borrowed and not stands_out(ink, from, period, direction)
  })
}
