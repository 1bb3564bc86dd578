// Finds a run of just two repeats, which can start a row beside an earlier one.
import ./begun { with_begun }
import ./curves
import ./hand
import ./joining
import ./likeness { are_fellows, is_kind_of }
import ./patterns
import ./run { Run, last_repeats, longest_period }
import ./stroke { Stroke }

// Whether each stroke moves on by about the same step. They don't where a pair spans two rows.
pub fn moves_as_one(pair: Run) -> Bool {
  steps = List.filled_by(pair.period, i => pair.repeat(1)[i].center() - pair.repeat(0)[i].center())
  steps.all(
    step => curves.distance(step, steps[0])
      < 0.25 * pair.stride() + 2.0 * hand.slip(pair.mark_size())
  )
}

// Whether the pair's repeats are only parts of one mark, such as the two ends of a brick.
fn is_part_of_a_mark(ink: [Stroke], pair: Run) -> Bool {
  // A brick that's drawn round is the same corner twice.
  if not moves_as_one(pair) and joining.are_one_mark(pair.strokes) { return true }

  // A line that's longer than the pair reaches is something that it follows, such as a seam.
  last = ink[ink.size - 1].center()
  for count in pair.strokes.size + 1..=min(longest_period, ink.size) {
    figure = ink[ink.size - count..]
    if not figure[0].is_by_hand() { return false }

    var span = 0.0, longest_other: F64? = none
    for one in figure {
      if is_kind_of(one, pair.strokes) {
        span = max(span, curves.distance(one.center(), last) + one.size())
      } else {
        longest_other = max(one.size(), longest_other else 0.0)
      }
    }

    if longest_other is some(length) and length <= span and joining.are_one_mark(figure) {
      return true
    }
  }

  false
}

// Just two repeats, both drawn by hand and closely alike. That's too few to set a course by, but
// it's enough to start a row beside an earlier one.
pub fn pair_of(ink: [Stroke], period: Int, are_close: fn(Stroke, Stroke) -> Bool) -> Run? {
  require 1 <= period <= longest_period
  claim if result is some(pair) { pair.ends(ink) and pair.strokes.size == 2 * pair.period }

  if ink.size < 2 * period { return none }
  pair = last_repeats(ink, period, 2)
  are_twins =
    List.filled_by(period, i => i).all(i => are_close(pair.strokes[i], pair.strokes[i + period]))
  is_by_hand = pair.strokes.all(one => one.is_by_hand())
  is_pair = are_twins and is_by_hand and patterns.reach(pair.strokes, period) == 2 * period
  if is_pair and not is_part_of_a_mark(ink, pair) { pair } else { none }
}

// The pair with the simplest pattern.
pub fn find_pair(ink: [Stroke]) -> Run? {
  claim if result is some(pair) { pair.ends(ink) and pair.strokes.size == 2 * pair.period }

  for period in 1..=longest_period {
    if pair_of(ink, period, are_fellows) is some(pair) { return pair }
  }

  none
}

// The same, unless that pair has only begun a mark of a longer one, as the two ends of a brick may.
pub fn latest_pair(ink: [Stroke]) -> Run? {
  claim if result is some(pair) { pair.ends(ink) }

  simplest = try find_pair(ink)
  for period in simplest.strokes.size + 1..=longest_period {
    longer = with_begun(pair_of(ink, period, are_fellows) else continue, ink)
    if longer.begun >= simplest.strokes.size { return longer }
  }

  with_begun(simplest, ink)
}
