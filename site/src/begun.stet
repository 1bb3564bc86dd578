// Works out `Run.begun`: how many of a run's last strokes have only begun a mark. A run's repeats
// are counted back from its last stroke, so they may start and end in the middle of one.
//
// A `cut` here is a way to count them again, so that the last ends that many strokes earlier.
import ./curves
import ./hand
import ./joining { are_one_mark, marks_of }
import ./likeness { Difference }
import ./run { Run }
import ./stroke { Stroke }

// The cut that counts the repeats from where the run's row starts in the ink.
fn cut_from_start(found: Run, ink: [Stroke]) -> Int {
  period = found.period
  var from = ink.size - found.strokes.size
  while from > 0 and hand.is_repeated_by(ink[from - 1], ink[from - 1 + period], period) {
    own = Difference(ink[from - 1], ink[from - 1 + period])
    next = Difference(ink[from], ink[from + period])
    if hand.jolt(own, next) > 2.0 { break }
    from -= 1
  }

  (ink.size - from) % period
}

// Where each mark joins the next, they're counted from the start of the row. That may have lost a
// stroke, so another cut wins if it makes them far narrower.
fn likeliest_cut(found: Run, ink: [Stroke]) -> Int {
  counted = cut_from_start(found, ink)
  heading = curves.steps_of(found.centers())[found.repeats() - 2].normalize_or_zero()
  widths = List.filled_by(found.period, cut => {
    curves.extent_along(found.repeat_before(cut).flat_map(one => one.curve()), heading)
  })

  narrowest = List
      .filled_by(found.period, cut => cut)
      .min_by(cut => widths[cut].round().to_int_clamped())
    else panic("an empty run")
  wins = widths[narrowest] < 0.6 * widths[counted]
    and [counted, narrowest].all(cut => are_one_mark(found.repeat_before(cut)))
  if wins { narrowest } else { counted }
}

// How many marks each repeat has, with this cut.
fn mark_counts(found: Run, cut: Int) -> List<Int> {
  List.filled_by((found.strokes.size - cut) / found.period, i => {
    marks_of(found.repeat_before(cut + i * found.period)).size
  })
}

// The likeliest cut stands, unless another gives fewer marks. A cut in the middle of a mark splits
// one at every repeat, where marks that touch by chance only join at some.
fn count_begun(found: Run, ink: [Stroke]) -> Int {
  likeliest = likeliest_cut(found, ink)
  var best = likeliest, marks = marks_of(found.repeat_before(best))
  for cut in 0..found.period {
    if marks.size == 1 { break }
    other = marks_of(found.repeat_before(cut))
    if other.size < marks.size
        and mark_counts(found, cut).all(size => size <= other.size)
        and mark_counts(found, likeliest).all(size => size > other.size) {
      best = cut
      marks = other
    }
  }

  // The strokes after the cut may make some whole marks, before the one that's begun.
  (from, _) = marks.first_where(((_, to)) => best < to) else panic("a stroke is in no mark")
  best - from
}

// The same run, with its `begun` worked out.
pub fn with_begun(found: Run, ink: [Stroke]) -> Run {
  claim identical(result, Run { ..found, begun: result.begun })

  if found.period == 1 { return found }
  Run { ..found, begun: count_begun(found, ink) }
}
