// Whether a stroke is one of a row, or stands alone.
import ./curves { Vec }
import ./hand
import ./pairs
import ./rows
import ./run { Run }
import ./shape
import ./stroke { Stroke }

// Strokes that didn't come as a run only make a row if they're at most this many of the new row's
// strides apart. Otherwise the sides of boxes that stand in line would.
const widest_step = 2.5

// A row is only looked for among this many strokes of about a mark's size, so that the work is
// bounded on a crowded sheet. Where marks are packed evenly, that reaches over three steps each
// way.
const most_neighbors = 60

// A corner of a figure turns by at least this much.
const least_corner = 40.0.to_radians()

// Whether it's a straight line with a corner at each end, where it meets a stroke that was drawn
// within three of it, as the other sides of a box are.
fn is_side(ink: [Stroke], index: Int) -> Bool {
  side = ink[index]
  meets_corners = side.ends().all(corner => {
    ink[max(index - 3, 0)..min(index + 4, ink.size)].any(other => {
      other.origin != :printed
        and other.ends().any(end => curves.distance(end, corner) < hand.slip(side.size()))
        and side.slant_to(other) > least_corner
    })
  })

  meets_corners and side.is_straight()
}

// Whether it's part of a longer line, which the stroke just before or after it carries on.
fn is_piece(ink: [Stroke], index: Int) -> Bool {
  piece = ink[index]
  piece.is_straight() and ink[max(index - 1, 0)..min(index + 2, ink.size)].any(other => {
    other.origin != :printed
      and other.is_straight()
      and piece.slant_to(other) <= least_corner
      and curves.distance(piece.center(), other.center()) > 0.5 * max(piece.size(), other.size())
      and piece.ends().any(end => curves.distance_to(other.curve(), end) < 0.1 * piece.size())
  })
}

// The side of a figure can be part of a mark, such as a brick, but never the whole of one.
pub fn is_side_or_piece(ink: [Stroke], index: Int, new_row: Run) -> Bool {
  (new_row.period == 1 and is_side(ink, index)) or is_piece(ink, index)
}

// Whether it was inked as part of three repeats, one straight after another. The pattern is no
// longer than the new row's, since three boxes in a row repeat a pattern too.
fn is_in_run(ink: [Stroke], index: Int, new_row: Run) -> Bool {
  for period in 1..=new_row.period {
    for from in max(index + 1 - 3 * period, 0)..=index {
      if not hand.is_steady_from(ink, from, period) { continue }
      if period > 1 or not [from, from + 1, from + 2].any(at => is_side(ink, at)) { return true }
    }
  }

  false
}

// The middles of the strokes round this one that match it closely, and its own. Guesses that came
// later don't count, since a row of them often ends about a step from the outline that stopped it.
fn twins_near(earlier: [Stroke], index: Int, farthest: F64) -> List<Vec> {
  mark = earlier[index]
  var near = List<(Int, Int)>()
  for i, other in earlier {
    gap = curves.distance(mark.center(), other.center())
    counts = other.is_by_hand() or (other.origin == :guessed and i < index)
    if counts and gap <= farthest and (mark.size() / other.size()).ln().abs() < 0.28 {
      near.push((gap.to_int_clamped(), i))
    }
  }

  near.sort()
  near.truncate(most_neighbors)
  twins = near.map(((_, i)) => earlier[i]).filter(other => {
    mark.is_like(other) and shape.fit(mark.shape, other.shape).turn.abs() < 22.0.to_radians()
  })

  twins.map(twin => twin.center())
}

// Whether a twin of the mark is in line with it and the next, one step before or after them, with
// no others between. It may be two steps, where a mark has been erased.
fn has_third(twins: [Vec], mark: Stroke, next: Vec) -> Bool {
  leeway = min(hand.slip(mark.size()), 0.25 * curves.distance(mark.center(), next))
  for (from, by_way_of) in [(mark.center(), next), (next, mark.center())] {
    for to in twins {
      is_in_line =
        [2.0, 3.0].any(steps => curves.distance(from.mix(to, 1.0 / steps), by_way_of) < leeway)
      if not is_in_line { continue }
      if twins.count(twin => curves.distance_to([from, to], twin) < leeway) == 3 { return true }
    }
  }

  false
}

// Whether it's evenly spaced with two twins, in whatever order they were drawn.
fn is_lined_up(earlier: [Stroke], index: Int, new_row: Run) -> Bool {
  (mark, widest) = (earlier[index], widest_step * new_row.stride())
  twins = twins_near(earlier, index, 3.0 * widest)
  twins.any(next => curves.distance(mark.center(), next) <= widest and has_third(twins, mark, next))
}

// Whether it's in one of the two repeats that started a row beside another.
fn is_in_pair(ink: [Stroke], index: Int, new_row: Run) -> Bool {
  for end in index + 1..=min(index + 2 * run.longest_period, ink.size) {
    pair = pairs.find_pair(ink[..end]) else continue
    from = end - pair.strokes.size
    is_started = from <= index
      and pair.stride() <= widest_step * new_row.stride()
      and not hand.stands_out(ink, from, pair.period, 1)
      and rows.track_in_step(ink[..end], pair) is not none
    if is_started { return true }
  }

  false
}

pub fn is_in_row(ink: [Stroke], index: Int, new_row: Run) -> Bool {
  // The last strokes of the ink are taken for the new row's own.
  proved require new_row.ends(ink)

  // No hand-drawn stroke before those is let off unless one of the three kinds of row is found for
  // it.
  spec own_from = ink.size - new_row.count_inked()
  claim if index >= own_from { result }
  claim if index < own_from and result and ink[index].origin != :guessed {
    is_in_run(ink, index, new_row)
      or is_lined_up(ink[..own_from], index, new_row)
      or is_in_pair(ink, index, new_row)
  }

  earlier = new_row.ink_before(ink)
  if index >= earlier.size { return true }

  if is_side_or_piece(ink, index, new_row) { return false }

  // A guess was made as one of a row, whichever of the others were accepted.
  ink[index].origin == :guessed
    or is_in_run(ink, index, new_row)
    or is_lined_up(earlier, index, new_row)
    or is_in_pair(ink, index, new_row)
}
