// Whether guesses are as far apart as the artist's own marks.
import ./curves
import ./hand
import ./run { Run }
import ./stroke { Guess, Stroke }

// No gap may differ from the artist's by more than this share of it.
pub const most_leeway = 0.25

// Marks that turn with a bend can look closer than their middles are, so there it's less.
pub const bend_leeway = 0.2

// The first guess whose gap differs by more than this share from the usual one in the run.
pub fn first_misplaced(run: Run, guesses: [Guess], leeway: F64) -> Int? {
  marks = run.marks()
  drawn = List.filled_by(run.repeats() * marks.size, i => {
    (from, to) = marks[i % marks.size]
    stroke.center_of(run.repeat(i / marks.size)[from..to])
  })

  gaps = curves.gaps_of(drawn + guesses.map(guess => guess.center))
  for i in drawn.size - 1..gaps.size {
    // Each gap of a pattern has its own length.
    first = i % marks.size
    own = curves.mean(
      List.filled_by(
        (drawn.size - 1 - first).ceil_div(marks.size),
        n => gaps[first + n * marks.size],
      )
    )

    // The gap between a ring and the dot beside it may be no more than a hand's slip.
    if (gaps[i] - own).abs() > leeway * max(own, run.stride() / F64(marks.size)) {
      return i + 1 - drawn.size
    }
  }

  none
}

// Whether a row closes up or opens out because the artist wanted it to. Where the pen drew it, the
// change has to be more than copying an even row could give, or each row would add to the last's.
pub fn is_meant_to_change(row: [Stroke]) -> Bool {
  // Several gaps are measured together, so that a slip counts for little.
  span = ((row.size - 1) / 2).clamp(1, 3)
  var all = List<F64>(), drawn = List<F64>()
  for i in span..row.size {
    length = curves.distance(row[i - span].center(), row[i].center())
    all.push(length)
    if row[i - span..=i].all(mark => mark.is_by_hand()) { drawn.push(length) }
  }

  varies(drawn, 1.1) or varies(all, (1.0 + most_leeway) / (1.0 - most_leeway))
}

// Two lengths have four ends, and any of them may have slipped.
fn varies(lengths: [F64], ratio: F64) -> Bool {
  (least, most) = (lengths.min() else return false, lengths.max() else return false)
  most > ratio * least and most - least > 4.0 * hand.least_slip
}
