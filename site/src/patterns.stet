// Finds the pattern that the latest strokes repeat.
import ./begun { with_begun }
import ./curves
import ./hand
import ./holes
import ./likeness { Difference, is_kind_of }
import ./run { Run, last_repeats, longest_period, repeat_from, repeats_kept }
import ./stroke { Stroke }

const strokes_considered = 36

// How many of the latest strokes keep to a pattern with this period.
pub fn reach(strokes: [Stroke], period: Int) -> Int {
  require period >= 1
  claim 0 <= result <= strokes.size and repeat_from(strokes, strokes.size - result, period)

  for i in reverse 0..strokes.size - period {
    changes = List.filled_by(min((strokes.size - 1 - i) / period, 3), n => {
      Difference(strokes[i + n * period], strokes[i + (n + 1) * period])
    })

    keeps_to_it = hand.is_repeated_by(strokes[i], strokes[i + period], period)
      and hand.are_steady(changes, strokes[i].size())
      and hand.keeps_layout(strokes, i, period)
    if not keeps_to_it { return strokes.size - 1 - i }
  }

  strokes.size
}

// The run without any stray strokes that only happened to come just before its marks.
fn without_strays(found: Run) -> Run {
  claim result.period == found.period and result.strokes.size <= found.strokes.size
  claim result.strokes.size >= min(found.strokes.size, 3 * found.period)
  claim identical(result.strokes, found.strokes[found.strokes.size - result.strokes.size..])

  for repeat in reverse 0..found.repeats() - 3 {
    if hand.stands_out(found.strokes, repeat * found.period, found.period, 1) {
      return last_repeats(found.strokes, found.period, found.repeats() - repeat - 1)
    }
  }

  found
}

// What happens from each stroke to the one that comes this many later.
fn changes_over(found: Run, count: Int) -> List<Difference> {
  List.filled_by(
    found.strokes.size - count,
    i => Difference(found.strokes[i], found.strokes[i + count]),
  )
}

// How far the repeats are from being evenly spaced copies of each other.
fn roughness(found: Run) -> F64 {
  changes = changes_over(found, found.period)
  spacing = curves.mean(changes.map(one => one.step.length())) / F64(found.period)
  stumbles = List.filled_by(changes.size - found.period, i => {
    curves.distance(changes[i].step, changes[i + found.period].step) / spacing
  })

  curves.mean(changes.map(one => one.unlikeness())) + curves.mean(stumbles)
}

fn mismatch(found: Run) -> F64 {
  curves.mean(changes_over(found, found.period).map(one => one.mismatch))
}

// The latest strokes of the row that make three repeats or more with no accepted guess among them.
fn drawn_stretch(ink: [Stroke], period: Int) -> [Stroke]? {
  var row = ink[ink.size - reach(ink, period)..]
  while row.size >= 3 * period {
    guess = row.find_last_where(one => not one.is_by_hand()) else return row
    if row.size - guess > 3 * period { return row[guess + 1..] }
    row = row[..guess]
  }

  none
}

// Whether the longer pattern fits much better. Only the artist's own strokes can show that, since
// guesses copy a few marks in turn, and so make a perfect pattern of any row.
fn fits_better(ink: [Stroke], longer: Int, simpler: Int) -> Bool {
  drawn = drawn_stretch(ink, longer) else return false
  long = last_repeats(drawn, longer, min(drawn.size / longer, repeats_kept))
  short = last_repeats(drawn, simpler, min(drawn.size / simpler, repeats_kept))

  // Shape is also weighed alone, since a hand's other slips can drown what tells a scale from a
  // vee.
  2.0 * roughness(long) + 0.1 < roughness(short) or 1.5 * mismatch(long) + 0.04 < mismatch(short)
}

fn typical(jolts: [F64]) -> F64 { curves.mean(jolts.map(one => one * one)).sqrt() }

// Whether two runs have a pattern in common that isn't just a shorter one over again. Read as any
// shorter one, each has to jolt far more than it differs from the other, as tufts do between their
// last blade and the next one's first. A shaky hand jolts too, but not in the same way each time.
pub fn share_a_pattern(a: Run, b: Run) -> Bool {
  require a.period == b.period

  for shorter in 1..=a.period / 2 {
    could_pass = a.period % shorter == 0
      and List
        .filled_by(a.period - shorter, i => i)
        .all(i => is_kind_of(a.latest()[i], [a.latest()[i + shorter]]))
    if not could_pass { continue }

    (ours, theirs) = (changes_over(a, shorter), changes_over(b, shorter))
    var slips = List<F64>()
    for i, one in ours {
      for j in i % a.period..theirs.size by a.period { slips.push(hand.jolt(one, theirs[j])) }
    }

    for changes in [ours, theirs] {
      jolts =
        List.filled_by(changes.size - shorter, i => hand.jolt(changes[i], changes[i + shorter]))
      if typical(jolts) <= hand.least_jolt + 1.75 * typical(slips) { return false }
    }
  }

  true
}

// The simplest pattern that has come three times, unless a longer one goes back further or fits
// much better.
fn find_unbroken(ink: [Stroke]) -> Run? {
  claim if result is some(found) { found.ends(ink) and found.strokes.size >= 3 * found.period }

  recent = ink[max(ink.size - strokes_considered, 0)..]
  var best: Run? = none, best_reach = 0
  for period in 1..=longest_period {
    invariant if best is some(found) { found.ends(ink) and found.strokes.size >= 3 * found.period }

    reached = reach(recent, period)
    if reached < 3 * period { continue }

    found = last_repeats(recent, period, min(reached / period, repeats_kept))
    if reached >= best_reach + period
        or (best is some(simpler) and fits_better(ink, period, simpler.period)) {
      best = found
      best_reach = max(reached, best_reach)
    }
  }

  best.map(found => with_begun(without_strays(found), ink))
}

// The pattern that the row would end with, if its holes were mended.
fn find_mended(row: holes.EvenRow, ink: [Stroke]) -> Run? {
  claim if result is some(found) { found.ends(ink) and found.strokes.size >= 3 * found.period }

  (whole, missing) = try row.mended(ink)
  found = try find_unbroken(whole)
  found.with_holes(missing, whole.size - found.strokes.size, ink)
}

// Whether a run that was found in the ink as it is still stands, given what mending its row finds.
fn stands_as_inked(inked: Run, row: holes.EvenRow, mended: Run?) -> Bool {
  match row.holes_in(inked) {
    // They're part of the pattern.
    :in_every_repeat => true

    // They may have hidden its pattern or the start of its row.
    :all_behind =>
      mended is none or (mended?.period == inked.period and mended?.begun == inked.begun)

    // A row that's drawn by hand may only happen to be in line with earlier marks.
    :out_of_step => mended is none and inked.strokes.all(one => one.is_by_hand())
  }
}

// The pattern that the ink ends with. An even row with holes is read as it would be without them,
// even if that finds nothing, unless it stands as it was inked.
pub fn find(ink: [Stroke]) -> Run? {
  claim if result is some(found) { found.ends(ink) and found.strokes.size >= 3 * found.period }

  as_inked = find_unbroken(ink)
  row = holes.row_ending(ink) else return as_inked
  mended = find_mended(row, ink)
  if as_inked is some(inked) and stands_as_inked(inked, row, mended) { as_inked } else { mended }
}
