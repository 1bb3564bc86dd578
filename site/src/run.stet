// Finds the pattern that the latest strokes repeat.
import ./begun { with_begun }
import ./curves { Vec }
import ./hand
import ./holes
import ./joining
import ./likeness { Difference, are_fellows, is_kind_of }
import ./stroke { Stroke }

pub const longest_period = 6
const strokes_considered = 36

// Only this many repeats shape the guesses, so that they keep up with a hand that changes its mind.
pub const repeats_kept = 6

// Whole repeats of a pattern of `period` strokes, oldest first.
pub data Run {
  strokes: List<Stroke>,
  period: Int,
  // How many of its last strokes have only begun a mark, which begun.stet works out.
  begun: Int = 0,
  // The positions of the strokes that were erased or skipped, where copies stand in.
  missing: List<Int> = [],
} where 0 <= begun < period and strokes.size >= 2 * period and strokes.size % period == 0

// The run is the last strokes of the ink, with copies in any holes, and no more of them than
// repeat: each is like the one that's a period later, with the same pen, and none was printed.
pub spec fn Run.ends(self, ink: [Stroke]) -> Bool {
  0 < @count_inked() <= ink.size
    and ((@missing.is_empty() and identical(@strokes, ink[ink.size - @strokes.size..]))
      or @mends_end_of(ink))
    and @period <= 6
    and @strokes.size <= 6 * @period
    and repeat_from(@strokes, 0, @period)
}

spec fn repeat_from(strokes: [Stroke], from: Int, period: Int) -> Bool {
  from >= 0
    and period >= 1
    and every i in from..strokes.size - period { is_repeat(strokes[i], strokes[i + period]) }
}

spec fn is_repeat(earlier: Stroke, later: Stroke) -> Bool {
  earlier.origin != :printed
    and later.origin != :printed
    and earlier.pen == later.pen
    and earlier.is_like(later)
}

// Whether it's the last strokes of the ink, with just copies of the ink's strokes put among them.
fn Run.mends_end_of(self, ink: [Stroke]) -> Bool {
  inked =
    List.filled_by(@strokes.size, i => i).filter(i => not @missing.has(i)).map(i => @strokes[i])
  0 < @count_inked() <= ink.size
    and inked == ink[ink.size - @count_inked()..]
    and @missing.all(i => {
      0 <= i < @strokes.size and ink.any(source => @strokes[i].is_copy_of(source))
    })
}

pub fn Run.count_inked(self) -> Int { @strokes.size - @missing.size }

pub fn Run.repeats(self) -> Int { @strokes.size / @period }

pub fn Run.is_pair(self) -> Bool { @repeats() == 2 }

pub fn Run.repeat(self, index: Int) -> [Stroke] { @strokes[index * @period..(index + 1) * @period] }

pub fn Run.latest(self) -> [Stroke] {
  claim identical(result, @strokes[@strokes.size - @period..])

  @repeat(@repeats() - 1)
}

pub fn Run.centers(self) -> List<Vec> {
  List.filled_by(@repeats(), i => stroke.center_of(@repeat(i)))
}

// The usual distance from one repeat to the next.
pub fn Run.stride(self) -> F64 { curves.length_of(@centers()) / F64(@repeats() - 1) }

pub fn Run.mark_size(self) -> F64 {
  @latest().map(one => one.size()).max() else panic("an empty run")
}

// The range of a repeat's strokes that each of its marks takes. One that's begun is kept apart from
// the one before, even if they touch.
pub fn Run.marks(self) -> List<(Int, Int)> {
  claim every mark in result { 0 <= mark.0 < mark.1 <= @period }

  cut = @period - @begun
  joining.marks_of(@latest()[..cut])
    + joining.marks_of(@latest()[cut..]).map(((from, to)) => (cut + from, cut + to))
}

// The repeat that ends this many strokes before the run does.
pub fn Run.repeat_before(self, count: Int) -> [Stroke] {
  @strokes[@strokes.size - count - @period..@strokes.size - count]
}

// The marks of the repeat that ends just before any that's only begun.
pub fn Run.whole_marks(self) -> List<(Int, Int)> { joining.marks_of(@repeat_before(@begun)) }

// How many of the latest strokes keep to a pattern with this period.
fn reach(strokes: [Stroke], period: Int) -> Int {
  require period >= 1
  claim 0 <= result <= strokes.size and repeat_from(strokes, strokes.size - result, period)

  for i in reverse 0..strokes.size - period {
    changes = List.filled_by(min((strokes.size - 1 - i) / period, 3), n => {
      Difference(strokes[i + n * period], strokes[i + (n + 1) * period])
    })

    keeps_to_it = hand.is_repeated_by(strokes[i], strokes[i + period], period)
      and hand.are_steady(changes, strokes[i].size())
      and hand.keeps_layout(strokes, i, period)
    if not keeps_to_it { return strokes.size - 1 - i }
  }

  strokes.size
}

// The run without any stray strokes that only happened to come just before its marks.
fn Run.without_strays(self) -> Run {
  claim result.period == @period and result.strokes.size <= @strokes.size
  claim result.strokes.size >= min(@strokes.size, 3 * @period)
  claim identical(result.strokes, @strokes[@strokes.size - result.strokes.size..])

  for repeat in reverse 0..@repeats() - 3 {
    if hand.stands_out(@strokes, repeat * @period, @period, 1) {
      return last_repeats(@strokes, @period, @repeats() - repeat - 1)
    }
  }

  self
}

// What happens from each stroke to the one that comes this many later.
fn Run.changes_over(self, count: Int) -> List<Difference> {
  List.filled_by(@strokes.size - count, i => Difference(@strokes[i], @strokes[i + count]))
}

fn Run.changes(self) -> List<Difference> { @changes_over(@period) }

// How far the repeats are from being evenly spaced copies of each other.
fn Run.roughness(self) -> F64 {
  changes = @changes()
  spacing = curves.mean(changes.map(one => one.step.length())) / F64(@period)
  stumbles = List.filled_by(changes.size - @period, i => {
    curves.distance(changes[i].step, changes[i + @period].step) / spacing
  })

  curves.mean(changes.map(one => one.unlikeness())) + curves.mean(stumbles)
}

fn Run.mismatch(self) -> F64 { curves.mean(@changes().map(one => one.mismatch)) }

pub fn last_repeats(strokes: [Stroke], period: Int, repeats: Int) -> Run {
  Run { strokes: strokes[strokes.size - period * repeats..], period }
}

// The latest strokes of the row that make three repeats or more with no accepted guess among them.
fn drawn_stretch(ink: [Stroke], period: Int) -> [Stroke]? {
  var row = ink[ink.size - reach(ink, period)..]
  while row.size >= 3 * period {
    guess = row.find_last_where(one => not one.is_by_hand()) else return row
    if row.size - guess > 3 * period { return row[guess + 1..] }
    row = row[..guess]
  }

  none
}

// Whether the longer pattern fits much better. Only the artist's own strokes can show that, since
// guesses copy a few marks in turn, and so make a perfect pattern of any row.
fn fits_better(ink: [Stroke], longer: Int, simpler: Int) -> Bool {
  drawn = drawn_stretch(ink, longer) else return false
  long = last_repeats(drawn, longer, min(drawn.size / longer, repeats_kept))
  short = last_repeats(drawn, simpler, min(drawn.size / simpler, repeats_kept))

  // Shape is also weighed alone, since a hand's other slips can drown what tells a scale from a
  // vee.
  2.0 * long.roughness() + 0.1 < short.roughness()
    or 1.5 * long.mismatch() + 0.04 < short.mismatch()
}

fn typical(jolts: [F64]) -> F64 { curves.mean(jolts.map(one => one * one)).sqrt() }

// Whether two runs have a pattern in common that isn't just a shorter one over again. Read as any
// shorter one, each has to jolt far more than it differs from the other, as tufts do between their
// last blade and the next one's first. A shaky hand jolts too, but not in the same way each time.
pub fn share_a_pattern(a: Run, b: Run) -> Bool {
  require a.period == b.period

  for shorter in 1..=a.period / 2 {
    could_pass = a.period % shorter == 0
      and List
        .filled_by(a.period - shorter, i => i)
        .all(i => is_kind_of(a.latest()[i], [a.latest()[i + shorter]]))
    if not could_pass { continue }

    (ours, theirs) = (a.changes_over(shorter), b.changes_over(shorter))
    var slips = List<F64>()
    for i, one in ours {
      for j in i % a.period..theirs.size by a.period { slips.push(hand.jolt(one, theirs[j])) }
    }

    for changes in [ours, theirs] {
      jolts =
        List.filled_by(changes.size - shorter, i => hand.jolt(changes[i], changes[i + shorter]))
      if typical(jolts) <= hand.least_jolt + 1.75 * typical(slips) { return false }
    }
  }

  true
}

// The simplest pattern that has come three times, unless a longer one goes back further or fits
// much better.
fn find_unbroken(ink: [Stroke]) -> Run? {
  claim if result is some(found) { found.ends(ink) and found.strokes.size >= 3 * found.period }

  recent = ink[max(ink.size - strokes_considered, 0)..]
  var best: Run? = none, best_reach = 0
  for period in 1..=longest_period {
    invariant if best is some(found) { found.ends(ink) and found.strokes.size >= 3 * found.period }

    reached = reach(recent, period)
    if reached < 3 * period { continue }

    found = last_repeats(recent, period, min(reached / period, repeats_kept))
    if reached >= best_reach + period
        or (best is some(simpler) and fits_better(ink, period, simpler.period)) {
      best = found
      best_reach = max(reached, best_reach)
    }
  }

  best.map(found => with_begun(found.without_strays(), ink))
}

// The run, told which of its strokes are copies. Those positions count `earlier` strokes before it.
fn Run.with_holes(self, missing: [Int], earlier: Int, ink: [Stroke]) -> Run {
  proved require @period <= 6 and @strokes.size <= 6 * @period and repeat_from(@strokes, 0, @period)
  claim result.ends(ink) and result.period == @period and result.strokes.size == @strokes.size

  holed = Run { ..self, missing: missing.filter(at => at >= earlier).map(at => at - earlier) }
  if not holed.mends_end_of(ink) { panic("a mended run isn't the end of the ink") }
  holed
}

// Just its last few repeats.
pub fn Run.shortened(self, repeats: Int, ink: [Stroke]) -> Run {
  require 2 <= repeats <= @repeats()
  proved require @ends(ink)
  claim result.ends(ink)

  short = Run { ..last_repeats(@strokes, @period, repeats), begun: @begun }
  if @missing.is_empty() { return short }
  short.with_holes(@missing, @strokes.size - short.strokes.size, ink)
}

fn find_across(row: holes.Row, ink: [Stroke]) -> Run? {
  claim if result is some(found) { found.ends(ink) and found.strokes.size >= 3 * found.period }

  (whole, missing) = try row.mended(ink)
  found = try find_unbroken(whole)
  found.with_holes(missing, whole.size - found.strokes.size, ink)
}

// The pattern that the ink ends with. An even row is read as it would be without its holes, unless
// they come in every repeat.
pub fn find(ink: [Stroke]) -> Run? {
  claim if result is some(found) { found.ends(ink) and found.strokes.size >= 3 * found.period }

  unbroken = find_unbroken(ink)
  row = holes.row_ending(ink) else return unbroken
  across = find_across(row, ink)
  plain = unbroken else return across

  // A row that's drawn by hand may only happen to be in line with earlier marks.
  if across is none and plain.strokes.all(one => one.is_by_hand()) { return plain }
  if not row.keeps_step(plain.period, plain.strokes.size) { return across }
  if row.has_hole_among_last(plain.strokes.size) { return plain }

  // The holes are all behind it, but they may have hidden its pattern or the start of its row.
  if across is some(mended) and (mended.period, mended.begun) != (plain.period, plain.begun) {
    across
  } else {
    plain
  }
}

// Whether each stroke moves on by about the same step. They don't where a pair spans two rows.
pub fn moves_as_one(pair: Run) -> Bool {
  steps = List.filled_by(pair.period, i => pair.repeat(1)[i].center() - pair.repeat(0)[i].center())
  steps.all(
    step => curves.distance(step, steps[0])
      < 0.25 * pair.stride() + 2.0 * hand.slip(pair.mark_size())
  )
}

// Whether the pair's repeats are only parts of one mark, such as the two ends of a brick.
fn is_part_of_a_mark(ink: [Stroke], pair: Run) -> Bool {
  // A brick that's drawn round is the same corner twice.
  if not moves_as_one(pair) and joining.are_one_mark(pair.strokes) { return true }

  // A line that's longer than the pair reaches is something that it follows, such as a seam.
  last = ink[ink.size - 1].center()
  for count in pair.strokes.size + 1..=min(longest_period, ink.size) {
    figure = ink[ink.size - count..]
    if not figure[0].is_by_hand() { return false }

    var span = 0.0, longest_other: F64? = none
    for one in figure {
      if is_kind_of(one, pair.strokes) {
        span = max(span, curves.distance(one.center(), last) + one.size())
      } else {
        longest_other = max(one.size(), longest_other else 0.0)
      }
    }

    if longest_other is some(length) and length <= span and joining.are_one_mark(figure) {
      return true
    }
  }

  false
}

// Just two repeats, both drawn by hand and closely alike. That's too few to set a course by, but
// it's enough to start a row beside an earlier one.
pub fn pair_of(ink: [Stroke], period: Int, are_close: fn(Stroke, Stroke) -> Bool) -> Run? {
  require 1 <= period <= longest_period
  claim if result is some(pair) { pair.ends(ink) and pair.strokes.size == 2 * pair.period }

  if ink.size < 2 * period { return none }
  pair = last_repeats(ink, period, 2)
  are_twins =
    List.filled_by(period, i => i).all(i => are_close(pair.strokes[i], pair.strokes[i + period]))
  is_by_hand = pair.strokes.all(one => one.is_by_hand())
  is_pair = are_twins and is_by_hand and reach(pair.strokes, period) == 2 * period
  if is_pair and not is_part_of_a_mark(ink, pair) { pair } else { none }
}

// The pair with the simplest pattern.
pub fn find_pair(ink: [Stroke]) -> Run? {
  claim if result is some(pair) { pair.ends(ink) and pair.strokes.size == 2 * pair.period }

  for period in 1..=longest_period {
    if pair_of(ink, period, are_fellows) is some(pair) { return pair }
  }

  none
}

// The same, unless that pair has only begun a mark of a longer one, as the two ends of a brick may.
pub fn latest_pair(ink: [Stroke]) -> Run? {
  claim if result is some(pair) { pair.ends(ink) }

  simplest = try find_pair(ink)
  for period in simplest.strokes.size + 1..=longest_period {
    longer = with_begun(pair_of(ink, period, are_fellows) else continue, ink)
    if longer.begun >= simplest.strokes.size { return longer }
  }

  with_begun(simplest, ink)
}
