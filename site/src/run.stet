// A run is the last few repeats of a pattern. patterns.stet and pairs.stet find one in the ink.
import ./curves { Vec }
import ./joining
import ./stroke { Stroke }

pub const longest_period = 6

// Only this many repeats shape the guesses, so that they keep up with a hand that changes its mind.
pub const repeats_kept = 6

// Whole repeats of a pattern of `period` strokes, oldest first.
pub data Run {
  strokes: List<Stroke>,
  period: Int,
  // How many of its last strokes have only begun a mark, which begun.stet works out.
  begun: Int = 0,
  // The positions of the strokes that were erased or skipped, where copies stand in.
  missing: List<Int> = [],
} where 0 <= begun < period and strokes.size >= 2 * period and strokes.size % period == 0

// The run is the last strokes of the ink, with copies in any holes, and no more of them than
// repeat: each is like the one that's a period later, with the same pen, and none was printed.
pub spec fn Run.ends(self, ink: [Stroke]) -> Bool {
  0 < @count_inked() <= ink.size
    and ((@missing.is_empty() and identical(@strokes, ink[ink.size - @strokes.size..]))
      or @mends_end_of(ink))
    and @period <= 6
    and @strokes.size <= 6 * @period
    and repeat_from(@strokes, 0, @period)
}

pub spec fn repeat_from(strokes: [Stroke], from: Int, period: Int) -> Bool {
  from >= 0
    and period >= 1
    and every i in from..strokes.size - period { is_repeat(strokes[i], strokes[i + period]) }
}

spec fn is_repeat(earlier: Stroke, later: Stroke) -> Bool {
  earlier.origin != :printed
    and later.origin != :printed
    and earlier.pen == later.pen
    and earlier.is_like(later)
}

// Whether it's the last strokes of the ink, with just copies of the ink's strokes put among them.
fn Run.mends_end_of(self, ink: [Stroke]) -> Bool {
  inked =
    List.filled_by(@strokes.size, i => i).filter(i => not @missing.has(i)).map(i => @strokes[i])
  0 < @count_inked() <= ink.size
    and inked == ink[ink.size - @count_inked()..]
    and @missing.all(i => {
      0 <= i < @strokes.size and ink.any(source => @strokes[i].is_copy_of(source))
    })
}

pub fn Run.count_inked(self) -> Int { @strokes.size - @missing.size }

// All that was inked before it. The copies in its holes take up none of the ink.
pub fn Run.ink_before(self, ink: [Stroke]) -> [Stroke] { ink[..ink.size - @count_inked()] }

pub fn Run.repeats(self) -> Int { @strokes.size / @period }

pub fn Run.is_pair(self) -> Bool { @repeats() == 2 }

pub fn Run.repeat(self, index: Int) -> [Stroke] { @strokes[index * @period..(index + 1) * @period] }

pub fn Run.latest(self) -> [Stroke] {
  claim identical(result, @strokes[@strokes.size - @period..])

  @repeat(@repeats() - 1)
}

pub fn Run.centers(self) -> List<Vec> {
  List.filled_by(@repeats(), i => stroke.center_of(@repeat(i)))
}

// The usual distance from one repeat to the next.
pub fn Run.stride(self) -> F64 { curves.length_of(@centers()) / F64(@repeats() - 1) }

pub fn Run.mark_size(self) -> F64 {
  @latest().map(one => one.size()).max() else panic("an empty run")
}

// The range of a repeat's strokes that each of its marks takes. One that's begun is kept apart from
// the one before, even if they touch.
pub fn Run.marks(self) -> List<(Int, Int)> {
  claim every mark in result { 0 <= mark.0 < mark.1 <= @period }

  cut = @period - @begun
  joining.marks_of(@latest()[..cut])
    + joining.marks_of(@latest()[cut..]).map(((from, to)) => (cut + from, cut + to))
}

// The repeat that ends this many strokes before the run does.
pub fn Run.repeat_before(self, count: Int) -> [Stroke] {
  @strokes[@strokes.size - count - @period..@strokes.size - count]
}

// The marks of the repeat that ends just before any that's only begun.
pub fn Run.whole_marks(self) -> List<(Int, Int)> { joining.marks_of(@repeat_before(@begun)) }

pub fn last_repeats(strokes: [Stroke], period: Int, repeats: Int) -> Run {
  Run { strokes: strokes[strokes.size - period * repeats..], period }
}

// The run, told which of its strokes are copies. Those positions count `earlier` strokes before it.
pub fn Run.with_holes(self, missing: [Int], earlier: Int, ink: [Stroke]) -> Run {
  proved require @period <= 6 and @strokes.size <= 6 * @period and repeat_from(@strokes, 0, @period)
  claim result.ends(ink) and result.period == @period and result.strokes.size == @strokes.size

  holed = Run { ..self, missing: missing.filter(at => at >= earlier).map(at => at - earlier) }
  if not holed.mends_end_of(ink) { panic("a mended run isn't the end of the ink") }
  holed
}

// Just its last few repeats.
pub fn Run.shortened(self, repeats: Int, ink: [Stroke]) -> Run {
  require 2 <= repeats <= @repeats()
  proved require @ends(ink)
  claim result.ends(ink)

  short = Run { ..last_repeats(@strokes, @period, repeats), begun: @begun }
  if @missing.is_empty() { return short }
  short.with_holes(@missing, @strokes.size - short.strokes.size, ink)
}
