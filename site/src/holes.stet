// Finds where marks have been erased or skipped in an even row, and puts copies there to stand in
// for them. Those only shape the guesses, and are never shown.
import ./curves { Vec }
import ./hand { least_slip, slip }
import ./likeness { Difference }
import ./run { Run }
import ./shape
import ./stroke { Stroke }

const strokes_considered = 60

// A stroke may be this share of the pitch from a whole number of strides along its row.
const most_miss = 0.35

// It may be this share of the pitch off the row's line, and a slip more. Guesses can be accepted in
// any order, but they're well in line.
const most_aside_out_of_turn = 0.05
const most_aside_past_a_hole = 0.3
const most_aside_next = 0.5

// Two marks can't show a bend, so the third may be this share of the whole stride off their line.
const most_aside_third = 0.6

// For each repeat whose gaps agree, a hole may be this share of the pitch from a whole number of
// strides. Between close marks, the gaps have to be far more exact than that on average.
const hole_leeway = 0.15
const close_gap_leeway = 0.015

// One gap between close marks can't show that another is a hole, unless it's wider than this.
const least_telling_gap = 4.0 * least_slip

// A stroke's `slot` is its position in the row as that would be with no holes. It was found to be
// `steps` repeats and `gap` away from a fellow, which plays the same part in another repeat.
data Member { stroke: Stroke, slot: Int, steps: Int = 0, gap: F64 = 0.0, misfit: F64 = 0.0 }

// Strokes that came one after another in the ink, in that order.
pub type EvenRow { members: List<Member>, period: Int }

fn EvenRow.single_gaps(self) -> List<F64> {
  @members.filter_map(one => if one.steps == 1 { some(one.gap) } else { none })
}

fn EvenRow.stride(self) -> F64 { curves.mean(@single_gaps()) }

// The length that slips are judged by. In a long pattern, a share of the stride could hide a hole.
fn EvenRow.pitch(self) -> F64 {
  stride = @stride()
  max(stride / F64(@period), min(stride, 8.0 * least_slip))
}

fn EvenRow.fellows(self, slot: Int) -> List<Member> {
  @members.filter(one => (one.slot - slot) % @period == 0)
}

fn EvenRow.count_missing(self) -> Int {
  slots = @members.map(one => one.slot).sorted()
  slots[slots.size - 1] - slots[0] + 1 - slots.size
}

// How a row goes on from one of its strokes: the first step, and how far each turns from the last.
data Arc { step: Vec, turn: F64 }

// The move that this many steps make, if the first goes 1 to the right.
fn span_of(steps: F64, turn: F64) -> Vec {
  length = if turn.abs() < 1e-6 { steps } else { (steps * turn / 2.0).sin() / (turn / 2.0).sin() }
  curves.toward(turn * (steps - 1.0) / 2.0) * length
}

// The arc from the first of these fellows that goes through the second, and any third.
fn EvenRow.arc_through(self, fellows: [Member]) -> Arc {
  ways = fellows[1..min(fellows.size, 3)].map(one => {
    (one.stroke.center() - fellows[0].stroke.center(), F64((one.slot - fellows[0].slot) / @period))
  })

  (move, steps) = ways[0]
  turn = if ways.get(1) is some((other, further)) {
    2.0 * curves.turn_between(move / steps, other / further) / (further - steps)
  } else {
    0.0
  }

  span = span_of(steps, turn)
  Arc { step: move.rotate(curves.toward(-curves.angle_of(span))) / span.length(), turn }
}

// How far a move from the first of these fellows goes along their row, and how far off it. A hand's
// slips look like a bend, so the row is taken as straight unless a bend fits better.
fn EvenRow.measure(self, move: Vec, fellows: [Member]) -> (F64, F64) {
  far = fellows[min(fellows.size - 1, 3)]
  heading = (
    (far.stroke.center() - fellows[0].stroke.center()) / F64(far.slot - fellows[0].slot)
  ).normalize_or_zero()
  (way, off_line) = (move.dot(heading).sign(), move.cross(heading).abs())

  arc = @arc_through(fellows)
  bend = curves.turn_between(arc.step.rotate(curves.toward(-arc.turn / 2.0)) * way, move)
  round = way * move.length() * if bend == 0.0 { 1.0 } else { bend / bend.sin() }
  off_arc = curves.distance(move, arc.step.rotate(span_of(round / arc.step.length(), arc.turn)))
  if off_arc + least_slip < off_line { (round, off_arc) } else { (way * move.length(), off_line) }
}

// The stroke as this part of the pattern, if that puts it a whole number of strides from its
// nearest fellow, in an empty slot. It came just before the row's strokes, or just after them.
fn EvenRow.placed_as(self, next: Stroke, part: Int, neighbor: Member) -> Member? {
  fellows = @fellows(part)
    .sorted_by(one => curves.distance(one.stroke.center(), next.center()).to_int_clamped())
  (model, stride, pitch) = (fellows[0].stroke, @stride(), @pitch())
  (along, aside) = @measure(next.center() - model.center(), fellows)
  steps = (along / stride).round().to_int_clamped(-1000, 1000)
  (slot, miss) = (fellows[0].slot + steps * @period, (along - F64(steps) * stride).abs())

  is_out_of_turn =
    @members.any(one => min(slot, neighbor.slot) < one.slot < max(slot, neighbor.slot))
  most_aside = if is_out_of_turn {
    most_aside_out_of_turn * pitch
  } else if steps.abs() > 1 {
    most_aside_past_a_hole * pitch
  } else if fellows.size > 2 {
    most_aside_next * pitch
  } else {
    most_aside_third * stride
  }

  fits = miss <= most_miss * pitch
    and aside <= most_aside + least_slip
    and not fellows.any(one => one.slot == slot)
    and next.origin != :printed
    and next.pen == model.pen
    and model.is_like(next)
  if not fits { return none }

  misfit = (miss + aside) / pitch + Difference(model, next).unlikeness()
  Member { stroke: next, slot, steps: steps.abs(), gap: along.abs(), misfit }
}

// The very next slot wins a close call, as between the ends of two bricks that touch.
fn EvenRow.place_for(self, next: Stroke, neighbor: Member) -> Member? {
  List
    .filled_by(@period, part => part)
    .filter_map(part => @placed_as(next, part, neighbor))
    .min_by(one => {
      skipping = if (one.slot - neighbor.slot).abs() == 1 { 0.0 } else { 0.5 }
      (1000.0 * (one.misfit + skipping)).to_int_clamped()
    })
}

// Whether a repeat is a row in itself, so that the next is more of it or another row beside it.
fn is_a_row(repeat: [Stroke], stride: F64) -> Bool {
  curves.distance(repeat[0].center(), repeat[repeat.size - 1].center()) > 0.6 * stride
    and [0, repeat.size - 3].all(from => hand.is_steady_from(repeat, from, 1))
}

// The row whose stride is set by the two repeats that begin here, if it goes on to the last stroke.
fn row_from(strokes: [Stroke], from: Int, period: Int) -> EvenRow? {
  var row = EvenRow {
    members: List.filled_by(period, i => Member { stroke: strokes[from + i], slot: i }),
    period,
  }

  for i in 0..period {
    (earlier, later) = (strokes[from + i], strokes[from + i + period])
    if not hand.is_repeated_by(earlier, later, period) { return none }
    gap = curves.distance(earlier.center(), later.center())
    row.members.push(Member {
      stroke: later,
      slot: period + i,
      steps: 1,
      gap,
      misfit: Difference(earlier, later).unlikeness(),
    })
  }

  is_even = row.single_gaps().all(gap => gap.is_near(row.stride(), 0.25 * row.pitch()))
  if not is_even or is_a_row(strokes[from..from + period], row.stride()) { return none }

  // The earlier strokes come first, since they measure the stride that a hole is judged by.
  for i in reverse 0..from {
    row.members.insert(0, row.place_for(strokes[i], row.members[0]) else break)
  }

  for next in strokes[from + 2 * period..] {
    row.members.push(try row.place_for(next, row.members[row.members.size - 1]))
  }

  row
}

fn EvenRow.misfit(self) -> F64 {
  @members.sum(one => one.misfit) / F64(@members.size - @period)
}

// The latest two repeats may have a hole between them, so earlier ones are tried too.
fn longest_row(strokes: [Stroke], period: Int) -> EvenRow? {
  var best: EvenRow? = none
  for from in reverse 0..=strokes.size - 2 * period {
    if from > strokes.size - (best?.members.size else 0) { continue }
    row = row_from(strokes, from, period) else continue
    if best is some(other)
        and row.members.size == other.members.size
        and row.misfit() >= other.misfit() {
      continue
    }

    best = row
  }

  if (best?.members.size else 0) >= 3 * period { best } else { none }
}

// How many slots each of the last strokes is from the one that's this many later.
fn EvenRow.slots_over(self, period: Int, count: Int) -> List<Int> {
  last = @members[max(@members.size - count, 0)..]
  List.filled_by(max(last.size - period, 0), i => last[i + period].slot - last[i].slot)
}

fn EvenRow.has_hole_among_last(self, count: Int) -> Bool {
  @slots_over(1, count).any(step => step.abs() != 1)
}

// Whether its wide gaps are holes, and neither a hand's slips nor a change of spacing.
fn EvenRow.has_plain_holes(self) -> Bool {
  (stride, pitch, missing) = (@stride(), @pitch(), @count_missing())
  steps = @slots_over(@period, @members.size)
  is_spreading = missing > @period
    and List
      .filled_by(steps.size - 1, i => steps[i + 1] - steps[i])
      .all(more => more == steps[1] - steps[0])

  // A guess that was skipped and then accepted still leaves a hole in the order of the ink.
  was_skipped =
    @has_hole_among_last(@members.size) and not @members[@members.size - 1].stroke.is_by_hand()
  if is_spreading or not (missing > 0 or was_skipped) { return false }

  // The more gaps agree, the less exact they need be.
  agreeing = F64(@single_gaps().size) / F64(@period)
  misses = @members.map(one => (one.steps, (one.gap - F64(one.steps) * stride).abs()))
  are_far_apart = stride > 2.0 * slip(@members[@members.size - 1].stroke.size())
  if are_far_apart {
    return misses.all(((count, miss)) => count < 2 or miss <= hole_leeway * agreeing * pitch)
  }

  // Between close marks, slips alone can make one gap twice another.
  (agreeing > 1.0 or stride > least_telling_gap)
    and curves.mean(misses.map(((_, miss)) => miss)) <= close_gap_leeway * agreeing * pitch
}

// The even row that the ink ends with, if it has holes. Its pattern is the simplest, unless a
// longer one goes back much further or fits much better.
pub fn row_ending(ink: [Stroke]) -> EvenRow? {
  recent = ink[max(ink.size - strokes_considered, 0)..]
  var best: EvenRow? = none
  for period in 1..=run.longest_period {
    row = longest_row(recent, period) else continue
    if best is some(simpler) {
      further = row.members.size - simpler.members.size
      fits_better = further >= 0 and 2.0 * row.misfit() + 0.1 < simpler.misfit()
      if further < 2 * period and not fits_better { continue }
    }

    best = row
  }

  if best is some(row) and row.has_plain_holes() { best } else { none }
}

// How a row's holes lie to a run of its last strokes.
pub type Holes = all_behind | in_every_repeat | out_of_step

pub fn EvenRow.holes_in(self, found: Run) -> Holes {
  steps = @slots_over(found.period, found.strokes.size)
  if not steps.all(step => step == steps[0] and step % @period == 0) {
    :out_of_step
  } else if @has_hole_among_last(found.strokes.size) {
    :in_every_repeat
  } else {
    :all_behind
  }
}

// A copy of the nearest fellow, with the place, size and angle that the row would give this slot.
fn EvenRow.stand_in(self, slot: Int) -> Stroke {
  by_distance = @fellows(slot).sorted_by(one => (one.slot - slot).abs())
  near = by_distance[0]

  // One from each side of the hole comes first, so that the copies are spread evenly across it.
  far = by_distance.first_where(one => (one.slot < slot) != (near.slot < slot)) else by_distance[1]
  arc = @arc_through([near, far] + by_distance[1..].filter(one => one.slot != far.slot))
  center = near.stroke.center()
  spot = center + arc.step.rotate(span_of(F64((slot - near.slot) / @period), arc.turn))

  share = F64(slot - near.slot) / F64(far.slot - near.slot)
  twist = curves.toward(share * shape.fit(near.stroke.shape, far.stroke.shape).turn)
    * (share * (far.stroke.size() / near.stroke.size()).ln()).exp()
  near.stroke.guessed_at(point => spot + (point - center).rotate(twist))
}

// The ink with copies in the holes of the row's last stretch, and the positions of those. There's
// none if the last stroke isn't at an end of the row, since all that's ahead of it is then within
// it.
pub fn EvenRow.mended(self, ink: [Stroke]) -> (List<Stroke>, List<Int>)? {
  last = @members[@members.size - 1].slot
  way = if last > @members[0].slot { 1 } else { -1 }
  if @members.any(one => (one.slot - last) * way > 0) { return none }

  from =
    @slots_over(1, @members.size).find_last_where(step => step * way < 0).map(at => at + 1) else 0
  if (last - @members[from].slot).abs() + 1 < 3 * @period { return none }

  var whole: List<Stroke> = ink[..=ink.size - @members.size + from], missing = List<Int>()
  for i in from + 1..@members.size {
    before = @members[i - 1].slot
    for ahead in 1..(@members[i].slot - before) * way {
      missing.push(whole.size)
      whole.push(@stand_in(before + ahead * way))
    }

    whole.push(@members[i].stroke)
  }

  (whole, missing)
}
