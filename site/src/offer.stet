// The rules on what may be suggested. The guesser can propose anything, and this decides.
import ./curves { Vec }
import ./geometry { Line, Point }
import ./membership
import ./reading { Reading }
import ./run { Run }
import ./stroke { Guess, Stroke }

pub const marks_needed = 3

// The part of a stroke of the ink that runs from one of its points to another. On a loop, that may
// be by way of the join, where the stroke ends and begins.
pub data Stretch { stroke: Int, from: Int, to: Int, crosses_join: Bool = false }

spec fn Stretch.has(self, segment: Int) -> Bool {
  if @crosses_join { segment >= @from or segment < @to } else { @from <= segment < @to }
}

pub fn Stretch.is_touched_by(self, line: Line, outline: Line) -> Bool {
  claim result == any segment in 0..outline.points.size - 1 {
    @has(segment) and line.meets_segment(outline, segment)
  }

  if not @crosses_join { return line.touches_part(outline, @from, @to) }
  line.touches_part(outline, @from, outline.points.size) or line.touches_part(outline, 0, @to)
}

// All the rest of the same stroke.
fn Stretch.rest(self) -> Stretch {
  Stretch { stroke: @stroke, from: @to, to: @from, crosses_join: not @crosses_join }
}

pub data Proposal {
  // The repeats that the guesses carry on. They're the end of the ink, whether drawn or accepted,
  // with stand-ins in any holes.
  run: Run,
  // The middle of the ink's last stroke, which may be an accepted guess, or just part of a mark.
  start: Vec,
  // The part of an outline that the row runs along.
  edge: Stretch? = none,
  guesses: List<Guess>,
  reading: Reading? = none,
}

// The run's latest repeat, with a stroke for each part of the pattern. Any of them may be an
// accepted guess or a stand-in.
pub fn Proposal.models(self) -> [Stroke] {
  claim identical(result, @run.strokes[@run.strokes.size - @run.period..])

  @run.latest()
}

// The run ends the ink, the row sets out from the ink's last stroke, and the guesses are copies
// of the run's marks.
pub spec fn Proposal.carries_on(self, ink: [Stroke]) -> Bool {
  @run.ends(ink)
    and identical(@start, ink[ink.size - 1].shape.center)
    and every guess in @guesses { guess.copies(@run.strokes) }
}

// How many strokes like this one have been drawn by hand, counting itself.
pub fn times_drawn(ink: [Stroke], model: Stroke) -> Int {
  ink.count(stroke => stroke.is_by_hand() and stroke.is_like(model))
}

pub fn resembles(stroke: Stroke, models: [Stroke]) -> Bool {
  models.any(model => stroke.size() <= 1.5 * model.size() and stroke.is_like(model))
}

// Any ink is an outline, unless the artist or the pen made it as one of a row, it's like one of the
// latest marks, and it's at most half as large again.
pub spec fn must_stop_at(ink: [Stroke], index: Int, run: Run) -> Bool {
  require 0 <= index < ink.size and run.ends(ink)

  stroke = ink[index]
  is_unlike = every model in run.latest() {
    not (stroke.shape.size <= 1.5 * model.shape.size and stroke.is_like(model))
  }

  stroke.origin == :printed or is_unlike or not membership.is_in_row(ink, index, run)
}

pub fn is_outline(ink: [Stroke], index: Int, run: Run) -> Bool {
  require 0 <= index < ink.size
  proved require run.ends(ink)
  claim result == must_stop_at(ink, index, run)

  match ink[index].origin {
    :printed => true
    :drawn | :guessed =>
      not (resembles(ink[index], run.latest()) and membership.is_in_row(ink, index, run))
  }
}

// Stitches cross the edge that they follow, and leaves touch their stem. So that stretch of an
// outline may be touched by guesses too, but only if one of the models touches it.
pub fn seam_of(ink: [Stroke], models: [Stroke], edge: Stretch?) -> Stretch? {
  claim if result is some(seam) {
    edge == seam
      and 0 <= seam.stroke < ink.size
      and any model in models { seam.is_touched_by(model.line, ink[seam.stroke].line) }
  }

  claim if edge is some(stretch) and 0 <= stretch.stroke < ink.size {
    (result is none) == every model in models {
      not stretch.is_touched_by(model.line, ink[stretch.stroke].line)
    }
  }

  stretch = try edge
  outline = try ink.get(stretch.stroke)
  is_touched = models.any(model => stretch.is_touched_by(model.line, outline.line))
  if is_touched { stretch } else { none }
}

spec fn is_on_seam(seam: Stretch?, stroke: Int, segment: Int) -> Bool {
  seam is some(stretch) and stretch.stroke == stroke and stretch.has(segment)
}

// No segment of the line meets any segment of any outline, apart from those on the seam.
pub spec fn is_clear(line: Line, ink: [Stroke], run: Run, seam: Stretch?) -> Bool {
  require run.ends(ink)

  every i in 0..ink.size {
    every segment in 0..ink[i].line.points.size - 1 {
      not must_stop_at(ink, i, run)
        or is_on_seam(seam, i, segment)
        or not line.meets_segment(ink[i].line, segment)
    }
  }
}

// Whether the line meets this stroke of the ink, other than on the seam.
fn meets(line: Line, ink: [Stroke], index: Int, seam: Stretch?) -> Bool {
  require 0 <= index < ink.size
  claim result == any segment in 0..ink[index].line.points.size - 1 {
    not is_on_seam(seam, index, segment) and line.meets_segment(ink[index].line, segment)
  }

  match seam {
    some(stretch) if stretch.stroke == index => stretch.rest().is_touched_by(line, ink[index].line)
    else => line.touches(ink[index].line)
  }
}

spec fn on_grid(spot: Vec) -> Point { Point.nearest(spot.x, spot.y) }

// The way from the mark before to a guess, and on to each of its strokes. A row mustn't step over
// an outline that lies between two marks, or between two strokes of one.
fn Proposal.step_to(self, index: Int) -> Line {
  require 0 <= index < @guesses.size
  spec guess = @guesses[index]

  // The steps join up, so there's no gap for an outline to slip through.
  claim result.points.size == 2 + guess.strokes.size
  claim result.points[0] == on_grid(if index == 0 { @start } else { @guesses[index - 1].center })
  claim result.points[1] == on_grid(guess.center)
  claim every i in 0..guess.strokes.size {
    result.points[2 + i] == on_grid(guess.strokes[i].shape.center)
  }

  from = if index == 0 { @start } else { @guesses[index - 1].center }
  curves.to_line(
    [from, @guesses[index].center] + @guesses[index].strokes.map(stroke => stroke.center())
  )
}

spec fn is_reachable(ink: [Stroke], proposal: Proposal, index: Int) -> Bool {
  require proposal.run.ends(ink)

  seam = seam_of(ink, proposal.models(), proposal.edge)
  0 <= index < proposal.guesses.size
    and is_clear(proposal.step_to(index), ink, proposal.run, seam)
    and every stroke in proposal.guesses[index].strokes {
      is_clear(stroke.line, ink, proposal.run, seam)
    }
}

// Whether the guess, or the step to it, meets this stroke of the ink other than on the seam.
spec fn runs_into(ink: [Stroke], proposal: Proposal, guess: Int, index: Int) -> Bool {
  seam = seam_of(ink, proposal.models(), proposal.edge)
  0 <= guess < proposal.guesses.size
    and 0 <= index < ink.size
    and (meets(proposal.step_to(guess), ink, index, seam)
      or any stroke in proposal.guesses[guess].strokes { meets(stroke.line, ink, index, seam) })
}

pub spec fn is_practiced(ink: [Stroke], models: [Stroke]) -> Bool {
  models.size > 0 and every model in models {
    ink.count(stroke => stroke.origin == :drawn and stroke.is_like(model)) >= 3
  }
}

pub fn has_seen_enough(ink: [Stroke], models: [Stroke]) -> Bool {
  not models.is_empty() and models.all(model => times_drawn(ink, model) >= marks_needed)
}

// The guesses that may be shown.
pub fn allowed(ink: [Stroke], proposal: Proposal) -> List<Guess> {
  proved require proposal.carries_on(ink)

  // Nothing is suggested until each stroke of the pattern has been drawn by hand three times.
  claim if not is_practiced(ink, proposal.models()) { result.is_empty() }

  // The row never touches an outline, steps over one, or starts again beyond one.
  claim result.size <= proposal.guesses.size
  claim every i in 0..result.size {
    identical(result[i], proposal.guesses[i]) and is_reachable(ink, proposal, i)
  }

  // Whoever inked a stroke that's unlike the marks, no guess touches it, unless it's being
  // followed.
  claim every guess in result {
    every i in 0..ink.size {
      proposal.edge?.stroke == i
        or proposal.models().any(model => ink[i].is_like(model))
        or every stroke in guess.strokes { not stroke.line.touches(ink[i].line) }
    }
  }

  // It isn't cut short for any other reason.
  claim if is_practiced(ink, proposal.models()) { not is_reachable(ink, proposal, result.size) }

  models = proposal.models()
  if not has_seen_enough(ink, models) { return [] }

  seam = seam_of(ink, models, proposal.edge)
  guesses = proposal.guesses
  steps = List.filled_by(guesses.size, i => proposal.step_to(i))

  // Telling whether a stroke is an outline is slow, so that's asked once, and only if it's met.
  var count = guesses.size
  for index in 0..ink.size {
    // The row is only ever cut at a guess that an outline is in the way of.
    invariant 0 <= count <= guesses.size and not is_reachable(ink, proposal, count)
    invariant every done in 0..index {
      every i in 0..count {
        not (runs_into(ink, proposal, i, done) and must_stop_at(ink, done, proposal.run))
      }
    }

    var clear = 0
    while clear < count {
      is_met = meets(steps[clear], ink, index, seam)
        or guesses[clear].strokes.any(stroke => meets(stroke.line, ink, index, seam))
      if is_met { break }
      clear += 1
    }

    if clear < count and is_outline(ink, index, proposal.run) { count = clear }
  }

  guesses[..count]
}
