// The rules on what a fill may show. The filler can propose anything, and this decides.
import ./geometry { Line, Point }
import ./lanes { Lane }
import ./membership
import ./offer
import ./reading { Reading }
import ./stroke { Guess, Stroke }
import ./swatch { Swatch }

pub const most_guesses = 500

// A line that's never further than this from another is the same line, drawn again.
const same_line = 15

pub data Proposal {
  swatch: Swatch,
  guesses: List<Guess>,
  // Each guess's way sets out from the end of the last one's, and visits each of its strokes.
  // Together they show that the guesses are in the area.
  ways: List<Line>,
  lanes: List<Lane> = [],
  // Whether more would fit than these.
  has_more: Bool = false,
  reading: Reading? = none,
}

// An outline is whatever stopped the artist's row when they drew it, and any guess that they've
// accepted since which would have.
spec fn must_stop_at(ink: [Stroke], index: Int, found: Swatch) -> Bool {
  require 0 <= index < ink.size and found.is_from(ink)

  if index < found.drawn {
    return offer.must_stop_at(ink[..found.drawn], index, found.run)
  }

  ink[index].origin != :guessed
    or not offer.resembles(ink[index], found.run.latest())
    or membership.is_side_or_piece(ink, index, found.run)
}

pub fn is_outline(ink: [Stroke], index: Int, found: Swatch) -> Bool {
  require 0 <= index < ink.size
  proved require found.is_from(ink)
  claim result == must_stop_at(ink, index, found)

  if index < found.drawn {
    return offer.is_outline(ink[..found.drawn], index, found.run)
  }

  is_a_mark = ink[index].origin == :guessed and offer.resembles(ink[index], found.run.latest())
  not is_a_mark or membership.is_side_or_piece(ink, index, found.run)
}

pub spec fn is_clear(line: Line, ink: [Stroke], found: Swatch) -> Bool {
  require found.is_from(ink)

  every i in 0..ink.size {
    not (must_stop_at(ink, i, found) and ink[i].line.touches(line))
  }
}

// Whether this guess's way goes on from the last, comes to each of its strokes, and stays on the
// sheet with them.
fn Proposal.is_linked(self, index: Int, start: Point) -> Bool {
  require 0 <= index < @guesses.size

  if index >= @ways.size { return false }
  (guess, way) = (@guesses[index], @ways[index])
  from = if index == 0 { start } else { @ways[index - 1].points[@ways[index - 1].points.size - 1] }
  way.points[0] == from
    and way.bounds.is_on_sheet()
    and guess.is_on_sheet()
    and guess.strokes.all(stroke => stroke.line.points.any(point => way.points.has(point)))
}

// An unbroken path leads from the middle of the artist's last mark to each stroke of this guess.
// Neither it nor they touch an outline or leave the sheet.
spec fn is_in_area(ink: [Stroke], proposal: Proposal, index: Int) -> Bool {
  require proposal.swatch.is_from(ink)

  found = proposal.swatch
  0 <= index < proposal.guesses.size
    and (every i in 0..=index {
      proposal.is_linked(i, found.start()) and is_clear(proposal.ways[i], ink, found)
    })
    and every stroke in proposal.guesses[index].strokes { is_clear(stroke.line, ink, found) }
}

fn is_near(a: Int, b: Int) -> Bool { (a - b).abs() <= same_line }

fn retraces(line: Line, other: Line) -> Bool {
  is_near(line.bounds.left, other.bounds.left)
    and is_near(line.bounds.top, other.bounds.top)
    and is_near(line.bounds.right, other.bounds.right)
    and is_near(line.bounds.bottom, other.bounds.bottom)
    and line.points.all(a => other.points.any(b => is_near(a.x, b.x) and is_near(a.y, b.y)))
}

// Most lines are far apart, which is quicker to tell.
fn is_same(line: Line, other: Line) -> Bool {
  claim result == (line.points == other.points)

  other.bounds.has(line.points[0]) and line.points == other.points
}

// Whether the guess would go over these strokes again. Marks that abut can share a side, so where
// only a part of it would, that has to be the very same line.
pub fn doubles(guess: Guess, strokes: [Stroke]) -> Bool {
  guess.strokes.all(part => strokes.any(other => retraces(part.line, other.line)))
    or strokes.any(other => guess.strokes.any(part => is_same(part.line, other.line)))
}

// Whether this guess or its way touches the other stroke.
fn Proposal.runs_into(self, index: Int, other: Stroke) -> Bool {
  require 0 <= index < min(@guesses.size, @ways.size)

  other.line.touches(@ways[index])
    or @guesses[index].strokes.any(stroke => other.line.touches(stroke.line))
}

// How many of the guesses come before the first that isn't shown to be in the area.
fn count_in_area(ink: [Stroke], proposal: Proposal) -> Int {
  proved require proposal.swatch.is_from(ink)
  claim 0 <= result <= min(proposal.guesses.size, 500)
  claim every i in 0..result { is_in_area(ink, proposal, i) }

  (guesses, ways, start) = (proposal.guesses, proposal.ways, proposal.swatch.start())
  var count = 0
  while count < min(guesses.size, most_guesses) and proposal.is_linked(count, start) {
    invariant every i in 0..count { proposal.is_linked(i, start) }

    count += 1
  }

  // Telling whether a stroke is an outline is slow, so that's asked once, and only if it's met.
  for index, other in ink {
    invariant 0 <= count <= min(guesses.size, 500) and count <= ways.size
    invariant every i in 0..count { proposal.is_linked(i, start) }
    invariant every done in 0..index {
      every i in 0..count {
        not (proposal.runs_into(i, ink[done]) and must_stop_at(ink, done, proposal.swatch))
      }
    }

    var clear = 0
    while clear < count and not proposal.runs_into(clear, other) { clear += 1 }
    if clear < count and is_outline(ink, index, proposal.swatch) { count = clear }
  }

  count
}

// The guesses that may be shown.
pub fn allowed(ink: [Stroke], proposal: Proposal) -> List<Guess> {
  proved require proposal.swatch.is_from(ink)

  // There are none until each stroke of the pattern has been drawn by hand three times.
  claim if not offer.is_practiced(ink, proposal.swatch.run.latest()) { result.is_empty() }
  claim result.size <= 500

  // Each is in the area, and touches no outline, even a seam.
  claim every guess in result {
    any i in 0..proposal.guesses.size {
      identical(guess, proposal.guesses[i]) and is_in_area(ink, proposal, i)
    }
  }

  // None doubles a mark of the ink, or another guess.
  claim every i in 0..result.size {
    not doubles(result[i], ink) and every j in 0..i { not doubles(result[i], result[j].strokes) }
  }

  // Whoever inked a stroke that's unlike the marks, no guess touches it.
  claim every guess in result {
    every other in ink {
      proposal.swatch.run.latest().any(model => other.is_like(model))
        or every stroke in guess.strokes { not other.line.touches(stroke.line) }
    }
  }

  // A stroke that has been inked is never offered again.
  claim every guess in result {
    every stroke in guess.strokes {
      every other in ink { stroke.line.points != other.line.points }
    }
  }

  if not offer.has_seen_enough(ink, proposal.swatch.run.latest()) { return [] }

  var shown = List<Guess>()
  for i in 0..count_in_area(ink, proposal) {
    guess = proposal.guesses[i]
    if not doubles(guess, ink) and not shown.any(other => doubles(guess, other.strokes)) {
      shown.push(guess)
    }
  }

  shown
}
