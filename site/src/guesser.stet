// Works out what the artist will draw next. What it proposes is only shown if offer.stet allows it.
import ./curves
import ./edges
import ./forecast { Forecast }
import ./offer { Proposal }
import ./pairs
import ./patterns
import ./reading { Reading }
import ./rows
import ./run { Run }
import ./spacing
import ./stroke { Guess, Stroke }
import ./track { Track }

// Straight strokes that are nearer than this to parallel lie on each other, and don't cross.
const least_crossing = 22.0.to_radians()

// A row follows the nearest thing that it has been keeping beside. An earlier row that it's in step
// with counts as nearer than it is.
fn guided_track(ink: [Stroke], found: Run) -> Track? {
  proved require found.ends(ink)

  var tracks = edges.tracks(ink, found)
  if rows.track_beside(ink, found) is some(beside) { tracks.push(beside) }
  tracks.min_by(one => (one.gap * if one.guide is :row(true) { 0.4 } else { 1.0 }).to_int_clamped())
}

fn next_row(ink: [Stroke]) -> Forecast? {
  pair = try pairs.latest_pair(ink)
  Forecast(pair, try rows.track_in_step(ink, pair))
}

pub fn look_ahead(ink: [Stroke]) -> Forecast? {
  claim if result is some(outlook) { outlook.run.ends(ink) }

  found = patterns.find(ink) else return next_row(ink)
  if guided_track(ink, found) is some(guided) { return Forecast(found, guided) }

  // The end of one row and the first two marks of the next can look like three that bend. But two
  // strokes that begin the run's next mark are no row.
  if found.begun == 0 and next_row(ink) is some(next) { return next }
  Forecast(found, track.freehand(found))
}

// Whether a mark would be crowded by being put where this stroke is. The middle of a larger shape
// is empty, and hatching is meant to cross.
pub fn can_crowd(other: Stroke, mark: [Stroke], found: Run) -> Bool {
  is_crossed = mark is [line]
    and line.is_straight()
    and other.is_straight()
    and line.slant_to(other) > least_crossing
  is_a_mark = other.size() <= found.mark_size()
    or (other.size() <= 2.0 * found.mark_size()
      and found.latest().any(model => other.is_like(model)))
  other.origin != :printed and is_a_mark and not is_crossed
}

// The distance to the nearest stroke that could crowd the mark, up to a mark's size.
fn room_for(mark: [Stroke], others: [Stroke], found: Run) -> F64 {
  center = stroke.center_of(mark)
  var room = found.mark_size()
  for other in others {
    gap = curves.distance(center, other.center())
    if gap < room and can_crowd(other, mark, found) { room = gap }
  }

  room
}

// The guesses before the first that has much less room than the artist gave their own marks.
fn uncrowded(guesses: [Guess], ink: [Stroke], found: Run) -> List<Guess> {
  whole = found.ink_before(ink) + found.strokes
  start = whole.size - found.period
  rooms = found.marks().map(((from, to)) => {
    room_for(found.latest()[from..to], whole[..start + from] + whole[start + to..], found)
  })

  least = 0.5 * (rooms.min() else panic("a run has no marks"))
  guesses[
    ..guesses.find_where(guess => room_for(guess.strokes, ink, found) < least) else guesses.size
  ]
}

fn proposal_for(ink: [Stroke], outlook: Forecast) -> Proposal {
  proved require outlook.run.ends(ink)
  claim result.carries_on(ink)

  guesses = uncrowded(outlook.guesses(), ink, outlook.run)
  var proposal = Proposal {
    run: outlook.run,
    start: ink[ink.size - 1].center(),
    guesses,
    reading: Reading(outlook),
  }

  if outlook.track.guide is :edge(edge) {
    proposal.edge = edge
    if offer.seam_of(ink, proposal.models(), edge) is none {
      proposal.guesses =
        proposal.guesses.map(guess => edges.kept_off(guess, ink[edge.stroke], edge))
    }
  }

  proposal
}

// What lies beyond an outline is never shown, so it doesn't count.
fn keeps_spacing(ink: [Stroke], proposal: Proposal, leeway: F64) -> Bool {
  proved require proposal.carries_on(ink)

  misplaced = spacing.first_misplaced(proposal.run, proposal.guesses, leeway) else return true
  so_far = Proposal { ..proposal, guesses: proposal.guesses[..=misplaced] }
  offer.allowed(ink, so_far).size <= misplaced
}

// The same strokes, with the rest of any mark that's been begun as one guess, and then whole marks.
fn regrouped(guesses: [Guess], found: Run) -> List<Guess> {
  proved require every guess in guesses { guess.copies(found.strokes) }
  claim every guess in result { guess.copies(found.strokes) }

  if found.begun == 0 { return guesses }

  marks = found.whole_marks()
  var whole = List<Guess>(), mark = List<Stroke>(), part = found.begun
  for guess in guesses {
    for one in guess.strokes {
      mark.push(one)
      part = part % found.period + 1
      if marks.any(((_, to)) => to == part) {
        whole.push(Guess(replace(edit mark, []), finishes_a_mark: whole.is_empty()))
      }
    }
  }

  whole
}

pub fn propose(ink: [Stroke]) -> Proposal? {
  claim if result is some(proposal) { proposal.carries_on(ink) }

  outlook = try look_ahead(ink)
  var proposal = proposal_for(ink, outlook)
  if outlook.track.guide is :row(_) and not keeps_spacing(ink, proposal, spacing.bend_leeway) {
    for steadier in rows.steadier_tracks(ink, outlook.run) {
      proposal = proposal_for(ink, Forecast(copy outlook.run, steadier))
      if keeps_spacing(ink, proposal, spacing.most_leeway) { break }
    }
  }

  proposal.guesses = regrouped(proposal.guesses, proposal.run)
  proposal
}
