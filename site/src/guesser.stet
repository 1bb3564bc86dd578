// Works out what the artist will draw next. What it proposes is only shown if offer.stet allows it.
import ./curves { Vec }
import ./edges
import ./forecast { Forecast }
import ./offer { Proposal }
import ./reading { Reading }
import ./rows
import ./run { Run }
import ./stroke { Guess, Stroke }
import ./track { Track }

// A row follows the nearest thing that it has been keeping beside. An earlier row that it's in step
// with counts as nearer than it is.
fn guided_track(ink: [Stroke], found: Run) -> Track? {
  proved require found.ends(ink)

  var tracks = edges.tracks(ink, found)
  if rows.track_beside(ink, found) is some(beside) { tracks.push(beside) }
  tracks.min_by(one => (one.gap * if one.guide is :row(true) { 0.4 } else { 1.0 }).to_int_clamped())
}

fn next_row(ink: [Stroke]) -> Forecast? {
  pair = try run.find_pair(ink)
  Forecast(pair, try rows.track_in_step(ink, pair))
}

pub fn look_ahead(ink: [Stroke]) -> Forecast? {
  claim if result is some(outlook) { outlook.run.ends(ink) }

  found = run.find(ink) else return next_row(ink)
  if guided_track(ink, found) is some(guided) { return Forecast(found, guided) }

  // The end of one row and the first two marks of the next can look like three that bend.
  next_row(ink) else Forecast(found, track.freehand(found))
}

fn room_at(point: Vec, others: [Stroke]) -> F64 {
  others.map(other => curves.distance(point, other.center())).min() else F64.infinity()
}

// The guesses before the first that has much less room than the artist gave their own marks.
fn uncrowded(guesses: [Guess], ink: [Stroke], found: Run) -> List<Guess> {
  size = found.mark_size()
  marks = ink.filter(other => other.origin != :printed and other.size() <= 2.0 * size)
  start = marks.size - found.period
  rooms = found.marks().map(((from, to)) => {
    others = marks[..start + from] + marks[start + to..]
    room_at(stroke.center_of(found.latest()[from..to]), others)
  })

  least = 0.5 * min(rooms.min() else size, size)
  guesses[..guesses.find_where(guess => room_at(guess.center, marks) < least) else guesses.size]
}

pub fn propose(ink: [Stroke]) -> Proposal? {
  claim if result is some(proposal) { proposal.carries_on(ink) }

  outlook = try look_ahead(ink)
  guesses = uncrowded(outlook.guesses(), ink, outlook.run)
  var proposal = Proposal {
    run: outlook.run,
    start: (try ink.last()).center(),
    guesses,
    reading: Reading(outlook),
  }

  if outlook.track.guide is :edge(edge) {
    proposal.edge = edge
    if offer.seam_of(ink, proposal.models(), edge) is none {
      proposal.guesses =
        proposal.guesses.map(guess => edges.kept_off(guess, ink[edge.stroke], edge))
    }
  }

  proposal
}
