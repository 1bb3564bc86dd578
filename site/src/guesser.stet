// Works out what the artist will draw next. What it proposes is only shown if offer.stet allows it.
import ./edges
import ./forecast { Forecast }
import ./offer { Proposal }
import ./run { Run }
import ./stroke { Stroke }
import ./track { Track }

// A row follows the nearest thing that it has been keeping beside.
fn guided_track(ink: [Stroke], found: Run) -> Track? {
  edges.tracks(ink, found).min_by(beside => beside.gap.to_int_clamped())
}

pub fn look_ahead(ink: [Stroke]) -> Forecast? {
  found = try run.find(ink)
  Forecast(found, guided_track(ink, found) else track.freehand(found.centers(), found.stride()))
}

pub fn propose(ink: [Stroke]) -> Proposal? {
  outlook = try look_ahead(ink)
  models = outlook.run.latest()
  var proposal = Proposal { models, start: (try ink.last()).center(), guesses: outlook.guesses() }
  if outlook.track.guide is :edge(edge) {
    proposal.edge = edge
    if offer.seam_of(ink, models, edge) is none {
      proposal.guesses =
        proposal.guesses.map(guess => edges.kept_off(guess, ink[edge.stroke], edge))
    }
  }

  proposal
}
