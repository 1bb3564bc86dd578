// Works out what the artist will draw next. What it proposes is only shown if offer.stet allows it.
import ./forecast { Forecast }
import ./offer { Proposal }
import ./run
import ./stroke { Stroke }
import ./track

pub fn propose(ink: [Stroke]) -> Proposal? {
  found = try run.find(ink)
  outlook = Forecast(found, track.freehand(found.centers(), found.stride()))
  Proposal { models: found.latest(), start: (try ink.last()).center(), guesses: outlook.guesses() }
}
