// The guesses at another size. Each size is made afresh from the guesses that were first offered,
// and has to pass the same check that they did.
import ./fill
import ./filler
import ./offer
import ./stroke { Guess, Stroke }
import ./swatch { Swatch }

pub type Percent = Int where 50 <= it <= 150

pub const sizes = List.filled_by(11, i => 50 + 10 * i)

pub table Change | label: Str | step: Int {
  smaller        | "Smaller"  | -10
  larger         | "Larger"   | 10
}

type Source = row(offer.Proposal) | fill(Swatch)

// The guesses as they were first offered, and the ink as it was then. What's been accepted since
// came from among them, and so is no outline to the rest.
pub type FirstOffer {
  pub readonly ink: List<Stroke>,
  pub readonly guesses: List<Guess>,
  source: Source,
}
  claim every i in 0..@guesses.size { @guesses[i].number == i }
  claim match @source {
    :row(proposal) => offer.Proposal { ..proposal, guesses: @guesses }.carries_on(@ink)
    :fill(found) => found.is_from(@ink)
  }

pub fn numbered(guesses: [Guess]) -> List<Guess> {
  List.filled_by(guesses.size, i => guesses[i].numbered(i))
}

pub fn FirstOffer.of_row(ink: [Stroke], proposal: offer.Proposal) -> FirstOffer {
  proved require proposal.carries_on(ink)

  FirstOffer { ink, guesses: numbered(offer.allowed(ink, proposal)), source: :row(proposal) }
}

pub fn FirstOffer.of_fill(ink: [Stroke], proposal: fill.Proposal) -> FirstOffer {
  proved require proposal.swatch.is_from(ink)

  FirstOffer { ink, guesses: numbered(fill.allowed(ink, proposal)), source: :fill(proposal.swatch) }
}

// The row steps through the guesses that have been accepted too, which can't stop it.
fn FirstOffer.row_at(
  self,
  percent: Percent,
  waiting: [Int],
  proposal: offer.Proposal,
) -> List<Guess> {
  row = @guesses.map(guess => guess.resized(if waiting.has(guess.number) { percent } else { 100 }))
  end = row.find_where(guess => not guess.is_on_sheet()) else row.size
  offer.allowed(@ink, offer.Proposal { ..proposal, guesses: row[..end] })
}

fn FirstOffer.fill_at(self, percent: Percent, waiting: [Int], found: Swatch) -> List<Guess> {
  proved require found.is_from(@ink)

  guesses = @guesses.filter(guess => waiting.has(guess.number)).map(guess => guess.resized(percent))
  fill.allowed(@ink, filler.propose_again(@ink, found, guesses))
}

// Those of the guesses with these numbers that may be shown at this size, now that the others have
// been inked as `accepted`.
pub fn FirstOffer.at(self, percent: Percent, waiting: [Int], accepted: [Stroke]) -> List<Guess> {
  allowed: List<Guess> = match @source {
    _ if percent == 100 => @guesses
    :row(proposal) => @row_at(percent, waiting, proposal)
    :fill(found) => @fill_at(percent, waiting, found)
  }

  allowed.filter(guess => {
    waiting.has(guess.number) and not (@source is :fill(_) and fill.doubles(guess, accepted))
  })
}
