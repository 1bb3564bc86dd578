// The guesses at another size. Each size is made afresh from the guesses that were first offered,
// and has to pass the same check that they did.
import ./offer
import ./stroke { Guess, Stroke }

pub type Percent = Int where 50 <= it <= 150

pub table Change | label: Str | step: Int {
  smaller        | "Smaller"  | -10
  larger         | "Larger"   | 10
}

// The guesses as they were first offered, and the ink as it was then. What's been accepted since
// came from among them, and so is no outline to the rest.
pub type FirstOffer {
  pub readonly ink: List<Stroke>,
  pub readonly guesses: List<Guess>,
  source: offer.Proposal,
}
  claim every i in 0..@guesses.size { @guesses[i].number == i }
  claim offer.Proposal { ..@source, guesses: @guesses }.carries_on(@ink)

pub fn numbered(guesses: [Guess]) -> List<Guess> {
  List.filled_by(guesses.size, i => guesses[i].numbered(i))
}

pub fn FirstOffer.of_row(ink: [Stroke], proposal: offer.Proposal) -> FirstOffer {
  proved require proposal.carries_on(ink)

  FirstOffer { ink, guesses: numbered(offer.allowed(ink, proposal)), source: proposal }
}

// The row steps through the guesses that have been accepted too, which can't stop it.
fn FirstOffer.row_at(self, percent: Percent, waiting: [Int]) -> List<Guess> {
  row = @guesses.map(guess => if waiting.has(guess.number) {
    guess.resized(percent)
  } else {
    guess
  })

  end = row.find_where(guess => not guess.is_on_sheet()) else row.size
  offer.allowed(@ink, offer.Proposal { ..@source, guesses: row[..end] })
}

// The guesses with these numbers that may be shown at this size.
pub fn FirstOffer.at(self, percent: Percent, waiting: [Int]) -> List<Guess> {
  allowed = if percent == 100 { @guesses } else { @row_at(percent, waiting) }
  allowed.filter(guess => waiting.has(guess.number))
}
