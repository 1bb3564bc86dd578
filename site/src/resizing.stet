// The guesses at another size. Each size is made afresh from the guesses that were first offered,
// and has to pass the same check that they did.
import ./fill
import ./filler
import ./offer
import ./stroke { Guess, Stroke }
import ./swatch { Swatch }

pub type Percent = Int where 50 <= it <= 150

// Every percentage that the presses can reach.
pub const sizes = List.filled_by(11, i => 50 + 10 * i)

pub table Change | label: Str | step: Int {
  smaller        | "Smaller"  | -10
  larger         | "Larger"   | 10
}

type Source = row(offer.Proposal) | fill(Swatch)

// The guess touches no outline, other than a row's seam. A fill's doubles no mark either.
spec fn Source.has_room_for(self, guess: Guess, ink: [Stroke]) -> Bool {
  match self {
    :row(proposal) => proposal.run.ends(ink) and every stroke in guess.strokes {
      offer.is_clear(
        stroke.line,
        ink,
        proposal.run,
        offer.seam_of(ink, proposal.models(), proposal.edge),
      )
    }
    :fill(found) => found.is_from(ink)
      and not fill.doubles(guess, ink)
      and every stroke in guess.strokes { fill.is_clear(stroke.line, ink, found) }
  }
}

// The guesses as they were first offered, and the ink as it was then. What's been accepted since
// came from among them, and so is no outline to the rest.
pub type FirstOffer {
  pub readonly ink: List<Stroke>,
  pub readonly guesses: List<Guess>,
  source: Source,
}
  claim every i in 0..@guesses.size { @guesses[i].number == i }
  claim every guess in @guesses { @source.has_room_for(guess, @ink) }
  claim match @source {
    :row(proposal) => proposal.carries_on(@ink)
      and every guess in @guesses { guess.copies(proposal.run.strokes) }
    :fill(found) => found.is_from(@ink)
  }

pub spec fn FirstOffer.has_room_for(self, guess: Guess) -> Bool {
  @source.has_room_for(guess, @ink)
}

// It's one of the first guesses, at this size.
pub spec fn FirstOffer.gave(self, guess: Guess, percent: Int) -> Bool {
  0 <= guess.number < @guesses.size and identical(guess, @guesses[guess.number].resized(percent))
}

pub fn numbered(guesses: [Guess]) -> List<Guess> {
  claim result.size == guesses.size
  claim every i in 0..guesses.size {
    identical(result[i].numbered(guesses[i].number), guesses[i])
      and identical(result[i].strokes, guesses[i].strokes)
  }

  List.filled_by(guesses.size, i => guesses[i].numbered(i))
}

pub fn FirstOffer.of_row(ink: [Stroke], proposal: offer.Proposal) -> FirstOffer {
  proved require proposal.carries_on(ink)

  FirstOffer { ink, guesses: numbered(offer.allowed(ink, proposal)), source: :row(proposal) }
}

pub fn FirstOffer.of_fill(ink: [Stroke], proposal: fill.Proposal) -> FirstOffer {
  proved require proposal.swatch.is_from(ink)

  FirstOffer { ink, guesses: numbered(fill.allowed(ink, proposal)), source: :fill(proposal.swatch) }
}

// The row steps through the guesses that have been accepted too, which can't stop it.
fn FirstOffer.row_at(
  self,
  percent: Percent,
  waiting: [Int],
  proposal: offer.Proposal,
) -> List<Guess> {
  proved require identical(@source, :row(proposal))
  claim every guess in result { @has_room_for(guess) and guess.is_on_sheet() }
  claim every guess in result { not waiting.has(guess.number) or @gave(guess, percent) }

  row = @guesses.map(guess => guess.resized(if waiting.has(guess.number) { percent } else { 100 }))
  end = row.find_where(guess => not guess.is_on_sheet()) else row.size
  offer.allowed(@ink, offer.Proposal { ..proposal, guesses: row[..end] })
}

fn FirstOffer.fill_at(self, percent: Percent, waiting: [Int], found: Swatch) -> List<Guess> {
  proved require identical(@source, :fill(found))
  claim every guess in result { @has_room_for(guess) and guess.is_on_sheet() }
  claim every guess in result { @gave(guess, percent) }

  guesses = @guesses.filter(guess => waiting.has(guess.number)).map(guess => guess.resized(percent))
  fill.allowed(@ink, filler.propose_again(@ink, found, guesses))
}

// Those of the guesses with these numbers that may be shown at this size, now that the others have
// been inked as `accepted`.
pub fn FirstOffer.at(self, percent: Percent, waiting: [Int], accepted: [Stroke]) -> List<Guess> {
  // There are no new places, and none that has been taken.
  claim every guess in result { @gave(guess, percent) and waiting.has(guess.number) }

  // None has grown or shrunk onto an outline, or off the sheet.
  claim every guess in result {
    @has_room_for(guess) and (percent == 100 or guess.is_on_sheet())
  }

  claim if @source is :fill(_) {
    every guess in result { not fill.doubles(guess, accepted) }
  }

  claim if percent == 100
      and accepted.is_empty()
      and every i in 0..@guesses.size { waiting.has(i) } {
    identical(result, @guesses)
  }

  allowed: List<Guess> = match @source {
    _ if percent == 100 => @guesses
    :row(proposal) => @row_at(percent, waiting, proposal)
    :fill(found) => @fill_at(percent, waiting, found)
  }

  allowed.filter(guess => {
    waiting.has(guess.number) and not (@source is :fill(_) and fill.doubles(guess, accepted))
  })
}
