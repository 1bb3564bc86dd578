// An offer as it was first made, and its guesses at another size. Each size is made afresh from the
// first guesses, and has to pass the same check that they did.
import ./fill
import ./filler
import ./lanes { Lane }
import ./offer
import ./reading { Reading }
import ./stroke { Guess, Stroke }
import ./swatch { Swatch }

pub type Percent = Int where 50 <= it <= 150

// Every percentage that the presses can reach.
pub const sizes = List.filled_by(11, i => 50 + 10 * i)

pub table Change | label: Str | step: Int {
  smaller        | "Smaller"  | -10
  larger         | "Larger"   | 10
}

// Whether an offer is a row or a fill, and what only that kind has. `has_more` says that more would
// fit than the fill shows.
pub type Basis =
  | row(proposal: offer.Proposal, ends_at_outline: Bool)
  | fill(found: Swatch, lanes: Frozen<List<Lane>>, has_more: Bool)

// The guess touches no outline, other than a row's seam. A fill's doubles no mark either.
spec fn Basis.has_room_for(self, guess: Guess, ink: [Stroke]) -> Bool {
  match self {
    :row(proposal, _) => proposal.run.ends(ink) and every stroke in guess.strokes {
      offer.is_clear(
        stroke.line,
        ink,
        proposal.run,
        offer.seam_of(ink, proposal.models(), proposal.edge),
      )
    }
    :fill(found, _, _) => found.is_from(ink)
      and not fill.doubles(guess, ink)
      and every stroke in guess.strokes { fill.is_clear(stroke.line, ink, found) }
  }
}

// The guesses as they were first offered, and the ink as it was then. What's been accepted since
// came from among them, and so is no outline to the rest.
pub type FirstOffer {
  pub readonly ink: List<Stroke>,
  pub readonly guesses: List<Guess>,
  pub readonly basis: Basis,
  pub readonly reading: Reading?,
}
  claim every i in 0..@guesses.size { @guesses[i].number == i }
  claim every guess in @guesses { @basis.has_room_for(guess, @ink) }
  claim match @basis {
    :row(proposal, _) => proposal.carries_on(@ink)
      and every guess in @guesses { guess.copies(proposal.run.strokes) }
    :fill(found, _, _) => found.is_from(@ink)
  }

pub spec fn FirstOffer.has_room_for(self, guess: Guess) -> Bool { @basis.has_room_for(guess, @ink) }

// It's one of the first guesses, at this size.
pub spec fn FirstOffer.gave(self, guess: Guess, percent: Int) -> Bool {
  0 <= guess.number < @guesses.size and identical(guess, @guesses[guess.number].resized(percent))
}

pub fn numbered(guesses: [Guess]) -> List<Guess> {
  claim result.size == guesses.size
  claim every i in 0..guesses.size {
    identical(result[i].numbered(guesses[i].number), guesses[i])
      and identical(result[i].strokes, guesses[i].strokes)
  }

  List.filled_by(guesses.size, i => guesses[i].numbered(i))
}

pub fn FirstOffer.of_row(ink: [Stroke], proposal: offer.Proposal) -> FirstOffer {
  proved require proposal.carries_on(ink)

  guesses = numbered(offer.allowed(ink, proposal))
  ends_at_outline =
    guesses.size < proposal.guesses.size and offer.has_seen_enough(ink, proposal.models())
  FirstOffer { ink, guesses, basis: :row(proposal, ends_at_outline), reading: proposal.reading }
}

pub fn FirstOffer.of_fill(ink: [Stroke], proposal: fill.Proposal) -> FirstOffer {
  proved require proposal.swatch.is_from(ink)

  FirstOffer {
    ink,
    guesses: numbered(fill.allowed(ink, proposal)),
    basis: :fill(proposal.swatch, Frozen.of(proposal.lanes), proposal.has_more),
    reading: proposal.reading,
  }
}

// The row steps through the guesses that have been accepted too, which can't stop it.
fn FirstOffer.row_at(
  self,
  percent: Percent,
  waiting: [Int],
  proposal: offer.Proposal,
) -> List<Guess> {
  proved require @basis is :row(own, _) and identical(own, proposal)
  claim every guess in result { @has_room_for(guess) and guess.is_on_sheet() }
  claim every guess in result { not waiting.has(guess.number) or @gave(guess, percent) }

  row = @guesses.map(guess => guess.resized(if waiting.has(guess.number) { percent } else { 100 }))
  end = row.find_where(guess => not guess.is_on_sheet()) else row.size
  offer.allowed(@ink, offer.Proposal { ..proposal, guesses: row[..end] })
}

fn FirstOffer.fill_at(self, percent: Percent, waiting: [Int], found: Swatch) -> List<Guess> {
  proved require @basis is :fill(own, _, _) and identical(own, found)
  claim every guess in result { @has_room_for(guess) and guess.is_on_sheet() }
  claim every guess in result { @gave(guess, percent) }

  guesses = @guesses.filter(guess => waiting.has(guess.number)).map(guess => guess.resized(percent))
  fill.allowed(@ink, filler.propose_again(@ink, found, guesses))
}

// Those of the guesses with these numbers that may be shown at this size, now that the others have
// been inked as `accepted`.
pub fn FirstOffer.at(self, percent: Percent, waiting: [Int], accepted: [Stroke]) -> List<Guess> {
  // There are no new places, and none that has been taken.
  claim every guess in result { @gave(guess, percent) and waiting.has(guess.number) }

  // None has grown or shrunk onto an outline, or off the sheet.
  claim every guess in result {
    @has_room_for(guess) and (percent == 100 or guess.is_on_sheet())
  }

  claim if @basis is :fill(_, _, _) {
    every guess in result { not fill.doubles(guess, accepted) }
  }

  claim if percent == 100
      and accepted.is_empty()
      and every i in 0..@guesses.size { waiting.has(i) } {
    identical(result, @guesses)
  }

  allowed: List<Guess> = match @basis {
    _ if percent == 100 => @guesses
    :row(proposal, _) => @row_at(percent, waiting, proposal)
    :fill(found, _, _) => @fill_at(percent, waiting, found)
  }

  allowed.filter(guess => {
    waiting.has(guess.number) and not (@basis is :fill(_, _, _) and fill.doubles(guess, accepted))
  })
}
