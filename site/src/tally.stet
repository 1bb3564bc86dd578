// How much work the pen has saved. It's counted from the ink, so it follows every undo and erasure.
import ./drawing { Drawing }
import ./stroke { Stroke }
import ./undoing { accepted }

pub data Tally { by_hand: Size, by_pen: Size, millis_saved: Int }

pub fn Tally.new(ink: [Stroke]) -> Tally {
  spec guessed = ink.filter(stroke => stroke.origin == :guessed)
  claim result.by_pen == guessed.size
  claim result.millis_saved == guessed.sum(stroke => Int(stroke.millis))

  // Every other stroke is the artist's, unless it came with the sheet.
  claim result.by_hand == ink.size - guessed.size - ink.count(stroke => stroke.origin == :printed)

  Tally {
    by_hand: ink.count(stroke => stroke.origin == :drawn),
    by_pen: ink.count(stroke => stroke.origin == :guessed),
    millis_saved: ink.sum(stroke => if stroke.origin == :guessed { Int(stroke.millis) } else { 0 }),
  }
}

// All that an accept inks is counted as the pen's work, and none of it as the artist's.
pub proof fn accepting_credits_the_pen(start: Drawing, chosen: [Int]) {
  spec (before, after) = (start.sheet.ink, accepted(start, chosen).sheet.ink)
  claim Tally(after).by_hand == Tally(before).by_hand
  claim Tally(after).by_pen == Tally(before).by_pen + after.size - before.size
}

pub fn Tally.percent_saved(self) -> Int {
  // The pen never takes more credit than it has earned, and is less than one point short of that.
  spec total = @by_hand + @by_pen
  claim if total == 0 {
    result == 0
  } else {
    result * total <= 100 * @by_pen < (result + 1) * total
  }

  100 * @by_pen / max(@by_hand + @by_pen, 1)
}

pub fn Tally.time_saved(self) -> Text {
  seconds = @millis_saved / 1000
  if seconds < 60 { "{seconds} s" } else { "{seconds / 60} min {seconds % 60} s" }
}

expect Tally { by_hand: 3, by_pen: 9, millis_saved: 59_999 }.time_saved() == "59 s"
expect Tally { by_hand: 3, by_pen: 9, millis_saved: 125_000 }.time_saved() == "2 min 5 s"
