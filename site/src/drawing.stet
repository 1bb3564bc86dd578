// The ink, the guesses, and every way in which either can change.
import extra/undo
import ./fill
import ./lanes { Lane }
import ./offer { Proposal }
import ./reading { Reading }
import ./resizing { Change, FirstOffer, Percent, numbered }
import ./stroke { Guess, Stroke }
import ./undoing { is_one_step_after }

pub const dozen = 12

pub data Sheet {
  ink: List<Stroke>,
  // All of a row's, up to where it ends, which are offered a dozen at a time. Or all of a fill's,
  // row by row, which are offered at once.
  guesses: List<Guess> = [],
  // They're made from this offer's, at this size. Those whose numbers are in `left_out` have no
  // room at it, and any others that aren't among them have been accepted.
  first_offer: Frozen<FirstOffer>? = none,
  percent: Percent = 100,
  left_out: List<Int> = [],
}

pub fn Sheet.is_fill(self) -> Bool {
  @first_offer is some(first) and first.basis is :fill(_, _, _)
}

// Whether it's a fill of just the nearest part of the area.
pub fn Sheet.has_more(self) -> Bool {
  @first_offer is some(first) and first.basis is :fill(_, _, has_more) and has_more
}

// A fill's rows, for a sweep to choose among.
pub fn Sheet.lanes(self) -> Frozen<List<Lane>>? {
  if @first_offer is some(first) and first.basis is :fill(_, lanes, _) { lanes } else { none }
}

pub fn Sheet.ends_at_outline(self) -> Bool {
  @first_offer is some(first) and first.basis is :row(_, is_cut_short) and is_cut_short
}

pub fn Sheet.reading(self) -> Reading? { (try @first_offer).reading }

spec fn Sheet.is_waiting(self, number: Int) -> Bool {
  @left_out.has(number) or any guess in @guesses { guess.number == number }
}

// The numbers of the guesses that haven't been accepted.
pub fn Sheet.waiting(self) -> List<Int> {
  claim every number: Int { result.has(number) == @is_waiting(number) }

  @guesses.map(guess => guess.number) + @left_out
}

// None of the guesses that were first offered has been accepted, and at 100% it has just those.
spec fn Sheet.has_whole_offer(self) -> Bool {
  @first_offer is some(first)
    and identical(@ink, first.ink)
    and (every i in 0..first.guesses.size { @is_waiting(i) })
    and (@percent != 100 or identical(@guesses, first.guesses))
}

pub type Drawing { pub readonly sheet: Sheet, history: undo.History<Sheet> }
  claim @history.max_steps == 200

  // Only accepting inks a guess. Undo and redo bring back whole sheets, as undoing.stet says.
  claim every pub method except [accept, undo, redo] { inks_no_guess(old @sheet.ink, @sheet.ink) }

  // Only suggesting, filling and resizing add to the guesses, and they ask offer.allowed and
  // fill.allowed.
  claim every pub method except [suggest, offer_fill, resize, undo, redo] {
    every left in @sheet.guesses {
      any guess in old @sheet.guesses { identical(left, guess) }
    }
  }

  // A size lasts for one offer.
  claim every pub method except [resize, accept, undo, redo] { @sheet.percent == 100 }

  // Any change to the ink is one step to undo, and leaves the sheet's own outlines.
  claim every pub method except [undo, redo] {
    (identical(@sheet.ink, old @sheet.ink) or is_one_step_after(self, old self))
      and identical(printed(@sheet.ink), printed(old @sheet.ink))
  }

// Each stroke was there before or has just been drawn by hand, and the pen has no more than it had.
pub spec fn inks_no_guess(before: [Stroke], after: [Stroke]) -> Bool {
  after.count(stroke => stroke.origin == :guessed)
      <= before.count(stroke => stroke.origin == :guessed)
    and every stroke in after {
      stroke.origin == :drawn or any earlier in before { identical(stroke, earlier) }
    }
}

spec fn printed(ink: [Stroke]) -> [Stroke] { ink.filter(stroke => stroke.origin == :printed) }

pub fn Drawing.new(take ink: List<Stroke>) -> Drawing {
  claim identical(result.sheet.ink, ink) and result.sheet.guesses.is_empty()
  claim not result.can_undo() and not result.can_redo()

  Drawing { sheet: Sheet { ink }, history: undo.History<Sheet>.new(max_steps: 200) }
}

spec fn count_offered(sheet: Sheet) -> Int {
  if sheet.is_fill() { sheet.guesses.size } else { min(sheet.guesses.size, 12) }
}

pub fn Drawing.offered(self) -> [Guess] {
  claim identical(result, @sheet.guesses[..count_offered(@sheet)])

  @sheet.guesses[
    ..if @sheet.is_fill() { @sheet.guesses.size } else { min(@sheet.guesses.size, dozen) }
  ]
}

pub fn Drawing.can_undo(self) -> Bool { @history.can_undo() }

pub fn Drawing.can_redo(self) -> Bool { @history.can_redo() }

// Their claims are in undoing.stet, since each is stated by way of the other.
pub fn Drawing.undo(edit self) { @history.undo(edit @sheet) }

pub fn Drawing.redo(edit self) { @history.redo(edit @sheet) }

fn Drawing.step_to(edit self, take sheet: Sheet) { @history.record(replace(edit @sheet, sheet)) }

pub fn Drawing.draw(edit self, stroke: Stroke) {
  proved require stroke.origin == :drawn

  // Drawing on adds that one stroke, and the guesses that were showing are dropped.
  claim identical(@sheet.ink, old @sheet.ink + [stroke]) and @sheet.guesses.is_empty()
  claim is_one_step_after(self, old self)

  @step_to(Sheet { ink: @sheet.ink + [stroke] })
}

// Those of the first `count` strokes that are printed, or aren't at these positions.
pub spec fn spared(ink: [Stroke], positions: [Int], count: Int) -> [Stroke] {
  claim if count <= ink.size
      and every i in 0..count { positions.has(i) or ink[i].origin == :printed } {
    every stroke in result { stroke.origin == :printed }
  }

  if count <= 0 or count > ink.size { return [] }
  (earlier, stroke) = (spared(ink, positions, count - 1), ink[count - 1])
  if positions.has(count - 1) and stroke.origin != :printed { earlier } else { earlier + [stroke] }
}

// Takes out the artist's strokes at these positions, as one step. The guesses go too, since they
// may rest on those.
pub fn Drawing.erase(edit self, positions: [Int]) {
  claim identical(@sheet.ink, spared(old @sheet.ink, positions, old @sheet.ink.size))
  claim @sheet.guesses.is_empty()
  claim is_one_step_after(self, old self)

  // Whatever it's asked to take out, it adds nothing.
  claim every left in @sheet.ink {
    any stroke in old @sheet.ink { identical(left, stroke) }
  }

  var ink = List<Stroke>()
  for i, stroke in @sheet.ink {
    if stroke.origin == :printed or not positions.has(i) { ink.push(stroke) }
  }

  @step_to(Sheet { ink })
}

fn Sheet.start_offer(edit self, take first: FirstOffer) {
  @guesses = first.guesses
  @first_offer = Frozen.of(first)
  @percent = 100
  @left_out.clear()
}

pub fn Drawing.suggest(edit self, proposal: Proposal) {
  proved require proposal.carries_on(@sheet.ink)
  claim identical(@sheet.ink, old @sheet.ink) and identical(@history, old @history)
  claim identical(@sheet.guesses, numbered(offer.allowed(@sheet.ink, proposal)))
    and not @sheet.is_fill()
  claim @sheet.has_whole_offer()

  @sheet.start_offer(FirstOffer.of_row(@sheet.ink, proposal))
}

// A fill takes the place of any guesses, and is no step to undo.
pub fn Drawing.offer_fill(edit self, proposal: fill.Proposal) {
  proved require proposal.swatch.is_from(@sheet.ink)
  claim identical(@sheet.ink, old @sheet.ink) and identical(@history, old @history)
  claim identical(@sheet.guesses, numbered(fill.allowed(@sheet.ink, proposal))) and @sheet.is_fill()
  claim @sheet.has_whole_offer()

  @sheet.start_offer(FirstOffer.of_fill(@sheet.ink, proposal))
}

pub fn Drawing.dismiss(edit self) {
  claim identical(@sheet.ink, old @sheet.ink) and identical(@history, old @history)
  claim @sheet.guesses.is_empty()

  @sheet = Sheet { ink: @sheet.ink }
}

pub fn Drawing.can_resize(self, change: Change) -> Bool {
  has_any = @sheet.guesses.any(guess => not guess.finishes_a_mark) or not @sheet.left_out.is_empty()
  has_any
    and @sheet.first_offer is not none
    and Percent.of(@sheet.percent + change.step) is not none
}

// This is no step to undo.
pub fn Drawing.resize(edit self, change: Change) {
  claim identical(@sheet.ink, old @sheet.ink) and identical(@history, old @history)
  claim if old @can_resize(change) {
    @sheet.percent == old @sheet.percent + (if change == :larger { 10 } else { -10 })
      and @sheet.first_offer is some(offered)
      and every guess in @sheet.guesses {
        offered.gave(guess, @sheet.percent) and offered.has_room_for(guess)
      }
  } else {
    identical(self, old self)
  }

  // No guess is lost for want of room, and none that was accepted comes back.
  claim every number: Int { @sheet.is_waiting(number) == (old @sheet).is_waiting(number) }

  // So after any presses with nothing accepted, 100% brings the very guesses that were first
  // offered.
  claim identical(@sheet.first_offer, old @sheet.first_offer)
  claim if (old @sheet).has_whole_offer() { @sheet.has_whole_offer() }

  if not @can_resize(change) { return }
  first = @sheet.first_offer else panic("there's no offer")
  waiting = @sheet.waiting()
  @sheet.percent += change.step
  @sheet.guesses = first.at(@sheet.percent, waiting, @sheet.ink[first.ink.size..])
  @sheet.left_out =
    waiting.filter(number => not @sheet.guesses.any(guess => guess.number == number))
}

// The strokes of those of the first `count` guesses that were chosen.
spec fn batch(guesses: [Guess], chosen: [Int], count: Int) -> [Stroke] {
  claim every stroke in result { stroke.origin == :guessed }
  claim if 0 <= count <= guesses.size and every i in 0..count { chosen.has(i) } {
    identical(result, guesses[..count].flat_map(guess => guess.strokes))
  }

  if count <= 0 or count > guesses.size { return [] }
  earlier = batch(guesses, chosen, count - 1)
  if chosen.has(count - 1) { earlier + guesses[count - 1].strokes } else { earlier }
}

// Those of the first `count` guesses that weren't chosen.
spec fn unchosen(guesses: [Guess], chosen: [Int], count: Int) -> [Guess] {
  if count <= 0 or count > guesses.size { return [] }
  earlier = unchosen(guesses, chosen, count - 1)
  if chosen.has(count - 1) { earlier } else { earlier + [guesses[count - 1]] }
}

spec fn stroke_count(sheet: Sheet) -> Int {
  sheet.ink.size + sheet.guesses.sum(guess => guess.strokes.size)
}

// Inks the offered guesses that are at these positions, as one step.
pub fn Drawing.accept(edit self, chosen: [Int]) {
  spec was = old @sheet
  spec on_offer = count_offered(was)
  claim identical(@sheet.ink, was.ink + batch(was.guesses, chosen, on_offer))

  // The sheet keeps just the other guesses, in their order.
  claim identical(@sheet.guesses, unchosen(was.guesses, chosen, on_offer) + was.guesses[on_offer..])

  // They stay at the same size.
  claim @sheet.percent == was.percent and identical(@sheet.first_offer, was.first_offer)

  // No guess is lost, or is left to be inked a second time.
  claim stroke_count(@sheet) == stroke_count(was)

  // One undo puts the sheet back exactly as it was, with those guesses pale again.
  claim if chosen.any(i => 0 <= i < on_offer) {
    is_one_step_after(self, old self)
  } else {
    identical(self, old self)
  }

  count = @offered().size
  var ink = @sheet.ink, passed_over = List<Guess>()
  for i in 0..count {
    if chosen.has(i) {
      ink.extend(@sheet.guesses[i].strokes)
    } else {
      passed_over.push(@sheet.guesses[i])
    }
  }

  if chosen.any(i => 0 <= i < count) {
    @step_to(Sheet { ..@sheet, ink, guesses: passed_over + @sheet.guesses[count..] })
  }
}
