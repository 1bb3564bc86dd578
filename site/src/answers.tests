// What the pen makes of some ink, and whether that's what a test meant.
import ./curves { Vec, vec }
import ./desk
import ./drawing { Drawing }
import ./guesser
import ./offer
import ./stroke { Guess, Stroke }

// All that the pen would suggest after this ink.
pub fn guesses(ink: [Stroke]) -> List<Guess> {
  offer.allowed(ink, guesser.propose(ink) else return [])
}

pub fn strokes_of(guesses: [Guess]) -> List<Stroke> { guesses.flat_map(guess => guess.strokes) }

// The ink, with all the guesses that its last stroke brings.
pub fn accepted(ink: [Stroke]) -> List<Stroke> { ink + strokes_of(guesses(ink)) }

// A drawing of this ink, where the guesses that its last stroke brings are pale.
pub fn after_drawing(ink: [Stroke]) -> Drawing {
  var drawing = Drawing(ink[..ink.size - 1])
  desk.draw_and_guess(edit drawing, ink[ink.size - 1])
  drawing
}

// The middle of the box round a mark.
pub fn place_of(mark: Stroke) -> Vec {
  bounds = mark.line.bounds
  vec(F64(bounds.left + bounds.right), F64(bounds.top + bounds.bottom)) / 2.0
}

pub fn middles_of_marks(guesses: [Guess]) -> List<Vec> { guesses.map(guess => guess.center) }

// Whether there's one guess at each of these distances across the sheet, give or take 30.
pub fn are_at_xs(row: [Guess], xs: [F64]) -> Bool {
  row.size == xs.size
    and List.filled_by(xs.size, i => row[i].center.x - xs[i]).all(miss => miss.abs() <= 30.0)
}

// Whether there's one of these at each place and nowhere else, give or take 50.
pub fn are_at_places(found: [Vec], places: [Vec]) -> Bool {
  found.size == places.size
    and places.all(place => found.count(one => curves.distance(one, place) <= 50.0) == 1)
}

// Whether a straight stroke lies along another, with each end off by no more than this.
pub fn lies_along(found: Stroke, meant: Stroke, leeway: F64) -> Bool {
  found.ends().all(end => meant.ends().any(goal => curves.distance(end, goal) <= leeway))
}

// Whether the strokes are just those that were meant, in any order.
pub fn are_strokes(found: [Stroke], meant: [Stroke]) -> Bool {
  found.size == meant.size
    and meant.all(goal => found.count(one => lies_along(one, goal, 50.0)) == 1)
}
