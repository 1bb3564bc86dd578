// What the tests of a fill draw before they ask for one.
import random
import ./curves { Vec, vec }
import ./desk
import ./doodles { Doodle, spaced, straight }
import ./drawing { Drawing }
import ./fill
import ./filler
import ./stroke { Color, Guess, Pen, Stroke }

pub fn the_box() -> Stroke { Stroke(doodles.box(1000.0, 1000.0, 6000.0, 3200.0)) }

pub fn level(count: Int, x: F64, y: F64, gap: F64) -> List<Vec> {
  spaced(count, x, gap).map(across => vec(across, y))
}

pub fn marks(kind: Doodle, size: F64, places: [Vec]) -> List<Stroke> {
  places.map(at => Stroke(kind.at(at.x, at.y, size: size)))
}

pub fn bricks(places: [Vec]) -> List<Stroke> { marks(:brick, 500.0, places) }

// Three bricks from this place on, and two staggered below them.
pub fn five_bricks(x: F64 = 1400.0, y: F64 = 1200.0) -> List<Stroke> {
  bricks(level(3, x, y, 600.0) + level(2, x + 300.0, y + 300.0, 600.0))
}

// Marks 240 across, which go round and round the pattern.
pub fn in_turn(pattern: [(Doodle, Color)], places: [Vec]) -> List<Stroke> {
  List.filled_by(places.size, i => {
    (kind, color) = pattern[i % pattern.size]
    Stroke(kind.at(places[i].x, places[i].y, size: 240.0), pen: Pen { color })
  })
}

pub const ring_and_vee: List<(Doodle, Color)> = [(:ring, :red), (:vee, :blue)]

pub fn checkers() -> List<Stroke> {
  in_turn(ring_and_vee, level(8, 1300.0, 1300.0, 400.0) + level(4, 1700.0, 1700.0, 400.0))
}

pub fn fish_scales(places: [(F64, F64)]) -> List<Stroke> {
  places.map(((x, y)) => Stroke(Doodle.scale.at(x, y, size: 400.0, degrees: -90.0).reversed()))
}

pub fn five_scales() -> List<Stroke> {
  places = [
    (4100.0, 2437.0), (4470.0, 2389.0), (4840.0, 2363.0), (4280.0, 2872.0), (4650.0, 2843.0),
  ]
  fish_scales(places)
}

// The ink, with all the guesses that its last stroke brings.
pub fn accepted(ink: [Stroke]) -> List<Stroke> { ink + strokes_of(doodles.guesses(ink)) }

// The middle of the box round a mark.
pub fn place_of(mark: Stroke) -> Vec {
  bounds = mark.line.bounds
  vec(F64(bounds.left + bounds.right), F64(bounds.top + bounds.bottom)) / 2.0
}

// All that a fill would show after this ink.
pub fn fill_of(ink: [Stroke]) -> List<Guess> {
  fill.allowed(ink, filler.propose(ink) else panic("a fill isn't ready"))
}

pub fn filled(ink: [Stroke]) -> List<Stroke> { strokes_of(fill_of(ink)) }

// Whether there's one of these at each place and nowhere else, give or take 50.
pub fn are_at_places(found: [Vec], places: [Vec]) -> Bool {
  found.size == places.size
    and places.all(place => found.count(one => curves.distance(one, place) <= 50.0) == 1)
}

// The 53 places that bricks have in the box.
pub fn wall() -> List<Vec> {
  spaced(4, 1200.0, 600.0).flat_map(y => level(8, 1400.0, y, 600.0))
    + spaced(3, 1500.0, 600.0).flat_map(y => level(7, 1700.0, y, 600.0))
}

// The strokes of a mark that takes several, round the origin and in the order that they're drawn.
pub type Figure = List<List<Vec>>

pub fn drawn_at(figure: Figure, places: [Vec]) -> List<Stroke> {
  places.flat_map(at => figure.map(curve => Stroke(curve.map(point => point + at))))
}

// The same strokes in some other order, with some of them drawn from the other end.
pub fn in_any_order(figure: Figure, seed: Int) -> Figure {
  var rng = random.new(u64(seed)), strokes = Figure()
  for curve in figure {
    strokes.push(if rng.below(2) == 0 { curve } else { curve.reversed() })
  }

  rng.shuffle(edit strokes)
  strokes
}

// A brick of 500 by 200, drawn clockwise. Its top and bottom may stick out at each end.
pub fn brick_drawn_round(top: F64 = 0.0, bottom: F64 = 0.0) -> Figure {
  [
    straight(-250.0 - top, -100.0, 250.0 + top, -100.0),
    straight(250.0, -100.0, 250.0, 100.0),
    straight(250.0 + bottom, 100.0, -250.0 - bottom, 100.0),
    straight(-250.0, 100.0, -250.0, -100.0),
  ]
}

pub fn brick_with_ends_last(bottom: F64 = 0.0) -> Figure {
  sides = brick_drawn_round(bottom: bottom)
  [sides[0], sides[2].reversed(), sides[3].reversed(), sides[1]]
}

// Three places along the top of the box, and two staggered below them.
pub fn five_downward() -> List<Vec> {
  level(3, 1400.0, 1200.0, 600.0) + level(2, 1700.0, 1500.0, 600.0)
}

pub fn five_upward() -> List<Vec> {
  level(3, 1400.0, 3000.0, 600.0) + level(2, 1700.0, 2700.0, 600.0)
}

// A line, and a slightly longer one below it.
pub fn pair_of_lines() -> Figure {
  [straight(-200.0, -50.0, 200.0, -50.0), straight(-210.0, 50.0, 210.0, 50.0)]
}

// Three blades that don't join.
pub fn tuft() -> Figure {
  [
    straight(-60.0, 100.0, -160.0, -80.0),
    straight(0.0, 100.0, 0.0, -110.0),
    straight(60.0, 100.0, 160.0, -80.0),
  ]
}

// The same straight strokes, with each end off by up to 10 each way.
pub fn by_steady_hand(ink: [Stroke], seed: Int) -> List<Stroke> {
  var rng = random.new(u64(seed)), drawn = List<Stroke>()
  for one in ink {
    var ends = List<Vec>()
    for end in one.ends() {
      ends.push(end + vec(rng.float() - 0.5, rng.float() - 0.5) * 20.0)
    }

    drawn.push(Stroke(ends))
  }

  drawn
}

// Whether a straight stroke lies along another, with each end off by no more than this.
pub fn lies_along(found: Stroke, meant: Stroke, leeway: F64) -> Bool {
  found.ends().all(end => meant.ends().any(goal => curves.distance(end, goal) <= leeway))
}

// Whether the strokes are just those that were meant, in any order.
pub fn are_strokes(found: [Stroke], meant: [Stroke]) -> Bool {
  found.size == meant.size
    and meant.all(goal => found.count(one => lies_along(one, goal, 50.0)) == 1)
}

pub fn middles_of_marks(guesses: [Guess]) -> List<Vec> { guesses.map(guess => guess.center) }

// It's 300 by 300.
pub fn cross() -> Figure {
  [straight(-150.0, -150.0, 150.0, 150.0), straight(150.0, -150.0, -150.0, 150.0)]
}

// Its strokes are 300 long.
pub fn small_cross() -> Figure {
  [45.0, 135.0].map(degrees => Doodle.dash.at(0.0, 0.0, degrees: degrees))
}

pub fn halved(figure: Figure) -> Figure { figure.map(curve => curve.map(point => point * 0.5)) }

// The ink, with the guesses that its last stroke brings.
pub fn after_drawing(ink: [Stroke]) -> Drawing {
  var drawing = Drawing(ink[..ink.size - 1])
  desk.draw_and_guess(edit drawing, ink[ink.size - 1])
  drawing
}

pub fn strokes_of(guesses: [Guess]) -> List<Stroke> { guesses.flat_map(guess => guess.strokes) }

// The ink, with the fill that F brings.
pub fn after_filling(ink: [Stroke]) -> Drawing {
  var drawing = Drawing(ink)
  desk.offer_fill(edit drawing)
  drawing
}

// A level row of small crosses from (1000, 1000), with one every 400.
pub fn crosses(count: Int) -> List<Stroke> {
  drawn_at(small_cross(), level(count, 1000.0, 1000.0, 400.0))
}
