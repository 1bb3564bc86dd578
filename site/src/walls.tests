// What the tests of a fill draw before they ask for one, and what asking brings.
import ./answers { strokes_of }
import ./curves { Vec }
import ./desk
import ./doodles { Doodle, bricks, fish_scales, level, spaced }
import ./drawing { Drawing }
import ./fill
import ./filler
import ./stroke { Color, Guess, Pen, Stroke }

pub fn the_box() -> Stroke { Stroke(doodles.box(1000.0, 1000.0, 6000.0, 3200.0)) }

// Three bricks from this place on, and two staggered below them.
pub fn five_bricks(x: F64 = 1400.0, y: F64 = 1200.0) -> List<Stroke> {
  bricks(level(3, x, y, 600.0) + level(2, x + 300.0, y + 300.0, 600.0))
}

// Marks 240 across, which go round and round the pattern.
pub fn in_turn(pattern: [(Doodle, Color)], places: [Vec]) -> List<Stroke> {
  List.filled_by(places.size, i => {
    (kind, color) = pattern[i % pattern.size]
    Stroke(kind.at(places[i].x, places[i].y, size: 240.0), pen: Pen { color })
  })
}

pub const ring_and_vee: List<(Doodle, Color)> = [(:ring, :red), (:vee, :blue)]

pub fn checkers() -> List<Stroke> {
  in_turn(ring_and_vee, level(8, 1300.0, 1300.0, 400.0) + level(4, 1700.0, 1700.0, 400.0))
}

pub fn five_scales() -> List<Stroke> {
  places = [
    (4100.0, 2437.0), (4470.0, 2389.0), (4840.0, 2363.0), (4280.0, 2872.0), (4650.0, 2843.0),
  ]
  fish_scales(places)
}

// All that a fill would show after this ink.
pub fn fill_of(ink: [Stroke]) -> List<Guess> {
  fill.allowed(ink, filler.propose(ink) else panic("a fill isn't ready"))
}

pub fn filled(ink: [Stroke]) -> List<Stroke> { strokes_of(fill_of(ink)) }

// The 53 places that bricks have in the box.
pub fn wall() -> List<Vec> {
  spaced(4, 1200.0, 600.0).flat_map(y => level(8, 1400.0, y, 600.0))
    + spaced(3, 1500.0, 600.0).flat_map(y => level(7, 1700.0, y, 600.0))
}

// Three places along the top of the box, and two staggered below them.
pub fn five_downward() -> List<Vec> {
  level(3, 1400.0, 1200.0, 600.0) + level(2, 1700.0, 1500.0, 600.0)
}

pub fn five_upward() -> List<Vec> {
  level(3, 1400.0, 3000.0, 600.0) + level(2, 1700.0, 2700.0, 600.0)
}

// A drawing of this ink, where a fill is pale.
pub fn after_filling(ink: [Stroke]) -> Drawing {
  var drawing = Drawing(ink)
  desk.offer_fill(edit drawing)
  drawing
}
