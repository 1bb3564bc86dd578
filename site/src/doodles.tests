// Marks of one stroke and outlines, for the tests to draw.
import random
import ./curves { Vec, vec }
import ./offer { Proposal }
import ./run { Run }
import ./stroke { Guess, Origin, Stroke }

pub type Doodle = scale | dash | ring | brick | vee | zigzag | dot

fn arc(degrees: F64) -> List<Vec> {
  List.filled_by(13, i => curves.toward((degrees * F64(i) / 12.0).to_radians()) * 0.5)
}

// Each is about 1 wide.
fn Doodle.form(self) -> List<Vec> {
  match self {
    :scale => arc(180.0).map(point => point - vec(0.0, 0.25))
    :dash => [vec(-0.5, 0.0), vec(0.5, 0.0)]
    :ring => arc(360.0)
    :brick => [vec(-0.5, -0.2), vec(0.5, -0.2), vec(0.5, 0.2), vec(-0.5, 0.2), vec(-0.5, -0.2)]
    :vee => [vec(-0.5, -0.3), vec(0.0, 0.3), vec(0.5, -0.3)]
    :zigzag => List.filled_by(5, i => vec(F64(i) / 4.0 - 0.5, F64(i % 2) * 0.8 - 0.4))
    :dot => [vec(0.0, 0.0), vec(0.0, 0.0)]
  }
}

// The middle of the box round the mark is at x and y, unless it's turned.
pub fn Doodle.at(self, x: F64, y: F64, size: F64 = 300.0, degrees: F64 = 0.0) -> List<Vec> {
  @form().map(point => vec(x, y) + point.rotate(curves.toward(degrees.to_radians())) * size)
}

// The mark as a hand might draw it: a little out of place, size, angle and shape.
pub fn shaky(curve: [Vec], seed: Int) -> List<Vec> {
  var rng = random.new(u64(seed))
  var slips = List<F64>()
  for _ in 0..8 { slips.push(rng.float() * 2.0 - 1.0) }

  points = curves.resample(curve, 24)
  center = curves.center_of(points)
  moved = center + vec(slips[0], slips[1]) * 30.0
  twist = curves.toward(slips[2] * 0.14) * (1.0 + slips[3] * 0.1)
  List.filled_by(points.size, i => {
    wave = F64(i) * 0.3
    wobble = vec(slips[4] * (wave + slips[5] * 3.0).sin(), slips[6] * (wave + slips[7] * 3.0).sin())
    moved + (points[i] - center).rotate(twist) + wobble * 12.0
  })
}

pub fn straight(x1: F64, y1: F64, x2: F64, y2: F64) -> List<Vec> { [vec(x1, y1), vec(x2, y2)] }

// The scale at this position of a level row that starts at (1000, 1000), with one every 400.
pub fn nth_scale(position: Int, origin: Origin = :drawn, y: F64 = 1000.0) -> Stroke {
  Stroke(Doodle.scale.at(1000.0 + 400.0 * F64(position), y), origin: origin, millis: 500)
}

pub fn position_of(scale: Stroke) -> Int {
  (scale.line.bounds.left + scale.line.bounds.right - 1600) / 800
}

// A proposal to carry that row on from its third scale.
pub fn more_scales(count: Int, y: F64 = 1000.0) -> Proposal {
  Proposal {
    run: Run { strokes: List.filled_by(3, i => nth_scale(i, y: y)), period: 1 },
    start: nth_scale(2, y: y).center(),
    guesses: List.filled_by(count, i => Guess([nth_scale(3 + i, origin: :guessed, y: y)])),
  }
}

// `mark` is given 0, 1, 2 and so on.
pub fn strokes(count: Int, mark: fn(F64) -> List<Vec>) -> List<Stroke> {
  List.filled_by(count, i => Stroke(mark(F64(i))))
}

// A level row from (1000, 1000), with a mark every 400, that goes round and round the kinds.
pub fn row_of(kinds: [Doodle], count: Int) -> List<Stroke> {
  List.filled_by(count, i => Stroke(kinds[i % kinds.size].at(1000.0 + 400.0 * F64(i), 1000.0)))
}

pub fn by_shaky_hand(ink: [Stroke], seed: Int) -> List<Stroke> {
  List.filled_by(ink.size, i => Stroke(shaky(ink[i].curve(), seed * 100 + i)))
}

pub fn spaced(count: Int, from: F64, gap: F64) -> List<F64> {
  List.filled_by(count, i => from + gap * F64(i))
}

// The way round a box, clockwise from its top left corner.
pub fn box(left: F64, top: F64, right: F64, bottom: F64) -> List<Vec> {
  [vec(left, top), vec(right, top), vec(right, bottom), vec(left, bottom), vec(left, top)]
}

// A stroke for each side of a figure.
pub fn sides_of(figure: [Vec]) -> List<Stroke> {
  List.filled_by(figure.size - 1, i => Stroke(figure[i..=i + 1]))
}

// Lines from y = 1100 to 1900, each with its top `lean` to the right of its middle.
pub fn hatching(middles: [F64], lean: F64 = 400.0) -> List<Stroke> {
  middles.map(x => Stroke(straight(x + lean, 1100.0, x - lean, 1900.0)))
}

// A share of a range, so that generated values are spread all over it.
pub fn between(low: F64, high: F64, share: u8) -> F64 { low + (high - low) * F64(share) / 255.0 }

pub fn level(count: Int, x: F64, y: F64, gap: F64) -> List<Vec> {
  spaced(count, x, gap).map(across => vec(across, y))
}

pub fn marks(kind: Doodle, size: F64, places: [Vec]) -> List<Stroke> {
  places.map(at => Stroke(kind.at(at.x, at.y, size: size)))
}

pub fn bricks(places: [Vec]) -> List<Stroke> { marks(:brick, 500.0, places) }

pub fn fish_scales(places: [(F64, F64)]) -> List<Stroke> {
  places.map(((x, y)) => Stroke(Doodle.scale.at(x, y, size: 400.0, degrees: -90.0).reversed()))
}
