// Marks of several strokes, for the tests to draw.
import random
import ./curves { Vec, vec }
import ./doodles { Doodle, level, straight }
import ./stroke { Stroke }

// The strokes of a mark that takes several, round the origin and in the order that they're drawn.
pub type Figure = List<List<Vec>>

pub fn drawn_at(figure: Figure, places: [Vec]) -> List<Stroke> {
  places.flat_map(at => figure.map(curve => Stroke(curve.map(point => point + at))))
}

// The same strokes in some other order, with some of them drawn from the other end.
pub fn in_any_order(figure: Figure, seed: Int) -> Figure {
  var rng = random.new(u64(seed)), strokes = Figure()
  for curve in figure {
    strokes.push(if rng.below(2) == 0 { curve } else { curve.reversed() })
  }

  rng.shuffle(edit strokes)
  strokes
}

pub fn halved(figure: Figure) -> Figure { figure.map(curve => curve.map(point => point * 0.5)) }

// A brick of 500 by 200, drawn clockwise. Its top and bottom may stick out at each end.
pub fn brick_drawn_round(top: F64 = 0.0, bottom: F64 = 0.0) -> Figure {
  [
    straight(-250.0 - top, -100.0, 250.0 + top, -100.0),
    straight(250.0, -100.0, 250.0, 100.0),
    straight(250.0 + bottom, 100.0, -250.0 - bottom, 100.0),
    straight(-250.0, 100.0, -250.0, -100.0),
  ]
}

pub fn brick_with_ends_last(bottom: F64 = 0.0) -> Figure {
  sides = brick_drawn_round(bottom: bottom)
  [sides[0], sides[2].reversed(), sides[3].reversed(), sides[1]]
}

// A line, and a slightly longer one below it.
pub fn pair_of_lines() -> Figure {
  [straight(-200.0, -50.0, 200.0, -50.0), straight(-210.0, 50.0, 210.0, 50.0)]
}

// Three blades that don't join.
pub fn tuft() -> Figure {
  [
    straight(-60.0, 100.0, -160.0, -80.0),
    straight(0.0, 100.0, 0.0, -110.0),
    straight(60.0, 100.0, 160.0, -80.0),
  ]
}

// It's 300 by 300.
pub fn cross() -> Figure {
  [straight(-150.0, -150.0, 150.0, 150.0), straight(150.0, -150.0, -150.0, 150.0)]
}

// Its strokes are 300 long.
pub fn small_cross() -> Figure {
  [45.0, 135.0].map(degrees => Doodle.dash.at(0.0, 0.0, degrees: degrees))
}

// A level row of small crosses from (1000, 1000), with one every 400.
pub fn crosses(count: Int) -> List<Stroke> {
  drawn_at(small_cross(), level(count, 1000.0, 1000.0, 400.0))
}

// The same straight strokes, with each end off by up to 10 each way.
pub fn by_steady_hand(ink: [Stroke], seed: Int) -> List<Stroke> {
  var rng = random.new(u64(seed)), drawn = List<Stroke>()
  for one in ink {
    var ends = List<Vec>()
    for end in one.ends() {
      ends.push(end + vec(rng.float() - 0.5, rng.float() - 0.5) * 20.0)
    }

    drawn.push(Stroke(ends))
  }

  drawn
}
