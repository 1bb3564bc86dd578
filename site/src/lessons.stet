// The first few marks that "Show me" draws on each sheet.
import ./curves { Vec, vec }
import ./stroke { Color }
import ./subjects { Subject }

// These are written as the art is, round the origin.
const scale = "scale: -12,-23 3,-19 13,-8 14,6 5,18 -11,23"
const brick = "brick: -29,-12 0,-13 29,-12 | 30,0 29,12 | 0,13 -29,12 | -30,0 -29,-11"
const falling = "stitch: -11,-11 1,0 11,11"
const rising = "stitch: -11,11 0,1 11,-11"
const leaf = "leaf: 0,34 -15,8 -11,-18 0,-36 | 12,-16 15,8 0,34"
const berry = "berry: 0,-8 6,-6 8,0 6,6 0,8 -6,6 -8,0 -6,-6 0,-8"

pub data Step { curve: List<Vec>, color: Color }

fn step(art: Str, color: Color, at: Vec, degrees: F64) -> Step {
  twist = curves.toward(degrees.to_radians())
  Step { curve: subjects.parse_curve(art).map(point => at + point.rotate(twist)), color }
}

fn cross(at: Vec, degrees: F64) -> List<Step> {
  [step(falling, :red, at, degrees), step(rising, :red, at, degrees)]
}

fn wreath_step(index: Int) -> Step {
  degrees = 200.0 + 11.25 * F64(index)
  at = vec(6000.0, 4000.0) + curves.toward(degrees.to_radians()) * 2200.0
  if index % 2 == 0 {
    step(leaf, :green, at, degrees + 130.0)
  } else {
    step(berry, :red, at, degrees)
  }
}

pub fn steps_for(subject: Subject) -> List<Step> {
  match subject {
    :fish => [
      step(scale, :red, vec(3800.0, 2530.0), -19.0),
      step(scale, :red, vec(4130.0, 2440.0), -9.0),
      step(scale, :red, vec(4470.0, 2400.0), -7.0),
    ]
    :cottage => [
      step(brick, :red, vec(2870.0, 6800.0), 1.5),
      step(brick, :red, vec(3550.0, 6810.0), -1.5),
      step(brick, :red, vec(4230.0, 6800.0), 0.0),
    ]
    :hoop => cross(vec(5400.0, 2880.0), -60.0)
      + cross(vec(5650.0, 2585.0), -38.0)
      + cross(vec(5995.0, 2425.0), -15.0)
    :blank => List.filled_by(6, wreath_step)
  }
}
