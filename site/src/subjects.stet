// The sheets of the sketchbook, and the outlines that are printed on them.
import ./curves { Vec }
import ./stroke { Pen, Stroke }

pub table Subject | label: Str | hint: Str                         | hint_x: Int                        | hint_y: Int {
  fish            | "Scales"   | "Draw three scales along my back" | 6200                               | 4200
  cottage         | "Bricks"   | "Lay three bricks along the wall" | 6000                               | 4300
  hoop            | "Stitches" | "Sew three stitches on my edge"   | 5200                               | 4000
  blank           | "Blank"    | "Draw an outline of your own, then three small marks beside it" | 6000 | 4000
}

const fish_art: Str = embed "art/fish.txt"
const cottage_art: Str = embed "art/cottage.txt"
const hoop_art: Str = embed "art/hoop.txt"

table art_of(subject: Subject) -> Str {
  :fish    => fish_art
  :cottage => cottage_art
  :hoop    => hoop_art
  :blank   => ""
}

// The art is measured in tens of the sheet's units.
fn parse_knot(pair: Str) -> Vec {
  numbers =
    pair.split(',').list().map(number => number.to_float() else panic("a bad knot in the art"))
  curves.vec(numbers[0], numbers[1]) * 10.0
}

// A line of art has a name, a colon, and the knots that a curve goes through. A bar makes a corner
// of the knot before it.
pub fn parse_curve(line: Str) -> List<Vec> {
  var curve = List<Vec>()
  for piece in (line.cut(':').1 else panic("a line of art has no name")).split('|') {
    var knots = piece.words().list().map(pair => parse_knot(pair))
    if curve.pop() is some(corner) { knots.insert(0, corner) }
    curve.extend(curves.resample_every(curves.through(knots, 10), 40.0))
  }

  curve
}

pub table Tint | css: Literal {
  apricot      | "#fde9c9"
  rose         | "#fbdcd0"
  sky          | "#e0e9f1"
  sage         | "#e8efdc"
  paper        | "#fffcf4"
}

// A patch of color under the ink. Its line of art has a name such as "rose wash".
pub data Wash { tint: Tint, curve: List<Vec> }

// Washes are a little out of register, as in a print that was made by hand.
const misregister = curves.vec(60.0, 50.0)

fn tint_of(line: Str) -> Tint? { Tint.from_name(line.cut_text(" wash:").0) }

pub fn Subject.washes(self) -> List<Wash> {
  art_of(self).lines().filter_map(line => {
    tint_of(line)
      .map(tint => Wash { tint, curve: parse_curve(line).map(point => point + misregister) })
  })
}

pub fn Subject.outlines(self) -> List<Stroke> {
  lines = art_of(self).lines().filter(line => tint_of(line) is none)
  lines.map(line => Stroke(parse_curve(line), pen: Pen { nib: :bold }, origin: :printed))
}
