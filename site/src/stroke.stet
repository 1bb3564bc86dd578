import ./curves { Vec }
import ./geometry { Line, Point }
import ./shape { Kind, Shape }

pub table Color | label: Str | css: Literal {
  black         | "Black"    | "#23232e"
  blue          | "Blue"     | "#1f4f9c"
  red           | "Red"      | "#c8402a"
  gold          | "Gold"     | "#b9801a"
  green         | "Green"    | "#35714a"
}

pub table Nib | label: Str | width: F64 {
  fine        | "Fine"     | 16.0
  medium      | "Medium"   | 27.0
  bold        | "Bold"     | 46.0
}

pub data Pen { color: Color = :black, nib: Nib = :medium }

// A stroke came with the sheet, was drawn by the artist, or is a guess that the artist accepted.
pub type Origin = printed | drawn | guessed

pub type Stroke {
  pub readonly line: Frozen<Line>,
  pub readonly shape: Frozen<Shape>,
  pub readonly pen: Pen,
  pub readonly origin: Origin,
  // How long the pen was down. A guess has the time of the stroke that it copies.
  pub readonly millis: u16,
}

pub fn Stroke.new(
  curve: [Vec],
  pen: Pen = Pen {},
  origin: Origin = :drawn,
  millis: u16 = 0,
  kind: Kind? = none,
) -> Stroke {
  line = curves.to_line(curve)
  shape = Frozen.of(Shape(curves.from_line(line), kind: kind))
  Stroke { line: Frozen.of(line), shape, pen, origin, millis }
}

pub fn Stroke.curve(self) -> List<Vec> { curves.from_line(@line) }

pub fn Stroke.ends(self) -> [Vec; 2] {
  (first, last) = (@line.points[0], @line.points[@line.points.size - 1])
  [curves.vec(F64(first.x), F64(first.y)), curves.vec(F64(last.x), F64(last.y))]
}

pub fn Stroke.chord(self) -> Vec { @ends()[1] - @ends()[0] }

// Whether it's less than a tenth longer than its chord.
pub fn Stroke.is_straight(self) -> Bool { curves.length_of(@curve()) < 1.1 * @chord().length() }

// The angle between the two chords, whichever way each was drawn. It's at most a right angle.
pub fn Stroke.slant_to(self, other: Stroke) -> F64 {
  @chord().cross(other.chord()).abs().atan2(@chord().dot(other.chord()).abs())
}

pub fn Stroke.center(self) -> Vec { @shape.center }

pub fn Stroke.size(self) -> F64 { @shape.size }

pub fn Stroke.is_by_hand(self) -> Bool { @origin == :drawn }

pub fn Stroke.is_like(self, other: Stroke) -> Bool { shape.are_similar(@shape, other.shape) }

// Made by the pen from the source, point for point. This doesn't say where the points went.
pub fn Stroke.is_copy_of(self, source: Stroke) -> Bool {
  @origin == :guessed
    and @pen == source.pen
    and @millis == source.millis
    and @shape.kind == source.shape.kind
    and @line.points.size == source.line.points.size
}

// A copy of this stroke, with each of its points moved.
pub fn Stroke.guessed_at(self, move: fn(Vec) -> Vec) -> Stroke {
  claim result.is_copy_of(self)

  Stroke(@curve().map(move), pen: @pen, origin: :guessed, millis: @millis, kind: @shape.kind)
}

fn scaled(point: Vec, middle: Vec, percent: Int) -> Vec {
  middle + (point - middle) * (F64(percent) / 100.0)
}

// Whether it has the very line that the other would, in a guess that was resized about this middle.
pub fn Stroke.is_resized_from(self, other: Stroke, middle: Vec, percent: Int) -> Bool {
  if @line.points.size != other.line.points.size { return false }

  for i, point in other.line.points {
    moved = scaled(curves.vec(F64(point.x), F64(point.y)), middle, percent)
    if @line.points[i] != Point.nearest(moved.x, moved.y) { return false }
  }

  true
}

pub fn center_of(strokes: [Stroke]) -> Vec {
  curves.center_of(strokes.map(stroke => stroke.center()))
}

// One mark that the pen could add. It may take several strokes, as a cross does.
pub type Guess {
  pub readonly strokes: List<Stroke>,
  pub readonly center: Vec,
  // The number of its row among the offer's rows, of which only a fill has several.
  pub readonly lane: Int,
  // Whether it's the rest of a mark that the artist has begun.
  pub readonly finishes_a_mark: Bool,
  // Its position among the guesses as they were first offered, which it keeps at any size.
  pub readonly number: Int = 0,
}
  // So accepting one never adds to what counts as drawn by hand.
  claim every stroke in @strokes { stroke.origin == :guessed }

pub fn Guess.new(
  take strokes: List<Stroke>,
  lane: Int = 0,
  finishes_a_mark: Bool = false,
) -> Guess {
  proved require every stroke in strokes { stroke.origin == :guessed }

  center = center_of(strokes)
  Guess { strokes, center, lane, finishes_a_mark }
}

pub fn Guess.numbered(self, number: Int) -> Guess { Guess { ..self, number } }

// The same guess, shrunk or grown about its middle. The rest of a mark has to meet what's been
// drawn.
pub fn Guess.resized(self, percent: Int) -> Guess {
  claim identical(result, Guess { ..self, strokes: result.strokes })
  claim result.strokes.size == @strokes.size
  claim every i in 0..@strokes.size { result.strokes[i].is_copy_of(@strokes[i]) }
  claim if percent == 100 or @finishes_a_mark { identical(result, self) }

  // It never turns a line into a dot, or a dot into a line.
  claim every i in 0..@strokes.size {
    result.strokes[i].shape.is_dot() == @strokes[i].shape.is_dot()
  }

  if percent == 100 or @finishes_a_mark { return self }
  Guess {
    ..self,
    strokes: @strokes.map(one => one.guessed_at(point => scaled(point, @center, percent))),
  }
}

pub fn Guess.is_on_sheet(self) -> Bool { @strokes.all(stroke => stroke.line.bounds.is_on_sheet()) }

pub spec fn Guess.copies(self, sources: [Stroke]) -> Bool {
  @strokes.size > 0 and every stroke in @strokes {
    any source in sources { stroke.is_copy_of(source) }
  }
}
