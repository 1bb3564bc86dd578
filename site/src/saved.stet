// The artist's strokes, as they're kept in the browser. Guesses and printed outlines aren't saved.
import json { Json }
import ./curves { Vec }
import ./shape { Kind }
import ./stroke { Color, Nib, Pen, Stroke }

pub data SavedStroke {
  // The move to each point from the one before, as x and then y. That's shorter than the points.
  moves: List<i32>,
  color: Color,
  nib: Nib,
  was_guessed: Bool,
  millis: u16,
  // Older saves have none, and there it goes by the stroke's size.
  kind: Kind? = none,
} where moves.size >= 2

// The key is the name of a sheet's subject.
pub data Sketchbook { sheets: Map<Text, List<SavedStroke>> = Map() }
pub Sketchbook is Json

fn SavedStroke.new(stroke: Stroke) -> SavedStroke {
  var moves = List<i32>(), x = 0, y = 0
  for point in stroke.line.points {
    moves.extend([i32(point.x - x), i32(point.y - y)])
    (x, y) = (point.x, point.y)
  }

  SavedStroke {
    moves,
    color: stroke.pen.color,
    nib: stroke.pen.nib,
    was_guessed: stroke.origin == :guessed,
    millis: stroke.millis,
    kind: stroke.shape.kind,
  }
}

fn SavedStroke.restored(self) -> Stroke {
  claim result.origin == if @was_guessed { :guessed } else { :drawn }
  claim result.millis == @millis
  claim if @kind is some(saved) { result.shape.kind == saved }

  var curve = List<Vec>(), point = curves.vec(0.0, 0.0)
  for i in 0..@moves.size / 2 {
    point += curves.vec(F64(@moves[2 * i]), F64(@moves[2 * i + 1]))
    curve.push(point)
  }

  Stroke(
    curve,
    pen: Pen { color: @color, nib: @nib },
    origin: if @was_guessed { :guessed } else { :drawn },
    millis: @millis,
    kind: @kind,
  )
}

pub fn pack(ink: [Stroke]) -> List<SavedStroke> {
  // A reload can't turn the artist's strokes into the pen's, or the other way round.
  spec own = ink.filter(stroke => stroke.origin != :printed)
  claim result.size == own.size
  claim every i in 0..own.size {
    result[i].was_guessed == (own[i].origin == :guessed) and result[i].millis == own[i].millis
  }

  // Nor can it turn a line into a dot.
  claim every i in 0..own.size { result[i].kind == own[i].shape.kind }

  ink.filter(stroke => stroke.origin != :printed).map(stroke => SavedStroke(stroke))
}

pub fn Sketchbook.ink_of(self, name: Str) -> List<Stroke> {
  (@sheets.get(name) else return []).map(stroke => stroke.restored())
}
