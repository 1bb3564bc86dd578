// How one stroke differs from another, and whether the two could be the same mark.
import ./curves { Vec }
import ./shape
import ./stroke { Stroke }

// What happened to a stroke from one repeat to the next. `growth` is a logarithm.
pub data Difference { step: Vec, growth: F64, turn: F64, mismatch: F64 }

pub fn Difference.new(from: Stroke, to: Stroke) -> Difference {
  fit = shape.fit(from.shape, to.shape)
  Difference {
    step: to.center() - from.center(),
    growth: (to.size() / from.size()).ln(),
    turn: fit.turn,
    mismatch: fit.mismatch,
  }
}

// How much the two strokes differ in shape, size and angle.
pub fn Difference.unlikeness(self) -> F64 { @mismatch + @growth.abs() + @turn.abs() }

// Whether two strokes are alike, and have about the same size and angle.
pub fn are_fellows(a: Stroke, b: Stroke) -> Bool {
  difference = Difference(a, b)
  a.is_like(b) and difference.growth.abs() < 0.45 and difference.turn.abs() < 35.0.to_radians()
}

// Whether the stroke could be one more of these marks, however it may be turned. A line that's
// square to them couldn't.
pub fn is_kind_of(stroke: Stroke, marks: [Stroke]) -> Bool {
  marks.any(mark => {
    is_across =
      stroke.is_straight() and mark.is_straight() and stroke.slant_to(mark) > 45.0.to_radians()
    stroke.is_like(mark) and not is_across
  })
}
