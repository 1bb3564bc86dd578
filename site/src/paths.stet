// Strokes as SVG path data.
import ./curves { Vec }
import ./stroke { Stroke }

pub fn polyline(curve: [Vec]) -> Text {
  "M"
    + curve
      .map(point => "{point.x.round().to_int_clamped()},{point.y.round().to_int_clamped()}")
      .join(" ")
}

// A ribbon is filled, and is also edged with a line this wide, which rounds its ends and corners.
pub fn edging(stroke: Stroke) -> F64 {
  stroke.pen.nib.width * if stroke.shape.is_dot() { 1.75 } else { 0.5 }
}

// A band that swells from each end, as the line from a dip pen does.
pub fn ribbon(stroke: Stroke) -> Text {
  curve = stroke.curve()
  length = curves.length_of(curve)
  taper = (length * 0.4).clamp(1.0, 600.0)
  var left = List<Vec>(), right = List<Vec>(), traveled = 0.0
  for i, point in curve {
    (before, after) = (curve[max(i - 1, 0)], curve[min(i + 1, curve.size - 1)])
    traveled += curves.distance(before, point)
    swell = (min(traveled, length - traveled) / taper).clamp(0.0, 1.0).sqrt()
    across = (after - before).normalize_or_zero().perpendicular() * (stroke.pen.nib.width * 0.3)
    left.push(point + across * swell)
    right.push(point - across * swell)
  }

  polyline(left + right.reversed()) + "Z"
}
