// Which strokes join up into one mark.
import ./curves
import ./stroke { Stroke }

fn comes_near(stroke: Stroke, other: Stroke, gap: F64) -> Bool {
  curve = other.curve()
  stroke.curve().any(point => curves.distance_to(curve, point) < gap)
}

fn do_join(a: Stroke, b: Stroke) -> Bool {
  (size, apart) = (max(a.size(), b.size()), curves.distance(a.center(), b.center()))
  if apart > a.size() + b.size() { return false }

  a.line.touches(b.line)
    or apart < 0.3 * size
    or comes_near(a, b, 0.1 * size)
    or comes_near(b, a, 0.1 * size)
}

// Two strokes may be joined only by a later one, as a brick's top and bottom are by its ends.
pub fn are_one_mark(strokes: [Stroke]) -> Bool {
  var joined: List<Stroke> = strokes[..1], loose: List<Stroke> = strokes[1..]
  while loose.find_where(one => joined.any(other => do_join(one, other))) is some(next) {
    joined.push(loose.remove(next))
  }

  loose.is_empty()
}

// The range of these strokes that each mark takes. A mark is as many strokes as come one after
// another and join up.
pub fn marks_of(strokes: [Stroke]) -> List<(Int, Int)> {
  claim every mark in result { 0 <= mark.0 < mark.1 <= strokes.size }

  var marks = List<(Int, Int)>(), from = 0
  while from < strokes.size {
    var to = strokes.size
    while to > from + 1 and not are_one_mark(strokes[from..to]) { to -= 1 }
    marks.push((from, to))
    from = to
  }

  marks
}
