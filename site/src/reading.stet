// What the pen has noticed about a row, in words.
import ./forecast { Forecast }
import ./run { Run }
import ./stroke { Stroke }
import ./track { Guide }

pub data Reading {
  sample: List<Stroke>,
  pattern: Text,
  course: Text,
  spacing: Text,
  size: Text,
  angle: Text,
}

table course_of(guide: Guide) -> Str {
  :straight => "Straight on"
  :arc      => "Round a curve"
  :edge(_)  => "Along an outline"
  :row(_)   => "Beside a row"
}

fn change_of(slope: F64, rising: Str, falling: Str) -> Text {
  if slope > 0.0 { rising } else if slope < 0.0 { falling } else { "Steady" }
}

// A fill's marks neither spread, grow nor spin.
pub fn Reading.steady(run: Run, course: Str) -> Reading {
  marks = run.whole_marks().size
  Reading {
    sample: run.strokes[max(run.strokes.size - 3 * run.period, 0)..],
    pattern: if marks > 1 {
      "{marks} marks in turn"
    } else if run.period > 1 {
      "A mark of {run.period} strokes"
    } else {
      "One mark"
    },
    course,
    spacing: "Steady",
    size: "Steady",
    angle: "Steady",
  }
}

pub fn Reading.new(outlook: Forecast) -> Reading {
  Reading {
    ..Reading.steady(outlook.run, course_of(outlook.track.guide)),
    spacing: if outlook.track.guide is :row(true) {
      "In step"
    } else {
      change_of(outlook.spacing.slope, "Widening", "Tightening")
    },
    size: change_of(outlook.size.slope, "Growing", "Shrinking"),
    angle: change_of(outlook.turning.spin, "Turning right", "Turning left"),
  }
}
