// How a run's spacing, size and angle are changing. A hand never repeats itself exactly, and a slip
// that's carried on for a dozen marks looks absurd, so a change has to be plain to be believed.
import ./curves
import ./hand { slip }
import ./run { Run }
import ./shape

// A measure at the latest repeat, and what each repeat adds to it.
pub data Trend { level: F64, slope: F64 = 0.0 }

// The best straight line through the values, if it rises or falls by at least `least_change`, and
// by much more than they stray from it. Otherwise their mean.
pub fn Trend.new(values: [F64], least_change: F64) -> Trend {
  mean = curves.mean(values)
  if values.size < 2 { return Trend { level: mean } }

  middle = F64(values.size - 1) / 2.0
  offsets = List.filled_by(values.size, i => (F64(i) - middle, values[i] - mean))
  slope = offsets.sum(((x, y)) => x * y) / offsets.sum(((x, _)) => x * x)
  change = (slope * 2.0 * middle).abs()
  is_plain =
    change >= least_change and offsets.all(((x, y)) => 4.0 * (y - slope * x).abs() <= change)
  if is_plain { Trend { level: mean + slope * middle, slope } } else { Trend { level: mean } }
}

// A length some repeats ahead, or behind. It levels off before it vanishes or takes over the sheet.
pub fn Trend.length_at(self, ahead: Int) -> F64 {
  (@level + @slope * F64(ahead)).clamp(0.3 * @level, 3.0 * @level)
}

pub fn of_size(run: Run) -> Trend {
  sizes =
    List.filled_by(run.repeats(), i => curves.mean(run.repeat(i).map(stroke => stroke.size())))
  if run.is_pair() {
    Trend { level: curves.mean(sizes) }
  } else {
    Trend(sizes, 0.26 * curves.mean(sizes))
  }
}

pub fn of_spacing(run: Run, gaps: [F64], size: Trend) -> Trend {
  // Marks that grow usually spread out too, so that takes less evidence.
  slight = Trend(gaps, 0.08 * curves.mean(gaps))
  if slight.slope * size.slope > 0.0 { return slight }

  // One slip counts twice, since it lengthens one gap and shortens the next.
  Trend(gaps, max(0.32, 2.0 * slip(run.mark_size()) / run.stride()) * curves.mean(gaps))
}

// `spin` is how far each mark turns from the last, beyond any turning with the row.
pub data Turning { follows_row: Bool, spin: F64 }

fn turn_after(run: Run, repeat: Int) -> F64 {
  (earlier, later) = (run.repeat(repeat), run.repeat(repeat + 1))
  turns = List.filled_by(
    run.period,
    i => shape.fit(earlier[i].shape, later[i].shape).turn * later[i].size(),
  )
  turns.sum() / later.sum(stroke => stroke.size())
}

// `headings` has the direction of the row at each repeat.
pub fn of_angle(run: Run, headings: [F64]) -> Turning {
  if run.is_pair() { return Turning { follows_row: true, spin: 0.0 } }

  var row_turn = 0.0, on_sheet: List<F64> = [0.0], on_row: List<F64> = [0.0]
  for i in 0..run.repeats() - 1 {
    row_turn += curves.shortest(headings[i + 1] - headings[i])
    on_sheet.push(on_sheet[i] + turn_after(run, i))
    on_row.push(on_sheet[i + 1] - row_turn)
  }

  stays_upright = row_turn.abs() > 25.0.to_radians()
    and on_sheet.all(angle => angle.abs() < 0.35 * row_turn.abs())
  if stays_upright { return Turning { follows_row: false, spin: 0.0 } }

  Turning { follows_row: true, spin: Trend(on_row, 23.0.to_radians()).slope }
}
