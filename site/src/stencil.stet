// The marks that a fill copies, and where each goes in its repeat.
import ./course { Course }
import ./curves { Vec, vec }
import ./forecast
import ./matching { keys_of, middles_of }
import ./offer
import ./run { Run }
import ./shape
import ./stroke { Stroke }
import ./swatch { Swatch }
import ./trend

// A copy strays from its row by at most this share of the way to the next.
const most_straying = 0.06

// One of the artist's tries at a mark. `twist` turns and scales it for a row that runs due right.
data Sample { strokes: List<Stroke>, twist: Vec, straying: F64 }

// One mark of the pattern. It's `lead` of a stride ahead of its repeat's middle, and `aside` to the
// right.
pub type Stamp {
  pub readonly lead: F64,
  pub readonly aside: F64,
  // The range of a repeat's strokes that it takes.
  pub readonly parts: (Int, Int),
  follows_row: Bool,
  samples: List<Sample>,
}

// A copy of one of the samples, which are taken in turn, for a row that goes this way here.
pub fn Stamp.copy_at(self, center: Vec, heading: Vec, turn: Int) -> List<Stroke> {
  claim every copied in result { copied.origin == :guessed }

  sample = @samples[turn.floor_mod(@samples.size)]
  twist = if @follows_row { sample.twist.rotate(heading) } else { sample.twist }
  (from, to) =
    (stroke.center_of(sample.strokes), center + heading.perpendicular() * sample.straying)
  sample.strokes.map(one => one.guessed_at(point => to + (point - from).rotate(twist)))
}

fn turning_of(row: Run, path: Course) -> trend.Turning {
  trend.of_angle(row, row.centers().map(center => curves.angle_of(path.heading_at(center))))
}

// `apart` is the distance between the rows, and `stride` between the repeats, which may be
// changing.
pub fn stamps_of(
  found: Swatch,
  path: Course,
  apart: F64,
  stride: F64,
  is_spreading: Bool,
) -> List<Stamp> {
  (own, keys, middles) = (found.run, keys_of(found.in_run), middles_of(found.in_run))
  (last, keys_beside) = (keys[keys.size - 1], keys_of(found.beside))

  // Two repeats can't show a change by themselves, but the row beside them can.
  abreast =
    curves.nearest_place(middles_of(found.beside), middles[middles.size - 1]).to_int_clamped()
  from = (abreast - run.repeats_kept / 2).clamp(0, max(found.beside.size - run.repeats_kept, 0))
  beside = Run {
    strokes: keys_beside[from..min(from + run.repeats_kept, found.beside.size)],
    period: 1,
  }

  is_growing = trend.of_size(own).slope != 0.0 or trend.of_size(beside).slope != 0.0
  is_spinning = turning_of(own, path).spin != 0.0 or turning_of(beside, path).spin != 0.0
  follows_row = turning_of(own, path).follows_row
    and turning_of(Run { strokes: keys_beside, period: 1 }, path).follows_row

  // A copy that wasn't like the latest repeat would be an outline, once it had been accepted.
  recent = List.filled_by(min(own.repeats(), forecast.repeats_copied), i => own.repeats() - 1 - i)
  sources = recent.filter(i => {
    i == recent[0] or is_growing or own.repeat(i).all(one => offer.resembles(one, own.latest()))
  })

  usual_aside = curves.mean(middles.map(center => curves.aside_of(path.points, center)))
  own.marks().map(((first, end)) => {
    // Where the mark is from the middle of each repeat, along the row and across it.
    offsets = List.filled_by(own.repeats(), i => {
      (center, base) = (stroke.center_of(own.repeat(i)[first..end]), middles[i])
      vec(
        (center - base).dot(path.heading_at(center.mix(base, 0.5))),
        curves.aside_of(path.points, center) - curves.aside_of(path.points, base),
      )
    })

    is_changing = is_growing or is_spreading
    offset = if is_changing { offsets[offsets.size - 1] } else { curves.center_of(offsets) }
    samples = sources.map(i => {
      strokes = own.repeat(i)[first..end]
      center = stroke.center_of(strokes)

      // A mark that was changing stays as it last was.
      scale = if is_growing { last.size() / keys[i].size() } else { 1.0 }
      spin = if is_spinning { shape.fit(keys[i].shape, last.shape).turn } else { 0.0 }
      facing = path.heading_at(
        if is_spinning { stroke.center_of(own.latest()[first..end]) } else { center }
      )
      strayed = curves.aside_of(path.points, center) - usual_aside - offset.y
      Sample {
        strokes,
        twist: curves.toward(spin - if follows_row { curves.angle_of(facing) } else { 0.0 })
          * scale,
        straying: (forecast.straying_kept * strayed).clamp(
          -most_straying * apart,
          most_straying * apart,
        ),
      }
    })

    Stamp { lead: offset.x / stride, aside: offset.y, parts: (first, end), follows_row, samples }
  })
}
