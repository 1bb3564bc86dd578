// Carries a run on along a track, with copies of the artist's own marks.
import ./curves
import ./run { Run }
import ./stroke { Guess, Stroke }
import ./track { Track }
import ./trend { Trend, Turning }

// The guesses copy this many of the latest repeats in turn, so that they vary as the artist's do.
pub const repeats_copied = 3

// This much of a mark's straying from the track is copied with it.
pub const straying_kept = 0.5

const most_guesses = 200

pub data Forecast {
  run: Run,
  track: Track,
  // Where each of the run's repeats is on the track.
  places: List<F64>,
  spacing: Trend,
  size: Trend,
  turning: Turning,
}

pub fn Forecast.new(take run: Run, take path: Track) -> Forecast {
  places = run.centers().map(center => path.place_of(center))
  size = trend.of_size(run)
  gaps = List.filled_by(places.size - 1, i => (places[i + 1] - places[i]).abs())
  spacing = if path.guide is :row(true) {
    Trend { level: F64(track.detail) }
  } else {
    trend.of_spacing(run, gaps, size)
  }

  turning = trend.of_angle(run, places.map(place => path.heading_at(place)))
  Forecast { run, track: path, places, spacing, size, turning }
}

// How far along the track a copy of this mark is from the middle of its repeat.
fn Forecast.lead_of(self, mark: [Stroke], source: Int, ahead: Int) -> F64 {
  behind = source - (@run.repeats() - 1)
  lead = @track.place_of(stroke.center_of(mark)) - @places[source]
  lead * @spacing.length_at(ahead) / @spacing.length_at(behind)
}

// Copies a mark of the repeat `source`, for the repeat that's `ahead` of the latest, at `place`.
fn Forecast.copy_of(self, mark: [Stroke], source: Int, ahead: Int, place: F64) -> Guess {
  claim result.strokes.size == mark.size
  claim every i in 0..mark.size { result.strokes[i].is_copy_of(mark[i]) }

  behind = source - (@run.repeats() - 1)
  center = stroke.center_of(mark)
  from = @track.place_of(center)
  to = place + @lead_of(mark, source, ahead)

  row_turn = @track.heading_at(to) - @track.heading_at(from)
  spin = @turning.spin * F64(ahead - behind)
  scale = @size.length_at(ahead) / @size.length_at(behind)
  twist = curves.toward(if @turning.follows_row { row_turn + spin } else { spin }) * scale

  straying = stroke.center_of(@run.repeat(source)) - @track.point_at(@places[source])
  aside = center - @track.point_at(from) - straying * (1.0 - straying_kept)
  landing = @track.point_at(to) + aside.rotate(curves.toward(row_turn)) * scale
  Guess(mark.map(one => one.guessed_at(point => landing + (point - center).rotate(twist))))
}

// The rest of the row, up to the end of the track or the edge of the sheet.
pub fn Forecast.guesses(self) -> List<Guess> {
  claim every guess in result { guess.copies(@run.strokes) }

  repeats = @run.repeats()
  copied = min(repeats, repeats_copied)
  marks = @run.marks()
  var guesses = List<Guess>(), place = @places[repeats - 1]
  var last = @track.place_of(stroke.center_of(@run.latest()[marks[marks.size - 1].0..]))
  for ahead in 1..=most_guesses / marks.size {
    place += @spacing.length_at(ahead)
    if place > @track.end() { break }

    source = repeats - copied + (ahead - 1) % copied
    for (from, to) in marks {
      mark = @run.repeat(source)[from..to]
      lead = @lead_of(mark, source, ahead)
      place += @track.detour(last, place + lead)
      last = place + lead
      guess = @copy_of(mark, source, ahead, place)
      if not guess.is_on_sheet() { return guesses }
      guesses.push(guess)
    }
  }

  guesses
}
