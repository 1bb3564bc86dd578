import ./answers { guesses }
import ./curves { vec }
import ./doodles { Doodle, by_shaky_hand, row_of, straight, strokes }
import ./guesser

const hub = vec(6000.0, 4000.0)

fn wave_at(x: F64) -> Vec { vec(x, 3000.0 + 600.0 * (x / 1200.0).sin()) }

fn wave() -> List<Vec> { List.filled_by(161, i => wave_at(50.0 * F64(i))) }

// Marks that are square to the wave, and `gap` below it.
fn along_wave(kind: Doodle, gap: F64) -> List<Stroke> {
  strokes(3, n => {
    x = 500.0 + 400.0 * n
    tangent = (wave_at(x + 1.0) - wave_at(x)).normalize_or_zero()
    spot = wave_at(x) + tangent.perpendicular() * gap
    kind.at(spot.x, spot.y, degrees: curves.angle_of(tangent).to_degrees() + 90.0)
  })
}

test "a row follows a wavy outline to its end, turning with it, whichever way that was drawn" {
  row = guesses([Stroke(each(wave(), wave().reversed()))] + along_wave(:dash, 300.0))
  expect 7500.0 < row[row.size - 1].center.x < 8000.0
  for guess in row {
    ends = guess.strokes[0].curve().map(point => curves.distance_to(wave(), point))
    expect ends[0].is_near(150.0, 12.0) and ends[1].is_near(450.0, 12.0)
  }
}

test "a shaky row follows it too, whether it's across it, just clear of it or well off" (
  seed: u16,
) {
  gap = each(0.0, 175.0, 400.0)
  row = guesses([Stroke(wave())] + by_shaky_hand(along_wave(:dash, gap), seed))
  expect row.size >= 12
  expect row.all(guess => curves.distance_to(wave(), guess.center).is_near(gap, 60.0))
}

test "stitches go once round a loop, wherever its join is" {
  (join, step) = (each(0.0, 20.0, 170.0, 352.0), each(15.0, -15.0))
  hoop = List.filled_by(125, i => hub + curves.toward((join + 3.0 * F64(i)).to_radians()) * 1500.0)
  stitches = strokes(3, n => {
    spot = hub + curves.toward((step * n).to_radians()) * 1500.0
    Doodle.dash.at(spot.x, spot.y, degrees: step * n)
  })

  row = guesses([Stroke(hoop)] + stitches)
  expect row.size == 21
  expect row.all(guess => curves.distance(hub, guess.center).is_near(1500.0, 15.0))
}

test "a row stops at a corner of the outline that it follows" {
  y = each(700.0, 1000.0)
  frame = straight(200.0, y, 4100.0, y) + [vec(4100.0, 3000.0), vec(200.0, 3000.0), vec(200.0, y)]
  row = guesses([Stroke(frame)] + row_of([Doodle.ring], 3))
  expect row.map(guess => (guess.center.x / 100.0).round()) == [22.0, 26.0, 30.0, 34.0, 38.0]
}

test "the seam is just the side that the row runs along, whichever way the outline was drawn" {
  frame = [vec(600.0, 3000.0), vec(600.0, 1000.0), vec(4100.0, 1000.0), vec(4100.0, 3000.0)]
  ink = [Stroke(each(frame, frame.reversed()))] + row_of([Doodle.ring], 3)
  expect guesser.propose(ink)?.edge == Stretch { stroke: 0, from: 1, to: 2 }
}

test "an outline that the row is heading for is met, and not followed" {
  row = guesses([Stroke(straight(0.0, 3000.0, 6000.0, 0.0))] + row_of([Doodle.ring], 3))
  expect row.map(guess => guess.center.y.round()) == [1000.0; 4]
}

test "marks that grow stand further off the edge, and don't stop at it" {
  rings = strokes(3, n => Doodle.ring.at(1000.0 + 700.0 * n, 1000.0, size: 200.0 + 40.0 * n))
  row = guesses([Stroke(straight(0.0, 800.0, 12_000.0, 800.0))] + rings)
  expect row.size >= 12 and row.all(guess => guess.strokes[0].line.bounds.top > 800)
}

test "a guess isn't eased off the sheet" {
  outline = Stroke([vec(0.0, 0.0), vec(8.0, 0.0), vec(0.0, 328.0)])
  row = guesses([outline] + strokes(4, n => straight(0.0, 30.0 * n, 1.0, 30.0 * n)))
  expect not row.is_empty() and row.all(guess => guess.strokes[0].line.bounds.left >= 0)
}
