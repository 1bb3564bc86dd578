import random
import ./curves { vec }
import ./doodles { Doodle, between, box, level, marks, sides_of, straight }
import ./walls { five_bricks, the_box }

fn area_after(outlines: [Stroke], drawn: [Stroke]) -> Area {
  ink = outlines + drawn
  Area(ink, swatch.find(ink) else panic("no swatch"))
}

fn has(edit area: Area, curve: [Vec]) -> Bool {
  area.stops_for(Guess([Stroke(curve, origin: :guessed)])) is not none
}

// Whether a dot here can be reached from the last of the five bricks, at (2300, 1500).
fn is_in(outlines: [Stroke], x: F64, y: F64) -> Bool {
  var area = area_after(outlines, five_bricks())
  has(edit area, Doodle.dot.at(x, y))
}

test "the area goes round a window, and not into it or out of the box" {
  outlines = [the_box(), Stroke(box(3000.0, 1800.0, 4600.0, 2400.0))]
  expect is_in(outlines, 5000.0, 2100.0) and is_in(outlines, 5999.0, 3199.0)
  expect is_in(outlines, 4000.0, 1799.0) and not is_in(outlines, 4000.0, 1800.0)
  expect not is_in(outlines, 4000.0, 1801.0) and not is_in(outlines, 6001.0, 2000.0)
}

test "an opening counts as closed just if it's under 120 wide, wherever it is and however it faces" (
  shares: [u8; 3],
) {
  (width, is_open) = each((1.0, false), (60.0, false), (118.0, false), (122.0, true))
  middle = vec(between(6000.0, 6100.0, shares[0]), between(4000.0, 4100.0, shares[1]))
  way = curves.toward(between(0.8, 2.3, shares[2]))
  (one, other) = (middle + way * width / 2.0, middle - way * width / 2.0)
  near: List<Vec> = [one, one + way * 9000.0]

  // The opening is between two ends, or between an end and the side of a fork.
  across = way.perpendicular() * 300.0
  far = each(
    [other, other - way * 9000.0].map(p => p),
    [other - across, other + across, other - way * 9000.0].map(p => p),
  )
  outlines = [near, far].map(line => Stroke(each(line, curves.resample_every(line, 25.0))))
  expect is_in(outlines, 10500.0, 4000.0) == is_open
}

test "so does one at the edge of the sheet, or between the ends of one stroke" {
  (width, is_open) = each((119.0, false), (120.0, true))
  expect is_in([Stroke(straight(5000.0, 0.0, 5000.0, 8000.0 - width))], 7000.0, 4000.0) == is_open

  nearly = box(1000.0, 1000.0, 6000.0, 3200.0)[..4] + [vec(1000.0, 1000.0 + width)]
  expect is_in([Stroke(nearly)], 7000.0, 4000.0) == is_open
}

test "a thin mark doesn't poke through a closed opening, but a corner's nook is in the area" {
  wall = [straight(4000.0, 1000.0, 4000.0, 2000.0), straight(4000.0, 2100.0, 4000.0, 3200.0)]
  dense = [the_box().curve()]
    .flat_map(curve => sides_of(curve))
    .map(side => curves.resample_every(side.curve(), 25.0))
  var area = area_after((wall + dense).map(line => Stroke(line)), five_bricks())
  expect has(edit area, straight(3600.0, 2050.0, 3990.0, 2050.0))
  expect not has(edit area, straight(3600.0, 2050.0, 4050.0, 2050.0))
  expect has(edit area, box(1005.0, 2995.0, 1505.0, 3195.0))
}

test "a row of the same marks doesn't bound the area, and a row of others does" {
  (kind, is_open) = each((Doodle.brick, true), (Doodle.zigzag, false))
  fence = marks(kind, 500.0, level(24, 250.0, 4000.0, 500.0))
  expect is_in(fence, 3000.0, 6000.0) == is_open
}

test "marks that are like the artist's, but in no row, bound the area" {
  hatching = (level(3, 1400.0, 1600.0, 200.0) + level(2, 1400.0, 2400.0, 200.0)).map(at => {
    Stroke(Doodle.dash.at(at.x, at.y, size: 700.0, degrees: 80.0))
  })

  var area = area_after(sides_of(box(5000.0, 5000.0, 5700.0, 5700.0)), hatching)
  expect has(edit area, Doodle.dot.at(6000.0, 5300.0))
    and not has(edit area, Doodle.dot.at(5300.0, 5300.0))
}

// The slow model. Whether a coin of this radius can slide from the last brick to each spot, in
// steps of 20, without touching a line or leaving the box.
fn reached_by_coin(lines: [List<Vec>], radius: F64) -> Set<(Int, Int)> {
  var reached = Set<(Int, Int)>(), waiting: List<(Int, Int)> = [(2300, 1500)]
  while waiting.pop() is some((x, y)) {
    spot = vec(F64(x), F64(y))
    if reached.has((x, y)) or lines.any(line => curves.distance_to(line, spot) < radius) {
      continue
    }

    _ = reached.add((x, y))
    waiting.extend([(x + 20, y), (x - 20, y), (x, y + 20), (x, y - 20)])
  }

  reached
}

test "the area is where a coin 120 across can slide, among any lines" (seed: u16) {
  set_time_limit(120s)
  var rng = random.new(u64(seed)), lines: List<List<Vec>> = [box(1000.0, 1000.0, 4000.0, 3000.0)]
  for _ in 0..7 {
    from = vec(1000.0 + 3000.0 * rng.float(), 1900.0 + 1100.0 * rng.float())
    to = vec(1000.0 + 3000.0 * rng.float(), 1900.0 + 1100.0 * rng.float())
    lines.push([from, to])
  }

  // The model's steps aren't exact, so it's run with a coin that's too large and one that's too
  // small.
  (surely, possibly) = (reached_by_coin(lines, 72.0), reached_by_coin(lines, 45.0))
  var area = area_after(lines.map(line => Stroke(line, origin: :printed)), five_bricks())
  for x in 900..4200 by 100 {
    for y in 900..3200 by 100 {
      spot = vec(F64(x), F64(y))
      is_reached = has(edit area, [spot])
      if surely.has((x, y)) { expect is_reached }
      if is_reached and lines.all(line => curves.distance_to(line, spot) > 65.0) {
        expect possibly.has((x, y))
      }
    }
  }
}
