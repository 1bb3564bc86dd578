import ./curves { Vec, vec }
import ./doodles { Doodle, box, spaced, straight }
import ./subjects { Subject }
import ./walls {
  accepted, are_at, bricks, checkers, fill_of, filled, five_bricks, five_scales, in_turn, level,
  marks, place_of, ring_and_vee, the_box, wall,
}

// The places of the artist's marks and of their fill.
fn covered(outlines: [Stroke], drawn: [Stroke]) -> List<Vec> {
  (drawn + filled(outlines + drawn)).map(place_of)
}

fn wall_without(gaps: [(F64, F64)]) -> List<Vec> { wall().filter(at => not gaps.has((at.x, at.y))) }

test "five bricks fill the box, from a corner or from the middle" {
  expect are_at(
    covered([the_box()], each(five_bricks(), five_bricks(x: 2900.0, y: 2100.0))),
    wall(),
  )
}

test "a fill goes round a window, and its rows resume beyond it" {
  window = Stroke(box(3000.0, 1800.0, 4600.0, 2400.0))
  gaps = [3200.0, 3800.0, 4400.0].flat_map(x => [(x, 1800.0), (x, 2400.0)])
    + spaced(4, 2900.0, 600.0).map(x => (x, 2100.0))
  expect are_at(covered([the_box(), window], five_bricks()), wall_without(gaps))
}

test "a wall with an opening of 60 stops a fill, and one with a wide opening doesn't" {
  closed = filled([the_box(), Stroke(straight(3650.0, 1000.0, 3650.0, 3140.0))] + five_bricks())
  expect closed.size == 20 and closed.all(brick => brick.line.bounds.right < 3650)

  open = covered([the_box(), Stroke(straight(3650.0, 1000.0, 3650.0, 2100.0))], five_bricks())
  gaps = [(3800.0, 1200.0), (3800.0, 1800.0), (3500.0, 1500.0), (3500.0, 2100.0)]
  expect are_at(open, wall_without(gaps))
}

test "red rings and blue vees make a checkerboard" {
  all = checkers() + filled([the_box()] + checkers())
  expect all.size == 60
  for row in 0..5 {
    for column in 0..12 {
      at = vec(1300.0 + 400.0 * F64(column), 1300.0 + 400.0 * F64(row))
      model = in_turn(ring_and_vee, [at, at])[(row + column) % 2]
      expect all.any(mark => {
        curves.distance(place_of(mark), at) <= 50.0
          and mark.pen == model.pen
          and mark.is_like(model)
      })
    }
  }
}

test "the nearest 500 come first, and then 500 more in the same rows" {
  drawn = marks(:ring, 120.0, level(3, 5750.0, 4000.0, 250.0) + level(2, 5750.0, 4250.0, 250.0))
  first = filled(drawn)
  expect first.size == 500 and propose(drawn)?.has_more == true
  expect first.all(ring => curves.distance(place_of(ring), vec(6000.0, 4250.0)) <= 3400.0)

  all = (drawn + first + filled(drawn + first)).map(place_of)
  expect all.size == 1005
  expect all.all(one => all.count(other => curves.distance(one, other) <= 180.0) == 1)
  expect all.all(one => [one.x, one.y].all(part => (part + 2.0).floor_mod(250.0) < 4.0))
}

test "the cottage's wall is filled round its window and door" {
  first = accepted(Subject.cottage.outlines() + bricks(level(3, 2900.0, 6830.0, 600.0)))
  ink = accepted(first + bricks(level(2, 3200.0, 6530.0, 600.0)))
  all = (ink + filled(ink)).filter(one => one.origin != :printed).map(place_of)
  expect all.size >= 65
  expect all.any(at => 6140.0 < at.x < 7350.0 and 5000.0 < at.y < 5800.0)
  expect all.any(at => 4700.0 < at.x < 6000.0 and at.y < 4700.0)
  expect all.any(at => 7350.0 < at.x < 8650.0 and at.y < 4940.0)
  expect all.any(at => at.x > 8650.0 and at.y > 5600.0)
  for at in all {
    expect 2500.0 < at.x < 9500.0 and 3740.0 < at.y < 7000.0
    expect not (4700.0 < at.x < 6000.0 and 4700.0 < at.y < 5930.0)
    expect not (7350.0 < at.x < 8650.0 and at.y > 5200.0)
  }
}

test "the fish is filled from gill to tail and from back to belly, in rows that bend with its back" {
  outlines = Subject.fish.outlines()
  (back, belly, gill) = (outlines[0].curve(), outlines[1].curve(), outlines[3].curve())
  guesses = fill_of(outlines + five_scales())
  middles = guesses.map(guess => place_of(guess.strokes[0]))
  expect guesses.size >= 55
  expect middles.any(at => at.x < 4000.0) and middles.any(at => at.x > 8300.0)
  expect middles.any(at => at.y < 2600.0) and middles.any(at => at.y > 5400.0)
  for at in middles {
    expect curves.aside_of(back, at) > 0.0 and curves.aside_of(belly, at) < 0.0
    expect curves.aside_of(gill, at) < 0.0 and at.x < 9180.0
  }

  for i in 1..guesses.size {
    if guesses[i].row != guesses[i - 1].row { continue }
    (before, after) = (middles[i - 1], middles[i])
    expect curves.distance_to(back, after).is_near(curves.distance_to(back, before), 50.0)
    skips_drawn = five_scales()
      .any(one => before.x < place_of(one).x < after.x and place_of(one).y.is_near(after.y, 250.0))
    expect skips_drawn or 275.0 <= curves.distance(before, after) <= 465.0
  }
}
