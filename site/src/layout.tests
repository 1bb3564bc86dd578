import ./doodles { Doodle, between, bricks, by_shaky_hand, level, marks, spaced, strokes }
import ./stroke { Stroke }
import ./subjects { Subject }
import ./walls { five_scales, the_box }

fn layout_of(ink: [Stroke]) -> Layout {
  found = swatch.find(ink) else panic("no swatch")
  Layout(found, course.find(ink[..found.drawn], found))
}

fn rows_of(ink: [Stroke]) -> List<List<Vec>> {
  var rows = Map<Int, List<Vec>>()
  for slot in layout_of(ink).grid().slots { rows.get_or_insert(slot.lane, []).push(slot.center) }
  rows.values()
}

test "straight rows keep their spacing, distance and stagger all over the sheet" (shares: [u8; 4]) {
  (gap, apart) =
    (between(350.0, 700.0, shares[0]), between(250.0, 600.0, shares[1]) * each(1.0, -1.0))
  (stagger, way) = (gap * each(0.0, 0.3, 0.5), curves.toward(between(0.1, 1.4, shares[2])))
  origin = vec(between(3000.0, 9000.0, shares[3]), 4000.0)
  drawn = level(3, 0.0, 0.0, gap) + level(2, stagger, apart, gap)
  ink = marks(:ring, 200.0, drawn.map(at => origin + at.rotate(way)))

  var taken = Set<(Int, Int)>()
  for center in rows_of(ink).flat_map(row => row) + ink.map(one => one.center()) {
    row = way.cross(center - origin) / apart
    column = (way.dot(center - origin) - row.round() * stagger) / gap
    expect row.is_near(row.round(), 0.1) and column.is_near(column.round(), 0.1)
    expect taken.add((row.round().to_int_clamped(), column.round().to_int_clamped()))
  }

  expect F64(taken.size).is_near(12000.0 * 8000.0 / (gap * apart.abs()), 0.05 * F64(taken.size))
}

// Whether each gap of a row is within a quarter of this one, apart from any that skip some marks.
fn is_spaced(row: [Vec], gap: F64, most_skips: Int) -> Bool {
  gaps = curves.gaps_of(row)
  gaps.all(one => one >= 0.75 * gap) and gaps.count(one => one > 1.25 * gap) <= most_skips
}

test "rows that bend keep their spacing and their distance" {
  outlines = Subject.fish.outlines()
  back = outlines[0].curve()
  for row in rows_of(outlines + five_scales()) {
    on_fish = row.filter(center => 3600.0 < center.x < 8000.0 and 2300.0 < center.y < 6000.0)
    if on_fish.size < 2 { continue }
    expect is_spaced(on_fish, 370.0, 1)
    depths = on_fish.map(center => curves.distance_to(back, center))
    expect depths.all(depth => depth.is_near(depths[0], 50.0))
  }
}

test "a row that goes round a loop meets itself evenly" {
  places = [(2500.0, spaced(8, 200.0, 9.0)), (2150.0, [204.0, 214.0].map(one => one))].flat_map(
    ((radius, angles)) => angles.map(
      one => vec(6000.0, 4000.0) + curves.toward(one.to_radians()) * radius
    )
  )

  inner = rows_of(marks(:ring, 250.0, places)).filter(row => {
    600.0 < curves.distance(row[0], vec(6000.0, 4000.0)) < 2000.0
  })

  expect inner.size == 4 and inner.all(row => is_spaced(row + [row[0]], 375.0, 0))
}

test "a shaky pair takes the spacing of the long row beside it, and is staggered to the end" (
  seed: u16,
) {
  ink = by_shaky_hand(
    bricks(level(15, 1400.0, 1200.0, 600.0) + level(2, 1700.0, 1500.0, 600.0)),
    seed,
  )
  plan = layout_of(ink)
  expect plan.stride.is_near(600.0, 6.0) and plan.stagger.abs().is_near(300.0, 80.0)
}

test "a second row with a spacing of its own sets the fill's" {
  ink = marks(:ring, 200.0, level(10, 1000.0, 1000.0, 400.0) + level(3, 1200.0, 1300.0, 600.0))
  expect layout_of(ink).stride.is_near(600.0, 1.0)
}

fn guesses_after(ink: [Stroke]) -> List<Stroke> {
  plan = layout_of(ink)
  nearest =
    plan.grid().slots.sorted_by(slot => curves.distance(slot.center, plan.anchor).to_int_clamped())
  nearest[..60].flat_map(slot => plan.guess_at(slot).strokes)
}

test "marks that were growing, spinning and closing up stay as they last were" {
  count = each(2, 3)
  row = [1000.0, 1500.0].flat_map(y => {
    strokes(3, n => {
      Doodle.vee.at(
        1000.0 + 900.0 * n - 100.0 * n * n,
        y,
        size: 250.0 + 60.0 * n,
        degrees: 20.0 * n,
      )
    })
  })

  ink = row[..3 + count]
  last = ink[ink.size - 1]
  expect layout_of(ink).stride.is_near(if count == 2 { 800.0 } else { 600.0 }, 15.0)
  for mark in guesses_after(ink) {
    expect mark.size().is_near(last.size(), 3.0) and mark.slant_to(last) < 0.03
  }
}

test "the copies vary as the artist's last three marks do" {
  ink = by_shaky_hand(bricks(level(3, 1400.0, 1200.0, 600.0) + level(4, 1700.0, 1500.0, 600.0)), 7)
  copies = guesses_after([the_box()] + ink)
  expect ink[4..].all(mark => copies.count(one => one.size().is_near(mark.size(), 2.0)) >= 15)
  expect copies.all(one => ink[4..].any(mark => one.size().is_near(mark.size(), 2.0)))
}

test "marks turn with a bend, unless the artist's stayed upright" {
  turn = each(0.0, 1.0)
  places = spaced(8, -30.0, 9.0).map(one => (2500.0, one)) + [(2150.0, -5.0), (2150.0, 5.0)]
  ink = places.map(((radius, degrees)) => {
    at = vec(6000.0, 5000.0) + curves.toward((degrees - 90.0).to_radians()) * radius
    Stroke(Doodle.vee.at(at.x, at.y, size: 250.0, degrees: degrees * turn))
  })

  for mark in guesses_after(ink) {
    way = if turn == 0.0 {
      vec(1.0, 0.0)
    } else {
      (mark.center() - vec(6000.0, 5000.0)).perpendicular()
    }

    expect curves.turn_between(way, mark.chord()).abs() < 0.06
  }
}

test "a row that closed up to almost nothing goes on at its last gap" {
  xs = [1000.0, 1400.0, 1620.0, 1742.0, 1810.0, 1848.0]
  ink = marks(:dot, 0.0, [1000.0, 1300.0].flat_map(y => xs.map(x => vec(x, y))))
  expect layout_of(ink).stride.is_near(38.0, 1.0)
}
