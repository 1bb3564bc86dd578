fn line(corners: [(Int, Int)]) -> Line { Line(corners.map(((x, y)) => Point { x, y })) }

test "lines touch where they cross, meet at an end, or lie along each other" {
  level = line([(0, 0), (100, 0)])
  expect level.touches(line([(50, -10), (50, 10)]))
  expect level.touches(line([(100, 0), (150, 70)]))
  expect level.touches(line([(90, 0), (300, 0)]))
  expect level.touches(line([(40, 0)]))
}

test "lines that only come close don't touch" {
  expect not line([(0, 0), (100, 0)]).touches(line([(101, 0), (200, 0)]))
  expect not line([(0, 0), (100, 100)]).touches(line([(1, 0), (101, 100)]))
  expect not line([(0, 0), (0, 100), (100, 100)]).touches(line([(50, 50)]))
}

test "only the part that's asked about counts" {
  corner = line([(0, 0), (100, 0), (100, 100)])
  stitch = line([(50, -10), (50, 10)])
  expect stitch.touches_part(corner, 0, 1)
  expect not stitch.touches_part(corner, 1, 2)
}

type Small = Int where 0 <= it <= 3

// On a grid this small, two segments that meet do so at a fraction with a denominator up to 18.
fn share_a_point(a: Point, b: Point, c: Point, d: Point) -> Bool {
  for parts in 1..=18 {
    for s in 0..=parts {
      for t in 0..=parts {
        same_x = a.x * parts + (b.x - a.x) * s == c.x * parts + (d.x - c.x) * t
        same_y = a.y * parts + (b.y - a.y) * s == c.y * parts + (d.y - c.y) * t
        if same_x and same_y { return true }
      }
    }
  }

  false
}

test "segments meet just when a search finds a point on both" (ends: [(Small, Small); 4]) {
  p = ends.map(((x, y)) => Point { x, y })
  expect segments_meet(p[0], p[1], p[2], p[3]) == share_a_point(p[0], p[1], p[2], p[3])
}

test "a spot goes to the nearest point of the grid" (x: i16, y: i16) {
  off = each(-0.49, 0.0, 0.49)
  expect Point.nearest(F64(x) + off, F64(y) - off) == Point { x, y }
}
