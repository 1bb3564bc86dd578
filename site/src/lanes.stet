// Which rows of a fill a sweep goes along, where the pen reaches several at once.
import ./curves { Vec }
import ./stroke { Guess }
import ./sweep

// To take a second row, the pen has to go along it for this many times its reach. It has to go
// further if it never comes onto that row's line, since a hand strays.
const shortest_pass = 2.0
const longest_straying = 6.0

// A row of a fill, as a sweep sees it.
pub data Lane {
  // Each of its guesses has this as its `lane`.
  number: Int,
  // Its line of middles is `aside` to the right of this, and goes on through gaps and past its
  // ends.
  line: List<Vec>,
  aside: F64,
  width: F64,
  // The middles of its marks, whether they're pale or inked.
  marks: List<Vec>,
}

// How a spot lies to a lane's line.
data Bearing { lane: Int, gap: F64, heading: Vec, is_on_line: Bool }

fn Lane.bearing_of(self, point: Vec) -> Bearing {
  place = curves.nearest_place(@line, point)
  heading = curves.heading_at(@line, place)
  gap = curves.distance(curves.point_at(@line, place) + heading.perpendicular() * @aside, point)
  Bearing { lane: @number, gap, heading, is_on_line: gap < @width / 4.0 }
}

// A point of the pen's trail, and the guesses that it reached on the way from the last.
data Spot { at: Vec, reached: List<Int>, nearest: Bearing? = none }

fn Spot.compare_with(edit self, lane: Lane) {
  bearing = lane.bearing_of(@at)
  if bearing.gap < (@nearest?.gap else F64.infinity()) { @nearest = bearing }
}

// The pen's way among the lanes. Only those count whose marks it has met.
pub type Route { lanes: Frozen<List<Lane>>, spots: List<Spot> = [], met: Set<Int> = Set() }

pub fn Route.new(take lanes: Frozen<List<Lane>>) -> Route { Route { lanes } }

// `reached` has the positions of the guesses that this whole move passes over.
pub fn Route.move_to(edit self, from: Vec, to: Vec, reached: [Int], offered: [Guess], reach: F64) {
  (points, first_new) = (sweep.points_along(from, to, reach), @spots.size)
  for i in 1..points.size {
    here = reached.filter(at => sweep.reaches(points[i - 1], points[i], offered[at], reach))
    @spots.push(Spot { at: points[i], reached: here })
  }

  for lane in @lanes.value {
    is_met = @met.has(lane.number)
      or reached.any(at => offered[at].lane == lane.number)
      or lane.marks.any(
        middle => curves.distance_to([from, to], middle) <= reach + lane.width / 2.0
      )
    if not is_met { continue }

    // A sweep may set out along a row from well before its first mark.
    first = if @met.add(lane.number) { 0 } else { first_new }
    for i in first..@spots.size { @spots[i].compare_with(lane) }
  }
}

// A stretch of the route that's all nearest to one row. `length` is how far it has gone along that.
data Pass {
  lane: Int,
  from: Vec,
  length: F64 = 0.0,
  was_on_line: Bool = false,
  reached: List<Int> = [],
}

fn Route.passes(self) -> List<Pass> {
  var passes = List<Pass>()
  for spot in @spots {
    nearest = spot.nearest else continue
    if passes.last()?.lane != nearest.lane {
      passes.push(Pass { lane: nearest.lane, from: spot.at })
    }

    edit pass = passes[passes.size - 1]
    move = spot.at - pass.from
    (along, across) = (move.dot(nearest.heading).abs(), move.cross(nearest.heading).abs())
    if across <= sweep.widest_slant.tan() * along { pass.length = max(pass.length, along) }
    pass.was_on_line = pass.was_on_line or nearest.is_on_line
    pass.reached.extend(spot.reached)
  }

  passes
}

// The positions of the guesses that the pen reached while it was going along their own row. Where
// it only strays toward another row, or crosses one, it's still on the row that it was.
pub fn Route.taken(self, offered: [Guess], reach: F64) -> Set<Int> {
  passes = @passes()
  longest = passes.map(pass => pass.length).max() else return Set()
  followed = passes.map(pass => {
    least = reach * if pass.was_on_line { shortest_pass } else { longest_straying }
    if pass.length >= min(least, longest) { some(pass.lane) } else { none }
  })

  var lane = followed.filter_map(one => one)[0], taken = Set<Int>()
  for i, pass in passes {
    lane = followed[i] else lane
    for at in pass.reached {
      if offered[at].lane == lane { taken.add(at) }
    }
  }

  taken
}
