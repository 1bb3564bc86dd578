// The paper that can be reached from the artist's last mark. It's explored along the sides of the
// barriers' cells, which are small enough to get through any opening that isn't plugged.
import ./barriers { Barriers, cell_size, columns, point_of, rows }
import ./curves { Vec }
import ./geometry { Line, Point }
import ./stroke { Guess, Stroke }
import ./swatch { Swatch }

// A node is the top left corner of a cell. It was reached straight from the start, or after
// another.
type Node = unseen | outside | first | after(Int)

// A point of a stroke, and a node of the area that it can be reached from.
pub data Stop { point: Point, node: Int }

pub type Area { barriers: Barriers, start: Point, nodes: List<Node> }

// The nodes that are within this many cells of the point.
fn nodes_round(point: Point, reach: Int) -> List<Int> {
  (column, row) = (point.x / cell_size, point.y / cell_size)
  var nodes = List<Int>()
  for y in max(row + 1 - reach, 0)..min(row + 1 + reach, rows) {
    for x in max(column + 1 - reach, 0)..min(column + 1 + reach, columns) {
      nodes.push(y * columns + x)
    }
  }

  nodes
}

fn neighbors_of(node: Int) -> List<Int> {
  var nodes = List<Int>()
  if node >= columns { nodes.push(node - columns) }
  if node < (rows - 1) * columns { nodes.push(node + columns) }
  if node % columns > 0 { nodes.push(node - 1) }
  if node % columns < columns - 1 { nodes.push(node + 1) }
  nodes
}

fn Area.is_reached(self, node: Int) -> Bool { @nodes[node] is :first | :after(_) }

// Adds this node, and all that's plainly open from it.
fn Area.spread(edit self, from: Int, how: Node) {
  @nodes[from] = how
  var waiting = Deque<Int>()
  waiting.push_back(from)
  while waiting.pop_front() is some(node) {
    for next in neighbors_of(node) {
      if @nodes[next] == :unseen and @barriers.is_plainly_open(point_of(node), point_of(next)) {
        @nodes[next] = :after(node)
        waiting.push_back(next)
      }
    }
  }
}

pub fn Area.new(ink: [Stroke], found: Swatch) -> Area {
  proved require found.is_from(ink)

  start = found.start()
  var area = Area {
    barriers: Barriers(ink, found),
    start,
    nodes: List.filled(rows * columns, :unseen),
  }

  for node in nodes_round(start, 2) {
    if not area.is_reached(node) and area.barriers.let_through([start, point_of(node)]) {
      area.spread(node, :first)
    }
  }

  area
}

// The shortest trail from a node that's been reached to this one, if all that's doubtful is open.
// If there's none, then every node that was tried is outside.
fn Area.likely_trail(edit self, goal: Int) -> List<Int>? {
  var leads_to = Map<Int, Int>(), waiting = Deque<Int>()
  leads_to[goal] = goal
  waiting.push_back(goal)
  while waiting.pop_front() is some(node) {
    if @is_reached(node) {
      var trail: List<Int> = [node]
      while trail[trail.size - 1] != goal {
        trail.push(leads_to.get(trail[trail.size - 1]) else panic("a trail is broken"))
      }

      return trail
    }

    for next in neighbors_of(node) {
      if not leads_to.has(next) and @barriers.passage(point_of(node), point_of(next)) != :closed {
        leads_to[next] = node
        waiting.push_back(next)
      }
    }
  }

  for node, _ in leads_to { @nodes[node] = :outside }
  none
}

// Each try either gets to the node or finds another outline, so only those in the way are judged.
fn Area.reaches(edit self, goal: Int) -> Bool {
  while @nodes[goal] == :unseen {
    trail = @likely_trail(goal) else break
    for i in 1..trail.size {
      if @is_reached(trail[i]) { continue }
      if not @barriers.let_through([point_of(trail[i - 1]), point_of(trail[i])]) { break }
      @spread(trail[i], :after(trail[i - 1]))
    }
  }

  @is_reached(goal)
}

// Whether all that's round this spot has already been found to be outside.
pub fn Area.is_far_from(self, spot: Vec) -> Bool {
  nodes_round(Point.nearest(spot.x, spot.y), 1).all(node => @nodes[node] == :outside)
}

// Some of a line may be in a nook that no node can see into, so each of its points is tried.
fn Area.stop_on(edit self, line: Line) -> Stop? {
  for point in line.points {
    for node in nodes_round(point, 1) {
      if @is_reached(node) and @barriers.is_plainly_open(point, point_of(node)) {
        return Stop { point, node }
      }
    }
  }

  for point in line.points {
    for node in nodes_round(point, 2) {
      if @reaches(node) and @barriers.let_through([point, point_of(node)]) {
        return Stop { point, node }
      }
    }
  }

  none
}

// A stop on each of the guess's strokes, if they're all in the area and touch nothing that bounds
// it.
pub fn Area.stops_for(edit self, guess: Guess) -> List<Stop>? {
  if not guess.is_on_sheet() { return none }

  var stops = List<Stop>()
  for stroke in guess.strokes {
    if not @barriers.let_through(stroke.line.points) { return none }
    stops.push(try @stop_on(stroke.line))
  }

  stops
}

// The points on the way from the start to a stop.
fn Area.trail_to(self, stop: Stop) -> List<Point> {
  var trail: List<Point> = [stop.point, point_of(stop.node)], node = stop.node
  while @nodes[node] is :after(before) {
    node = before
    trail.push(point_of(node))
  }

  trail.push(@start)
  trail.reversed()
}

// The same line, without the points that it goes straight through.
fn without_waypoints(points: [Point]) -> List<Point> {
  List.filled_by(points.size, i => i).filter_map(i => {
    (a, b, c) = (points[max(i - 1, 0)], points[i], points[min(i + 1, points.size - 1)])
    is_passed = (a.x == b.x and b.x == c.x and (b.y - a.y) * (c.y - b.y) > 0)
      or (a.y == b.y and b.y == c.y and (b.x - a.x) * (c.x - b.x) > 0)
    if is_passed { none } else { b }
  })
}

// An unbroken way from the start through all the stops, with a line for each guess's.
pub fn Area.ways_through(self, guesses: [List<Stop>]) -> List<Line> {
  var ways = List<Line>(), last: List<Point> = [@start]
  for stops in guesses {
    var way = List<Point>()
    for stop in stops {
      // It goes back along the last stop's trail, as far as the fork to this one's.
      trail = @trail_to(stop)
      var fork = 0
      while fork + 1 < min(last.size, trail.size) and last[fork + 1] == trail[fork + 1] {
        fork += 1
      }

      way.append(without_waypoints(last[fork..].reversed() + trail[fork + 1..]))
      last = trail
    }

    ways.push(Line(way))
  }

  ways
}
