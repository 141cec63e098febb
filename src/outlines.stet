// Says whether two blocks are within a distance of each other. The arithmetic is exact, in whole
// centimeters, so a block that's just at the edge of a spray's reach isn't left to rounding.
must only panic explicitly

// Meters on a flat grid. The range holds a southern UTM zone that's carried on past the equator, as
// in Ecuador, and keeps the products in an i128.
pub type Coordinate = Decimal(2) where -12_000_000 <= it <= 12_000_000
pub type Distance = Coordinate where it >= 0

// East, then north.
pub type Point = (Coordinate, Coordinate)

// The corners of a block, in order around it. The first may be repeated at the end.
pub type Corners = List<Point> where it.size >= 3, "needs at least 3 corners"

// A survey can have thousands of corners, so the edges are kept in stretches. Most of those are too
// far from each other for their edges to be compared.
pub type Outline { corner: Point, bounds: Bounds, edge_count: Size, stretches: List<Stretch> }

type Stretch { bounds: Bounds, edges: List<Edge> }

pub fn Outline.new(corners: Corners) -> Outline {
  var edges = List<Edge>()
  for at, start in corners {
    end = corners[(at + 1) % corners.size]
    if start != end { edges.push(Edge { index: edges.size, start, end }) }
  }

  if edges.is_empty() {
    edges.push(Edge { index: 0, start: corners[0], end: corners[0] })
  }

  var stretches = List<Stretch>()
  for run in edges.chunks(edges.size.isqrt() + 1) {
    stretches.push(Stretch { bounds: Bounds.around(run), edges: copy run })
  }

  Outline { corner: corners[0], bounds: Bounds.around(edges), edge_count: edges.size, stretches }
}

// The ends of an edge that crosses, touches or doubles back on another, if there is one. Such an
// outline isn't the border of a block, and measuring from it could miss drift.
pub fn Outline.tangle(self) -> (Point, Point)? {
  if @edge_count == 1 { return (@corner, @corner) }

  for at, stretch in @stretches {
    for later in @stretches[at..] {
      if not stretch.bounds.is_within(later.bounds, 0) { continue }
      for edge in stretch.edges {
        if later.edges.any(other => edge.index < other.index and @are_tangled(edge, other)) {
          return (edge.start, edge.end)
        }
      }
    }
  }

  none
}

fn Outline.are_tangled(self, earlier: Edge, later: Edge) -> Bool {
  if later.index == earlier.index + 1 { return later.doubles_back_on(earlier) }
  if earlier.index == 0 and later.index == @edge_count - 1 { return earlier.doubles_back_on(later) }
  earlier.is_within(later, 0)
}

// Whether any part of one is at most this far from any part of the other.
pub fn Outline.is_within(self, other: Outline, reach: Distance) -> Bool {
  if not @bounds.is_within(other.bounds, reach) { return false }

  for stretch in @stretches {
    if other.stretches.any(its => stretch.is_within(its, reach)) { return true }
  }

  // No edges come close, so either the two are far apart, or one is wholly inside the other.
  @encloses(other.corner) or other.encloses(@corner)
}

// A point is inside if a line going east from it crosses the outline an odd number of times.
fn Outline.encloses(self, point: Point) -> Bool {
  var is_inside = false
  for stretch in @stretches {
    for edge in stretch.edges {
      rises_past = edge.start.1 <= point.1 < edge.end.1 and edge.side(point) > 0
      falls_past = edge.end.1 <= point.1 < edge.start.1 and edge.side(point) < 0
      if rises_past or falls_past { is_inside = not is_inside }
    }
  }

  is_inside
}

fn Stretch.is_within(self, other: Stretch, reach: Distance) -> Bool {
  @bounds.is_within(other.bounds, reach)
    and @edges.any(
      edge => edge.bounds().is_within(other.bounds, reach)
        and other.edges.any(its => edge.is_within(its, reach))
    )
}

// An upright rectangle around some edges. What's out of its reach is out of theirs.
type Bounds { west: Coordinate, south: Coordinate, east: Coordinate, north: Coordinate }

fn Bounds.around(edges: [Edge]) -> Bounds {
  require not edges.is_empty()

  var all = edges[0].bounds()
  for edge in edges {
    its = edge.bounds()
    all = Bounds {
      west: min(all.west, its.west),
      south: min(all.south, its.south),
      east: max(all.east, its.east),
      north: max(all.north, its.north),
    }
  }

  all
}

fn Bounds.is_within(self, other: Bounds, reach: Distance) -> Bool {
  across = max(0, max(gap(@east, other.west), gap(other.east, @west)))
  up = max(0, max(gap(@north, other.south), gap(other.north, @south)))
  across * across + up * up <= i128(reach.units) * reach.units
}

// The index counts around the outline.
type Edge { index: Size, start: Point, end: Point }

fn Edge.bounds(self) -> Bounds {
  Bounds {
    west: min(@start.0, @end.0),
    south: min(@start.1, @end.1),
    east: max(@start.0, @end.0),
    north: max(@start.1, @end.1),
  }
}

// Unless two edges cross, they're closest at an end of one of them.
fn Edge.is_within(self, other: Edge, reach: Distance) -> Bool {
  (@separates(other) and other.separates(self))
    or @is_near(other.start, reach)
    or @is_near(other.end, reach)
    or other.is_near(@start, reach)
    or other.is_near(@end, reach)
}

// Whether it shares more than its start with the edge that leads to it.
fn Edge.doubles_back_on(self, previous: Edge) -> Bool {
  previous.is_near(@end, 0) or @is_near(previous.start, 0)
}

// Whether the other's ends are on opposite sides of this edge's line.
fn Edge.separates(self, other: Edge) -> Bool {
  first = @side(other.start)
  second = @side(other.end)
  first < 0 < second or second < 0 < first
}

fn Edge.is_near(self, point: Point, reach: Distance) -> Bool {
  reach_squared = i128(reach.units) * reach.units
  length_squared = dot(@start, @end, @end)
  along = dot(@start, @end, point)
  if along <= 0 { return dot(@start, point, point) <= reach_squared }
  if along >= length_squared { return dot(@end, point, point) <= reach_squared }

  side = @side(point)
  side * side <= reach_squared * length_squared
}

// The point's distance to the left of the edge's line, times the edge's length.
fn Edge.side(self, point: Point) -> i128 {
  gap(@start.0, @end.0) * gap(@start.1, point.1) - gap(@start.1, @end.1) * gap(@start.0, point.0)
}

// The dot product of the vectors from the origin to a and to b.
fn dot(origin: Point, a: Point, b: Point) -> i128 {
  gap(origin.0, a.0) * gap(origin.0, b.0) + gap(origin.1, a.1) * gap(origin.1, b.1)
}

fn gap(start: Coordinate, end: Coordinate) -> i128 { i128(end.units) - start.units }
