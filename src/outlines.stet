// Says whether two blocks are within a distance of each other. The arithmetic is exact, in whole
// centimeters, so a block that's just at the edge of a spray's reach isn't left to rounding.
must only panic explicitly

// Meters on a flat grid. The range holds every UTM coordinate, and keeps the products in an i128.
pub type Coordinate = Decimal(2) where -10_000_000 <= it <= 10_000_000
pub type Distance = Coordinate where it >= 0

// East, then north.
pub type Point = (Coordinate, Coordinate)

// The corners of a block, in order around it. The first may be repeated at the end.
pub type Corners = List<Point> where it.size >= 3, "needs at least 3 corners"

pub type Outline { corners: Corners, south_west: Point, north_east: Point }

pub fn Outline.new(take corners: Corners) -> Outline {
  var south_west = corners[0], north_east = corners[0]
  for (east, north) in corners {
    south_west = (min(south_west.0, east), min(south_west.1, north))
    north_east = (max(north_east.0, east), max(north_east.1, north))
  }

  Outline { corners, south_west, north_east }
}

// Whether any part of one is at most this far from any part of the other.
pub fn Outline.is_within(self, other: Outline, reach: Distance) -> Bool {
  if @is_far_beyond(other, reach) or other.is_far_beyond(self, reach) { return false }

  for i in 0..@corners.size {
    for j in 0..other.corners.size {
      if @edge(i).is_within(other.edge(j), reach) { return true }
    }
  }

  // No edges come close, so either the two are far apart, or one is wholly inside the other.
  @encloses(other.corners[0]) or other.encloses(@corners[0])
}

// Whether all of this one is out of reach to the east or to the north. That settles most pairs.
fn Outline.is_far_beyond(self, other: Outline, reach: Distance) -> Bool {
  @south_west.0 - other.north_east.0 > reach or @south_west.1 - other.north_east.1 > reach
}

fn Outline.edge(self, index: Size) -> Edge {
  require index < @corners.size

  Edge { start: @corners[index], end: @corners[(index + 1) % @corners.size] }
}

// A point is inside if a line going east from it crosses the outline an odd number of times.
fn Outline.encloses(self, point: Point) -> Bool {
  var is_inside = false
  for index in 0..@corners.size {
    edge = @edge(index)
    rises_past = edge.start.1 <= point.1 < edge.end.1 and edge.side(point) > 0
    falls_past = edge.end.1 <= point.1 < edge.start.1 and edge.side(point) < 0
    if rises_past or falls_past { is_inside = not is_inside }
  }

  is_inside
}

type Edge { start: Point, end: Point }

// Unless two edges cross, they're closest at an end of one of them.
fn Edge.is_within(self, other: Edge, reach: Distance) -> Bool {
  (@separates(other) and other.separates(self))
    or @is_near(other.start, reach)
    or @is_near(other.end, reach)
    or other.is_near(@start, reach)
    or other.is_near(@end, reach)
}

// Whether the other's ends are on opposite sides of this edge's line.
fn Edge.separates(self, other: Edge) -> Bool {
  first = @side(other.start)
  second = @side(other.end)
  first < 0 < second or second < 0 < first
}

fn Edge.is_near(self, point: Point, reach: Distance) -> Bool {
  reach_squared = i128(reach.units) * reach.units
  length_squared = dot(@start, @end, @end)
  along = dot(@start, @end, point)
  if along <= 0 { return dot(@start, point, point) <= reach_squared }
  if along >= length_squared { return dot(@end, point, point) <= reach_squared }

  side = @side(point)
  side * side <= reach_squared * length_squared
}

// The point's distance to the left of the edge's line, times the edge's length.
fn Edge.side(self, point: Point) -> i128 {
  gap(@start.0, @end.0) * gap(@start.1, point.1) - gap(@start.1, @end.1) * gap(@start.0, point.0)
}

// The dot product of the vectors from the origin to a and to b.
fn dot(origin: Point, a: Point, b: Point) -> i128 {
  gap(origin.0, a.0) * gap(origin.0, b.0) + gap(origin.1, a.1) * gap(origin.1, b.1)
}

fn gap(start: Coordinate, end: Coordinate) -> i128 { i128(end.units) - start.units }
