// Says whether two blocks are within a distance of each other, and whether they overlap. Distances
// are exact, in whole centimeters, so a block that's just at the edge of a spray's reach isn't left
// to rounding.
must only panic explicitly

part proofs/outlines

// Meters on a flat grid. The range holds a southern UTM zone that's carried on past the equator, as
// in Ecuador, and keeps the products in an i128.
pub type Coordinate = Decimal(2) where -12_000_000 <= it <= 12_000_000
pub type Distance = Coordinate where it >= 0

// East, then north.
pub type Point = (Coordinate, Coordinate)

// The corners of a block, in order around it. The first may be repeated at the end.
pub type Corners = List<Point> where it.size >= 3, "needs at least 3 corners"

// A survey can have thousands of corners, so the edges are kept in stretches. Most of those are too
// far from each other for their edges to be compared.
pub type Outline {
  corner: Point,
  bounds: Bounds,
  twice_area: i128,  // in square centimeters
  edge_count: Size,
  stretches: List<Stretch>,
}

// Upright bounds fit a long, slanting stretch badly. So it also has a chord, from its first corner
// to its last, and no part of it is further from that than `spread` centimeters.
type Stretch { bounds: Bounds, chord: Edge, spread: Spread, edges: List<Edge> }

// One that's over the longest Distance rules nothing out.
type Spread = Int where 0 <= it <= 2 * longest_centimeters + 1
const longest_centimeters = 1_200_000_000

pub fn Outline.new(corners: Corners) -> Outline {
  var edges = List<Edge>()
  for at, start in corners {
    end = corners[(at + 1) % corners.size]
    if start != end { edges.push(Edge { index: edges.size, start, end }) }
  }

  if edges.is_empty() {
    edges.push(Edge { index: 0, start: corners[0], end: corners[0] })
  }

  var stretches = List<Stretch>()
  for run in edges.chunks(edges.size.isqrt() + 1) { stretches.push(Stretch(run)) }

  Outline {
    corner: corners[0],
    bounds: Bounds.around(edges),
    twice_area: edges.sum(edge => edge.side(corners[0])).abs(),
    edge_count: edges.size,
    stretches,
  }
}

// The ends of an edge that crosses, touches or doubles back on another, if there is one. Such an
// outline isn't the border of a block, and measuring from it could miss drift.
pub fn Outline.tangle(self) -> (Point, Point)? {
  if @edge_count == 1 { return (@corner, @corner) }

  for at, stretch in @stretches {
    for later in @stretches[at..] {
      if not stretch.bounds.is_within(later.bounds, 0) { continue }
      for edge in stretch.edges {
        if later.edges.any(other => edge.index < other.index and @are_tangled(edge, other)) {
          return (edge.start, edge.end)
        }
      }
    }
  }

  none
}

fn Outline.are_tangled(self, earlier: Edge, later: Edge) -> Bool {
  if later.index == earlier.index + 1 { return later.doubles_back_on(earlier) }
  if earlier.index == 0 and later.index == @edge_count - 1 { return earlier.doubles_back_on(later) }
  earlier.is_within(later, 0)
}

// Whether any part of one is at most this far from any part of the other.
pub fn Outline.is_within(self, other: Outline, reach: Distance) -> Bool {
  if not @bounds.is_within(other.bounds, reach) { return false }

  if @stretches.any(stretch => other.stretches.any(its => stretch.is_within(its, reach))) {
    return true
  }

  // No edges come close, so either the two are far apart, or one is wholly inside the other.
  @encloses(other.corner) or other.encloses(@corner)
}

// The position of the first of these reaches that the other is within. They're in rising order.
pub fn Outline.first_reach(self, other: Outline, reaches: [Distance]) -> Size? {
  proved require reaches.is_sorted()
  claim every at, reach in reaches {
    (result is some(first) and first <= at) == @is_within(other, reach)
  }

  prove every low, shorter in reaches {
    every high, longer in reaches {
      if low <= high and @is_within(other, shorter) { @is_within(other, longer) }
    }
  } by {
    outline_stays_within(self, other, shorter, longer)
  }

  // Most blocks are out of every reach, and one measurement shows that.
  if not @is_within(other, try reaches.last()) { return none }
  reaches[..reaches.size - 1].partition_point(reach => not @is_within(other, reach))
}

// A point is inside if a line going east from it crosses the outline an odd number of times.
fn Outline.encloses(self, point: Point) -> Bool {
  var is_inside = false
  for stretch in @stretches {
    for edge in stretch.edges {
      rises_past = edge.start.1 <= point.1 < edge.end.1 and edge.side(point) > 0
      falls_past = edge.end.1 <= point.1 < edge.start.1 and edge.side(point) < 0
      if rises_past or falls_past { is_inside = not is_inside }
    }
  }

  is_inside
}

// Neighbors' surveys overlap by slivers, so blocks that share no more of the smaller one than this
// only touch.
pub const sliver_percent = 5

// Neither outline may be tangled.
pub fn Outline.overlaps(self, other: Outline) -> Bool {
  sliver = F64(min(@twice_area, other.twice_area)) / 2.0 * F64(sliver_percent) / 100.0
  @bounds.shared_area(other.bounds) > sliver and @shared_area(other) > sliver
}

// In square centimeters. A line going north enters and leaves each outline by turns, at edges that
// run in opposite directions. So if the ground between each edge and each of the other's above it
// is added or subtracted by their directions, all cancels but what's inside both. Nothing depends
// on where or whether edges meet, so a shared border or corner needs no special care.
fn Outline.shared_area(self, other: Outline) -> F64 {
  var total = 0.0
  for stretch in @stretches {
    for above in other.stretches {
      if not stretch.bounds.may_be_below(above.bounds) { continue }
      for edge in stretch.edges {
        if edge.bounds().may_be_below(above.bounds) {
          for its in above.edges { total += edge.area_up_to(its) }
        }
      }
    }
  }

  total.abs()
}

fn Stretch.new(edges: [Edge]) -> Stretch {
  require not edges.is_empty()

  chord = Edge { ..edges[0], end: edges[edges.size - 1].end }
  var spread: Spread = 0
  for edge in edges {
    while spread <= longest_centimeters and not chord.is_near(edge.end, Distance.units(spread)) {
      spread = 2 * spread + 1
    }
  }

  Stretch { bounds: Bounds.around(edges), chord, spread, edges }
}

fn Stretch.is_within(self, other: Stretch, reach: Distance) -> Bool {
  @bounds.is_within(other.bounds, reach)
    and @chord.may_be_within(other.chord, reach.units + @spread + other.spread)
    and @edges.any(
      edge => edge.bounds().is_within(other.bounds, reach)
        and edge.may_be_within(other.chord, reach.units + other.spread)
        and other.edges.any(its => edge.is_within(its, reach))
    )
}

// An upright rectangle around some edges. What's out of its reach is out of theirs.
type Bounds { west: Coordinate, south: Coordinate, east: Coordinate, north: Coordinate }

fn Bounds.around(edges: [Edge]) -> Bounds {
  require not edges.is_empty()

  var all = edges[0].bounds()
  for edge in edges {
    its = edge.bounds()
    all = Bounds {
      west: min(all.west, its.west),
      south: min(all.south, its.south),
      east: max(all.east, its.east),
      north: max(all.north, its.north),
    }
  }

  all
}

fn Bounds.is_within(self, other: Bounds, reach: Distance) -> Bool {
  across = max(0, max(gap(@east, other.west), gap(other.east, @west)))
  up = max(0, max(gap(@north, other.south), gap(other.north, @south)))
  across * across + up * up <= i128(reach.units) * reach.units
}

fn Bounds.shared_area(self, other: Bounds) -> F64 {
  width = max(0.0, span(max(@west, other.west), min(@east, other.east)))
  height = max(0.0, span(max(@south, other.south), min(@north, other.north)))
  width * height
}

fn Bounds.may_be_below(self, other: Bounds) -> Bool {
  @west < other.east and other.west < @east and @south < other.north
}

// The index counts around the outline.
type Edge { index: Size, start: Point, end: Point }

fn Edge.bounds(self) -> Bounds {
  Bounds {
    west: min(@start.0, @end.0),
    south: min(@start.1, @end.1),
    east: max(@start.0, @end.0),
    north: max(@start.1, @end.1),
  }
}

// Unless two edges cross, they're closest at an end of one of them.
fn Edge.is_within(self, other: Edge, reach: Distance) -> Bool {
  (@separates(other) and other.separates(self))
    or @is_near(other.start, reach)
    or @is_near(other.end, reach)
    or other.is_near(@start, reach)
    or other.is_near(@end, reach)
}

fn Edge.may_be_within(self, other: Edge, centimeters: Size) -> Bool {
  centimeters > longest_centimeters or @is_within(other, Distance.units(centimeters))
}

// Whether it shares more than its start with the edge that leads to it.
fn Edge.doubles_back_on(self, previous: Edge) -> Bool {
  previous.is_near(@end, 0) or @is_near(previous.start, 0)
}

// Whether the other's ends are on opposite sides of this edge's line.
fn Edge.separates(self, other: Edge) -> Bool {
  first = @side(other.start)
  second = @side(other.end)
  first < 0 < second or second < 0 < first
}

fn Edge.is_near(self, point: Point, reach: Distance) -> Bool {
  reach_squared = i128(reach.units) * reach.units
  length_squared = dot(@start, @end, @end)
  along = dot(@start, @end, point)
  if along <= 0 { return dot(@start, point, point) <= reach_squared }
  if along >= length_squared { return dot(@end, point, point) <= reach_squared }

  side = @side(point)
  side * side <= reach_squared * length_squared
}

// The area that's north of this edge and south of the other. It's negative if one runs east and the
// other runs west.
fn Edge.area_up_to(self, other: Edge) -> F64 {
  west = max(min(@start.0, @end.0), min(other.start.0, other.end.0))
  east = min(max(@start.0, @end.0), max(other.start.0, other.end.0))
  if west >= east { return 0.0 }

  (first, last) = (@rise_to(other, west), @rise_to(other, east))
  (low, high) = (min(first, last), max(first, last))
  if high <= 0.0 { return 0.0 }

  // If the edges cross, only the triangle on one side of the crossing counts.
  mean_height = if low >= 0.0 { (low + high) / 2.0 } else { high / 2.0 * high / (high - low) }
  area = mean_height * span(west, east)
  if (@start.0 < @end.0) == (other.start.0 < other.end.0) { area } else { -area }
}

// How far north of this edge the other is, at an easting that both pass.
fn Edge.rise_to(self, other: Edge, easting: Coordinate) -> F64 {
  span(@start.1, other.start.1) + other.climb(easting) - @climb(easting)
}

fn Edge.climb(self, easting: Coordinate) -> F64 {
  span(@start.1, @end.1) * span(@start.0, easting) / span(@start.0, @end.0)
}

// The point's distance to the left of the edge's line, times the edge's length.
fn Edge.side(self, point: Point) -> i128 {
  gap(@start.0, @end.0) * gap(@start.1, point.1) - gap(@start.1, @end.1) * gap(@start.0, point.0)
}

// The dot product of the vectors from the origin to a and to b.
fn dot(origin: Point, a: Point, b: Point) -> i128 {
  gap(origin.0, a.0) * gap(origin.0, b.0) + gap(origin.1, a.1) * gap(origin.1, b.1)
}

fn gap(start: Coordinate, end: Coordinate) -> i128 { i128(end.units) - start.units }

// The gap as a float, for areas. Subtracting first keeps the grid's large numbers out of the
// rounding.
fn span(start: Coordinate, end: Coordinate) -> F64 { F64(end.units - start.units) }
