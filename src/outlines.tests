fn square(east: Int, north: Int, side: Int) -> Outline {
  outline([(east, north), (east + side, north), (east + side, north + side), (east, north + side)])
}

fn outline(meters: [(Int, Int)]) -> Outline {
  Outline(meters.map(((east, north)) => (Coordinate(east), Coordinate(north))))
}

test "a block at exactly the reach is within it" {
  expect square(0, 0, 100).is_within(square(130, 0, 100), 30)
  expect not square(0, 0, 100).is_within(square(130, 0, 100), 29.99)
  expect square(0, 0, 100).is_within(square(130, 140, 100), 50)
  expect not square(0, 0, 100).is_within(square(130, 140, 100), 49.99)
}

test "a block inside another is within any reach of it" {
  expect square(0, 0, 100).is_within(square(40, 40, 10), 0)
  expect square(40, 40, 10).is_within(square(0, 0, 100), 0)
}

test "a block in the bay of another isn't inside it" {
  // The first corner is repeated, as a map program would export it.
  horseshoe =
    outline([(0, 0), (90, 0), (90, 90), (60, 90), (60, 30), (30, 30), (30, 90), (0, 90), (0, 0)])
  expect not horseshoe.is_within(square(40, 50, 10), 9.99)
  expect horseshoe.is_within(square(40, 50, 10), 10)
  expect horseshoe.is_within(square(10, 30, 5), 0)
}

test "the largest outlines are measured to the centimeter" {
  far = 12_000_000
  triangle = outline([(-far, -far), (far, -far), (far, far)])
  expect triangle.is_within(square(-20, 10, 10), 14.15)
  expect not triangle.is_within(square(-20, 10, 10), 14.14)
}

type Step = Int where 0 <= it <= 12
type Rectangle { west: Step, south: Step, width: Step, height: Step }

// Turning by the angle of a 3-4-5 triangle slants every edge, and makes each length 5 times longer.
fn Rectangle.turned(self, is_clockwise: Bool) -> Outline {
  east = @west + @width
  north = @south + @height
  corners = [(@west, @south), (east, @south), (east, north), (@west, north)]
  turned = corners.map(((x, y)) => (4 * x - 3 * y, 3 * x + 4 * y))
  outline(if is_clockwise { turned.reversed() } else { turned })
}

fn Rectangle.is_near(self, other: Rectangle, reach: Step) -> Bool {
  across = max(0, max(@west - other.west - other.width, other.west - @west - @width))
  up = max(0, max(@south - other.south - other.height, other.south - @south - @height))
  across * across + up * up <= reach * reach
}

test "slanted rectangles agree with a formula for upright ones" (
  a: Rectangle,
  b: Rectangle,
  reach: Step,
  is_clockwise: Bool,
) {
  expect a.turned(is_clockwise).is_within(b.turned(false), Distance(5 * reach))
    == a.is_near(b, reach)
}

// The slanted rectangle at ten times the size, with a corner every 5 cm. It starts at any of them.
fn Rectangle.surveyed(self, start: Size) -> Outline {
  var walk = List<(Int, Int)>(), x = 1000 * @west, y = 1000 * @south
  for (steps, east, north) in [(@width, 1, 0), (@height, 0, 1), (@width, -1, 0), (@height, 0, -1)] {
    walk.push((x, y))
    for _ in 0..1000 * steps {
      x += east
      y += north
      walk.push((x, y))
    }
  }

  corners = walk.map(((a, b)) => (Coordinate.units(4 * a - 3 * b), Coordinate.units(3 * a + 4 * b)))
  first = start % corners.size
  Outline(corners[first..] + corners[..first])
}

// This runs out of time if each edge is compared with every other.
test "thousands of corners change neither the answer nor, by much, the work" (
  a: Rectangle,
  b: Rectangle,
  start: Size,
) {
  one = a.surveyed(start)
  other = b.surveyed(start)
  for reach in 0..=12 {
    expect one.is_within(other, Distance(50 * reach)) == a.is_near(b, reach)
  }
}

type Wobble = Int where -300 <= it <= 300

// A walk along a slanting border, in steps of about 5 m, and back by one straight edge.
fn wandering(wobbles: [(Wobble, Wobble); 24], offset: Int) -> Outline {
  Outline(List.filled_by(24, at => {
    (x, y) = (400 * at + wobbles[at].0, 300 * at + wobbles[at].1 + offset)
    (Coordinate.units(x), Coordinate.units(y))
  }))
}

test "no stretch is ruled out that has an edge within reach, to the centimeter" (
  one: [(Wobble, Wobble); 24],
  other: [(Wobble, Wobble); 24],
  offset: Step,
) {
  for stretch in wandering(one, 0).stretches {
    for its in wandering(other, 100 * offset).stretches {
      gap = 20_000.partition_point(
        centimeters => not stretch.edges.any(
          edge => its.edges.any(near => edge.is_within(near, Distance.units(centimeters)))
        )
      )
      expect stretch.is_within(its, Distance.units(gap))
      if gap > 0 { expect not stretch.is_within(its, Distance.units(gap - 1)) }
    }
  }
}

test "the first reach that's long enough is found, if there is one" {
  (here, there) = (square(0, 0, 100), square(130, 0, 100))
  expect here.first_reach(there, [1, 29.99, 30, 31, 52]) == 2
  expect here.first_reach(there, [30, 31]) == 0 and here.first_reach(there, [29, 30]) == 1
  expect here.first_reach(there, [1, 29.99]) is none and here.first_reach(there, []) is none
}

test "a long outline is tangled wherever one of its corners is out of place" (
  moved: Size,
  distance: Size,
) {
  // These are on a curve, so there's only one way around them.
  var corners = List.filled_by(200, x => (x, x * x))
  expect outline(corners).tangle() is none

  from = moved % 200
  corners.swap(from, (from + 1 + distance % 199) % 200)
  expect outline(corners).tangle() is not none
}

test "blocks overlap if they share over 5% of the smaller one" {
  expect not square(0, 0, 1000).overlaps(square(951, 0, 1000))
  expect square(0, 0, 1000).overlaps(square(949, 0, 1000))
  expect not square(0, 0, 100_000).overlaps(square(-951, 0, 1000))
  expect square(0, 0, 100_000).overlaps(square(-949, 0, 1000))
}

test "the smallest and the thinnest blocks are measured against the largest" {
  far = 12_000_000
  half = outline([(-far, -far), (far, -far), (far, far)])
  for block in [
    Outline([(9_000_000, 9_000_000), (9_000_000.01, 9_000_000), (9_000_000.01, 9_000_000.01)]),
    Outline([(0, 0), (0.01, 0), (9_000_000, 9_000_000)]),
  ] {
    expect half.overlaps(block) and block.overlaps(half) and block.overlaps(block)
  }

  for block in [
    Outline([(9_000_000, 9_000_000), (9_000_000, 9_000_000.01), (9_000_000.01, 9_000_000.01)]),
    Outline([(0, 0), (0, 0.01), (9_000_000, 9_000_000)]),
  ] {
    expect not half.overlaps(block) and not block.overlaps(half)
  }
}

test "thousands of corners don't change the area that's shared" (
  a: Rectangle,
  b: Rectangle,
  start: Size,
) {
  across = max(0, min(a.west + a.width, b.west + b.width) - max(a.west, b.west))
  up = max(0, min(a.south + a.height, b.south + b.height) - max(a.south, b.south))
  expected = F64(across * up * 5000 * 5000)
  expect (a.surveyed(start).shared_area(b.surveyed(start)) - expected).abs() < 0.01
}

type Spot = (F64, F64)

fn leftward(start: Spot, end: Spot, spot: Spot) -> F64 {
  (end.0 - start.0) * (spot.1 - start.1) - (end.1 - start.1) * (spot.0 - start.0)
}

// Cuts away all that's outside each side of the triangle in turn, and measures what's left.
fn area_inside(triangle: [Spot], corners: [Spot]) -> F64 {
  inward = leftward(triangle[0], triangle[1], triangle[2])
  var left = copy corners
  for side, start in triangle {
    end = triangle[(side + 1) % 3]
    var kept = List<Spot>()
    for at, here in left {
      next = left[(at + 1) % left.size]
      (depth, next_depth) =
        (leftward(start, end, here) * inward, leftward(start, end, next) * inward)
      if depth > 0.0 { kept.push(here) }
      if (depth > 0.0) != (next_depth > 0.0) {
        share = depth / (depth - next_depth)
        kept.push((here.0 + share * (next.0 - here.0), here.1 + share * (next.1 - here.1)))
      }
    }

    left = kept
  }

  var twice = 0.0
  for at, here in left {
    twice += leftward((0.0, 0.0), here, left[(at + 1) % left.size])
  }

  twice.abs() / 2.0
}

fn in_centimeters(meters: [(Int, Int)]) -> List<Spot> {
  meters.map(((east, north)) => (F64(100 * east), F64(100 * north)))
}

// The corners of a star are on these rays from its center, so it's never tangled.
const rays: [(Int, Int); 7] = [(1, 0), (2, 1), (0, 1), (-1, 1), (-2, -1), (0, -1), (1, -2)]

test "a star and a triangle share what's left when one is cut out by the other" (
  lengths: [Step; 7],
  triangle: [(Step, Step); 3],
) {
  star = List.filled_by(7, at => (rays[at].0 * (lengths[at] + 1), rays[at].1 * (lengths[at] + 1)))
  corners = triangle.map(((east, north)) => (2 * east - 12, 2 * north - 12))
  expected = area_inside(in_centimeters(corners), in_centimeters(star))
  expect (outline(star).shared_area(outline(corners)) - expected).abs() < 0.01
  expect (outline(corners).shared_area(outline(star)) - expected).abs() < 0.01
}
