fn square(east: Int, north: Int, side: Int) -> Outline {
  outline([(east, north), (east + side, north), (east + side, north + side), (east, north + side)])
}

fn outline(meters: [(Int, Int)]) -> Outline {
  Outline(meters.map(((east, north)) => (Coordinate(east), Coordinate(north))))
}

test "a block at exactly the reach is within it" {
  expect square(0, 0, 100).is_within(square(130, 0, 100), 30)
  expect not square(0, 0, 100).is_within(square(130, 0, 100), 29.99)
  expect square(0, 0, 100).is_within(square(130, 140, 100), 50)
  expect not square(0, 0, 100).is_within(square(130, 140, 100), 49.99)
}

test "a block inside another is within any reach of it" {
  expect square(0, 0, 100).is_within(square(40, 40, 10), 0)
  expect square(40, 40, 10).is_within(square(0, 0, 100), 0)
}

test "a block in the bay of another isn't inside it" {
  // The first corner is repeated, as a map program would export it.
  horseshoe =
    outline([(0, 0), (90, 0), (90, 90), (60, 90), (60, 30), (30, 30), (30, 90), (0, 90), (0, 0)])
  expect not horseshoe.is_within(square(40, 50, 10), 9.99)
  expect horseshoe.is_within(square(40, 50, 10), 10)
  expect horseshoe.is_within(square(10, 30, 5), 0)
}

test "the largest outlines are measured to the centimeter" {
  far = 10_000_000
  triangle = outline([(-far, -far), (far, -far), (far, far)])
  expect triangle.is_within(square(-20, 10, 10), 14.15)
  expect not triangle.is_within(square(-20, 10, 10), 14.14)
}

type Step = Int where 0 <= it <= 12
type Rectangle { west: Step, south: Step, width: Step, height: Step }

// Turning by the angle of a 3-4-5 triangle slants every edge, and makes each length 5 times longer.
fn Rectangle.turned(self, is_clockwise: Bool) -> Outline {
  east = @west + @width
  north = @south + @height
  corners = [(@west, @south), (east, @south), (east, north), (@west, north)]
  turned = corners.map(((x, y)) => (4 * x - 3 * y, 3 * x + 4 * y))
  outline(if is_clockwise { turned.reversed() } else { turned })
}

test "slanted rectangles agree with a formula for upright ones" (
  a: Rectangle,
  b: Rectangle,
  reach: Step,
  is_clockwise: Bool,
) {
  across = max(0, max(a.west - b.west - b.width, b.west - a.west - a.width))
  up = max(0, max(a.south - b.south - b.height, b.south - a.south - a.height))
  is_near = across * across + up * up <= reach * reach
  expect a.turned(is_clockwise).is_within(b.turned(false), Distance(5 * reach)) == is_near
}
