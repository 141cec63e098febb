import ./records { Name }

// A triangle that spans this much each way from its corner.
fn block(id: Name, corner: Point, width: Coordinate, height: Coordinate) -> Block {
  Block { id, outline: [corner, (corner.0 + width, corner.1), (corner.0, corner.1 + height)] }
}

test "a map that's too wide is refused with the block at each end" {
  middle = block("Middle", (0, 0), 100, 100)
  (west, east) = (block("West", (-150_000, 0), 1, 1), block("East", (149_999, 0), 1.01, 1))
  (south, north) = (block("South", (0, -150_000), 1, 1), block("North", (0, 149_999), 1, 1.01))
  expect check([middle, east, north, west]) fails :map_too_wide("West", "East")
  expect check([middle, east, north, south]) fails :map_too_wide("South", "North")
  expect check([middle, west, south]) succeeds
  expect check([block("A", (-12_000_000, 0), 12_000_000, 1)]) fails :map_too_wide("A", "A")
}

test "the widest map that can be written is refused" {
  corners = [block("A", (-12_000_000, 0), 1, 1), block("B", (11_999_999, 0), 1, 1)]
  expect check(corners) fails :map_too_wide("A", "B")
}

test "a block has to span 1 m one way" {
  field = block("A", (100, 100), 100, 100)
  expect check([field, block("B", (0, 0), 0.99, 0.99)]) fails :tiny_block("B")
  expect check([field, block("B", (0, 0), 1, 0.01), block("C", (5, 0), 0.01, 1)]) succeeds
  expect check([]) succeeds
}
