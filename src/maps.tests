import ./records { Name }

// A triangle that spans this much each way from its corner.
fn block(id: Name, corner: Point, width: Coordinate, height: Coordinate) -> Block {
  Block { id, outline: [corner, (corner.0 + width, corner.1), (corner.0, corner.1 + height)] }
}

test "a map that's too wide is refused with the block at each end" {
  middle = block("Middle", (0, 0), 100, 100)
  (west, east) = (block("West", (-150_000, 0), 1, 1), block("East", (149_999, 0), 1.01, 1))
  (south, north) = (block("South", (0, -150_000), 1, 1), block("North", (0, 149_999), 1, 1.01))
  expect check_grid([middle, east, north, west]) fails :map_too_wide("West", "East")
  expect check_grid([middle, east, north, south]) fails :map_too_wide("South", "North")
  expect check_grid([middle, west, south]) succeeds
  expect check_grid([block("A", (-12_000_000, 0), 12_000_000, 1)]) fails :map_too_wide("A", "A")
}

test "the widest map that can be written is refused" {
  corners = [block("A", (-12_000_000, 0), 1, 1), block("B", (11_999_999, 0), 1, 1)]
  expect check_grid(corners) fails :map_too_wide("A", "B")
}

test "a block has to span 1 m one way" {
  field = block("A", (100, 100), 100, 100)
  expect check_grid([field, block("B", (0, 0), 0.99, 0.99)]) fails :tiny_block("B")
  expect check_grid([field, block("B", (0, 0), 1, 0.01), block("C", (5, 0), 0.01, 1)]) succeeds
  expect check_grid([]) succeeds
}

test "a repeated block is refused" {
  row: List<Block> = [block("A", (0, 0), 100, 100), block("B", (100, 0), 100, 100)]
  expect checked_outlines(row + row) fails :repeated(:block, "A")
}

// The corners of a square and the middles of its sides, in order around it.
const rim: [(Int, Int); 8] = [(0, 0), (1, 0), (2, 0), (2, 1), (2, 2), (1, 2), (0, 2), (0, 1)]

type Post = Int where 0 <= it <= 7
type Walk = List<Post> where 3 <= it.size <= 8

// Whether it goes once around the rim, in either direction, and doesn't keep to one side.
fn goes_around(walk: [Post]) -> Bool {
  var forward = 0, backward = 0
  for index, post in walk {
    next = walk[(index + 1) % walk.size]
    forward += (next - post).floor_mod(8)
    backward += (post - next).floor_mod(8)
  }

  is_flat = [0, 2, 4, 6].any(corner => walk.all(post => (post - corner).floor_mod(8) <= 2))
  (forward == 8 or backward == 8) and Set.of(walk).size >= 3 and not is_flat
}

fn is_accepted(walk: Walk) -> Bool {
  outline = walk.map(post => (Coordinate(rim[post].0), Coordinate(rim[post].1)))
  _ = checked_outlines([Block { id: "A", outline }]) catch _ { return false }
  true
}

test "an outline is accepted exactly when its corners go around some ground" (
  walk: Walk,
  one: Size,
  other: Size,
) {
  var swapped = walk.sorted()
  swapped.swap(one % walk.size, other % walk.size)
  for tried in [walk, walk.sorted(), walk.sorted().reversed(), swapped] {
    expect is_accepted(tried) == goes_around(tried)
  }
}

type Length = Int where 1 <= it <= 60
type Slant = Int where -9 <= it <= 9

// Stretching, shearing or mirroring a map changes its blocks' shapes, but not the shares of them
// that overlap.
type Skew { east: (Slant, Slant), north: (Slant, Slant) } where east.0 * north.1 != east.1 * north.0

fn Skew.rectangle(self, id: Name, corner: (Int, Int), size: (Length, Length)) -> Block {
  steps = [(0, 0), (size.0, 0), (size.0, size.1), (0, size.1)]
  outline = steps.map(((across, up)) => {
    (x, y) = (corner.0 + across, corner.1 + up)
    (
      Coordinate.units(62_000_000 + @east.0 * x + @east.1 * y),
      Coordinate.units(964_000_000 + @north.0 * x + @north.1 * y),
    )
  })

  Block { id, outline }
}

test "a block that slides across another is refused while they share over 5% of the smaller" (
  skew: Skew,
  still: (Length, Length),
  moving: (Length, Length),
  top: Length,
) {
  south = top - moving.1
  height = max(0, min(still.1, top) - max(0, south))
  smaller = min(still.0 * still.1, moving.0 * moving.1)
  for west in -61..=61 {
    shared_area = height * max(0, min(still.0, west + moving.0) - max(0, west))
    blocks = [skew.rectangle("A", (0, 0), still), skew.rectangle("B", (west, south), moving)]
    outlines = blocks.map(block => Outline(block.outline))
    if 1000 * shared_area < 49 * smaller { expect check_apart(blocks, outlines) succeeds }
    if 1000 * shared_area > 51 * smaller { expect check_apart(blocks, outlines) fails _ }
  }
}
