import time { Date }
import ./outlines { Coordinate }
import ./records { Name, Product }

// Three blocks in a row. A touches B, which is 20 m from C.
fn row() -> List<Block> { [block("A", 0), block("B", 100), block("C", 220)] }

fn block(id: Name, west_meters: Int) -> Block {
  west = Coordinate(west_meters)
  Block { id, outline: [(west, 0), (west + 100, 0), (west + 100, 100), (west, 100)] }
}

fn two_products() -> Catalog {
  Catalog(
    ["zinc", "copper"],
    [
      Product { name: "Plain", grams_per_unit: Map.of_pairs([("zinc", 0.125)]) },
      Product { name: "Mix", grams_per_unit: Map.of_pairs([("copper", 10), ("zinc", 800)]) },
    ],
  )
}

fn treatment(blocks: [Name], drift_meters: Distance) -> Treatment {
  date = Date.from_day_number(5)
  Treatment { id: "T1", date, product: "Mix", blocks, units_per_hectare: 1.001, drift_meters }
}

fn sources(treatments: [Treatment], id: Str, ingredient: Str = "zinc") -> List<Source> {
  by_block = histories(row(), treatments, two_products())
  sprays = by_block[id].get(ingredient) else return []
  sprays.map(spray => spray.source)
}

test "every product's share of an ingredient is filed together, with nothing rounded" {
  both = [treatment(["A"], 0), Treatment { ..treatment(["A"], 0), id: "T2", product: "Plain" }]
  expect sources(both, "A") == [:treatment(5, 800.8), :treatment(5, 0.125125)]
  expect sources(both, "A", "copper") == [:treatment(5, 10.01)]
}

test "each treatment drifts by its own reach, and no further by way of a neighbor" {
  expect sources([treatment(["A"], 0)], "B").is_empty()
  expect sources([treatment(["A"], 20)], "B") == [:drift(5, 800.8)]
  expect sources([treatment(["A"], 20)], "C").is_empty()
  expect sources([treatment(["B"], 19.99), treatment(["B"], 20)], "C") == [:drift(5, 800.8)]
}

test "a treatment reaches a block once, however many of its blocks are near" {
  expect sources([treatment(["A", "C"], 20)], "B") == [:drift(5, 800.8)]
  expect sources([treatment(["A", "B", "B"], 20)], "B") == [:treatment(5, 800.8)]
}

test "an unknown block, a repeated one and a huge dose are refused" {
  expect sources([treatment(["D"], 0)], "A") fails :unknown(:block, "D", "T1")
  expect histories(row() + row(), [], two_products()) fails :repeated(:block, "A")

  huge = Treatment { ..treatment(["A"], 0), units_per_hectare: 1_000_000_000_000 }
  expect sources([huge], "A") fails :dose_too_large("T1")
}

// The corners of a square and the middles of its sides, in order around it.
const rim: [(Int, Int); 8] = [(0, 0), (1, 0), (2, 0), (2, 1), (2, 2), (1, 2), (0, 2), (0, 1)]

type Post = Int where 0 <= it <= 7
type Walk = List<Post> where 3 <= it.size <= 8

// Whether it goes once around the rim, in either direction, and doesn't keep to one side.
fn goes_around(walk: [Post]) -> Bool {
  var forward = 0, backward = 0
  for index, post in walk {
    next = walk[(index + 1) % walk.size]
    forward += (next - post).floor_mod(8)
    backward += (post - next).floor_mod(8)
  }

  is_flat = [0, 2, 4, 6].any(corner => walk.all(post => (post - corner).floor_mod(8) <= 2))
  (forward == 8 or backward == 8) and Set.of(walk).size >= 3 and not is_flat
}

fn is_accepted(walk: Walk) -> Bool {
  outline = walk.map(post => (Coordinate(rim[post].0), Coordinate(rim[post].1)))
  _ = histories([Block { id: "A", outline }], [], two_products()) catch _ { return false }
  true
}

test "an outline is accepted exactly when its corners go around some ground" (
  walk: Walk,
  one: Size,
  other: Size,
) {
  var swapped = walk.sorted()
  swapped.swap(one % walk.size, other % walk.size)
  for tried in [walk, walk.sorted(), walk.sorted().reversed(), swapped] {
    expect is_accepted(tried) == goes_around(tried)
  }
}

type Length = Int where 1 <= it <= 60
type Slant = Int where -9 <= it <= 9

// Stretching, shearing or mirroring a map changes its blocks' shapes, but not the shares of them
// that overlap.
type Skew { east: (Slant, Slant), north: (Slant, Slant) } where east.0 * north.1 != east.1 * north.0

fn Skew.rectangle(self, id: Name, corner: (Int, Int), size: (Length, Length)) -> Block {
  steps = [(0, 0), (size.0, 0), (size.0, size.1), (0, size.1)]
  outline = steps.map(((across, up)) => {
    (x, y) = (corner.0 + across, corner.1 + up)
    (
      Coordinate.units(62_000_000 + @east.0 * x + @east.1 * y),
      Coordinate.units(964_000_000 + @north.0 * x + @north.1 * y),
    )
  })

  Block { id, outline }
}

test "a block that slides across another is refused while they share over 5% of the smaller" (
  skew: Skew,
  still: (Length, Length),
  moving: (Length, Length),
  top: Length,
) {
  south = top - moving.1
  height = max(0, min(still.1, top) - max(0, south))
  smaller = min(still.0 * still.1, moving.0 * moving.1)
  for west in -61..=61 {
    shared_area = height * max(0, min(still.0, west + moving.0) - max(0, west))
    blocks = [skew.rectangle("A", (0, 0), still), skew.rectangle("B", (west, south), moving)]
    outlines = blocks.map(block => Outline(block.outline))
    if 1000 * shared_area < 49 * smaller { expect check_apart(blocks, outlines) succeeds }
    if 1000 * shared_area > 51 * smaller { expect check_apart(blocks, outlines) fails _ }
  }
}
