import time { Date }
import ./maps
import ./outlines { Coordinate, Distance }
import ./records { Name, Product }

// Three blocks in a row. A touches B, which is 20 m from C.
fn row() -> List<Block> { [block("A", 0), block("B", 100), block("C", 220)] }

fn block(id: Name, west_meters: Int) -> Block {
  west = Coordinate(west_meters)
  Block { id, outline: [(west, 0), (west + 100, 0), (west + 100, 100), (west, 100)] }
}

fn two_products() -> Catalog {
  Catalog(
    ["zinc", "copper"],
    [
      Product { name: "Plain", grams_per_unit: Map.of_pairs([("zinc", 0.125)]) },
      Product { name: "Mix", grams_per_unit: Map.of_pairs([("copper", 10), ("zinc", 800)]) },
    ],
  )
}

fn treatment(blocks: [Name], drift_meters: Distance) -> Treatment {
  date = Date.from_day_number(5)
  Treatment { id: "T1", date, product: "Mix", blocks, units_per_hectare: 1.001, drift_meters }
}

fn sources(treatments: [Treatment], id: Str, ingredient: Str = "zinc") -> List<Source> {
  by_block = histories(row(), maps.checked_outlines(row()), treatments, two_products())
  sprays = by_block[id].get(ingredient) else return []
  sprays.map(spray => spray.source)
}

test "every product's share of an ingredient is filed together, with nothing rounded" {
  both = [treatment(["A"], 0), Treatment { ..treatment(["A"], 0), id: "T2", product: "Plain" }]
  expect sources(both, "A") == [:treatment(5, 800.8), :treatment(5, 0.125125)]
  expect sources(both, "A", "copper") == [:treatment(5, 10.01)]
}

test "each treatment drifts by its own reach, and no further by way of a neighbor" {
  expect sources([treatment(["A"], 0)], "B").is_empty()
  expect sources([treatment(["A"], 20)], "B") == [:drift(5, 800.8)]
  expect sources([treatment(["A"], 20)], "C").is_empty()
  expect sources([treatment(["B"], 19.99), treatment(["B"], 20)], "C") == [:drift(5, 800.8)]
}

test "a treatment reaches a block once, however many of its blocks are near" {
  expect sources([treatment(["A", "C"], 20)], "B") == [:drift(5, 800.8)]
  expect sources([treatment(["A", "B", "B"], 20)], "B") == [:treatment(5, 800.8)]
}

test "an unknown block and a huge dose are refused" {
  expect sources([treatment(["D"], 0)], "A") fails :unknown(:block, "D", "T1")

  huge = Treatment { ..treatment(["A"], 0), units_per_hectare: 1_000_000_000_000 }
  expect sources([huge], "A") fails :dose_too_large("T1")
}
