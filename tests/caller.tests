// Uses the library as another project would, so it sees only what the package offers.
import clearance {
  Block, BuyerTerms, Harvest, Inspector, LabTest, NeededTest, Order, Plantation, Problem, Product,
  Reading, Records, Screen, Treatment,
}
import time { Date }

const example: Str = embed "../examples/plantation.json"

test "a caller can parse records and read a lot's verdicts" {
  cleared = try Plantation(clearance.parse(example)).clear_lot("L2")
  expect cleared.permitted == ["Valparaíso"]

  verdict = cleared.refused[0]
  expect verdict.blockers[0].breach.reason == :cut_too_soon(7)
  expect verdict.blockers[0].breach.exposures[0].record == "T2"
  expect "{Date.from_day_number(try verdict.wait_until)}" == "2027-03-04"
  expect verdict.tests_then.is_empty()
}

test "a caller can build records, and tell what's wrong with them" {
  date = Date.from_day_number(0)
  var supplied = Records {
    ingredients: ["zinc"],
    products: [Product { name: "Plain", grams_per_unit: Map.of_pairs([("zinc", 1)]) }],
    blocks: [Block { id: "A", outline: [(0, 0), (9, 0), (0, 9)] }],
    treatments: [
      Treatment {
        id: "T1",
        date,
        product: "Plain",
        blocks: ["A"],
        units_per_hectare: 1,
        drift_meters: 0,
      },
    ],
    harvests: [Harvest { id: "H1", block: "A", date }],
    tanks: [],
    tank_log: [],
    lab_tests: [],
    lots: [],
    buyers: [BuyerTerms { name: "Hamburg", banned: ["zinc"] }, BuyerTerms { name: "Lima" }],
  }

  expect (try Plantation(supplied).clear_harvest("H1")).permitted == ["Lima"]
  expect (try Plantation(supplied).exposures("H1")).keys() == ["zinc"]

  supplied.harvests[0].block = "B"
  expect Plantation(supplied) fails Problem.unknown(:block, "B", "H1")

  supplied.blocks.push(Block { id: "B", outline: [(1, 1), (2, 1), (1, 2)] })
  expect Plantation(supplied) fails Problem.overlapping_blocks("A", "B")

  supplied.blocks[1].outline = [(0, 400_000), (9, 400_000), (0, 400_009)]
  expect Plantation(supplied) fails Problem.map_too_wide("A", "B")

  supplied.blocks[1].outline = [(20, 0), (20.5, 0), (20, 0.5)]
  expect Plantation(supplied) fails Problem.tiny_block("B")
}

test "a caller can ask what to sample, and then read the screens" {
  var supplied = clearance.parse(example)
  residue_limits: Map<Text, clearance.Residue> = Map.of_pairs([("mancozeb", 2)])
  supplied.buyers = [BuyerTerms { name: "Lima", residue_limits, screen_days: 0 }]
  needed = NeededTest { harvest: "H2", ingredient: "mancozeb", limit: 2 }
  expect Plantation(supplied).samples(["L2"]) == [Order { buyer: "Lima", tests: [needed] }]

  results = Map.of_pairs([(needed.ingredient, Reading { found: 0, reporting_limit: 2 })])
  supplied.lab_tests.push(LabTest { id: "R2", harvests: ["H2"], stage: :after_wash, results })
  cleared = try Plantation(supplied).clear_lot("L2")
  expect cleared.permitted == ["Lima"]
  expect cleared.screens["Lima"]
    == [Screen { harvest: "H1", ingredient: "mancozeb", record: "R2", sampled: "H2" }]
}

test "a caller can set bunch_days, and an older spray is no longer an exposure" {
  var supplied = clearance.parse(example)
  supplied.treatments[2].date = Date.from_day_number(supplied.harvests[2].date.day_number() - 85)

  (days, is_exposed): (clearance.BunchDays, Bool) =
    each((84, false), (85, true), (Int.max_value(), true))
  supplied.bunch_days = days
  for harvest in ["H3", "H4"] {
    expect (try Plantation(supplied).exposures(harvest)).has("chlorpyrifos") == is_exposed
  }
}

test "a caller is given the harvests that the tank log leaves out" {
  var supplied = clearance.parse(example)
  expect (try Plantation(supplied).clear_lot("L2")).unlogged.is_empty()

  supplied.tank_log.remove_range(0, 2)
  expect (try Plantation(supplied).clear_lot("L2")).unlogged == ["H1", "H2"]
  expect (try Plantation(supplied).clear_harvest("H2")).unlogged == ["H2"]
}

test "a caller can clear many lots with an Inspector" {
  plantation = Plantation(clearance.parse(example))
  var inspector = Inspector(plantation)
  for id in plantation.lot_ids() { expect inspector.clear_lot(id) == plantation.clear_lot(id) }
}
