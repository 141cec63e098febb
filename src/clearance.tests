import time { Date }
import ./example { example, example_with }

fn load(source: Str) -> Plantation { Plantation(records.parse(source)) }

test "each of the example's lots goes to the buyers who take all of its harvests" {
  plantation = load(example)
  expect plantation.lot_ids() == ["L1", "L2", "L3"]
  expect (try plantation.clear_lot("L1")).permitted == ["Hamburg", "Yokohama", "Valparaíso"]
  expect (try plantation.clear_lot("L2")).permitted == ["Valparaíso"]
  expect (try plantation.clear_lot("L3")).permitted == ["Yokohama", "Valparaíso"]
  expect (try plantation.clear_harvest("H2")).permitted == ["Valparaíso"]
}

test "a refusal has the day that waiting would help" {
  plantation = load(example)
  refused = (try plantation.clear_lot("L2")).refused
  dates =
    refused.filter_map(verdict => verdict.wait_until).map(day => "{Date.from_day_number(day)}")
  expect dates == ["2027-03-04", "2027-07-01"]
}

test "washing in the other order passes one block's waiting period on to the next" {
  swapped = example_with(`"wash": ["H1"]`, `"wash": ["H2", "H2"]`)
    .replace(`"wash": ["H2"]`, `"wash": ["H1"]`)
  plantation = load(swapped)
  expect (try plantation.clear_lot("L1")).permitted == ["Yokohama", "Valparaíso"]
}

test "an id that isn't in the records has no answer" {
  plantation = load(example)
  expect plantation.clear_lot("H1") is none
  expect plantation.clear_harvest("L1") is none
  expect plantation.exposures("L1") is none
  expect plantation.samples(["L1", "H1"]) is none
}

test "a lot that's repeated, or has an unknown harvest, is refused" {
  expect load(example_with(`"L2"`, `"L1"`)) fails Problem.repeated(:lot, "L1")
  expect load(example_with(`["H1", "H2"]`, `["X"]`)) fails Problem.unknown(:harvest, "X", "L2")
}

test "a harvest wasn't exposed to a treatment that came after it" {
  plantation = load(example_with("2027-02-10", "2027-03-03"))
  expect (try plantation.exposures("H4")).keys() == ["imazalil", "mancozeb"]
}

// In kilometers, a little beyond Ecuador's ends in UTM zone 17 south.
type Northing = Int where 9_400 <= it <= 10_200

test "the example is judged the same anywhere in the country" (northing: Northing) {
  moved = load(example_with(" 9640", " {northing}"))
  expect moved.clear_harvest("H3") == load(example).clear_harvest("H3")
}
