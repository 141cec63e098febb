import ./example { example }
import ./model { laid_out }
import ./records
import ./worlds { Few, Ingredient, World }

// There's no L3.
test "each lot has the plantation's own answer, whichever lots came before it" (
  drawn: World,
  terms: [(Few, Ingredient, Few); 4],
  order: [Few; 6],
) {
  plain = laid_out(drawn)
  for world in [plain, plain.with_dates(terms), plain.with_later_findings(), plain.with_screens()] {
    plantation = Plantation(world.records())
    var inspector = Inspector(plantation)
    for lot in order {
      expect inspector.clear_lot("L{lot}") == plantation.clear_lot("L{lot}")
    }
  }
}

// The example, with a last lot that has H2 again, and this many sprays that refuse H2.
fn with_sprays(count: Size) -> Plantation {
  var supplied = records.parse(example)
  supplied.lots.push(records.Lot { id: "L4", harvests: ["H2"] })
  for index in 1..count {
    supplied.treatments.push(records.Treatment { ..supplied.treatments[1], id: "Again {index}" })
  }

  Plantation(supplied)
}

test "a harvest is kept without its evidence, until its last lot or unless it's bulky" {
  (sprays, kept): (Size, List<Text>) = each((1, ["H2", "H4"]), (max_kept_citations, ["H4"]))
  plantation = with_sprays(sprays)
  var inspector = Inspector(plantation)
  for lot in ["L1", "L2", "L3"] { expect inspector.clear_lot(lot) == plantation.clear_lot(lot) }
  expect inspector.cases.keys().sorted() == kept
  expect inspector.cases.all((harvest, case) => (case.alone is none) == (harvest != "H4"))
  expect inspector.clear_lot("L4") == plantation.clear_lot("L4")
}
