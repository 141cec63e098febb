// The library's entry point. It decides which buyers may receive a plantation's lots and harvests.
import ./acceptance
import ./buyers { Buyer }
import ./catalog { Catalog }
import ./evidence { Exposure, Fruit }
import ./problems { Problem }
import ./records { Records }
import ./terms
import ./tracing { Tracer }
import ./verdicts { Verdict }

// Records that have been checked against each other.
pub type Plantation { tracer: Tracer, lots: Map<Text, List<Text>>, buyers: List<Buyer> }

// Each buyer is in one of the two lists, in the order of the records.
pub data Clearance { permitted: List<Text>, refused: List<Verdict> }

// Fails with a Problem if the records contradict each other, or name something that isn't listed.
pub fn Plantation.new(supplied: Records) -> Plantation {
  known = Catalog(supplied.ingredients, supplied.products)
  buyers = terms.buyers_from(supplied.buyers, known)
  tracer = Tracer(supplied, known)

  problems.check_unique(:lot, supplied.lots.map(lot => lot.id))
  var lots = Map<Text, List<Text>>()
  for lot in supplied.lots {
    var harvests = List<Text>()
    for harvest in lot.harvests {
      if not tracer.has(harvest) { fail Problem.unknown(:harvest, harvest, lot.id) }
      harvests.push_unique(harvest)
    }

    lots[lot.id] = harvests
  }

  Plantation { tracer, lots, buyers }
}

pub fn Plantation.lot_ids(self) -> List<Text> { @lots.keys() }

pub fn Plantation.harvest_ids(self) -> List<Text> { @tracer.harvest_ids() }

// This and the next two return none for an id that isn't in the records.
pub fn Plantation.clear_lot(self, id: Str) -> Clearance? {
  harvests = try @lots.get(id)
  decide(harvests.map(harvest => @tracer.fruit(harvest)), @buyers)
}

pub fn Plantation.clear_harvest(self, id: Str) -> Clearance? {
  if not @tracer.has(id) { return none }
  decide([@tracer.fruit(id)], @buyers)
}

// All that reached a harvest, by ingredient in sorted order. A record appears once for each way
// that it did.
pub fn Plantation.exposures(self, harvest: Str) -> Map<Text, List<Exposure>>? {
  if not @tracer.has(harvest) { return none }
  fruit = @tracer.fruit(harvest)

  var by_ingredient = Map<Text, List<Exposure>>()
  for ingredient in fruit.by_ingredient.keys().sorted() {
    known = fruit.by_ingredient[ingredient]
    reached = known.exposures.filter(exposure => exposure.has_reached_fruit())
    if not reached.is_empty() { by_ingredient[ingredient] = reached }
  }

  by_ingredient
}

fn decide(lot: [Fruit], buyers: [Buyer]) -> Clearance {
  claim every name in result.permitted {
    any buyer in buyers { buyer.name == name and acceptance.accepts(buyer, lot) }
  }

  claim every buyer in buyers {
    if acceptance.accepts(buyer, lot) { result.permitted.has(buyer.name) }
  }

  claim every verdict in result.refused {
    any buyer in buyers { verdict == verdicts.judge(lot, buyer) }
  }

  claim result.permitted.size + result.refused.size == buyers.size

  var permitted = List<Text>(), refused = List<Verdict>()
  for buyer in buyers {
    verdict = verdicts.judge(lot, buyer)
    if verdict.is_permitted() { permitted.push(verdict.buyer) } else { refused.push(verdict) }
  }

  Clearance { permitted, refused }
}
