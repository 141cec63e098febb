// Works out which tests to order, for the lots that a buyer refuses only for want of them.
import ./archives { Archive }
import ./buyers { Buyer }
import ./evidence { Fruit }
import ./screens
import ./shortlists { Shortlist }
import ./tracing { Tracer }
import ./waiting { NeededTest }

// The tests are by date of cut, then in the order of the harvests, then of the buyer's limits.
pub data Order { buyer: Text, tests: List<NeededTest> }

// Each lot is a list of harvests. There's an order for each buyer, even if it has no tests.
//
// A year's evidence is too large to hold at once. So each harvest is traced twice, to choose the
// lots and then the samples, and each time it's shown to every buyer.
pub fn for_lots(
  lots: [List<Text>],
  buyers: [Buyer],
  tracer: Tracer,
  archive: Archive,
) -> List<Order> {
  packed = Set.of(lots.flat_map(lot => lot))
  harvests = tracer.harvest_ids().filter(id => packed.has(id)).sorted_by(id => tracer.cut(id))

  var hopeless = List.filled(buyers.size, Set<Text>())
  for harvest in harvests {
    alone = [tracer.fruit(harvest)]
    for at, buyer in buyers {
      if not waiting.would_pass_if_tested(alone, buyer) { _ = hopeless[at].add(harvest) }
    }
  }

  wanted = hopeless.map(its => harvests_of_lots_without(its, lots))
  var shortlists = buyers.map(buyer => List.filled(buyer.conditions.size, Shortlist()))
  for harvest in harvests {
    fruit = tracer.fruit(harvest)
    for at, buyer in buyers {
      if wanted[at].has(harvest) { add_candidates(edit shortlists[at], fruit, buyer, archive) }
    }
  }

  var positions = Map<Text, Int>(), orders = List<Order>()
  for at, harvest in harvests { positions[harvest] = at }
  for at, buyer in buyers {
    var tests = shortlists[at].flat_map(shortlist => tests_of(shortlist))
    tests.sort_by_int(needed => positions[needed.harvest])
    orders.push(Order { buyer: buyer.name, tests })
  }

  orders
}

fn harvests_of_lots_without(hopeless: Set<Text>, lots: [List<Text>]) -> Set<Text> {
  var harvests = Set<Text>()
  for lot in lots {
    if not lot.any(harvest => hopeless.has(harvest)) { harvests.extend(lot) }
  }

  harvests
}

// There's a shortlist for each of the buyer's conditions.
fn add_candidates(edit shortlists: [Shortlist], fruit: Fruit, buyer: Buyer, archive: Archive) {
  for at, condition in buyer.conditions {
    untested = screens.untested(fruit, condition, buyer.screen_days, archive) else continue
    if untested.screen(archive) is none { shortlists[at].add(untested) }
  }
}

fn tests_of(shortlist: Shortlist) -> List<NeededTest> {
  shortlist.listed.map(chosen => NeededTest {
    harvest: chosen.harvest,
    ingredient: chosen.ingredient,
    limit: chosen.limit,
  })
}
