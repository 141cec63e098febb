// The terms that the proofs in clearance.stet use along the way.
part of clearance

spec fn are_lots(lots: Map<Text, List<Text>>, listed: [Lot]) -> Bool {
  (every lot in listed {
    lots.get(lot.id) is some(ids) and has_same_ids(ids, lot.harvests)
  })
    and every id, _ in lots {
      any lot in listed { lot.id == id }
    }
}

spec fn has_same_ids(ids: [Text], names: [Name]) -> Bool {
  every id: Text {
    ids.has(id) == any name in names { name == id }
  }
}

spec fn are_listed(ids: [Text], harvests: [Harvest]) -> Bool {
  every id in ids {
    any harvest in harvests { harvest.id == id }
  }
}

internal spec fn are_verdicts(
  judged: [Verdict],
  lot: [Fruit],
  buyers: [Buyer],
  archive: Archive,
) -> Bool {
  judged.size == buyers.size
    and every at, verdict in judged { verdicts.is_verdict(verdict, lot, buyers[at], archive) }
}

internal spec fn unlogged_in(lot: [Fruit]) -> [Text] {
  lot.filter(fruit => fruit.is_unlogged).map(fruit => fruit.harvest)
}

internal spec fn is_clearance(
  cleared: Clearance,
  lot: [Fruit],
  buyers: [Buyer],
  archive: Archive,
) -> Bool {
  any judged: List<Verdict> {
    are_verdicts(judged, lot, buyers, archive) and cleared == Clearance(judged, unlogged_in(lot))
  }
}

internal spec fn Plantation.traced(self, harvests: [Text]) -> [Fruit] {
  harvests.map(harvest => @fruit_of(harvest))
}

internal spec fn Plantation.fruit_of(self, harvest: Text) -> Fruit {
  known_fruit(@tracer, harvest) else Fruit { harvest, cut: 0, by_ingredient: Map() }
}

// To a proof, this is none if the tracing doesn't return.
internal fn known_fruit(tracer: Tracer, harvest: Text) -> Fruit? { tracer.fruit(harvest) }
