// The terms and lemmas that the proofs in clearance.stet use along the way.
part of clearance

spec fn are_lots(lots: Map<Text, List<Text>>, listed: [Lot]) -> Bool {
  (every lot in listed {
    lots.get(lot.id) is some(ids) and has_same_ids(ids, lot.harvests)
  })
    and every id, _ in lots {
      any lot in listed { lot.id == id }
    }
}

spec fn has_same_ids(ids: [Text], names: [Name]) -> Bool {
  every id: Text {
    ids.has(id) == any name in names { name == id }
  }
}

spec fn are_listed(ids: [Text], harvests: [Harvest]) -> Bool {
  every id in ids {
    any harvest in harvests { harvest.id == id }
  }
}

// The rest are steps in the proof that an Inspector gives `clear_lot`'s answer. They say how that
// answer is put together, by the code's own `Clearance.new`, and so promise nothing by themselves.

internal proof fn Plantation.clears_by_verdicts(self, id: Str) {
  claim if @clear_lot(id) returns answer {
    if @lots.get(id) is some(ids) {
      answer is some(cleared) and is_clearance(cleared, @traced(ids), @buyers, @archive)
    } else {
      answer is none
    }
  }

  unfold Plantation.clear_lot
  if @lots.get(id) is some(ids) { decides_by_verdicts(@traced(ids), @buyers, @archive) }
}

proof fn decides_by_verdicts(lot: [Fruit], buyers: [Buyer], archive: Archive) {
  require lot.size <= Size.max_items(), buyers.size <= Size.max_items()

  claim if decide(lot, buyers, archive) returns cleared {
    is_clearance(cleared, lot, buyers, archive)
  }

  unfold decide
}

internal spec fn are_verdicts(
  judged: [Verdict],
  lot: [Fruit],
  buyers: [Buyer],
  archive: Archive,
) -> Bool {
  judged.size == buyers.size
    and every at, verdict in judged { verdicts.is_verdict(verdict, lot, buyers[at], archive) }
}

internal spec fn unlogged_in(lot: [Fruit]) -> [Text] {
  lot.filter(fruit => fruit.is_unlogged).map(fruit => fruit.harvest)
}

internal spec fn is_clearance(
  cleared: Clearance,
  lot: [Fruit],
  buyers: [Buyer],
  archive: Archive,
) -> Bool {
  any judged: List<Verdict> {
    are_verdicts(judged, lot, buyers, archive) and cleared == Clearance(judged, unlogged_in(lot))
  }
}

internal spec fn Plantation.traced(self, harvests: [Text]) -> [Fruit] {
  harvests.map(harvest => @fruit_of(harvest))
}

// If the tracing didn't return, this would still need a value, so it makes up a fruit. No answer
// depends on that one, since each `clear_lot` has traced the lot's harvests by the time it returns.
internal spec fn Plantation.fruit_of(self, harvest: Text) -> Fruit {
  fruit_if_any(@tracer, harvest) else Fruit { harvest, cut: 0, by_ingredient: Map() }
}

// A spec function needs a value for every input, and `Tracer.fruit` has none for a harvest that
// isn't listed. So `fruit_of` calls it through this, whose result a proof takes to be none if it
// doesn't return. It never runs.
internal fn fruit_if_any(tracer: Tracer, harvest: Text) -> Fruit? { tracer.fruit(harvest) }
