// The terms that the proofs in clearance.stet use along the way.
part of clearance

spec fn are_lots(lots: Map<Text, List<Text>>, listed: [Lot]) -> Bool {
  (every lot in listed {
    lots.get(lot.id) is some(ids) and has_same_ids(ids, lot.harvests)
  })
    and every id, _ in lots {
      any lot in listed { lot.id == id }
    }
}

spec fn has_same_ids(ids: [Text], names: [Name]) -> Bool {
  every id: Text {
    ids.has(id) == any name in names { name == id }
  }
}

spec fn are_listed(ids: [Text], harvests: [Harvest]) -> Bool {
  every id in ids {
    any harvest in harvests { harvest.id == id }
  }
}
