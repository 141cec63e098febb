// The terms and lemmas that the proofs in inspectors.stet use along the way.
part of inspectors

// All that's kept is what working it out again would give.
spec fn is_case(case: Case, plantation: Plantation) -> Bool {
  fruit = plantation.fruit_of(case.harvest)
  buyers = plantation.buyers
  plantation.tracer.has(case.harvest)
    and fruit.harvest == case.harvest
    and (if case.alone is some(alone) { identical(alone[0], fruit) } else { true })
    and case.is_unlogged == fruit.is_unlogged
    and case.assessments.size == buyers.size
    and case.outlooks.size == buyers.size
    and (every at, buyer in buyers {
      verdicts.assessment_if_any(fruit, buyer, plantation.archive) == case.assessments[at]
    })
    and every at, buyer in buyers {
      every outlook in case.outlooks[at] { is_outlook(outlook, fruit, buyer) }
    }
}

spec fn is_outlook(outlook: Outlook, fruit: Fruit, buyer: Buyer) -> Bool {
  is_earliest(outlook.day, [fruit], buyer, outlook.start)
    and outlook.tests
      == if outlook.day is some(day) { acceptance_spec.tests_for(fruit, buyer, day) } else { [] }
}

spec fn Inspector.has_cases(self, lot: [Text]) -> Bool {
  every harvest in lot { @cases.has(harvest) }
}

spec fn tests_of(lot: [Text], buyer: Size, day: Day, plantation: Plantation) -> [NeededTest] {
  terms = plantation.buyers.get(buyer) else return []
  plantation.traced(lot).flat_map(fruit => acceptance_spec.tests_for(fruit, terms, day))
}

spec fn are_verdicts_so_far(
  judged: [Verdict],
  buyers: Int,
  lot: [Text],
  plantation: Plantation,
) -> Bool {
  0 <= buyers <= plantation.buyers.size
    and clearance.are_verdicts(
      judged,
      plantation.traced(lot),
      plantation.buyers[..buyers],
      plantation.archive,
    )
}

proof fn unlogged_is_kept(inspector: Inspector, lot: [Text]) {
  require inspector.has_cases(lot)

  claim lot.filter(harvest => inspector.cases[harvest].is_unlogged)
    == clearance.unlogged_in(inspector.plantation.traced(lot))
}

proof fn parts_are_kept(inspector: Inspector, lot: [Text], buyer: Size) {
  spec plantation = inspector.plantation

  require inspector.has_cases(lot), buyer < plantation.buyers.size

  claim lot.flat_map(harvest => inspector.cases[harvest].assessments[buyer].blockers)
    == plantation.traced(lot)
      .flat_map(fruit => verdicts.blockers_of(fruit, plantation.buyers[buyer], plantation.archive))
  claim lot.flat_map(harvest => inspector.cases[harvest].assessments[buyer].screens)
    == plantation.traced(lot)
      .flat_map(fruit => verdicts.screens_of(fruit, plantation.buyers[buyer], plantation.archive))
}

// The plantation's own verdicts meet the same definition, and only one verdict does for each buyer.
proof fn verdicts_are_unique(judged: [Verdict], lot: [Text], plantation: Plantation) {
  spec fruits = plantation.traced(lot)

  require clearance.are_verdicts(judged, fruits, plantation.buyers, plantation.archive)

  claim every others: List<Verdict> {
    if clearance.are_verdicts(others, fruits, plantation.buyers, plantation.archive) {
      others == judged
    }
  } by {
    // The two lists agree buyer by buyer.
    prove every at in 0..judged.size { others[at] == judged[at] } by {
      verdicts.verdict_is_unique(
        others[at],
        judged[at],
        fruits,
        plantation.buyers[at],
        plantation.archive,
      )
    }
  }
}
