// All that's in a verdict, in terms of single harvests. It lets another module put one together
// from parts that it has kept, and prove that it's the one that `judge` gives.
part of verdicts

pub spec fn is_verdict(verdict: Verdict, lot: [Fruit], buyer: Buyer, archive: Archive) -> Bool {
  opaque

  has_date = if verdict.wait_until is some(day) {
    not verdict.blockers.is_empty()
      and day != first_day
      and is_earliest(day, lot, buyer, first_day)
      and verdict.tests_then == lot.flat_map(fruit => acceptance_spec.tests_for(fruit, buyer, day))
  } else {
    verdict.tests_then.is_empty()
      and (verdict.blockers.is_empty()
        or is_earliest(first_day, lot, buyer, first_day)
        or is_earliest(none, lot, buyer, first_day))
  }

  has_date
    and verdict.buyer == buyer.name
    and verdict.blockers == lot.flat_map(fruit => blockers_of(fruit, buyer, archive))
    and verdict.screens == lot.flat_map(fruit => screens_of(fruit, buyer, archive))
}

pub spec fn is_earliest(found: Day?, lot: [Fruit], buyer: Buyer, start: Day) -> Bool {
  (if found is some(day) {
    day >= start and acceptance_spec.would_accept(buyer, lot, day)
  } else {
    true
  })
    and every earlier in start..(found else last_day + 1) {
      not acceptance_spec.would_accept(buyer, lot, earlier)
    }
}

pub spec fn blockers_of(fruit: Fruit, buyer: Buyer, archive: Archive) -> [Blocker] {
  if known_assessment(fruit, buyer, archive) is some(found) { found.blockers } else { [] }
}

pub spec fn screens_of(fruit: Fruit, buyer: Buyer, archive: Archive) -> [Screen] {
  if known_assessment(fruit, buyer, archive) is some(found) { found.screens } else { [] }
}

// To a proof, this is none if `assess` doesn't return.
pub fn known_assessment(fruit: Fruit, buyer: Buyer, archive: Archive) -> Assessment? {
  assess(fruit, buyer, archive)
}

pub proof fn verdict_is_unique(
  one: Verdict,
  other: Verdict,
  lot: [Fruit],
  buyer: Buyer,
  archive: Archive,
) {
  require is_verdict(one, lot, buyer, archive), is_verdict(other, lot, buyer, archive)

  claim one == other
}
