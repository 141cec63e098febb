// Steps in the proof that an Inspector's verdicts are the ones that `judge` gives. What `judge`
// promises is in verdicts.stet.
part of verdicts

// Each list is its harvests' parts, one after another.
spec fn is_in_lot_order(verdict: Verdict, lot: [Fruit], buyer: Buyer, archive: Archive) -> Bool {
  verdict.blockers == lot.flat_map(fruit => blockers_of(fruit, buyer, archive))
    and verdict.screens == lot.flat_map(fruit => screens_of(fruit, buyer, archive))
    and if verdict.wait_until is some(day) {
      verdict.tests_then == lot.flat_map(fruit => acceptance_spec.tests_for(fruit, buyer, day))
    } else {
      true
    }
}

// Just enough of `judge`'s claims to leave one possible verdict, so it's all that an Inspector has
// to show of its own.
pub spec fn is_verdict(verdict: Verdict, lot: [Fruit], buyer: Buyer, archive: Archive) -> Bool {
  opaque

  has_date = if verdict.wait_until is some(day) {
    not verdict.blockers.is_empty() and day != first_day and is_earliest(day, lot, buyer, first_day)
  } else {
    verdict.tests_then.is_empty()
      and (verdict.blockers.is_empty()
        or is_earliest(first_day, lot, buyer, first_day)
        or is_earliest(none, lot, buyer, first_day))
  }

  verdict.buyer == buyer.name and has_date and is_in_lot_order(verdict, lot, buyer, archive)
}

pub spec fn is_earliest(found: Day?, lot: [Fruit], buyer: Buyer, start: Day) -> Bool {
  (if found is some(day) {
    day >= start and acceptance_spec.would_accept(buyer, lot, day)
  } else {
    true
  })
    and every earlier in start..(found else last_day + 1) {
      not acceptance_spec.would_accept(buyer, lot, earlier)
    }
}

pub spec fn blockers_of(fruit: Fruit, buyer: Buyer, archive: Archive) -> [Blocker] {
  if assessment_if_any(fruit, buyer, archive) is some(found) { found.blockers } else { [] }
}

pub spec fn screens_of(fruit: Fruit, buyer: Buyer, archive: Archive) -> [Screen] {
  if assessment_if_any(fruit, buyer, archive) is some(found) { found.screens } else { [] }
}

// A spec function needs a value for every input, and `assess` isn't proved to return. So they call
// it through this, whose result a proof takes to be none if it doesn't. It never runs.
pub fn assessment_if_any(fruit: Fruit, buyer: Buyer, archive: Archive) -> Assessment? {
  assess(fruit, buyer, archive)
}

pub proof fn verdict_is_unique(
  one: Verdict,
  other: Verdict,
  lot: [Fruit],
  buyer: Buyer,
  archive: Archive,
) {
  require is_verdict(one, lot, buyer, archive), is_verdict(other, lot, buyer, archive)

  claim one == other
}
