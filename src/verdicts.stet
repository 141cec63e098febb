// Decides whether a buyer may receive a lot.
part proofs/verdicts

import ./acceptance_spec
import ./archives { Archive }
import ./blockers { Blocker }
import ./buyers { Buyer }
import ./evidence { Day, Fruit, first_day, last_day }
import ./refusal_spec
import ./screen_spec
import ./screens { Screen }
import ./waiting { NeededTest }

pub data Verdict {
  buyer: Text,
  blockers: List<Blocker>,

  // The other harvests' tests that stand in for missing ones. They don't count toward a date.
  screens: List<Screen>,

  // The earliest day to put the cutting off to, if waiting would help.
  wait_until: Day?,

  // The laboratory tests that the lot would need as well, after waiting until that day.
  tests_then: List<NeededTest>,
}

pub fn Verdict.is_permitted(self) -> Bool { @blockers.is_empty() }

// A harvest by itself is judged as a lot of one.
pub fn judge(lot: [Fruit], buyer: Buyer, archive: Archive) -> Verdict {
  claim result.buyer == buyer.name
  claim result.is_permitted() == acceptance_spec.accepts(buyer, lot, archive)
  claim refusal_spec.explains_all(result.blockers, lot, buyer, archive)
  claim refusal_spec.names_all_screens(result.screens, lot, buyer, archive)
  claim if result.wait_until is some(day) {
    not result.is_permitted()
      and acceptance_spec.would_accept(buyer, lot, day)
      and every earlier in first_day..day { not acceptance_spec.would_accept(buyer, lot, earlier) }
  }

  claim if result.wait_until is some(day) {
    acceptance_spec.are_needed_tests(result.tests_then, buyer, lot, day)
  } else {
    result.tests_then.is_empty()
  }

  // A day is withheld just if none would do, or if nothing but a test is needed.
  claim if result.wait_until is none and not acceptance_spec.would_accept(buyer, lot, first_day) {
    every day in first_day..=last_day { not acceptance_spec.would_accept(buyer, lot, day) }
  }

  claim if acceptance_spec.would_accept(buyer, lot, first_day) { result.wait_until is none }

  // The claims above are the promise. This one is a step in Inspector's proof, and adds only the
  // order of the lists.
  claim is_in_lot_order(result, lot, buyer, archive)

  var found = List<Blocker>(), screened = List<Screen>()
  for at, fruit in lot {
    invariant refusal_spec.explains_all(found, lot[..at], buyer, archive)
    invariant refusal_spec.names_all_screens(screened, lot[..at], buyer, archive)
    invariant found.is_empty() == acceptance_spec.accepts(buyer, lot[..at], archive)
    invariant found == lot[..at].flat_map(done => blockers_of(done, buyer, archive))
    invariant screened == lot[..at].flat_map(done => screens_of(done, buyer, archive))

    Assessment { blockers: its_blockers, screens: its_screens } = assess(fruit, buyer, archive)
    found.append(its_blockers)
    screened.append(its_screens)
  }

  earliest = if found.is_empty() { none } else { waiting.earliest_day(lot, buyer) }
  wait_until = day_to_wait_for(earliest)
  tests_then = if wait_until is some(day) { waiting.needed_tests(lot, buyer, day) } else { [] }
  Verdict { buyer: buyer.name, blockers: found, screens: screened, wait_until, tests_then }
}

// The search for a date begins on the calendar's first day, which puts off no cut, and assumes that
// missing tests will be supplied. So a refused lot that would pass on that day lacks only tests,
// and has nothing to wait for.
pub fn day_to_wait_for(earliest: Day?) -> Day? {
  if earliest == first_day { none } else { earliest }
}

// One harvest's part of a verdict, which is the same in any lot.
pub data Assessment { blockers: List<Blocker>, screens: List<Screen> }

pub fn assess(fruit: Fruit, buyer: Buyer, archive: Archive) -> Assessment {
  claim result.blockers.is_empty() == acceptance_spec.accepts(buyer, [fruit], archive)
  claim refusal_spec.explains_all(result.blockers, [fruit], buyer, archive)
  claim refusal_spec.names_all_screens(result.screens, [fruit], buyer, archive)

  var found = List<Blocker>(), screened = List<Screen>()
  for condition in buyer.conditions {
    if screens.find(fruit, condition, buyer.screen_days, archive) is some(screen) {
      screened.push(screen)
    } else if blockers.find(fruit, condition, buyer.season_starts) is some(blocker) {
      found.push(blocker)
    }
  }

  Assessment { blockers: found, screens: screened }
}
