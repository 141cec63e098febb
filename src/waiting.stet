// Finds the earliest day that putting off the cutting would help.
//
// Waiting until a day means that each harvest that was cut earlier is cut on that day instead, and
// then washed with the same fruit as before. It meets every treatment on record up to that day.
// It keeps the findings that it has, and gains any in its block's cut of that day.
import ./acceptance_spec
import ./blockers
import ./buyers { Buyer, Condition, Days, Testing }
import ./evidence { Day, Evidence, Exposure, Fruit, Residue, first_day, last_day, no_evidence }

// Returns none if no day from `start` on would do, and `start` if there's nothing to wait for.
pub fn earliest_day(lot: [Fruit], buyer: Buyer, start: Day = first_day) -> Day? {
  claim if result is some(day) {
    day >= start and acceptance_spec.would_accept(buyer, lot, day)
  }

  claim every earlier in start..(result else last_day + 1) {
    not acceptance_spec.would_accept(buyer, lot, earlier)
  }

  // Waiting out one treatment can run into the next, so go on until no condition moves the day.
  var day = start
  loop {
    next = try next_chance(lot, buyer, day)
    if next == day { return day }
    day = next
  }
}

// Whether the lot would pass as it is, given clean results in tests that a laboratory could do.
pub fn would_pass_if_tested(lot: [Fruit], buyer: Buyer) -> Bool {
  claim result == acceptance_spec.would_accept(buyer, lot, first_day)

  next_chance(lot, buyer, first_day) == first_day
}

// Each of these functions returns `day` if the fruit would pass on it. Otherwise it skips ahead
// over days on which the fruit is sure to fail, and returns none if that's all of them.
fn next_chance(lot: [Fruit], buyer: Buyer, day: Day) -> Day? {
  claim (result == day) == acceptance_spec.would_accept(buyer, lot, day)
  claim if result is some(next) { next >= day }
  claim every skipped in day..(result else last_day + 1) {
    not acceptance_spec.would_accept(buyer, lot, skipped)
  }

  var next = day
  for fruit in lot {
    for condition in buyer.conditions {
      next = try next_chance_to_meet(fruit, condition, buyer.season_starts, next)
    }
  }

  next
}

fn next_chance_to_meet(fruit: Fruit, condition: Condition, season_starts: [Day], day: Day) -> Day? {
  claim (result == day) == acceptance_spec.would_meet(fruit, condition, season_starts, day)
  claim if result is some(next) { next >= day }
  claim every skipped in day..(result else last_day + 1) {
    not acceptance_spec.would_meet(fruit, condition, season_starts, skipped)
  }

  evidence = fruit.by_ingredient.get(condition.ingredient) else no_evidence
  cut = max(fruit.cut, day)
  match condition.rule {
    :ban => next_chance_to_be_untouched(evidence, day)
    :waiting_period(days) => end_of_waiting_period(evidence, days, day)
    :season_uses(limit) => if blockers.check_uses(evidence, season_starts, cut, limit) is none {
      day
    } else {
      next_season(season_starts, cut)
    }
    :season_grams(limit) => if blockers.check_grams(evidence, season_starts, cut, limit) is none {
      day
    } else {
      next_season(season_starts, cut)
    }
    :residue(limit, testing) => next_chance_to_meet_limit(evidence, limit, testing, day)
  }
}

fn next_chance_to_be_untouched(evidence: Evidence, day: Day) -> Day? {
  if is_exposed(evidence, day) { return none }
  if joins_finding(evidence, day) { Day.of(day + 1) } else { day }
}

fn next_chance_to_meet_limit(
  evidence: Evidence,
  limit: Residue,
  testing: Testing,
  day: Day,
) -> Day? {
  // Nothing says how fast a residue fades, so no day is promised after a result over the limit.
  if evidence.results.any(tested => tested.found > limit) { return none }

  // Nor is one if the fruit would need a test, and none could be fine enough.
  if limit == 0 {
    return if testing is :always { none } else { next_chance_to_be_untouched(evidence, day) }
  }

  joins_excess = evidence.later_findings.any(
    later => later.day == day and later.found > limit and not later.is_from_water
  )
  if joins_excess { Day.of(day + 1) } else { day }
}

fn calls_for_test(evidence: Evidence, testing: Testing, day: Day) -> Bool {
  testing is :always or is_exposed(evidence, day) or joins_finding(evidence, day)
}

fn joins_finding(evidence: Evidence, day: Day) -> Bool {
  evidence.later_findings.any(later => later.day == day)
}

fn is_exposed(evidence: Evidence, day: Day) -> Bool {
  evidence.exposures.any(exposure => exposure.postponed(day).has_reached_fruit())
}

fn end_of_waiting_period(evidence: Evidence, days: Days, day: Day) -> Day? {
  claim (result == day) == acceptance_spec.has_waited(evidence, days, day)
  claim if result is some(next) { next >= day }
  claim every skipped in day..(result else last_day + 1) {
    not acceptance_spec.has_waited(evidence, days, skipped)
  }

  var next = day
  for exposure in evidence.exposures {
    if blockers.is_too_recent(exposure.postponed(next), days) {
      treated = try exposure.field_day()  // An additive is just as fresh on any other day.
      next = try Day.of(treated + days)
    }
  }

  next
}

fn next_season(season_starts: [Day], cut: Day) -> Day? {
  season_starts.filter(start => start > cut).min()
}

// A sample of this harvest alone, after its wash, has to show that it's within the limit.
pub data NeededTest { harvest: Text, ingredient: Text, limit: Residue }

// The tests that the buyer would still ask for after waiting until this day. They can differ from
// those that it asks for now, since the fruit may meet a later treatment.
pub fn needed_tests(lot: [Fruit], buyer: Buyer, day: Day) -> List<NeededTest> {
  claim acceptance_spec.are_needed_tests(result, buyer, lot, day)
  claim result == lot.flat_map(fruit => acceptance_spec.tests_for(fruit, buyer, day))

  var tests = List<NeededTest>()
  for at, fruit in lot {
    invariant tests == lot[..at].flat_map(done => acceptance_spec.tests_for(done, buyer, day))

    spec before = tests
    for index, condition in buyer.conditions {
      invariant tests
        == before
          + buyer.conditions[..index].flat_map(done => acceptance_spec.test_for(fruit, done, day))

      if condition.rule is :residue(limit, _) and lacks_test(fruit, condition, day) {
        tests.push(NeededTest { harvest: fruit.harvest, ingredient: condition.ingredient, limit })
      }
    }
  }

  tests
}

fn lacks_test(fruit: Fruit, condition: Condition, day: Day) -> Bool {
  claim result == acceptance_spec.would_lack_test(fruit, condition, day)

  :residue(limit, testing) = condition.rule else return false
  evidence = fruit.by_ingredient.get(condition.ingredient) else no_evidence
  if not calls_for_test(evidence, testing, day) { return false }

  // A sample says nothing of fruit that's cut later, or that picks up more from a carrier that is.
  picks_up_more = joins_finding(evidence, day)
    or evidence.exposures.any(
      exposure => exposure.postponed(day).has_reached_fruit() and not exposure.has_reached_fruit()
    )
  fruit.cut < day or picks_up_more or not blockers.has_fit_test(evidence, limit)
}
