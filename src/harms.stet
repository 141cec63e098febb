// What must never happen to a buyer or a grower. These claims are worded without the definitions
// in acceptance_spec.stet, so that they don't share a mistake in those.
import ./acceptance_spec
import ./archives { Archive }
import ./blockers { Blocker }
import ./buyers { Buyer, Condition, Days, Testing }
import ./evidence { Day, Evidence, Exposure, Fruit, LabResult, Residue }
import ./refusal_spec
import ./verdicts { judge }
import ./waiting { NeededTest }

spec fn has_exposure(fruit: Fruit, ingredient: Text, exposure: Exposure) -> Bool {
  fruit.by_ingredient.get(ingredient) is some(evidence) and evidence.exposures.has(exposure)
}

spec fn was_exposed(exposure: Exposure) -> Bool {
  if exposure.source is :treatment(day, _) | :drift(day, _) {
    day <= exposure.cut and not exposure.is_before_bunch
  } else {
    true
  }
}

// No laboratory result, new season or other condition lets a banned ingredient through.
pub proof fn banned_fruit_never_ships(
  lot: [Fruit],
  buyer: Buyer,
  archive: Archive,
  fruit: Fruit,
  ingredient: Text,
  exposure: Exposure,
) {
  require lot.has(fruit), has_exposure(fruit, ingredient, exposure)
  require buyer.conditions.has(Condition { ingredient, rule: :ban })
  require was_exposed(exposure)

  claim not judge(lot, buyer, archive).is_permitted()

  // Nor is the grower told to wait in vain.
  claim judge(lot, buyer, archive).wait_until is none
}

pub proof fn freshly_treated_fruit_never_ships(
  lot: [Fruit],
  buyer: Buyer,
  archive: Archive,
  fruit: Fruit,
  ingredient: Text,
  exposure: Exposure,
  treated: Day,
  days: Days,
) {
  require lot.has(fruit), has_exposure(fruit, ingredient, exposure)
  require buyer.conditions.has(Condition { ingredient, rule: :waiting_period(days) })
  require exposure.source is :treatment(day, _) | :drift(day, _) and day == treated
  require treated <= exposure.cut < treated + days

  claim not judge(lot, buyer, archive).is_permitted()
  claim if judge(lot, buyer, archive).wait_until is some(until) { until >= treated + days }
}

// Nobody is refused without a record to look at, unless what's wrong is that there's no test. Nor
// is a harvest blamed that isn't in the lot, or a record that has nothing to do with it.
pub proof fn refusals_can_be_checked(
  lot: [Fruit],
  buyer: Buyer,
  archive: Archive,
  blocker: Blocker,
) {
  require judge(lot, buyer, archive).blockers.has(blocker)

  spec breach = blocker.breach
  claim has_grounds(blocker)
  claim any fruit in lot {
    evidence = fruit.by_ingredient.get(blocker.ingredient) else Evidence {}
    fruit.harvest == blocker.harvest
      and (every exposure in breach.exposures { evidence.exposures.has(exposure) })
      and every tested in breach.results { evidence.results.has(tested) }
  }

  prove every fruit in lot {
    every condition in buyer.conditions {
      if refusal_spec.explains(blocker, fruit, condition, buyer.season_starts) {
        has_grounds(blocker)
      }
    }
  } by {
    explanation_has_grounds(blocker, fruit, condition, buyer.season_starts)
  }
}

spec fn has_grounds(blocker: Blocker) -> Bool {
  breach = blocker.breach
  breach.exposures.size + breach.results.size > 0 or breach.reason is :residue_unproved(_)
}

proof fn explanation_has_grounds(
  blocker: Blocker,
  fruit: Fruit,
  condition: Condition,
  season_starts: [Day],
) {
  require refusal_spec.explains(blocker, fruit, condition, season_starts)

  claim has_grounds(blocker)
}

// The same harvest, as it would be if no fruit had been cut before this day. If that puts its own
// cut off, then it's other fruit, and has only new tests. Those are clean, and may be just the ones
// that were asked for. It also has whatever was found in the cuts that it or its carriers joined.
spec fn is_put_off(
  fruit: Fruit,
  later: Fruit,
  ingredient: Text,
  day: Day,
  asked_for: [NeededTest],
) -> Bool {
  before = fruit.by_ingredient.get(ingredient) else Evidence {}
  after = later.by_ingredient.get(ingredient) else Evidence {}
  kept = if fruit.cut < day { [] } else { before.results }
  moved = before.exposures.map(exposure => Exposure { ..exposure, cut: max(exposure.cut, day) })
  gained = after.exposures[min(moved.size, after.exposures.size)..]
  later.cut == max(fruit.cut, day)
    and after.exposures == moved + gained
    and (every exposure in gained {
      exposure.source is :detection(_) and any joined in before.later_findings { joined.day == day }
    })
    and (every tested in kept { after.results.has(tested) })
    and (every tested in after.results {
      kept.has(tested) or tested.found == 0 or any joined in before.later_findings {
        joined.day == day and joined.found == tested.found and not joined.is_from_water
      }
    })
    and every needed in asked_for {
      if needed.harvest == fruit.harvest and needed.ingredient == ingredient {
        any tested in after.results { is_as_asked(tested, needed) }
      }
    }
}

// No laboratory can go below a millionth, even if it's asked to.
spec fn is_as_asked(tested: LabResult, needed: NeededTest) -> Bool {
  tested.stage == :after_wash
    and tested.found_in is none
    and not tested.is_pooled
    and tested.reporting_limit <= max(needed.limit, 0.000001)
}

// A grower who waits as told, and gets the tests that were asked for, is never refused again.
pub proof fn waiting_is_never_in_vain(
  lot: [Fruit],
  buyer: Buyer,
  archive: Archive,
  day: Day,
  asked_for: [NeededTest],
  later: [Fruit],
  later_archive: Archive,
) {
  require judge(lot, buyer, archive).wait_until == day,
    judge(lot, buyer, archive).tests_then == asked_for
  require later.size == lot.size,
    every i in 0..lot.size {
      every condition in buyer.conditions {
        is_put_off(lot[i], later[i], condition.ingredient, day, asked_for)
      }
    }

  claim judge(later, buyer, later_archive).is_permitted()

  prove every i in 0..lot.size {
    every condition in buyer.conditions {
      acceptance_spec.meets(later[i], condition, buyer.season_starts)
    }
  } by {
    meets_when_put_off(lot[i], later[i], condition, buyer.season_starts, day, asked_for)
  }
}

proof fn meets_when_put_off(
  fruit: Fruit,
  later: Fruit,
  condition: Condition,
  starts: [Day],
  day: Day,
  asked_for: [NeededTest],
) {
  require is_put_off(fruit, later, condition.ingredient, day, asked_for)
  require acceptance_spec.would_meet(fruit, condition, starts, day)
  require not acceptance_spec.would_lack_test(fruit, condition, day)
    or any needed in asked_for { acceptance_spec.is_test_for(needed, fruit, condition) }

  claim acceptance_spec.meets(later, condition, starts)
}

// Good fruit never carries bad fruit through, and two good harvests never make a bad lot.
pub proof fn mixing_hides_nothing(lot: [Fruit], buyer: Buyer, archive: Archive) {
  claim if judge(lot, buyer, archive).is_permitted() {
    every fruit in lot {
      if judge([fruit], buyer, archive) returns alone { alone.is_permitted() }
    }
  }

  claim if not judge(lot, buyer, archive).is_permitted() {
    any fruit in lot {
      if judge([fruit], buyer, archive) returns alone { not alone.is_permitted() }
    }
  }
}

// Fruit that needs a test doesn't ship on coarse ones, however many there are and whatever they
// found. That goes for other harvests' tests too.
pub proof fn coarse_tests_prove_nothing(
  lot: [Fruit],
  buyer: Buyer,
  archive: Archive,
  fruit: Fruit,
  ingredient: Text,
  limit: Residue,
  testing: Testing,
) {
  require lot.has(fruit)
  require buyer.conditions.has(Condition { ingredient, rule: :residue(limit, testing) })
  require fruit.by_ingredient.get(ingredient) is some(evidence)
    and (every tested in evidence.results { tested.reporting_limit > limit })
    and (testing == :always or any exposure in evidence.exposures { was_exposed(exposure) })
  require buyer.screen_days is none
    or every sample in archive.samples.get(ingredient) else [] { sample.reporting_limit > limit }

  claim not judge(lot, buyer, archive).is_permitted()
}

pub proof fn retesting_hides_nothing(
  lot: [Fruit],
  buyer: Buyer,
  archive: Archive,
  fruit: Fruit,
  ingredient: Text,
  limit: Residue,
  testing: Testing,
) {
  require lot.has(fruit)
  require buyer.conditions.has(Condition { ingredient, rule: :residue(limit, testing) })
  require fruit.by_ingredient.get(ingredient) is some(evidence)
    and any tested in evidence.results { tested.found > limit }

  claim not judge(lot, buyer, archive).is_permitted()
}

// Accepting screens lifts no refusal but for a missing test, and moves no date.
pub proof fn screens_excuse_only_missing_tests(
  lot: [Fruit],
  buyer: Buyer,
  archive: Archive,
  blocker: Blocker,
) {
  spec strict = Buyer { ..buyer, screen_days: none }

  require judge(lot, strict, archive).blockers.has(blocker)
  require blocker.breach.reason is not :residue_unproved(_)

  claim any kept in judge(lot, buyer, archive).blockers {
    kept.harvest == blocker.harvest
      and kept.ingredient == blocker.ingredient
      and kept.breach.reason == blocker.breach.reason
  }

  claim judge(lot, buyer, archive).wait_until == judge(lot, strict, archive).wait_until
}
