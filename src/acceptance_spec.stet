// What it means for a buyer to accept fruit. These definitions are only for claims, and call none
// of the code that they judge, so that one slip can't change both.
import ./archives { Archive }
import ./buyers { Buyer, Condition, Testing }
import ./evidence { Day, Evidence, Exposure, Fruit, LabResult, Residue, first_day }
import ./screen_spec { is_screened }
import ./waiting { NeededTest }

pub spec fn accepts(buyer: Buyer, lot: [Fruit], archive: Archive) -> Bool {
  every fruit in lot {
    every condition in buyer.conditions {
      meets(fruit, condition, buyer.season_starts)
        or is_screened(fruit, condition, buyer.screen_days, archive)
    }
  }
}

// This goes by the fruit's own evidence, with no screen.
pub spec fn meets(fruit: Fruit, condition: Condition, season_starts: [Day]) -> Bool {
  evidence = fruit.by_ingredient.get(condition.ingredient) else Evidence {}
  match condition.rule {
    :ban => is_untouched(evidence, first_day)
    :waiting_period(days) => has_waited(evidence, days, first_day)
    :season_uses(limit) => season_uses(evidence, season_starts, fruit.cut) <= limit
    :season_grams(limit) => season_micrograms(evidence, season_starts, fruit.cut) <= limit.units
    :residue(limit, testing) => is_within_residue_limit(evidence, limit, testing)
  }
}

pub spec fn lacks_only_test(fruit: Fruit, condition: Condition) -> Bool {
  :residue(limit, testing) = condition.rule else return false
  evidence = fruit.by_ingredient.get(condition.ingredient) else Evidence {}
  has_no_excess(evidence, limit) and not is_within_residue_limit(evidence, limit, testing)
}

// Whether the lot would pass if no fruit had been cut before this day. Fruit that's cut later
// needs tests of its own, so this assumes that any which the buyer asks for will be supplied.
pub spec fn would_accept(buyer: Buyer, lot: [Fruit], day: Int) -> Bool {
  every fruit in lot {
    every condition in buyer.conditions { would_meet(fruit, condition, buyer.season_starts, day) }
  }
}

pub spec fn would_meet(fruit: Fruit, condition: Condition, season_starts: [Day], day: Int) -> Bool {
  evidence = fruit.by_ingredient.get(condition.ingredient) else Evidence {}
  cut = max(fruit.cut, day)
  match condition.rule {
    :ban => would_be_untouched(evidence, day)
    :waiting_period(days) => has_waited(evidence, days, day)
    :season_uses(limit) => season_uses(evidence, season_starts, cut) <= limit
    :season_grams(limit) => season_micrograms(evidence, season_starts, cut) <= limit.units
    :residue(limit, testing) => has_no_excess(evidence, limit)
      and would_join_no_excess(evidence, limit, day)
      and could_be_cleared(evidence, limit, testing, day)
  }
}

pub spec fn would_be_untouched(evidence: Evidence, day: Int) -> Bool {
  is_untouched(evidence, day) and would_join_no_finding(evidence, day)
}

pub spec fn would_join_no_finding(evidence: Evidence, day: Int) -> Bool {
  every later in evidence.later_findings { later.day != day }
}

// The water passes on an exposure, but not an amount.
pub spec fn would_join_no_excess(evidence: Evidence, limit: Residue, day: Int) -> Bool {
  every later in evidence.later_findings {
    if later.day == day and not later.is_from_water { later.found <= limit }
  }
}

// Every test is too coarse for a limit of 0, so only fruit that needs none can meet it.
pub spec fn could_be_cleared(
  evidence: Evidence,
  limit: Residue,
  testing: Testing,
  day: Int,
) -> Bool {
  limit > 0 or (testing == :if_exposed and would_be_untouched(evidence, day))
}

// Each test that would have to be supplied is listed, and no other.
pub spec fn are_needed_tests(tests: [NeededTest], buyer: Buyer, lot: [Fruit], day: Int) -> Bool {
  none_is_missing = every fruit in lot {
    every condition in buyer.conditions {
      if would_lack_test(fruit, condition, day) {
        any needed in tests { is_test_for(needed, fruit, condition) }
      }
    }
  }

  none_is_missing and every needed in tests {
    any fruit in lot {
      any condition in buyer.conditions {
        would_lack_test(fruit, condition, day) and is_test_for(needed, fruit, condition)
      }
    }
  }
}

// One harvest's tests, in the order of the buyer's limits.
pub spec fn tests_for(fruit: Fruit, buyer: Buyer, day: Int) -> [NeededTest] {
  opaque

  buyer.conditions.flat_map(condition => test_for(fruit, condition, day))
}

pub spec fn test_for(fruit: Fruit, condition: Condition, day: Int) -> [NeededTest] {
  :residue(limit, _) = condition.rule else return []
  needed = NeededTest { harvest: fruit.harvest, ingredient: condition.ingredient, limit }
  if would_lack_test(fruit, condition, day) { [needed] } else { [] }
}

pub spec fn is_test_for(needed: NeededTest, fruit: Fruit, condition: Condition) -> Bool {
  needed.harvest == fruit.harvest
    and needed.ingredient == condition.ingredient
    and condition.rule is :residue(limit, _)
    and needed.limit == limit
}

// A test on record only counts if waiting changes neither the cut nor what reached the fruit.
pub spec fn would_lack_test(fruit: Fruit, condition: Condition, day: Int) -> Bool {
  :residue(limit, testing) = condition.rule else return false
  evidence = fruit.by_ingredient.get(condition.ingredient) else Evidence {}
  is_excused = testing == :if_exposed and would_be_untouched(evidence, day)
  is_proved = any tested in evidence.results { can_check(tested, evidence, limit) }
  is_same_fruit = day <= fruit.cut
    and would_join_no_finding(evidence, day)
    and every exposure in evidence.exposures {
      missed(exposure, exposure.cut) == missed(exposure, max(exposure.cut, day))
    }

  not is_excused and not (is_proved and is_same_fruit)
}

pub spec fn is_untouched(evidence: Evidence, not_before: Int) -> Bool {
  every exposure in evidence.exposures { missed(exposure, max(exposure.cut, not_before)) }
}

pub spec fn has_waited(evidence: Evidence, days: Int, not_before: Int) -> Bool {
  every exposure in evidence.exposures {
    cut = max(exposure.cut, not_before)
    came_after(exposure, cut) or has_worn_off(exposure, days, cut)
  }
}

// A treatment misses fruit that didn't exist yet, or that was already cut.
pub spec fn missed(exposure: Exposure, cut: Int) -> Bool {
  match exposure.source {
    :treatment(day, _) | :drift(day, _) => exposure.is_before_bunch or day > cut
    :additive(_) | :detection(_) => false
  }
}

pub spec fn came_after(exposure: Exposure, cut: Int) -> Bool {
  match exposure.source {
    :treatment(day, _) | :drift(day, _) => day > cut
    :additive(_) | :detection(_) => false
  }
}

pub spec fn has_worn_off(exposure: Exposure, days: Int, cut: Int) -> Bool {
  match exposure.source {
    :treatment(day, _) | :drift(day, _) => day + days <= cut
    :additive(_) => days == 0
    :detection(_) => true
  }
}

pub spec fn season_uses(evidence: Evidence, season_starts: [Day], cut: Int) -> Int {
  evidence.exposures.count(exposure => counts_in_season(exposure, season_starts, cut))
}

pub spec fn season_micrograms(evidence: Evidence, season_starts: [Day], cut: Int) -> Int {
  evidence.exposures.sum(exposure => micrograms_in_season(exposure, season_starts, cut))
}

pub spec fn micrograms_in_season(exposure: Exposure, season_starts: [Day], cut: Int) -> Int {
  :treatment(_, grams) = exposure.source else return 0
  if counts_in_season(exposure, season_starts, cut) { grams.units } else { 0 }
}

pub spec fn counts_in_season(exposure: Exposure, season_starts: [Day], cut: Int) -> Bool {
  :treatment(day, _) = exposure.source else return false
  exposure.carrier is none
    and day <= cut
    and every start in season_starts { (start <= day) == (start <= cut) }
}

pub spec fn is_within_residue_limit(evidence: Evidence, limit: Residue, testing: Testing) -> Bool {
  is_excused = testing == :if_exposed and is_untouched(evidence, first_day)
  is_proved = any tested in evidence.results { can_check(tested, evidence, limit) }
  has_no_excess(evidence, limit) and (is_excused or is_proved)
}

pub spec fn has_no_excess(evidence: Evidence, limit: Residue) -> Bool {
  every tested in evidence.results { tested.found <= limit }
}

pub spec fn can_check(tested: LabResult, evidence: Evidence, limit: Residue) -> Bool {
  water_added_none = every exposure in evidence.exposures {
    missed(exposure, exposure.cut)
      or (exposure.carrier is none and exposure.source is not :additive(_))
  }

  tested.reporting_limit <= limit
    and tested.found_in is none
    and not tested.is_pooled
    and (tested.stage == :after_wash or water_added_none)
}
