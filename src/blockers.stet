// Checks one harvest against one condition, and names the records that break it.
import ./acceptance_spec
import ./buyers { Condition, Days, Testing }
import ./evidence {
  Evidence, Day, Exposure, Fruit, Grams, LabResult, Residue, first_day, no_evidence,
}
import ./refusal_spec

pub type Reason =
  | banned
  | cut_too_soon(waiting_period: Days)
  | too_many_uses(limit: Size)
  | too_many_grams(total_micrograms: i128, limit: Grams)
  | too_much_residue(limit: Residue)
  | residue_unproved(limit: Residue)

// A broken condition, with the records that break it.
pub data Blocker { harvest: Text, ingredient: Text, breach: Breach }

pub data Breach { reason: Reason, exposures: List<Exposure> = [], results: List<LabResult> = [] }

pub fn find(fruit: Fruit, condition: Condition, season_starts: [Day]) -> Blocker? {
  claim (result is none) == acceptance_spec.meets(fruit, condition, season_starts)
  claim if result is some(blocker) {
    refusal_spec.explains(blocker, fruit, condition, season_starts)
  }

  evidence = fruit.by_ingredient.get(condition.ingredient) else no_evidence
  breach = try match condition.rule {
    :ban => check_ban(evidence)
    :waiting_period(days) => check_waiting_period(evidence, days)
    :season_uses(limit) => check_uses(evidence, season_starts, fruit.cut, limit)
    :season_grams(limit) => check_grams(evidence, season_starts, fruit.cut, limit)
    :residue(limit, testing) => check_residue(evidence, limit, testing)
  }

  Blocker { harvest: fruit.harvest, ingredient: condition.ingredient, breach }
}

fn check_ban(evidence: Evidence) -> Breach? {
  claim (result is none) == acceptance_spec.is_untouched(evidence, first_day)
  claim if result is some(breach) { refusal_spec.cites_ban(breach, evidence) }

  exposures = evidence.exposures.filter(exposure => exposure.has_reached_fruit())
  if exposures.is_empty() { return none }
  Breach { reason: :banned, exposures }
}

fn check_waiting_period(evidence: Evidence, days: Days) -> Breach? {
  claim (result is none) == acceptance_spec.has_waited(evidence, days, first_day)
  claim if result is some(breach) { refusal_spec.cites_waiting_period(breach, evidence, days) }

  exposures = evidence.exposures.filter(exposure => is_too_recent(exposure, days))
  if exposures.is_empty() { return none }
  Breach { reason: :cut_too_soon(days), exposures }
}

pub fn is_too_recent(exposure: Exposure, days: Days) -> Bool {
  match exposure.source {
    :treatment(day, _) | :drift(day, _) => 0 <= exposure.cut - day < days
    :additive(_) => days > 0
    :detection(_) => false  // It doesn't say when the ingredient was applied.
  }
}

pub fn check_uses(evidence: Evidence, season_starts: [Day], cut: Day, limit: Size) -> Breach? {
  claim (result is none) == (acceptance_spec.season_uses(evidence, season_starts, cut) <= limit)
  claim if result is some(breach) {
    refusal_spec.cites_uses(breach, evidence, season_starts, cut, limit)
  }

  exposures = evidence.exposures.filter(exposure => is_use_in_season(exposure, season_starts, cut))
  if exposures.size <= limit { return none }
  Breach { reason: :too_many_uses(limit), exposures }
}

pub fn check_grams(evidence: Evidence, season_starts: [Day], cut: Day, limit: Grams) -> Breach? {
  claim (result is none)
    == (acceptance_spec.season_micrograms(evidence, season_starts, cut) <= limit.units)
  claim if result is some(breach) {
    refusal_spec.cites_grams(breach, evidence, season_starts, cut, limit)
  }

  exposures = evidence.exposures.filter(exposure => is_use_in_season(exposure, season_starts, cut))
  total = exposures.sum(exposure => i128(exposure.grams().units))
  if total <= limit.units { return none }
  Breach { reason: :too_many_grams(total, limit), exposures }
}

// Only a treatment of the fruit's own block is a use. Drift and wash water aren't.
fn is_use_in_season(exposure: Exposure, season_starts: [Day], cut: Day) -> Bool {
  :treatment(day, _) = exposure.source else return false
  exposure.carrier is none and day <= cut and not season_starts.any(start => day < start <= cut)
}

fn check_residue(evidence: Evidence, limit: Residue, testing: Testing) -> Breach? {
  claim (result is none) == acceptance_spec.is_within_residue_limit(evidence, limit, testing)
  claim if result is some(breach) { refusal_spec.cites_residue(breach, evidence, limit) }

  too_high = evidence.results.filter(tested => tested.found > limit)
  if not too_high.is_empty() {
    return Breach { reason: :too_much_residue(limit), results: too_high }
  }

  if not lacks_only_test(evidence, limit, testing) { return none }

  exposures = evidence.exposures.filter(exposure => exposure.has_reached_fruit())
  results = evidence.results.filter(tested => tested.is_own())
  Breach { reason: :residue_unproved(limit), exposures, results }
}

pub fn lacks_only_test(evidence: Evidence, limit: Residue, testing: Testing) -> Bool {
  claim result
    == (acceptance_spec.has_no_excess(evidence, limit)
      and not acceptance_spec.is_within_residue_limit(evidence, limit, testing))

  if evidence.results.any(tested => tested.found > limit) { return false }
  has_reached = evidence.exposures.any(exposure => exposure.has_reached_fruit())
  (testing is :always or has_reached) and not has_fit_test(evidence, limit)
}

// Whether some test could have shown that the harvest was over the limit.
pub fn has_fit_test(evidence: Evidence, limit: Residue) -> Bool {
  claim result
    == any tested in evidence.results { acceptance_spec.can_check(tested, evidence, limit) }

  is_in_water =
    evidence.exposures.any(exposure => exposure.has_reached_fruit() and exposure.is_from_water())
  evidence.results.any(
    tested => tested.is_own() and shortcoming(tested, limit, is_in_water) is none
  )
}

pub type Shortcoming = too_coarse | pooled | taken_before_wash

// Says why a result that's within the limit still doesn't show that the harvest is.
pub fn shortcoming(tested: LabResult, limit: Residue, is_in_water: Bool) -> Shortcoming? {
  if tested.reporting_limit > limit { return :too_coarse }
  if tested.is_pooled { return :pooled }  // Clean fruit could have diluted the rest.
  if is_in_water and tested.stage is :before_wash { return :taken_before_wash }
  none
}
