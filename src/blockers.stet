// Checks one harvest against one condition, and names the records that break it.
import ./acceptance
import ./buyers { Condition, Days }
import ./evidence { Evidence, Day, Exposure, Fruit, Grams }

pub type Reason =
  | banned
  | cut_too_soon(waiting_period: Days)
  | too_many_uses(limit: Size)
  | too_many_grams(total: Grams, limit: Grams)

// A broken condition, with the records that break it.
pub data Blocker { harvest: Str, ingredient: Str, breach: Breach }

pub data Breach { reason: Reason, exposures: List<Exposure> }

const no_evidence = Evidence {}

pub fn find(fruit: Fruit, condition: Condition, season_starts: [Day]) -> Blocker? {
  claim (result is none) == acceptance.meets(fruit, condition, season_starts)

  known = fruit.by_ingredient.get(condition.ingredient) else no_evidence
  breach = try match condition.rule {
    :ban => check_ban(known)
    :waiting_period(days) => check_waiting_period(known, days)
    :season_uses(limit) => check_uses(known, season_starts, fruit.cut, limit)
    :season_grams(limit) => check_grams(known, season_starts, fruit.cut, limit)
  }

  Blocker { harvest: fruit.harvest, ingredient: condition.ingredient, breach }
}

fn check_ban(known: Evidence) -> Breach? {
  claim (result is none) == acceptance.is_untouched(known)

  exposures = known.exposures.filter(exposure => exposure.has_reached_fruit())
  if exposures.is_empty() { return none }
  Breach { reason: :banned, exposures }
}

fn check_waiting_period(known: Evidence, days: Days) -> Breach? {
  claim (result is none) == acceptance.has_waited(known, days)

  exposures = known.exposures.filter(exposure => is_too_recent(exposure, days))
  if exposures.is_empty() { return none }
  Breach { reason: :cut_too_soon(days), exposures }
}

fn is_too_recent(exposure: Exposure, days: Days) -> Bool {
  match exposure.source {
    :treatment(day, _) | :drift(day) => 0 <= exposure.cut - day < days
    :additive => days > 0
  }
}

fn check_uses(known: Evidence, season_starts: [Day], cut: Day, limit: Size) -> Breach? {
  claim (result is none) == (acceptance.season_uses(known, season_starts, cut) <= limit)

  exposures = known.exposures.filter(exposure => is_use_in_season(exposure, season_starts, cut))
  if exposures.size <= limit { return none }
  Breach { reason: :too_many_uses(limit), exposures }
}

fn check_grams(known: Evidence, season_starts: [Day], cut: Day, limit: Grams) -> Breach? {
  claim (result is none) == (acceptance.season_micrograms(known, season_starts, cut) <= limit.units)

  exposures = known.exposures.filter(exposure => is_use_in_season(exposure, season_starts, cut))
  total = exposures.sum(exposure => exposure.grams())
  if total <= limit { return none }
  Breach { reason: :too_many_grams(total, limit), exposures }
}

// Only a treatment of the fruit's own block is a use. Drift and wash water aren't.
fn is_use_in_season(exposure: Exposure, season_starts: [Day], cut: Day) -> Bool {
  :treatment(day, _) = exposure.source else return false
  exposure.carrier is none and day <= cut and not season_starts.any(start => day < start <= cut)
}
