// Checks one harvest against one condition, and names the records that break it.
import ./acceptance
import ./buyers { Condition, Days }
import ./evidence { Evidence, Exposure, Fruit }

pub type Reason = banned | cut_too_soon(waiting_period: Days)

// A broken condition, with the records that break it.
pub data Blocker { harvest: Str, ingredient: Str, breach: Breach }

pub data Breach { reason: Reason, exposures: List<Exposure> }

const no_evidence = Evidence {}

pub fn find(fruit: Fruit, condition: Condition) -> Blocker? {
  claim (result is none) == acceptance.meets(fruit, condition)

  known = fruit.by_ingredient.get(condition.ingredient) else no_evidence
  breach = try match condition.rule {
    :ban => check_ban(known)
    :waiting_period(days) => check_waiting_period(known, days)
  }

  Blocker { harvest: fruit.harvest, ingredient: condition.ingredient, breach }
}

fn check_ban(known: Evidence) -> Breach? {
  claim (result is none) == acceptance.is_untouched(known)

  exposures = known.exposures.filter(exposure => exposure.has_reached_fruit())
  if exposures.is_empty() { return none }
  Breach { reason: :banned, exposures }
}

fn check_waiting_period(known: Evidence, days: Days) -> Breach? {
  claim (result is none) == acceptance.has_waited(known, days)

  exposures = known.exposures.filter(exposure => is_too_recent(exposure, days))
  if exposures.is_empty() { return none }
  Breach { reason: :cut_too_soon(days), exposures }
}

fn is_too_recent(exposure: Exposure, days: Days) -> Bool {
  match exposure.source {
    :treatment(day, _) | :drift(day) => 0 <= exposure.cut - day < days
    :additive => days > 0
  }
}
