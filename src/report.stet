// Writes the library's answers as text for people.
import time { Date }
import ./blockers { Blocker, Breach }
import ./clearance { Clearance }
import ./evidence { Day, Exposure, LabResult }
import ./orders { Order }
import ./screens { Screen }
import ./verdicts { Verdict }
import ./waiting { NeededTest }

pub fn of_clearance(title: Str, cleared: Clearance) -> Text {
  var text = "{title}\n"
  for harvest in cleared.unlogged {
    text.add("  warning: {harvest} is in no wash in the tank log\n")
  }

  for buyer in cleared.permitted {
    text.add("  permitted: {buyer}\n")
    for screen in cleared.screens.get(buyer) else [] { add_screen(edit text, screen) }
  }

  for verdict in cleared.refused {
    text.add("  refused: {verdict.buyer} ({outlook(verdict)})\n")
    for blocker in verdict.blockers { add_blocker(edit text, blocker) }
    for needed in verdict.tests_then { text.add("    then {instruction(needed)}\n") }
  }

  text
}

pub fn of_exposures(title: Str, by_ingredient: Map<Text, List<Exposure>>) -> Text {
  var text = "{title}\n"
  if by_ingredient.is_empty() { text.add("  nothing on record\n") }
  for ingredient, exposures in by_ingredient {
    text.add("  {ingredient}\n")
    add_exposures(edit text, exposures, indent: "    ")
  }

  text
}

pub fn of_order(order: Order) -> Text {
  var text = "{order.buyer}\n"
  if order.tests.is_empty() { text.add("  nothing to test\n") }
  for needed in order.tests { text.add("  {instruction(needed)}\n") }
  text
}

fn outlook(verdict: Verdict) -> Text {
  day = verdict.wait_until else return "no date to wait for"
  also = if verdict.tests_then.is_empty() { "" } else { ", and test as below" }
  "put off cutting until {date(day)}{also}"
}

fn instruction(needed: NeededTest) -> Text {
  limit = plain(needed.limit)
  "test {needed.harvest} for {needed.ingredient}, after its wash, to {limit} mg/kg or finer"
}

fn add_screen(edit text: Text, screen: Screen) {
  text.add("    {screen.harvest}, {screen.ingredient}: ")
  text.add("screened by {screen.record} of {screen.sampled}\n")
}

fn add_blocker(edit text: Text, blocker: Blocker) {
  breach = blocker.breach
  text.add("    {blocker.harvest}, {blocker.ingredient}: {complaint(breach)}\n")
  add_exposures(edit text, breach.exposures, indent: "      ")
  for tested in breach.results {
    text.add("      {tested.record}: {result_text(tested, breach)}\n")
  }
}

fn complaint(breach: Breach) -> Text {
  match breach.reason {
    :banned => "banned"
    :cut_too_soon(days) => "inside the waiting period of {days.with_noun("day", "days")}"
    :too_many_uses(limit) =>
      "{breach.exposures.size.with_noun("use", "uses")} this season, over the limit of {limit}"
    :too_many_grams(micrograms, limit) =>
      "{grams_text(micrograms)} g/ha this season, over the limit of {plain(limit)}"
    :too_much_residue(limit) => "residue over the limit of {plain(limit)} mg/kg"
    :residue_unproved(limit) => "no test proves the limit of {plain(limit)} mg/kg"
  }
}

// One spraying can reach a tank on dozens of harvests, so only its first route is shown.
fn add_exposures(edit text: Text, exposures: [Exposure], indent: Str) {
  var shown = Set<Text>()
  for exposure in exposures {
    if shown.add(exposure.record) { text.add("{indent}{exposure.record}: {route(exposure)}\n") }
  }
}

fn route(exposure: Exposure) -> Text {
  source = match exposure.source {
    :treatment(day, grams) => "{plain(grams)} g/ha on {date(day)}"
    :drift(day, _) => "drift on {date(day)}"
    :additive(_) => "added to the wash water"
    :detection(found_in) => "found by a laboratory{in_sample(found_in)}"
  }

  carrier = exposure.carrier else return source
  "{source}, in wash water from {carrier}"
}

fn result_text(tested: LabResult, breach: Breach) -> Text {
  :residue_unproved(limit) =
    breach.reason else return "found {plain(tested.found)} mg/kg{in_sample(tested.found_in)}"
  is_in_water = breach.exposures.any(exposure => exposure.is_from_water())
  shortcoming = blockers.shortcoming(tested, limit, is_in_water)
    else panic("a result with no shortcoming would have proved the limit")

  match shortcoming {
    :too_coarse => "too coarse, as it can't measure below {plain(tested.reporting_limit)} mg/kg"
    :pooled => "the sample mixed several harvests"
    :taken_before_wash => "the sample was taken before the wash"
  }
}

fn in_sample(found_in: Text?) -> Text { found_in.map(harvest => " in {harvest}") else "" }

fn date(day: Day) -> Date { Date.from_day_number(day) }

fn plain<D: Decimal>(number: D) -> Text { number.text().without_trailing_zeros() }

// A season's total may be too large for a Decimal.
fn grams_text(micrograms: i128) -> Text {
  fraction = Int(micrograms % 1_000_000)
  "{micrograms / 1_000_000}.{fraction.zero_pad(6)}".without_trailing_zeros()
}
