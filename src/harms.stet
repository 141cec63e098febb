// What must never happen to a buyer or a grower. These claims are worded without the definitions
// in acceptance.stet, so that they don't share a mistake in those.
import ./buyers { Buyer, Condition, Days, Testing }
import ./evidence { Day, Exposure, Fruit, Residue }
import ./verdicts { judge }

spec fn has_exposure(fruit: Fruit, ingredient: Text, exposure: Exposure) -> Bool {
  fruit.by_ingredient.get(ingredient) is some(known) and known.exposures.has(exposure)
}

spec fn was_exposed(exposure: Exposure) -> Bool {
  if exposure.source is :treatment(day, _) | :drift(day) { day <= exposure.cut } else { true }
}

// No laboratory result, new season or other condition lets a banned ingredient through.
pub proof fn banned_fruit_never_ships(
  lot: [Fruit],
  buyer: Buyer,
  fruit: Fruit,
  ingredient: Text,
  exposure: Exposure,
) {
  require lot.has(fruit), has_exposure(fruit, ingredient, exposure)
  require buyer.conditions.has(Condition { ingredient, rule: :ban })
  require was_exposed(exposure)

  claim not judge(lot, buyer).is_permitted()

  // Nor is the grower told to wait in vain.
  claim judge(lot, buyer).wait_until is none
}

pub proof fn freshly_treated_fruit_never_ships(
  lot: [Fruit],
  buyer: Buyer,
  fruit: Fruit,
  ingredient: Text,
  exposure: Exposure,
  treated: Day,
  days: Days,
) {
  require lot.has(fruit), has_exposure(fruit, ingredient, exposure)
  require buyer.conditions.has(Condition { ingredient, rule: :waiting_period(days) })
  require exposure.source is :treatment(day, _) | :drift(day) and day == treated
  require treated <= exposure.cut < treated + days

  claim not judge(lot, buyer).is_permitted()
  claim if judge(lot, buyer).wait_until is some(until) { until >= treated + days }
}

// Good fruit never carries bad fruit through, and two good harvests never make a bad lot.
pub proof fn mixing_hides_nothing(lot: [Fruit], buyer: Buyer) {
  claim if judge(lot, buyer).is_permitted() {
    every fruit in lot {
      if judge([fruit], buyer) returns alone { alone.is_permitted() }
    }
  }

  claim if not judge(lot, buyer).is_permitted() {
    any fruit in lot {
      if judge([fruit], buyer) returns alone { not alone.is_permitted() }
    }
  }
}

// Fruit that needs a test doesn't ship on coarse ones, however many there are and whatever they
// found.
pub proof fn coarse_tests_prove_nothing(
  lot: [Fruit],
  buyer: Buyer,
  fruit: Fruit,
  ingredient: Text,
  limit: Residue,
  testing: Testing,
) {
  require lot.has(fruit)
  require buyer.conditions.has(Condition { ingredient, rule: :residue(limit, testing) })
  require fruit.by_ingredient.get(ingredient) is some(known)
    and (every tested in known.results { tested.reporting_limit > limit })
    and (testing == :always or any exposure in known.exposures { was_exposed(exposure) })

  claim not judge(lot, buyer).is_permitted()
}

pub proof fn retesting_hides_nothing(
  lot: [Fruit],
  buyer: Buyer,
  fruit: Fruit,
  ingredient: Text,
  limit: Residue,
  testing: Testing,
) {
  require lot.has(fruit)
  require buyer.conditions.has(Condition { ingredient, rule: :residue(limit, testing) })
  require fruit.by_ingredient.get(ingredient) is some(known)
    and any tested in known.results { tested.found > limit }

  claim not judge(lot, buyer).is_permitted()
}
