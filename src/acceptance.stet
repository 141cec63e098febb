// What it means for a buyer to accept fruit. These definitions are only for claims, and call none
// of the code that they judge, so that one slip can't change both.
import ./buyers { Buyer, Condition }
import ./evidence { Evidence, Exposure, Fruit }

pub spec fn accepts(buyer: Buyer, fruit: Fruit) -> Bool {
  every condition in buyer.conditions { meets(fruit, condition) }
}

pub spec fn meets(fruit: Fruit, condition: Condition) -> Bool {
  known = fruit.by_ingredient.get(condition.ingredient) else Evidence {}
  match condition.rule {
    :ban => is_untouched(known)
    :waiting_period(days) => has_waited(known, days)
  }
}

pub spec fn is_untouched(known: Evidence) -> Bool {
  every exposure in known.exposures { came_after_cut(exposure) }
}

pub spec fn has_waited(known: Evidence, days: Int) -> Bool {
  every exposure in known.exposures { came_after_cut(exposure) or has_worn_off(exposure, days) }
}

pub spec fn came_after_cut(exposure: Exposure) -> Bool {
  match exposure.source {
    :treatment(day, _) | :drift(day) => day > exposure.cut
    :additive => false
  }
}

pub spec fn has_worn_off(exposure: Exposure, days: Int) -> Bool {
  match exposure.source {
    :treatment(day, _) | :drift(day) => day + days <= exposure.cut
    :additive => days == 0
  }
}
