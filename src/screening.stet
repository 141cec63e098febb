// When one harvest's test is a screen for another. These definitions are only for claims, and call
// none of the code that they judge.
import ./evidence { Exposure }
import ./loads { Dose }

// Each dose that reached the untested fruit is matched on the sampled fruit, and so is each
// additive.
pub spec fn covers(sampled: [Exposure], untested: [Exposure]) -> Bool {
  has_doses = every exposure in untested {
    if dose_of(exposure) is some(dose) {
      any other in sampled { dose_of(other) is some(its) and matches(its, dose) }
    }
  }

  has_doses and every exposure in untested {
    if exposure.source is :additive(_) {
      any other in sampled { other.source == exposure.source }
    }
  }
}

pub spec fn dose_of(exposure: Exposure) -> Dose? {
  is_carried = exposure.carrier is not none
  match exposure.source {
    :treatment(day, grams) if day <= exposure.cut => Dose {
      grams,
      days: exposure.cut - day,
      route: if is_carried { :wash_water } else { :own_block },
    }
    :drift(day, grams) if day <= exposure.cut => Dose {
      grams,
      days: exposure.cut - day,
      route: if is_carried { :wash_water } else { :drift },
    }
    else => none
  }
}

pub spec fn matches(sampled: Dose, untested: Dose) -> Bool {
  is_as_direct =
    sampled.route == untested.route or sampled.route == :own_block or untested.route == :wash_water
  sampled.grams >= untested.grams and sampled.days <= untested.days and is_as_direct
}
