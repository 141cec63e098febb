// Compares what two harvests bore of one ingredient, so that a sample of one can stand for the
// other.
import ./evidence { Exposure, Grams }
import ./screening

// Each is more direct than the one before.
pub type Route = wash_water | drift | own_block

// One way that a treatment reached fruit, and how long before the cut.
pub data Dose { grams: Grams, days: Int, route: Route }

// A year's sprays reach a harvest in thousands of ways, and a few of those match all of the rest.
// Only those few are kept, so comparing two loads is quick.
pub type Load {
  doses: List<Dose>,
  additives: List<Text>,
  pub readonly exposures: ProofOnly<List<Exposure>>,
}
  claim are_worst_doses(@doses, @exposures)
  claim are_additives(@additives, @exposures)

pub fn Load.new(exposures: [Exposure]) -> Load {
  claim result.exposures == exposures

  var doses = List<Dose>(), additives = List<Text>()
  for exposure in exposures {
    if exposure.source is :additive(product) { additives.push_unique(product) }
    if dose_of(exposure) is some(dose) and not doses.any(kept => kept.matches(dose)) {
      doses.retain(kept => not dose.matches(kept))
      doses.push(dose)
    }
  }

  Load { doses, additives, exposures: proof_only(exposures) }
}

// Whether this fruit got all that the other did, or worse.
pub fn Load.covers(self, other: Load) -> Bool {
  claim result == screening.covers(@exposures, other.exposures)

  prove every exposure in other.exposures {
    if exposure.source is :additive(product) { other.additives.has(product) }
  }

  other.doses.all(dose => @doses.any(own => own.matches(dose)))
    and other.additives.all(product => @additives.has(product))
}

fn dose_of(exposure: Exposure) -> Dose? {
  claim result == screening.dose_of(exposure)

  :treatment(day, grams) | :drift(day, grams) = exposure.source else return none
  if not exposure.has_reached_fruit() { return none }
  route: Route = if exposure.is_from_water() {
    :wash_water
  } else if exposure.source is :drift(_, _) {
    :drift
  } else {
    :own_block
  }

  Dose { grams, days: exposure.cut - day, route }
}

fn Dose.matches(self, other: Dose) -> Bool {
  claim result == screening.matches(self, other)

  @grams >= other.grams and @days <= other.days and Int(@route) >= Int(other.route)
}

spec fn are_worst_doses(doses: [Dose], exposures: [Exposure]) -> Bool {
  (every dose in doses {
    any exposure in exposures { screening.dose_of(exposure) == dose }
  })
    and every exposure in exposures {
      if screening.dose_of(exposure) is some(dose) {
        any kept in doses { screening.matches(kept, dose) }
      }
    }
}

spec fn are_additives(products: [Text], exposures: [Exposure]) -> Bool {
  every product: Text {
    products.has(product) == any exposure in exposures { exposure.source == :additive(product) }
  }
}
