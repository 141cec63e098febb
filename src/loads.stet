// Compares what two harvests bore of one ingredient, so that a sample of one can stand for the
// other.
import ./evidence { Exposure, Grams }
import ./screen_spec

// A block's sprays are added up over this many days, ending on the day of the cut.
const recent_days = 28

// Each is more direct than the one before.
pub type Route = wash_water | drift | own_block

// One way that a treatment reached fruit, and how long before the cut.
pub data Dose { grams: Grams, days: Int, route: Route }

// A year's sprays reach a harvest in thousands of ways, and a few of those match all of the rest.
// Only those few are kept, so comparing two loads is quick.
pub type Load {
  doses: List<Dose>,
  additives: Map<Text, Set<Text>>,  // each product's entries in the tank log
  recent_micrograms: i128,          // per hectare, on the fruit's own block
  pub readonly exposures: ProofOnly<List<Exposure>>,
}
  claim are_worst_doses(@doses, @exposures)
  claim are_additives(@additives, @exposures)
  claim @recent_micrograms == screen_spec.recent_micrograms(@exposures)

pub fn Load.new(exposures: [Exposure]) -> Load {
  claim result.exposures == exposures

  var doses = List<Dose>(), additives = Map<Text, Set<Text>>()
  for exposure in exposures {
    if exposure.source is :additive(product) {
      _ = additives.get_or_insert(product, Set()).add(exposure.record)
    }

    if dose_of(exposure) is some(dose) and not doses.any(kept => kept.matches(dose)) {
      doses.retain(kept => not dose.matches(kept))
      doses.push(dose)
    }
  }

  recent_micrograms = exposures.sum(exposure => i128(recent_grams(exposure).units))
  Load { doses, additives, recent_micrograms, exposures: proof_only(exposures) }
}

// Whether this fruit got all that the other did, or worse.
pub fn Load.covers(self, other: Load) -> Bool {
  claim result == screen_spec.covers(@exposures, other.exposures)

  @recent_micrograms >= other.recent_micrograms
    and other.doses.all(dose => @doses.any(own => own.matches(dose)))
    and other.additives.all((product, _) => @times_added(product) >= other.times_added(product))
}

fn Load.times_added(self, product: Text) -> Size {
  claim result == screen_spec.entries_adding(product, @exposures).size

  entries = @additives.get(product) else return 0
  spec listed = screen_spec.entries_adding(product, @exposures)
  proof pigeonhole(listed, record => record, entries.keys())
  proof pigeonhole(entries.keys(), record => record, listed)
  entries.size
}

fn recent_grams(exposure: Exposure) -> Grams {
  claim result.units == screen_spec.micrograms_if_recent(exposure)

  :treatment(day, grams) = exposure.source else return 0
  if not exposure.is_from_water() and 0 <= exposure.cut - day < recent_days { grams } else { 0 }
}

fn dose_of(exposure: Exposure) -> Dose? {
  claim result == screen_spec.dose_of(exposure)

  :treatment(day, grams) | :drift(day, grams) = exposure.source else return none
  if not exposure.has_reached_fruit() { return none }
  route: Route = if exposure.is_from_water() {
    :wash_water
  } else if exposure.source is :drift(_, _) {
    :drift
  } else {
    :own_block
  }

  Dose { grams, days: exposure.cut - day, route }
}

fn Dose.matches(self, other: Dose) -> Bool {
  claim result == screen_spec.matches(self, other)

  @grams >= other.grams and @days <= other.days and Int(@route) >= Int(other.route)
}

spec fn are_worst_doses(doses: [Dose], exposures: [Exposure]) -> Bool {
  (every dose in doses {
    any exposure in exposures { screen_spec.dose_of(exposure) == dose }
  })
    and every exposure in exposures {
      if screen_spec.dose_of(exposure) is some(dose) {
        any kept in doses { screen_spec.matches(kept, dose) }
      }
    }
}

spec fn are_additives(by_product: Map<Text, Set<Text>>, exposures: [Exposure]) -> Bool {
  every product: Text {
    every record: Text {
      (by_product.get(product) is some(entries) and entries.has(record))
        == screen_spec.has_entry(exposures, product, record)
    }
  }
}
