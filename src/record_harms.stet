// What must never happen, from the records that a manager writes to the list of permitted buyers.
// These claims are worded without the definitions that the code's own claims use, so that they
// don't share a mistake in those. harms.stet has more, which start from a harvest's evidence.
part proofs/record_harms, proofs/screen_harms

import time { Date }
import ./acceptance_spec
import ./archives { Measurement, Sample }
import ./buyers { Buyer, Condition, Days, Rule }
import ./catalog { key_of }
import ./clearance { Clearance, Plantation }
import ./evidence { Day, Evidence, Exposure, Fruit, Grams, LabResult, Residue, Source, first_day }
import ./field_spec
import ./findings { Cutting, Finding }
import ./loads { Dose }
import ./map_spec
import ./records { Amount, BuyerTerms, Harvest, LabTest, Lot, Name, Records, TankEntry, Treatment }
import ./refusal_spec
import ./screen_spec
import ./screens { Screen }
import ./tank_spec
import ./terms
import ./tracing_spec

// One harvest of one lot, offered to one buyer.
pub spec data Offer { lot: Lot, harvest: Harvest, buyer: BuyerTerms }

spec fn is_on_record(offer: Offer, supplied: Records) -> Bool {
  supplied.lots.has(offer.lot)
    and supplied.harvests.has(offer.harvest)
    and offer.lot.harvests.has(offer.harvest.id)
    and any buyer in supplied.buyers { identical(buyer, offer.buyer) }
}

spec fn refuses(answer: Clearance?, offer: Offer) -> Bool {
  answer is some(cleared) and not cleared.permitted.has(offer.buyer.name)
}

// The grams of an ingredient in a unit of a product, however its label spells it.
spec fn on_label(product: Name, ingredient: Text, supplied: Records) -> Amount? {
  opaque

  listed = try supplied.products.first_where(listed => listed.name == product)
  entries = listed.grams_per_unit.entry_list()
  (try entries.first_where(entry => key_of(entry.key) == key_of(ingredient))).value
}

spec fn fell_on(treatment: Treatment, harvest: Harvest, supplied: Records) -> Bool {
  has_drifted = treatment.drift_meters > 0 and any treated in treatment.blocks {
    map_spec.are_near(treated, harvest.block, treatment.drift_meters, supplied.blocks)
  }

  supplied.treatments.has(treatment)
    and supplied.harvests.has(harvest)
    and treatment.date.day_number() <= harvest.date.day_number()
    and (treatment.blocks.has(harvest.block) or has_drifted)
}

// The treatment is recent enough that the harvest's bunches may have been hanging.
spec fn was_hanging(treatment: Treatment, harvest: Harvest, supplied: Records) -> Bool {
  days = supplied.bunch_days else return true
  age(treatment.date, harvest) <= days
}

// The harvest was washed at this entry, or later in the same tank with no refill in between.
spec fn was_in_water_of(harvest: Harvest, position: Size, log: [TankEntry]) -> Bool {
  any later in position..log.size {
    log[later].event is :wash(washed)
      and washed.has(harvest.id)
      and log[later].tank == log[position].tank
      and every entry in log[position..later] {
        entry.tank != log[later].tank or entry.event != :refill
      }
  }
}

spec fn is_or_followed(harvest: Harvest, first: Harvest, log: [TankEntry]) -> Bool {
  harvest == first or any position in 0..log.size {
    log[position].event is :wash(washed)
      and washed.has(first.id)
      and was_in_water_of(harvest, position, log)
  }
}

pub proof fn banned_spray_never_ships(
  plantation: Plantation,
  offer: Offer,
  banned: Name,
  treatment: Treatment,
  sprayed: Harvest,
) {
  spec supplied = plantation.tracer.supplied

  require is_on_record(offer, supplied), offer.buyer.banned.has(banned)
  require on_label(treatment.product, banned, supplied) is not none
  require fell_on(treatment, sprayed, supplied),
    is_or_followed(offer.harvest, sprayed, supplied.tank_log)
  require was_hanging(treatment, sprayed, supplied)

  claim if plantation.clear_lot(offer.lot.id) returns answer { refuses(answer, offer) }

  spec ingredient = listed_as(plantation, banned)
  term_is_known(plantation, offer, banned, :ban)
  spray_is_exposure(plantation, offer, banned, ingredient, treatment, sprayed)
  breach_refuses(plantation, offer, banned, :ban)
}

pub proof fn banned_additive_never_ships(
  plantation: Plantation,
  offer: Offer,
  banned: Name,
  position: Size,
) {
  spec supplied = plantation.tracer.supplied

  require is_on_record(offer, supplied), offer.buyer.banned.has(banned)
  require supplied.tank_log.get(position) is some(entry)
    and entry.event is :add(product)
    and on_label(product, banned, supplied) is not none
  require was_in_water_of(offer.harvest, position, supplied.tank_log)

  claim if plantation.clear_lot(offer.lot.id) returns answer { refuses(answer, offer) }

  spec ingredient = listed_as(plantation, banned)
  prove terms.is_written(offer.buyer, banned, :ban)
  water_flows(offer.harvest, position, supplied.tank_log)
  if supplied.tank_log[position].event is :add(product) {
    label_is_known(plantation, product, banned)
    spec exposure = Exposure {
      record: supplied.tank_log[position].id,
      source: :additive(product),
      cut: tracing_spec.cut_of(offer.harvest),
    }

    prove tracing_spec.is_exposure(
      exposure, ingredient, offer.harvest, supplied, plantation.tracer.catalog,
    )
  }

  breach_refuses(plantation, offer, banned, :ban)
}

// On the harvest's own block, that holds even for a spray from before the bunch existed.
pub proof fn fresh_spray_never_ships(
  plantation: Plantation,
  offer: Offer,
  name: Text,
  days: Days,
  treatment: Treatment,
  sprayed: Harvest,
) {
  spec supplied = plantation.tracer.supplied

  require is_on_record(offer, supplied), offer.buyer.waiting_days.get(name) == days
  require on_label(treatment.product, name, supplied) is not none
  require fell_on(treatment, sprayed, supplied),
    is_or_followed(offer.harvest, sprayed, supplied.tank_log)
  require sprayed.date.day_number() < treatment.date.day_number() + days
  require sprayed == offer.harvest or was_hanging(treatment, sprayed, supplied)

  claim if plantation.clear_lot(offer.lot.id) returns answer { refuses(answer, offer) }

  spec ingredient = listed_as(plantation, name)
  term_is_known(plantation, offer, name, :waiting_period(days))
  spray_is_exposure(plantation, offer, name, ingredient, treatment, sprayed)
  breach_refuses(plantation, offer, name, :waiting_period(days))
}

// A grower is never blamed for a spray from before the bunch existed. Each treatment that's listed
// came while the harvest was hanging, or else the carrier that's named with it.
pub proof fn old_spray_is_never_listed(
  plantation: Plantation,
  harvest: Harvest,
  ingredient: Text,
  exposure: Exposure,
) {
  spec supplied = plantation.tracer.supplied

  require supplied.harvests.has(harvest), exposure.source is :treatment(_, _) | :drift(_, _)

  claim if plantation.exposures(harvest.id) returns answer {
    answer is some(listed)
      and (not (listed.get(ingredient) else []).has(exposure)
        or fell_on_bunch(exposure, harvest, supplied))
  }

  if tracing_spec.is_exposure(exposure, ingredient, harvest, supplied, plantation.tracer.catalog)
      and not acceptance_spec.missed(exposure, exposure.cut) {
    exposure_fell_on_bunch(plantation, harvest, ingredient, exposure)
  }
}

spec fn fell_on_bunch(exposure: Exposure, harvest: Harvest, supplied: Records) -> Bool {
  any sprayed in supplied.harvests {
    sprayed.id == (exposure.carrier else harvest.id) and any treatment in supplied.treatments {
      treatment.id == exposure.record
        and fell_on(treatment, sprayed, supplied)
        and was_hanging(treatment, sprayed, supplied)
    }
  }
}

// One result in a laboratory's report, and one of the harvests that were sampled for it.
pub spec data Detection { lab_test: LabTest, sampled: Harvest, name: Text, amount: Residue }

// It's in fruit from the same block and day, and no tank additive on record could be behind it.
spec fn is_in_cut_of(finding: Detection, harvest: Harvest, supplied: Records) -> Bool {
  lab_test = finding.lab_test
  has_no_additive = every entry in supplied.tank_log {
    if entry.event is :add(product) { on_label(product, finding.name, supplied) is none }
  }

  (any listed in supplied.lab_tests { identical(listed, lab_test) })
    and lab_test.results.get(finding.name) is some(reading)
    and reading.found == finding.amount
    and lab_test.harvests.has(finding.sampled.id)
    and supplied.harvests.has(finding.sampled)
    and supplied.harvests.has(harvest)
    and finding.sampled.block == harvest.block
    and finding.sampled.date == harvest.date
    and (lab_test.stage == :before_wash or has_no_additive)
}

// Recording one day's cut as several harvests hides nothing, from a ban or from a limit.
pub proof fn banned_finding_never_ships(
  plantation: Plantation,
  offer: Offer,
  banned: Name,
  finding: Detection,
  tainted: Harvest,
) {
  spec supplied = plantation.tracer.supplied

  require is_on_record(offer, supplied), offer.buyer.banned.has(banned)
  require key_of(finding.name) == key_of(banned), finding.amount > 0
  require is_in_cut_of(finding, tainted, supplied),
    is_or_followed(offer.harvest, tainted, supplied.tank_log)

  claim if plantation.clear_lot(offer.lot.id) returns answer { refuses(answer, offer) }

  term_is_known(plantation, offer, banned, :ban)
  finding_is_exposure(plantation, offer, banned, finding, tainted)
  breach_refuses(plantation, offer, banned, :ban)
}

pub proof fn high_finding_never_ships(
  plantation: Plantation,
  offer: Offer,
  name: Text,
  limit: Residue,
  finding: Detection,
) {
  spec supplied = plantation.tracer.supplied

  require is_on_record(offer, supplied), offer.buyer.residue_limits.get(name) == limit
  require key_of(finding.name) == key_of(name), finding.amount > limit
  require is_in_cut_of(finding, offer.harvest, supplied)

  claim if plantation.clear_lot(offer.lot.id) returns answer { refuses(answer, offer) }

  spec rule = Rule.residue(limit, offer.buyer.testing)
  term_is_known(plantation, offer, name, rule)
  finding_is_result(plantation, name, finding, offer.harvest)
  breach_refuses(plantation, offer, name, rule)
}

// The buyer has this limit, and the harvest was never tested.
spec fn is_untested(offer: Offer, name: Text, limit: Residue, supplied: Records) -> Bool {
  is_on_record(offer, supplied)
    and offer.buyer.residue_limits.get(name) == limit
    and every lab_test in supplied.lab_tests { not lab_test.harvests.has(offer.harvest.id) }
}

spec fn was_sampled_lately(sampled: Harvest, offer: Offer, supplied: Records) -> Bool {
  offer.buyer.screen_days is some(days)
    and 0 <= age(sampled.date, offer.harvest) <= days
    and any lab_test in supplied.lab_tests { lab_test.harvests.has(sampled.id) }
}

spec fn age(date: Date, harvest: Harvest) -> Int { harvest.date.day_number() - date.day_number() }

// A treatment in the field, and a harvest that it fell on.
pub spec data Spraying { treatment: Treatment, harvest: Harvest }

spec fn is_no_milder(one: Spraying, other: Spraying, name: Text, supplied: Records) -> Bool {
  on_label(one.treatment.product, name, supplied) is some(strength)
    and on_label(other.treatment.product, name, supplied) is some(other_strength)
    and fell_on(one.treatment, one.harvest, supplied)
    and one.treatment.units_per_hectare.units * strength.units
      >= other.treatment.units_per_hectare.units * other_strength.units
    and age(one.treatment.date, one.harvest) <= age(other.treatment.date, other.harvest)
    and (one.treatment.blocks.has(one.harvest.block)
      or not other.treatment.blocks.has(other.harvest.block))
}

spec fn is_worse_than_samples(
  treatment: Treatment,
  offer: Offer,
  name: Text,
  supplied: Records,
) -> Bool {
  own = Spraying { treatment, harvest: offer.harvest }
  every sampled in supplied.harvests {
    every other in supplied.treatments {
      not (was_sampled_lately(sampled, offer, supplied)
        and is_no_milder(Spraying { treatment: other, harvest: sampled }, own, name, supplied))
    }
  }
}

// Untested fruit doesn't ship if its spray was heavier, fresher or more direct than any on the
// samples.
pub proof fn screen_never_clears_worse_fruit(
  plantation: Plantation,
  offer: Offer,
  name: Text,
  limit: Residue,
  treatment: Treatment,
) {
  spec supplied = plantation.tracer.supplied

  require is_untested(offer, name, limit, supplied)
  require on_label(treatment.product, name, supplied) is not none,
    fell_on(treatment, offer.harvest, supplied)
  require was_hanging(treatment, offer.harvest, supplied)
  require is_worse_than_samples(treatment, offer, name, supplied)

  claim if plantation.clear_lot(offer.lot.id) returns answer { refuses(answer, offer) }

  spec condition = limit_condition(plantation, offer, name, limit)
  term_is_known(plantation, offer, name, condition.rule)
  prove every fruit: Fruit {
    if tracing_spec.is_fruit_of(fruit, offer.harvest, supplied, plantation.tracer.catalog) {
      not acceptance_spec.meets(fruit, condition, starts_of(offer))
        and not screen_spec.is_screened(
          fruit, condition, offer.buyer.screen_days, plantation.archive,
        )
    }
  } by {
    sprayed_fruit_is_unscreened(plantation, offer, name, limit, treatment, fruit)
  }

  breach_refuses(plantation, offer, name, condition.rule)
}

// The entries in the tank log that added this product to water that reached the harvest. To follow
// it through any number of tanks, this does use the code's own definition of where water goes.
spec fn doses_of(product: Name, harvest: Harvest, log: [TankEntry]) -> Int {
  log.count(entry => tank_spec.is_addition(log, entry.id, product, harvest.id))
}

spec fn micrograms_lately(
  treatment: Treatment,
  harvest: Harvest,
  name: Text,
  supplied: Records,
) -> Int {
  strength = on_label(treatment.product, name, supplied) else return 0
  if treatment.blocks.has(harvest.block) and 0 <= age(treatment.date, harvest) < 28 {
    treatment.units_per_hectare.units * strength.units
  } else {
    0
  }
}

spec fn got_more(harvest: Harvest, sampled: Harvest, name: Text, supplied: Records) -> Bool {
  has_more_spray = supplied.treatments.sum(
    treatment => micrograms_lately(treatment, harvest, name, supplied)
  ) > supplied.treatments.sum(treatment => micrograms_lately(treatment, sampled, name, supplied))

  has_more_spray or any product in supplied.products {
    on_label(product.name, name, supplied) is not none
      and doses_of(product.name, harvest, supplied.tank_log)
        > doses_of(product.name, sampled, supplied.tank_log)
  }
}

// No lot is permitted on a screen whose sample got fewer doses of an additive than the fruit did,
// or less spray on its block in its last 28 days.
pub proof fn screen_never_clears_more_doses(
  plantation: Plantation,
  offer: Offer,
  screen: Screen,
  sampled: Harvest,
) {
  spec supplied = plantation.tracer.supplied

  require is_on_record(offer, supplied), supplied.harvests.has(sampled)
  require screen.harvest == offer.harvest.id, screen.sampled == sampled.id
  require got_more(offer.harvest, sampled, screen.ingredient, supplied)

  claim if plantation.clear_lot(offer.lot.id) returns answer {
    refuses(answer, offer)
      or (answer is some(cleared)
        and not (cleared.screens.get(offer.buyer.name) else []).has(screen))
  }

  prove every fruits: List<Fruit> {
    every buyer in plantation.buyers {
      every found: List<Screen> {
        if plantation.are_fruits_of(fruits, offer.lot.harvests)
            and refusal_spec.names_all_screens(found, fruits, buyer, plantation.archive) {
          not found.has(screen)
        }
      }
    }
  } by {
    screen_is_not_named(plantation, offer, screen, sampled, fruits, buyer, found)
  }

  prove any buyer in plantation.buyers { buyer.name == offer.buyer.name }
}

// Untested fruit doesn't ship if a laboratory found too much in any fruit that was cut since the
// last sample, or that shared its water.
pub proof fn screen_never_outweighs_high_finding(
  plantation: Plantation,
  offer: Offer,
  name: Text,
  limit: Residue,
  finding: Detection,
) {
  spec supplied = plantation.tracer.supplied

  require is_untested(offer, name, limit, supplied), offer.buyer.testing == :always
  require key_of(finding.name) == key_of(name), finding.amount > limit, was_found(finding, supplied)
  require is_or_followed(offer.harvest, finding.sampled, supplied.tank_log)
    or is_since_last_sample(finding, offer, supplied)

  claim if plantation.clear_lot(offer.lot.id) returns answer { refuses(answer, offer) }

  spec condition = limit_condition(plantation, offer, name, limit)
  term_is_known(plantation, offer, name, condition.rule)
  prove every fruit: Fruit {
    if tracing_spec.is_fruit_of(fruit, offer.harvest, supplied, plantation.tracer.catalog) {
      not acceptance_spec.meets(fruit, condition, starts_of(offer))
        and not screen_spec.is_screened(
          fruit, condition, offer.buyer.screen_days, plantation.archive,
        )
    }
  } by {
    untested_fruit_has_no_test(plantation, offer, name, limit, fruit)
    suspect_fruit_is_unscreened(plantation, offer, name, limit, finding, fruit)
  }

  breach_refuses(plantation, offer, name, condition.rule)
}

spec fn was_found(finding: Detection, supplied: Records) -> Bool {
  (any listed in supplied.lab_tests { identical(listed, finding.lab_test) })
    and finding.lab_test.results.get(finding.name) is some(reading)
    and reading.found == finding.amount
    and finding.lab_test.harvests.has(finding.sampled.id)
    and supplied.harvests.has(finding.sampled)
}

spec fn is_since_last_sample(finding: Detection, offer: Offer, supplied: Records) -> Bool {
  age(finding.sampled.date, offer.harvest) >= 0 and every sampled in supplied.harvests {
    if was_sampled_lately(sampled, offer, supplied) { age(sampled.date, finding.sampled) >= 0 }
  }
}

// It was on the harvest's own block, and no season began between it and the cut.
spec fn is_this_season(treatment: Treatment, offer: Offer) -> Bool {
  day = treatment.date.day_number()
  cut = offer.harvest.date.day_number()
  treatment.blocks.has(offer.harvest.block)
    and day <= cut
    and not any start in offer.buyer.season_starts { day < start.day_number() <= cut }
}

spec fn is_counted(treatment: Treatment, offer: Offer, name: Text, supplied: Records) -> Bool {
  is_this_season(treatment, offer) and on_label(treatment.product, name, supplied) is not none
}

spec fn micrograms_counted(
  treatment: Treatment,
  offer: Offer,
  name: Text,
  supplied: Records,
) -> Int {
  strength = on_label(treatment.product, name, supplied) else return 0
  if is_this_season(treatment, offer) {
    treatment.units_per_hectare.units * strength.units
  } else {
    0
  }
}

// Changing products doesn't get around a seasonal limit, of either kind.
pub proof fn too_many_uses_never_ship(
  plantation: Plantation,
  offer: Offer,
  name: Text,
  limit: Size,
) {
  spec supplied = plantation.tracer.supplied

  require is_on_record(offer, supplied), offer.buyer.uses_per_season.get(name) == limit
  require supplied.treatments.count(treatment => is_counted(treatment, offer, name, supplied))
    > limit

  claim if plantation.clear_lot(offer.lot.id) returns answer { refuses(answer, offer) }

  prove terms.is_written(offer.buyer, name, :season_uses(limit))
  prove every fruit: Fruit {
    if tracing_spec.is_fruit_of(fruit, offer.harvest, supplied, plantation.tracer.catalog) {
      found = fruit.by_ingredient.get(listed_as(plantation, name)) else Evidence {}
      acceptance_spec.season_uses(found, starts_of(offer), fruit.cut) > limit
    }
  } by {
    fruit_has_totals(plantation, offer, name, fruit)
  }

  breach_refuses(plantation, offer, name, :season_uses(limit))
}

pub proof fn too_many_grams_never_ship(
  plantation: Plantation,
  offer: Offer,
  name: Text,
  limit: Grams,
) {
  spec supplied = plantation.tracer.supplied

  require is_on_record(offer, supplied), offer.buyer.grams_per_hectare_per_season.get(name) == limit
  require supplied.treatments.sum(treatment => micrograms_counted(treatment, offer, name, supplied))
    > limit.units

  claim if plantation.clear_lot(offer.lot.id) returns answer { refuses(answer, offer) }

  prove terms.is_written(offer.buyer, name, :season_grams(limit))
  prove every fruit: Fruit {
    if tracing_spec.is_fruit_of(fruit, offer.harvest, supplied, plantation.tracer.catalog) {
      found = fruit.by_ingredient.get(listed_as(plantation, name)) else Evidence {}
      acceptance_spec.season_micrograms(found, starts_of(offer), fruit.cut) > limit.units
    }
  } by {
    fruit_has_totals(plantation, offer, name, fruit)
  }

  breach_refuses(plantation, offer, name, :season_grams(limit))
}
