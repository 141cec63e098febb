// The lemmas that lead from the records to the claims about screens.
part of record_harms

spec fn limit_condition(
  plantation: Plantation,
  offer: Offer,
  name: Text,
  limit: Residue,
) -> Condition {
  Condition { ingredient: listed_as(plantation, name), rule: :residue(limit, offer.buyer.testing) }
}

proof fn untested_fruit_has_no_test(
  plantation: Plantation,
  offer: Offer,
  name: Text,
  limit: Residue,
  fruit: Fruit,
) {
  spec supplied = plantation.tracer.supplied
  spec found = fruit.by_ingredient.get(listed_as(plantation, name)) else Evidence {}

  require is_untested(offer, name, limit, supplied)
  require tracing_spec.is_fruit_of(fruit, offer.harvest, supplied, plantation.tracer.catalog)

  claim every tested in found.results { tested.found_in is not none }

  prove every tested in found.results {
    tracing_spec.is_result(
      tested,
      listed_as(plantation, name),
      offer.harvest.id,
      supplied.lab_tests,
      supplied,
      plantation.tracer.catalog,
    )
  }
}

proof fn screen_is_on_record(
  plantation: Plantation,
  offer: Offer,
  name: Text,
  limit: Residue,
  fruit: Fruit,
) {
  spec supplied = plantation.tracer.supplied
  spec catalog = plantation.tracer.catalog
  spec ingredient = listed_as(plantation, name)
  spec condition = limit_condition(plantation, offer, name, limit)

  require is_untested(offer, name, limit, supplied)
  require tracing_spec.is_fruit_of(fruit, offer.harvest, supplied, catalog)
  require screen_spec.is_screened(fruit, condition, offer.buyer.screen_days, plantation.archive)

  claim screen_spec.is_archive(plantation.archive, supplied.lab_tests, supplied, catalog)
  claim any sampled in supplied.harvests {
    was_sampled_lately(sampled, offer, supplied)
      and screen_spec.may_be_cut_on(
        tracing_spec.cut_of(sampled),
        fruit,
        condition,
        offer.buyer.screen_days,
        plantation.archive,
      )
      and every exposure in screen_spec.exposures_to(fruit, condition) {
        if screen_spec.dose_of(exposure) is some(dose) {
          has_match(sampled, dose, ingredient, plantation)
        }
      }
  }

  spec samples = screen_spec.samples_in(plantation.archive.samples, ingredient)
  prove fruit.cut == offer.harvest.date.day_number()
  prove every sample in samples {
    every sampled in supplied.harvests {
      every tested: LabResult {
        if screen_spec.is_screen(
          sample, fruit, condition, offer.buyer.screen_days, plantation.archive,
        )
            and screen_spec.is_reported(tested, ingredient, sampled, supplied.lab_tests, catalog)
            and screen_spec.is_sample(sample, tested, ingredient, sampled, supplied, catalog) {
          was_sampled_lately(sampled, offer, supplied)
            and sample.cut == tracing_spec.cut_of(sampled)
            and every exposure in screen_spec.exposures_to(fruit, condition) {
              if screen_spec.dose_of(exposure) is some(dose) {
                has_match(sampled, dose, ingredient, plantation)
              }
            }
        }
      }
    }
  }
}

spec fn has_match(sampled: Harvest, dose: Dose, ingredient: Text, plantation: Plantation) -> Bool {
  any exposure: Exposure {
    tracing_spec.is_exposure(
      exposure, ingredient, sampled, plantation.tracer.supplied, plantation.tracer.catalog,
    )
      and screen_spec.dose_of(exposure) is some(its)
      and screen_spec.matches(its, dose)
  }
}

// The dose is the one that this treatment gave this harvest in the field.
spec fn is_dose(
  dose: Dose,
  treatment: Treatment,
  harvest: Harvest,
  name: Text,
  supplied: Records,
) -> Bool {
  on_label(treatment.product, name, supplied) is some(strength)
    and fell_on(treatment, harvest, supplied)
    and dose.grams.units == treatment.units_per_hectare.units * strength.units
    and dose.days == age(treatment.date, harvest)
    and dose.route == if treatment.blocks.has(harvest.block) { :own_block } else { :drift }
}

proof fn spray_gives_dose(
  plantation: Plantation,
  name: Text,
  treatment: Treatment,
  harvest: Harvest,
) {
  spec supplied = plantation.tracer.supplied
  spec catalog = plantation.tracer.catalog
  spec ingredient = listed_as(plantation, name)

  require catalog.spelling(name) is not none
  require on_label(treatment.product, name, supplied) is not none,
    fell_on(treatment, harvest, supplied)
  require was_hanging(treatment, harvest, supplied)

  claim any exposure: Exposure {
    tracing_spec.is_exposure(exposure, ingredient, harvest, supplied, catalog)
      and screen_spec.dose_of(exposure) is some(dose)
      and is_dose(dose, treatment, harvest, name, supplied)
  }

  label_is_known(plantation, treatment.product, name)
  plantation.tracer.has_source(treatment, harvest, ingredient)
  prove every source: Source {
    if catalog.strength(treatment.product, ingredient) is some(strength)
        and field_spec.is_source(
          source,
          treatment,
          field_spec.names(treatment, harvest.block),
          strength,
        ) {
      exposure = exposure_of(treatment, source, harvest, harvest, supplied)
      tracing_spec.is_exposure(exposure, ingredient, harvest, supplied, catalog)
        and screen_spec.dose_of(exposure) is some(dose)
        and is_dose(dose, treatment, harvest, name, supplied)
    }
  }
}

proof fn dose_is_from_spray(
  plantation: Plantation,
  name: Text,
  harvest: Harvest,
  exposure: Exposure,
  dose: Dose,
) {
  spec supplied = plantation.tracer.supplied
  spec catalog = plantation.tracer.catalog
  spec ingredient = listed_as(plantation, name)

  require catalog.spelling(name) is not none, supplied.harvests.has(harvest)
  require tracing_spec.is_exposure(exposure, ingredient, harvest, supplied, catalog)
  require screen_spec.dose_of(exposure) == dose, dose.route != :wash_water

  claim any treatment in supplied.treatments { is_dose(dose, treatment, harvest, name, supplied) }

  prove exposure.cut == harvest.date.day_number()
    and tracing_spec.was_sprayed(exposure, ingredient, harvest.block, supplied, catalog)
  prove every treatment in supplied.treatments {
    if catalog.strength(treatment.product, ingredient) is some(strength)
        and field_spec.reaches(treatment, harvest.block, supplied.blocks)
        and field_spec.is_source(
          exposure.source,
          treatment,
          field_spec.names(treatment, harvest.block),
          strength,
        ) {
      is_dose(dose, treatment, harvest, name, supplied)
    }
  } by {
    label_is_known(plantation, treatment.product, name)
    if catalog.strength(treatment.product, ingredient) is not none {
      strength_is_on_label(plantation, treatment.product, name)
    }
  }
}

proof fn sprayed_fruit_is_unscreened(
  plantation: Plantation,
  offer: Offer,
  name: Text,
  limit: Residue,
  treatment: Treatment,
  fruit: Fruit,
) {
  spec supplied = plantation.tracer.supplied
  spec catalog = plantation.tracer.catalog
  spec ingredient = listed_as(plantation, name)
  spec condition = limit_condition(plantation, offer, name, limit)

  require is_untested(offer, name, limit, supplied), catalog.spelling(name) is not none
  require tracing_spec.is_fruit_of(fruit, offer.harvest, supplied, catalog)
  require on_label(treatment.product, name, supplied) is not none,
    fell_on(treatment, offer.harvest, supplied)
  require was_hanging(treatment, offer.harvest, supplied)
  require is_worse_than_samples(treatment, offer, name, supplied)

  claim not acceptance_spec.meets(fruit, condition, starts_of(offer))
  claim not screen_spec.is_screened(fruit, condition, offer.buyer.screen_days, plantation.archive)

  untested_fruit_has_no_test(plantation, offer, name, limit, fruit)
  spray_gives_dose(plantation, name, treatment, offer.harvest)
  prove any exposure in screen_spec.exposures_to(fruit, condition) {
    screen_spec.dose_of(exposure) is some(dose)
      and is_dose(dose, treatment, offer.harvest, name, supplied)
  }

  if screen_spec.is_screened(fruit, condition, offer.buyer.screen_days, plantation.archive) {
    screen_is_on_record(plantation, offer, name, limit, fruit)
    prove every sampled in supplied.harvests {
      every dose: Dose {
        every exposure: Exposure {
          if was_sampled_lately(sampled, offer, supplied)
              and is_dose(dose, treatment, offer.harvest, name, supplied)
              and tracing_spec.is_exposure(exposure, ingredient, sampled, supplied, catalog)
              and screen_spec.dose_of(exposure) is some(its) {
            not screen_spec.matches(its, dose)
          }
        }
      }
    } by {
      if screen_spec.dose_of(exposure) is some(its) and its.route != :wash_water {
        dose_is_from_spray(plantation, name, sampled, exposure, its)
      }
    }
  }
}

proof fn suspect_fruit_is_unscreened(
  plantation: Plantation,
  offer: Offer,
  name: Text,
  limit: Residue,
  finding: Detection,
  fruit: Fruit,
) {
  spec supplied = plantation.tracer.supplied
  spec catalog = plantation.tracer.catalog
  spec ingredient = listed_as(plantation, name)
  spec condition = limit_condition(plantation, offer, name, limit)

  require is_untested(offer, name, limit, supplied), catalog.spelling(name) is not none
  require tracing_spec.is_fruit_of(fruit, offer.harvest, supplied, catalog)
  require key_of(finding.name) == key_of(name), finding.amount > limit, was_found(finding, supplied)
  require is_or_followed(offer.harvest, finding.sampled, supplied.tank_log)
    or is_since_last_sample(finding, offer, supplied)

  claim not screen_spec.is_screened(fruit, condition, offer.buyer.screen_days, plantation.archive)

  spec lab_test = finding.lab_test
  spec tested = tracing_spec.result_of(lab_test, lab_test.results[finding.name])
  spec cut = tracing_spec.cut_of(finding.sampled)
  spec measured = Measurement { record: lab_test.id, cut, found: finding.amount }
  prove catalog.spelling(finding.name) == ingredient
  prove screen_spec.is_reported(tested, ingredient, finding.sampled, supplied.lab_tests, catalog)
  prove fruit.cut == offer.harvest.date.day_number()
  if is_or_followed(offer.harvest, finding.sampled, supplied.tank_log) {
    prove every position in 0..supplied.tank_log.size {
      if was_in_water_of(offer.harvest, position, supplied.tank_log) {
        tank_spec.flows_to(supplied.tank_log, position, offer.harvest.id)
      }
    } by {
      water_flows(offer.harvest, position, supplied.tank_log)
    }

    spec exposure = Exposure {
      record: lab_test.id,
      source: :detection(none),
      carrier: finding.sampled.id,
      cut,
    }

    prove tracing_spec.is_result(
      tested, ingredient, finding.sampled.id, supplied.lab_tests, supplied, catalog,
    )
    prove tracing_spec.is_exposure(exposure, ingredient, offer.harvest, supplied, catalog)
    prove screen_spec.exposures_to(fruit, condition).has(exposure)
  }

  if screen_spec.is_screened(fruit, condition, offer.buyer.screen_days, plantation.archive) {
    screen_is_on_record(plantation, offer, name, limit, fruit)
    prove screen_spec.measurements_in(plantation.archive.measurements, ingredient).has(measured)
  }
}

// The rest are for the claim about repeated doses.

proof fn screen_is_not_named(
  plantation: Plantation,
  offer: Offer,
  screen: Screen,
  sampled: Harvest,
  fruits: [Fruit],
  buyer: Buyer,
  found: [Screen],
) {
  spec supplied = plantation.tracer.supplied
  spec catalog = plantation.tracer.catalog

  require is_on_record(offer, supplied), supplied.harvests.has(sampled)
  require screen.harvest == offer.harvest.id, screen.sampled == sampled.id
  require got_more(offer.harvest, sampled, screen.ingredient, supplied)
  require plantation.are_fruits_of(fruits, offer.lot.harvests), plantation.buyers.has(buyer)
  require refusal_spec.names_all_screens(found, fruits, buyer, plantation.archive)

  claim not found.has(screen)

  prove every fruit in fruits {
    every condition in buyer.conditions {
      not screen_spec.names_screen(screen, fruit, condition, buyer.screen_days, plantation.archive)
    }
  } by {
    if screen_spec.names_screen(screen, fruit, condition, buyer.screen_days, plantation.archive) {
      prove tracing_spec.is_fruit_of(fruit, offer.harvest, supplied, catalog)
      prove catalog.spelling(screen.ingredient) == screen.ingredient
      prove buyer.screen_days is not none
      no_sample_covers(plantation, offer.harvest, sampled, screen.ingredient, fruit)
    }
  }
}

proof fn no_sample_covers(
  plantation: Plantation,
  harvest: Harvest,
  sampled: Harvest,
  ingredient: Text,
  fruit: Fruit,
) {
  spec supplied = plantation.tracer.supplied
  spec catalog = plantation.tracer.catalog
  spec own = fruit.by_ingredient.get(ingredient) else Evidence {}
  spec samples = screen_spec.samples_in(plantation.archive.samples, ingredient)

  require supplied.harvests.has(sampled), catalog.spelling(ingredient) == ingredient
  require tracing_spec.is_fruit_of(fruit, harvest, supplied, catalog)
  require screen_spec.is_archive(plantation.archive, supplied.lab_tests, supplied, catalog)
  require got_more(harvest, sampled, ingredient, supplied)

  claim every sample in samples {
    if sample.harvest == sampled.id { not screen_spec.covers(sample.load.exposures, own.exposures) }
  }

  doses_are_on_record(plantation, harvest, ingredient, own)
  spray_is_on_record(plantation, harvest, ingredient, own)
  prove every found: Evidence {
    if tracing_spec.is_evidence(found, ingredient, sampled, supplied, catalog) {
      not screen_spec.covers(found.exposures, own.exposures)
    }
  } by {
    doses_are_on_record(plantation, sampled, ingredient, found)
    spray_is_on_record(plantation, sampled, ingredient, found)
  }
}

proof fn doses_are_on_record(
  plantation: Plantation,
  harvest: Harvest,
  ingredient: Text,
  found: Evidence,
) {
  spec supplied = plantation.tracer.supplied

  require plantation.tracer.catalog.spelling(ingredient) == ingredient
  require tracing_spec.is_evidence(found, ingredient, harvest, supplied, plantation.tracer.catalog)

  claim every product in supplied.products {
    if on_label(product.name, ingredient, supplied) is not none {
      screen_spec.entries_adding(product.name, found.exposures).size
        == doses_of(product.name, harvest, supplied.tank_log)
    }
  } by {
    label_is_known(plantation, product.name, ingredient)
    entries_are_doses(plantation, harvest, ingredient, found, product.name)
  }
}

proof fn entries_are_doses(
  plantation: Plantation,
  harvest: Harvest,
  ingredient: Text,
  found: Evidence,
  product: Name,
) {
  spec supplied = plantation.tracer.supplied
  spec log = supplied.tank_log
  spec entries = screen_spec.entries_adding(product, found.exposures)

  require plantation.tracer.catalog.strength(product, ingredient) is not none
  require tracing_spec.is_evidence(found, ingredient, harvest, supplied, plantation.tracer.catalog)

  claim entries.size == doses_of(product, harvest, log)

  prove every record: Text {
    entries.has(record) == tank_spec.is_addition(log, record, product, harvest.id)
  } by {
    spec exposure = Exposure {
      record,
      source: :additive(product),
      cut: tracing_spec.cut_of(harvest),
    }

    prove every other in found.exposures {
      if other.source == :additive(product) and other.record == record {
        tracing_spec.is_exposure(other, ingredient, harvest, supplied, plantation.tracer.catalog)
          and other.carrier is none
          and other == exposure
      }
    }

    prove found.exposures.has(exposure) == tank_spec.is_addition(log, record, product, harvest.id)
  }

  spec doses = log.filter(entry => tank_spec.is_addition(log, entry.id, product, harvest.id))
  pigeonhole(doses, entry => Text(entry.id), entries)
  pigeonhole(entries, id => id, doses.map(entry => Text(entry.id)))
}

// The last 28 days are counted as a season would be, if it began on the first of them.
proof fn spray_is_on_record(
  plantation: Plantation,
  harvest: Harvest,
  ingredient: Text,
  found: Evidence,
) {
  spec supplied = plantation.tracer.supplied
  spec catalog = plantation.tracer.catalog

  require catalog.spelling(ingredient) == ingredient
  require tracing_spec.is_evidence(found, ingredient, harvest, supplied, plantation.tracer.catalog)

  claim screen_spec.recent_micrograms(found.exposures) == supplied.treatments.sum(
    treatment => micrograms_lately(treatment, harvest, ingredient, supplied)
  )

  spec cut = tracing_spec.cut_of(harvest)
  spec starts: List<Day> = [max(cut - 27, first_day)]
  prove every exposure in found.exposures {
    screen_spec.micrograms_if_recent(exposure)
      == acceptance_spec.micrograms_in_season(exposure, starts, cut)
  }

  prove acceptance_spec.season_micrograms(found, starts, cut) == supplied.treatments.sum(
    treatment => tracing_spec.micrograms_used(
      treatment, ingredient, harvest.block, starts, cut, catalog,
    )
  )

  prove every treatment in supplied.treatments {
    micrograms_lately(treatment, harvest, ingredient, supplied)
      == tracing_spec.micrograms_used(treatment, ingredient, harvest.block, starts, cut, catalog)
  } by {
    label_is_known(plantation, treatment.product, ingredient)
    if catalog.strength(treatment.product, ingredient) is not none {
      strength_is_on_label(plantation, treatment.product, ingredient)
    }
  }
}
