// The lemmas that lead from the records to the claims about screens.
part of record_harms

spec fn limit_condition(
  plantation: Plantation,
  offer: Offer,
  name: Text,
  limit: Residue,
) -> Condition {
  Condition { ingredient: listed_as(plantation, name), rule: :residue(limit, offer.buyer.testing) }
}

proof fn untested_fruit_has_no_test(
  plantation: Plantation,
  offer: Offer,
  name: Text,
  limit: Residue,
  fruit: Fruit,
) {
  spec supplied = plantation.tracer.supplied
  spec found = fruit.by_ingredient.get(listed_as(plantation, name)) else Evidence {}

  require is_untested(offer, name, limit, supplied)
  require tracing_spec.is_fruit_of(fruit, offer.harvest, supplied, plantation.tracer.catalog)

  claim every tested in found.results { tested.found_in is not none }

  prove every tested in found.results {
    tracing_spec.is_result(
      tested,
      listed_as(plantation, name),
      offer.harvest.id,
      supplied.lab_tests,
      supplied,
      plantation.tracer.catalog,
    )
  }
}

proof fn screen_is_on_record(
  plantation: Plantation,
  offer: Offer,
  name: Text,
  limit: Residue,
  fruit: Fruit,
) {
  spec supplied = plantation.tracer.supplied
  spec catalog = plantation.tracer.catalog
  spec ingredient = listed_as(plantation, name)
  spec condition = limit_condition(plantation, offer, name, limit)

  require is_untested(offer, name, limit, supplied)
  require tracing_spec.is_fruit_of(fruit, offer.harvest, supplied, catalog)
  require screen_spec.is_screened(fruit, condition, offer.buyer.screen_days, plantation.archive)

  claim screen_spec.is_archive(plantation.archive, supplied.lab_tests, supplied, catalog)
  claim any sampled in supplied.harvests {
    was_sampled_lately(sampled, offer, supplied)
      and screen_spec.may_be_cut_on(
        tracing_spec.cut_of(sampled),
        fruit,
        condition,
        offer.buyer.screen_days,
        plantation.archive,
      )
      and every exposure in screen_spec.exposures_to(fruit, condition) {
        if screen_spec.dose_of(exposure) is some(dose) {
          has_match(sampled, dose, ingredient, plantation)
        }
      }
  }

  spec samples = screen_spec.samples_in(plantation.archive.samples, ingredient)
  prove fruit.cut == offer.harvest.date.day_number()
  prove every sample in samples {
    every sampled in supplied.harvests {
      every tested: LabResult {
        if screen_spec.is_screen(
          sample, fruit, condition, offer.buyer.screen_days, plantation.archive,
        )
            and screen_spec.is_reported(tested, ingredient, sampled, supplied.lab_tests, catalog)
            and screen_spec.is_sample(sample, tested, ingredient, sampled, supplied, catalog) {
          was_sampled_lately(sampled, offer, supplied)
            and sample.cut == tracing_spec.cut_of(sampled)
            and every exposure in screen_spec.exposures_to(fruit, condition) {
              if screen_spec.dose_of(exposure) is some(dose) {
                has_match(sampled, dose, ingredient, plantation)
              }
            }
        }
      }
    }
  }
}

spec fn has_match(sampled: Harvest, dose: Dose, ingredient: Text, plantation: Plantation) -> Bool {
  any exposure: Exposure {
    tracing_spec.is_exposure(
      exposure, ingredient, sampled, plantation.tracer.supplied, plantation.tracer.catalog,
    )
      and screen_spec.dose_of(exposure) is some(its)
      and screen_spec.matches(its, dose)
  }
}

// The dose is the one that this treatment gave this harvest in the field.
spec fn is_dose(
  dose: Dose,
  treatment: Treatment,
  harvest: Harvest,
  name: Text,
  supplied: Records,
) -> Bool {
  on_label(treatment.product, name, supplied) is some(strength)
    and fell_on(treatment, harvest, supplied)
    and dose.grams.units == treatment.units_per_hectare.units * strength.units
    and dose.days == age(treatment.date, harvest)
    and dose.route == if treatment.blocks.has(harvest.block) { :own_block } else { :drift }
}

proof fn spray_gives_dose(
  plantation: Plantation,
  name: Text,
  treatment: Treatment,
  harvest: Harvest,
) {
  spec supplied = plantation.tracer.supplied
  spec catalog = plantation.tracer.catalog
  spec ingredient = listed_as(plantation, name)

  require catalog.spelling(name) is not none
  require on_label(treatment.product, name, supplied) is not none,
    fell_on(treatment, harvest, supplied)
  require was_hanging(treatment, harvest, supplied)

  claim any exposure: Exposure {
    tracing_spec.is_exposure(exposure, ingredient, harvest, supplied, catalog)
      and screen_spec.dose_of(exposure) is some(dose)
      and is_dose(dose, treatment, harvest, name, supplied)
  }

  label_is_known(plantation, treatment.product, name)
  plantation.tracer.has_source(treatment, harvest, ingredient)
  prove every source: Source {
    if catalog.strength(treatment.product, ingredient) is some(strength)
        and field_spec.is_source(
          source,
          treatment,
          field_spec.names(treatment, harvest.block),
          strength,
        ) {
      exposure = exposure_of(treatment, source, harvest, harvest, supplied)
      tracing_spec.is_exposure(exposure, ingredient, harvest, supplied, catalog)
        and screen_spec.dose_of(exposure) is some(dose)
        and is_dose(dose, treatment, harvest, name, supplied)
    }
  }
}

proof fn dose_is_from_spray(
  plantation: Plantation,
  name: Text,
  harvest: Harvest,
  exposure: Exposure,
  dose: Dose,
) {
  spec supplied = plantation.tracer.supplied
  spec catalog = plantation.tracer.catalog
  spec ingredient = listed_as(plantation, name)

  require catalog.spelling(name) is not none, supplied.harvests.has(harvest)
  require tracing_spec.is_exposure(exposure, ingredient, harvest, supplied, catalog)
  require screen_spec.dose_of(exposure) == dose, dose.route != :wash_water

  claim any treatment in supplied.treatments { is_dose(dose, treatment, harvest, name, supplied) }

  prove exposure.cut == harvest.date.day_number()
    and tracing_spec.was_sprayed(exposure, ingredient, harvest.block, supplied, catalog)
  prove every treatment in supplied.treatments {
    if catalog.strength(treatment.product, ingredient) is some(strength)
        and field_spec.reaches(treatment, harvest.block, supplied.blocks)
        and field_spec.is_source(
          exposure.source,
          treatment,
          field_spec.names(treatment, harvest.block),
          strength,
        ) {
      is_dose(dose, treatment, harvest, name, supplied)
    }
  } by {
    label_is_known(plantation, treatment.product, name)
    if catalog.strength(treatment.product, ingredient) is not none {
      strength_is_on_label(plantation, treatment.product, name)
    }
  }
}

proof fn sprayed_fruit_is_unscreened(
  plantation: Plantation,
  offer: Offer,
  name: Text,
  limit: Residue,
  treatment: Treatment,
  fruit: Fruit,
) {
  spec supplied = plantation.tracer.supplied
  spec catalog = plantation.tracer.catalog
  spec ingredient = listed_as(plantation, name)
  spec condition = limit_condition(plantation, offer, name, limit)

  require is_untested(offer, name, limit, supplied), catalog.spelling(name) is not none
  require tracing_spec.is_fruit_of(fruit, offer.harvest, supplied, catalog)
  require on_label(treatment.product, name, supplied) is not none,
    fell_on(treatment, offer.harvest, supplied)
  require was_hanging(treatment, offer.harvest, supplied)
  require is_worse_than_samples(treatment, offer, name, supplied)

  claim not acceptance_spec.meets(fruit, condition, starts_of(offer))
  claim not screen_spec.is_screened(fruit, condition, offer.buyer.screen_days, plantation.archive)

  untested_fruit_has_no_test(plantation, offer, name, limit, fruit)
  spray_gives_dose(plantation, name, treatment, offer.harvest)
  prove any exposure in screen_spec.exposures_to(fruit, condition) {
    screen_spec.dose_of(exposure) is some(dose)
      and is_dose(dose, treatment, offer.harvest, name, supplied)
  }

  if screen_spec.is_screened(fruit, condition, offer.buyer.screen_days, plantation.archive) {
    screen_is_on_record(plantation, offer, name, limit, fruit)
    prove every sampled in supplied.harvests {
      every dose: Dose {
        every exposure: Exposure {
          if was_sampled_lately(sampled, offer, supplied)
              and is_dose(dose, treatment, offer.harvest, name, supplied)
              and tracing_spec.is_exposure(exposure, ingredient, sampled, supplied, catalog)
              and screen_spec.dose_of(exposure) is some(its) {
            not screen_spec.matches(its, dose)
          }
        }
      }
    } by {
      if screen_spec.dose_of(exposure) is some(its) and its.route != :wash_water {
        dose_is_from_spray(plantation, name, sampled, exposure, its)
      }
    }
  }
}

proof fn suspect_fruit_is_unscreened(
  plantation: Plantation,
  offer: Offer,
  name: Text,
  limit: Residue,
  finding: Detection,
  fruit: Fruit,
) {
  spec supplied = plantation.tracer.supplied
  spec catalog = plantation.tracer.catalog
  spec ingredient = listed_as(plantation, name)
  spec condition = limit_condition(plantation, offer, name, limit)

  require is_untested(offer, name, limit, supplied), catalog.spelling(name) is not none
  require tracing_spec.is_fruit_of(fruit, offer.harvest, supplied, catalog)
  require key_of(finding.name) == key_of(name), finding.amount > limit, was_found(finding, supplied)
  require is_or_followed(offer.harvest, finding.sampled, supplied.tank_log)
    or is_since_last_sample(finding, offer, supplied)

  claim not screen_spec.is_screened(fruit, condition, offer.buyer.screen_days, plantation.archive)

  spec lab_test = finding.lab_test
  spec tested = tracing_spec.result_of(lab_test, lab_test.results[finding.name])
  spec cut = tracing_spec.cut_of(finding.sampled)
  spec measured = Measurement { record: lab_test.id, cut, found: finding.amount }
  prove catalog.spelling(finding.name) == ingredient
  prove screen_spec.is_reported(tested, ingredient, finding.sampled, supplied.lab_tests, catalog)
  prove fruit.cut == offer.harvest.date.day_number()
  if is_or_followed(offer.harvest, finding.sampled, supplied.tank_log) {
    prove every position in 0..supplied.tank_log.size {
      if was_in_water_of(offer.harvest, position, supplied.tank_log) {
        tank_spec.flows_to(supplied.tank_log, position, offer.harvest.id)
      }
    } by {
      water_flows(offer.harvest, position, supplied.tank_log)
    }

    spec exposure = Exposure {
      record: lab_test.id,
      source: :detection(none),
      carrier: finding.sampled.id,
      cut,
    }

    prove tracing_spec.is_result(
      tested, ingredient, finding.sampled.id, supplied.lab_tests, supplied, catalog,
    )
    prove tracing_spec.is_exposure(exposure, ingredient, offer.harvest, supplied, catalog)
    prove screen_spec.exposures_to(fruit, condition).has(exposure)
  }

  if screen_spec.is_screened(fruit, condition, offer.buyer.screen_days, plantation.archive) {
    screen_is_on_record(plantation, offer, name, limit, fruit)
    prove screen_spec.measurements_in(plantation.archive.measurements, ingredient).has(measured)
  }
}
