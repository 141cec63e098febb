// The lemmas that lead from the records to the code's own claims.
part of record_harms

spec fn listed_as(plantation: Plantation, name: Text) -> Text {
  plantation.tracer.catalog.spelling(name) else ""
}

spec fn starts_of(offer: Offer) -> [Day] {
  offer.buyer.season_starts.map(date => date.day_number())
}

proof fn term_is_known(plantation: Plantation, offer: Offer, name: Text, rule: Rule) {
  require is_on_record(offer, plantation.tracer.supplied), terms.is_written(offer.buyer, name, rule)

  claim plantation.tracer.catalog.spelling(name) is not none
  claim any buyer in plantation.buyers {
    buyer.name == offer.buyer.name
      and buyer.season_starts == starts_of(offer)
      and buyer.conditions.has(Condition { ingredient: listed_as(plantation, name), rule })
  }
}

proof fn label_is_known(plantation: Plantation, product: Name, name: Text) {
  spec catalog = plantation.tracer.catalog

  require catalog.spelling(name) is not none

  claim if on_label(product, name, plantation.tracer.supplied) is some(strength) {
    catalog.strength(product, listed_as(plantation, name)) == strength
  }

  prove every label: Text {
    if key_of(label) == key_of(name) { catalog.spelling(label) == catalog.spelling(name) }
  }
}

proof fn water_flows(harvest: Harvest, position: Size, log: [TankEntry]) {
  require was_in_water_of(harvest, position, log)

  claim tank_spec.flows_to(log, position, harvest.id)
}

proof fn spray_is_exposure(
  plantation: Plantation,
  offer: Offer,
  name: Text,
  ingredient: Text,
  treatment: Treatment,
  sprayed: Harvest,
) {
  spec supplied = plantation.tracer.supplied
  spec catalog = plantation.tracer.catalog

  require is_on_record(offer, supplied), catalog.spelling(name) == ingredient
  require on_label(treatment.product, name, supplied) is not none
  require fell_on(treatment, sprayed, supplied),
    is_or_followed(offer.harvest, sprayed, supplied.tank_log)
  require sprayed == offer.harvest or was_hanging(treatment, sprayed, supplied)

  claim any exposure: Exposure {
    tracing_spec.is_exposure(exposure, ingredient, offer.harvest, supplied, catalog)
      and exposure.cut == sprayed.date.day_number()
      and exposure.is_before_bunch != was_hanging(treatment, sprayed, supplied)
      and exposure.source is :treatment(day, _) | :drift(day, _)
      and day == treatment.date.day_number()
  }

  label_is_known(plantation, treatment.product, name)
  plantation.tracer.has_source(treatment, sprayed, ingredient)
  prove every position in 0..supplied.tank_log.size {
    if was_in_water_of(offer.harvest, position, supplied.tank_log) {
      tank_spec.flows_to(supplied.tank_log, position, offer.harvest.id)
    }
  } by {
    water_flows(offer.harvest, position, supplied.tank_log)
  }

  prove every source: Source {
    if catalog.strength(treatment.product, ingredient) is some(strength)
        and field_spec.is_source(
          source,
          treatment,
          field_spec.names(treatment, sprayed.block),
          strength,
        ) {
      tracing_spec.is_exposure(
        exposure_of(treatment, source, sprayed, offer.harvest, supplied),
        ingredient,
        offer.harvest,
        supplied,
        catalog,
      )
    }
  }
}

spec fn exposure_of(
  treatment: Treatment,
  source: Source,
  sprayed: Harvest,
  harvest: Harvest,
  supplied: Records,
) -> Exposure {
  carrier: Text? = if sprayed == harvest { none } else { sprayed.id }
  Exposure {
    record: treatment.id,
    source,
    carrier,
    cut: tracing_spec.cut_of(sprayed),
    is_before_bunch: not was_hanging(treatment, sprayed, supplied),
  }
}

proof fn exposure_fell_on_bunch(
  plantation: Plantation,
  harvest: Harvest,
  ingredient: Text,
  exposure: Exposure,
) {
  spec supplied = plantation.tracer.supplied
  spec catalog = plantation.tracer.catalog

  require supplied.harvests.has(harvest), exposure.source is :treatment(_, _) | :drift(_, _)
  require tracing_spec.is_exposure(exposure, ingredient, harvest, supplied, catalog),
    not acceptance_spec.missed(exposure, exposure.cut)

  claim fell_on_bunch(exposure, harvest, supplied)

  prove every sprayed in supplied.harvests {
    if tracing_spec.was_borne(exposure, ingredient, sprayed, supplied, catalog) {
      any treatment in supplied.treatments {
        treatment.id == exposure.record
          and fell_on(treatment, sprayed, supplied)
          and was_hanging(treatment, sprayed, supplied)
      }
    }
  }
}

proof fn strength_is_on_label(plantation: Plantation, product: Name, name: Text) {
  spec catalog = plantation.tracer.catalog

  require catalog.spelling(name) is some(ingredient)
    and catalog.strength(product, ingredient) is not none

  claim on_label(product, name, plantation.tracer.supplied) is not none

  prove every label: Text {
    if catalog.spelling(label) == catalog.spelling(name) { key_of(label) == key_of(name) }
  }
}

proof fn finding_is_result(
  plantation: Plantation,
  name: Text,
  finding: Detection,
  harvest: Harvest,
) {
  spec supplied = plantation.tracer.supplied
  spec catalog = plantation.tracer.catalog
  spec ingredient = listed_as(plantation, name)

  require catalog.spelling(name) is not none, key_of(finding.name) == key_of(name)
  require finding.amount > 0, is_in_cut_of(finding, harvest, supplied)

  claim any tested: LabResult {
    tracing_spec.is_result(tested, ingredient, harvest.id, supplied.lab_tests, supplied, catalog)
      and tested.found == finding.amount
  }

  spec lab_test = finding.lab_test
  spec own = tracing_spec.result_of(lab_test, lab_test.results[finding.name])
  spec cutting = Cutting { block: harvest.block, day: tracing_spec.cut_of(harvest) }
  prove catalog.spelling(finding.name) == ingredient

  // A harvest that was in the sample has the result as its own.
  if every sampled in lab_test.harvests { sampled != harvest.id } {
    prove every entry in supplied.tank_log {
      if lab_test.stage != :before_wash and entry.event is :add(product) {
        catalog.strength(product, ingredient) is none
      }
    } by {
      if entry.event is :add(product) and catalog.strength(product, ingredient) is not none {
        strength_is_on_label(plantation, product, finding.name)
      }
    }

    prove tracing_spec.stands_for(
      finding.sampled.id, cutting, lab_test.stage, ingredient, supplied, catalog,
    )
    spec found_in = tracing_spec.first_sampled(lab_test, cutting, ingredient, supplied, catalog)
    spec tested = LabResult { ..own, found_in }
    prove tracing_spec.finds(lab_test, Finding { cutting, ingredient, tested }, supplied, catalog)
    prove tracing_spec.is_result(
      tested, ingredient, harvest.id, supplied.lab_tests, supplied, catalog,
    )
  }
}

proof fn finding_is_exposure(
  plantation: Plantation,
  offer: Offer,
  name: Text,
  finding: Detection,
  tainted: Harvest,
) {
  spec supplied = plantation.tracer.supplied
  spec catalog = plantation.tracer.catalog
  spec ingredient = listed_as(plantation, name)

  require is_on_record(offer, supplied), catalog.spelling(name) is not none
  require key_of(finding.name) == key_of(name), finding.amount > 0
  require is_in_cut_of(finding, tainted, supplied),
    is_or_followed(offer.harvest, tainted, supplied.tank_log)

  claim any exposure: Exposure {
    tracing_spec.is_exposure(exposure, ingredient, offer.harvest, supplied, catalog)
      and exposure.source is :detection(_)
  }

  finding_is_result(plantation, name, finding, tainted)
  prove every position in 0..supplied.tank_log.size {
    if was_in_water_of(offer.harvest, position, supplied.tank_log) {
      tank_spec.flows_to(supplied.tank_log, position, offer.harvest.id)
    }
  } by {
    water_flows(offer.harvest, position, supplied.tank_log)
  }

  spec carrier: Text? = if tainted == offer.harvest { none } else { tainted.id }
  prove every tested: LabResult {
    if tracing_spec.is_result(tested, ingredient, tainted.id, supplied.lab_tests, supplied, catalog)
        and tested.found > 0 {
      exposure = Exposure {
        record: tested.record,
        source: :detection(tested.found_in),
        carrier,
        cut: tracing_spec.cut_of(tainted),
      }

      tracing_spec.is_exposure(exposure, ingredient, offer.harvest, supplied, catalog)
    }
  }
}

proof fn totals_are_no_less(plantation: Plantation, offer: Offer, name: Text) {
  spec supplied = plantation.tracer.supplied
  spec catalog = plantation.tracer.catalog
  spec ingredient = listed_as(plantation, name)
  spec block = offer.harvest.block
  spec cut = tracing_spec.cut_of(offer.harvest)

  require catalog.spelling(name) is not none

  claim supplied.treatments.count(treatment => is_counted(treatment, offer, name, supplied))
    <= supplied.treatments.count(
      treatment => tracing_spec.is_use(treatment, ingredient, block, starts_of(offer), cut, catalog)
    )
  claim supplied.treatments.sum(treatment => micrograms_counted(treatment, offer, name, supplied))
    <= supplied.treatments.sum(
      treatment => tracing_spec.micrograms_used(
        treatment,
        ingredient,
        block,
        starts_of(offer),
        cut,
        catalog,
      )
    )

  prove every treatment in supplied.treatments {
    (not is_counted(treatment, offer, name, supplied)
        or tracing_spec.is_use(treatment, ingredient, block, starts_of(offer), cut, catalog))
      and micrograms_counted(treatment, offer, name, supplied) <= tracing_spec.micrograms_used(
        treatment,
        ingredient,
        block,
        starts_of(offer),
        cut,
        catalog,
      )
  } by {
    label_is_known(plantation, treatment.product, name)
  }
}

proof fn fruit_has_totals(plantation: Plantation, offer: Offer, name: Text, fruit: Fruit) {
  spec supplied = plantation.tracer.supplied
  spec catalog = plantation.tracer.catalog
  spec ingredient = listed_as(plantation, name)
  spec found = fruit.by_ingredient.get(ingredient) else Evidence {}

  require catalog.spelling(name) is not none,
    tracing_spec.is_fruit_of(fruit, offer.harvest, supplied, catalog)

  claim supplied.treatments.count(treatment => is_counted(treatment, offer, name, supplied))
    <= acceptance_spec.season_uses(found, starts_of(offer), fruit.cut)
  claim supplied.treatments.sum(treatment => micrograms_counted(treatment, offer, name, supplied))
    <= acceptance_spec.season_micrograms(found, starts_of(offer), fruit.cut)

  totals_are_no_less(plantation, offer, name)
  prove fruit.cut == tracing_spec.cut_of(offer.harvest)
  prove tracing_spec.has_totals(
    found, ingredient, offer.harvest.block, supplied.treatments, catalog,
  )
  spec starts = starts_of(offer)
  prove starts.size == offer.buyer.season_starts.size
  prove acceptance_spec.season_micrograms(found, starts, fruit.cut) == supplied.treatments.sum(
    treatment => tracing_spec.micrograms_used(
      treatment, ingredient, offer.harvest.block, starts, fruit.cut, catalog,
    )
  )
}

// If the harvest's evidence has to break a term, and no screen meets it, the buyer isn't permitted.
proof fn breach_refuses(plantation: Plantation, offer: Offer, name: Text, rule: Rule) {
  spec supplied = plantation.tracer.supplied
  spec condition = Condition { ingredient: listed_as(plantation, name), rule }

  require is_on_record(offer, supplied), terms.is_written(offer.buyer, name, rule)
  require every fruit: Fruit {
    if tracing_spec.is_fruit_of(fruit, offer.harvest, supplied, plantation.tracer.catalog) {
      not acceptance_spec.meets(fruit, condition, starts_of(offer))
        and not screen_spec.is_screened(
          fruit, condition, offer.buyer.screen_days, plantation.archive,
        )
    }
  }

  claim if plantation.clear_lot(offer.lot.id) returns answer { refuses(answer, offer) }

  term_is_known(plantation, offer, name, rule)
  prove every fruits: List<Fruit> {
    every buyer in plantation.buyers {
      if plantation.are_fruits_of(fruits, offer.lot.harvests) and buyer.name == offer.buyer.name {
        not acceptance_spec.accepts(buyer, fruits, plantation.archive)
      }
    }
  }
}
