// The lemmas that lead from the records to the claim about a screen's repeated doses.
part of record_harms

proof fn screen_is_not_named(
  plantation: Plantation,
  offer: Offer,
  screen: Screen,
  sampled: Harvest,
  fruits: [Fruit],
  buyer: Buyer,
  found: [Screen],
) {
  spec supplied = plantation.tracer.supplied
  spec catalog = plantation.tracer.catalog

  require is_on_record(offer, supplied), supplied.harvests.has(sampled)
  require screen.harvest == offer.harvest.id, screen.sampled == sampled.id
  require got_more(offer.harvest, sampled, screen.ingredient, supplied)
  require plantation.are_fruits_of(fruits, offer.lot.harvests), plantation.buyers.has(buyer)
  require refusal_spec.names_all_screens(found, fruits, buyer, plantation.archive)

  claim not found.has(screen)

  prove every fruit in fruits {
    every condition in buyer.conditions {
      not screen_spec.names_screen(screen, fruit, condition, buyer.screen_days, plantation.archive)
    }
  } by {
    if screen_spec.names_screen(screen, fruit, condition, buyer.screen_days, plantation.archive) {
      prove tracing_spec.is_fruit_of(fruit, offer.harvest, supplied, catalog)
      prove catalog.spelling(screen.ingredient) == screen.ingredient
      prove buyer.screen_days is not none
      no_sample_covers(plantation, offer.harvest, sampled, screen.ingredient, fruit)
    }
  }
}

proof fn no_sample_covers(
  plantation: Plantation,
  harvest: Harvest,
  sampled: Harvest,
  ingredient: Text,
  fruit: Fruit,
) {
  spec supplied = plantation.tracer.supplied
  spec catalog = plantation.tracer.catalog
  spec own = fruit.by_ingredient.get(ingredient) else Evidence {}
  spec samples = screen_spec.samples_in(plantation.archive.samples, ingredient)

  require supplied.harvests.has(sampled), catalog.spelling(ingredient) == ingredient
  require tracing_spec.is_fruit_of(fruit, harvest, supplied, catalog)
  require screen_spec.is_archive(plantation.archive, supplied.lab_tests, supplied, catalog)
  require got_more(harvest, sampled, ingredient, supplied)

  claim every sample in samples {
    if sample.harvest == sampled.id { not screen_spec.covers(sample.load.exposures, own.exposures) }
  }

  doses_are_on_record(plantation, harvest, ingredient, own)
  spray_is_on_record(plantation, harvest, ingredient, own)
  prove every found: Evidence {
    if tracing_spec.is_evidence(found, ingredient, sampled, supplied, catalog) {
      not screen_spec.covers(found.exposures, own.exposures)
    }
  } by {
    doses_are_on_record(plantation, sampled, ingredient, found)
    spray_is_on_record(plantation, sampled, ingredient, found)
  }
}

proof fn doses_are_on_record(
  plantation: Plantation,
  harvest: Harvest,
  ingredient: Text,
  found: Evidence,
) {
  spec supplied = plantation.tracer.supplied

  require plantation.tracer.catalog.spelling(ingredient) == ingredient
  require tracing_spec.is_evidence(found, ingredient, harvest, supplied, plantation.tracer.catalog)

  claim every product in supplied.products {
    if on_label(product.name, ingredient, supplied) is not none {
      screen_spec.entries_adding(product.name, found.exposures).size
        == doses_of(product.name, harvest, supplied.tank_log)
    }
  } by {
    label_is_known(plantation, product.name, ingredient)
    entries_are_doses(plantation, harvest, ingredient, found, product.name)
  }
}

proof fn entries_are_doses(
  plantation: Plantation,
  harvest: Harvest,
  ingredient: Text,
  found: Evidence,
  product: Name,
) {
  spec supplied = plantation.tracer.supplied
  spec log = supplied.tank_log
  spec entries = screen_spec.entries_adding(product, found.exposures)

  require plantation.tracer.catalog.strength(product, ingredient) is not none
  require tracing_spec.is_evidence(found, ingredient, harvest, supplied, plantation.tracer.catalog)

  claim entries.size == doses_of(product, harvest, log)

  prove every record: Text {
    entries.has(record) == tank_spec.is_addition(log, record, product, harvest.id)
  } by {
    spec exposure = Exposure {
      record,
      source: :additive(product),
      cut: tracing_spec.cut_of(harvest),
    }

    prove every other in found.exposures {
      if other.source == :additive(product) and other.record == record {
        tracing_spec.is_exposure(other, ingredient, harvest, supplied, plantation.tracer.catalog)
          and other.carrier is none
          and other == exposure
      }
    }

    prove found.exposures.has(exposure) == tank_spec.is_addition(log, record, product, harvest.id)
  }

  spec doses = log.filter(entry => tank_spec.is_addition(log, entry.id, product, harvest.id))
  pigeonhole(doses, entry => Text(entry.id), entries)
  pigeonhole(entries, id => id, doses.map(entry => Text(entry.id)))
}

// The last 28 days are counted as a season would be, if it began on the first of them.
proof fn spray_is_on_record(
  plantation: Plantation,
  harvest: Harvest,
  ingredient: Text,
  found: Evidence,
) {
  spec supplied = plantation.tracer.supplied
  spec catalog = plantation.tracer.catalog

  require catalog.spelling(ingredient) == ingredient
  require tracing_spec.is_evidence(found, ingredient, harvest, supplied, plantation.tracer.catalog)

  claim screen_spec.recent_micrograms(found.exposures) == supplied.treatments.sum(
    treatment => micrograms_lately(treatment, harvest, ingredient, supplied)
  )

  spec cut = tracing_spec.cut_of(harvest)
  spec starts: List<Day> = [max(cut - 27, first_day)]
  prove every exposure in found.exposures {
    screen_spec.micrograms_if_recent(exposure)
      == acceptance_spec.micrograms_in_season(exposure, starts, cut)
  }

  prove acceptance_spec.season_micrograms(found, starts, cut) == supplied.treatments.sum(
    treatment => tracing_spec.micrograms_used(
      treatment, ingredient, harvest.block, starts, cut, catalog,
    )
  )

  prove every treatment in supplied.treatments {
    micrograms_lately(treatment, harvest, ingredient, supplied)
      == tracing_spec.micrograms_used(treatment, ingredient, harvest.block, starts, cut, catalog)
  } by {
    label_is_known(plantation, treatment.product, ingredient)
    if catalog.strength(treatment.product, ingredient) is not none {
      strength_is_on_label(plantation, treatment.product, ingredient)
    }
  }
}
