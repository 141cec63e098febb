// The terms and lemmas that the proofs in tracing.stet use along the way.
part of tracing

// Each harvest has a crop, and each crop is a harvest's.
spec fn are_crops(
  crops: Map<Text, Crop>,
  harvests: [Harvest],
  histories: Map<Text, History>,
) -> Bool {
  (every harvest in harvests {
    crops.get(harvest.id) is some(crop)
      and crop.block == harvest.block
      and crop.cut == cut_of(harvest)
  })
    and every id, crop in crops {
      histories.has(crop.block) and any harvest in harvests { harvest.id == id }
    }
}

spec fn has_listed_names(entry: TankEntry, crops: Map<Text, Crop>, known: Catalog) -> Bool {
  match entry.event {
    :refill => true
    :add(product) => known.lists(product)
    :wash(harvests) => every harvest in harvests { crops.has(harvest) }
  }
}

spec fn has_results(
  crop: Crop,
  harvest: Text,
  lab_tests: [LabTest],
  supplied: Records,
  known: Catalog,
) -> Bool {
  every ingredient: Text {
    every tested: LabResult {
      crop.results.has((ingredient, tested))
        == is_result(tested, ingredient, harvest, lab_tests, supplied, known)
    }
  }
}

spec fn is_sampled(harvest: Text, lab_test: LabTest) -> Bool {
  any sampled in lab_test.harvests { sampled == harvest }
}

spec fn has_filed(before: Crop, after: Crop, results: [(Text, LabResult)]) -> Bool {
  after.block == before.block
    and after.cut == before.cut
    and after.results == before.results + results
}

spec fn evidence_in(by_ingredient: Map<Text, Evidence>, ingredient: Text) -> Evidence {
  by_ingredient.get(ingredient) else Evidence {}
}

spec fn has_only_results(found: Evidence, results: [(Text, LabResult)], ingredient: Text) -> Bool {
  found.exposures.is_empty() and every tested: LabResult {
    found.results.has(tested) == results.has((ingredient, tested))
  }
}

spec fn has_gained(before: Evidence, after: Evidence, gained: [Exposure]) -> Bool {
  after.results == before.results and after.exposures == before.exposures + gained
}

spec fn sprayed(sprays: [Spray], cut: Day, carrier: Text?) -> [Exposure] {
  sprays.map(spray => Exposure { record: spray.record, source: spray.source, carrier, cut })
}

spec fn detected(
  results: [(Text, LabResult)],
  ingredient: Text,
  cut: Day,
  carrier: Text?,
) -> [Exposure] {
  results.filter(pair => pair.0 == ingredient and pair.1.found > 0).map(pair => Exposure {
    record: pair.1.record,
    source: :detection(pair.1.found_in),
    carrier,
    cut,
  })
}

spec fn Tracer.borne(self, crop: Crop, ingredient: Text, carrier: Text?) -> [Exposure] {
  opaque

  history = @histories.get(crop.block) else return []
  sprayed(sprays_in(history, ingredient), crop.cut, carrier)
    + detected(crop.results, ingredient, crop.cut, carrier)
}

spec fn Tracer.carried(self, carriers: [Str], ingredient: Text) -> [Exposure] {
  carriers.flat_map(carrier => @brought_by(carrier, ingredient))
}

spec fn Tracer.brought_by(self, carrier: Text, ingredient: Text) -> [Exposure] {
  if @crops.get(carrier) is some(crop) { @borne(crop, ingredient, carrier) } else { [] }
}

spec fn Tracer.added(self, additions: [Addition], ingredient: Text, cut: Day) -> [Exposure] {
  additions
    .filter(addition => @known.strength(addition.product, ingredient) is not none)
    .map(addition => Exposure { record: addition.record, source: :additive, cut })
}

proof fn gathers_all(
  tracer: Tracer,
  harvest: Harvest,
  carriers: [Str],
  additions: [Addition],
  ingredient: Text,
  found: Evidence,
) {
  spec supplied = tracer.supplied

  require any listed in supplied.harvests { listed == harvest }
  require every other: Text {
    carriers.has(other) == washing.is_carrier(supplied.tank_log, other, harvest.id)
  }

  require every addition: Addition {
    additions.has(addition)
      == washing.is_addition(supplied.tank_log, addition.record, addition.product, harvest.id)
  }

  require tracer.crops.get(harvest.id) is some(crop)
    and found.exposures
      == tracer.borne(crop, ingredient, none)
        + tracer.carried(carriers, ingredient)
        + tracer.added(additions, ingredient, crop.cut)
    and every tested: LabResult {
      found.results.has(tested) == crop.results.has((ingredient, tested))
    }

  claim gathering.is_evidence(found, ingredient, harvest, supplied, tracer.known)

  spec its = tracer.crops[harvest.id]
  spec carried = tracer.carried(carriers, ingredient)
  spec added = tracer.added(additions, ingredient, its.cut)
  borne_is_exact(tracer, harvest, ingredient, none)
  carried_is_exact(tracer, carriers, ingredient)
  prove every exposure: Exposure {
    added.has(exposure)
      == (exposure.carrier is none
        and gathering.was_added(exposure, ingredient, harvest, supplied, tracer.known))
  } by {
    prove every product: Text {
      additions.has(Addition { record: exposure.record, product })
        == washing.is_addition(supplied.tank_log, exposure.record, product, harvest.id)
    }
  }

  prove every exposure: Exposure {
    found.exposures.has(exposure)
      == gathering.is_exposure(exposure, ingredient, harvest, supplied, tracer.known)
  }

  spec sprays = sprays_in(tracer.histories[its.block], ingredient)
  spec rest = detected(its.results, ingredient, its.cut, none) + carried + added

  prove every starts: List<Day> {
    every cut: Day {
      acceptance.season_uses(found, starts, cut) == supplied.treatments.count(
        treatment => gathering.is_use(treatment, ingredient, its.block, starts, cut, tracer.known)
      )
        and acceptance.season_micrograms(found, starts, cut) == supplied.treatments.sum(
          treatment => gathering.micrograms_used(
            treatment, ingredient, its.block, starts, cut, tracer.known,
          )
        )
    }
  } by {
    totals_are_exact(
      found, sprays, its.cut, rest, ingredient, its.block, supplied, tracer.known, starts, cut,
    )
  }

  prove has_totals(found, ingredient, harvest.block, supplied.treatments, tracer.known)
}

proof fn borne_is_exact(tracer: Tracer, harvest: Harvest, ingredient: Text, carrier: Text?) {
  require any listed in tracer.supplied.harvests { listed == harvest }

  claim tracer.crops.get(harvest.id) is some(crop) and every exposure: Exposure {
    tracer.borne(crop, ingredient, carrier).has(exposure)
      == (exposure.carrier == carrier
        and was_borne(exposure, ingredient, harvest, tracer.supplied, tracer.known))
  }

  spec its = tracer.crops[harvest.id]
  spec sprays = sprays_in(tracer.histories[its.block], ingredient)
  prove every exposure: Exposure {
    tracer.borne(its, ingredient, carrier).has(exposure)
      == (exposure.carrier == carrier
        and was_borne(exposure, ingredient, harvest, tracer.supplied, tracer.known))
  } by {
    sprayed_is_exact(
      exposure, sprays, its.cut, carrier, ingredient, its.block, tracer.supplied, tracer.known,
    )
    detected_is_exact(exposure, its, carrier, ingredient, harvest.id, tracer.supplied, tracer.known)
  }
}

proof fn sprayed_is_exact(
  exposure: Exposure,
  sprays: [Spray],
  cut: Day,
  carrier: Text?,
  ingredient: Text,
  block: Text,
  supplied: Records,
  known: Catalog,
) {
  spec reaching = supplied.treatments.filter(
    treatment => spraying.brings(treatment, ingredient, block, supplied.blocks, known)
  )

  require spraying.are_sprays(sprays, reaching, block, ingredient, known)

  claim sprayed(sprays, cut, carrier).has(exposure)
    == (exposure.carrier == carrier
      and exposure.cut == cut
      and gathering.was_sprayed(exposure, ingredient, block, supplied, known))
}

proof fn detected_is_exact(
  exposure: Exposure,
  crop: Crop,
  carrier: Text?,
  ingredient: Text,
  harvest: Text,
  supplied: Records,
  known: Catalog,
) {
  require has_results(crop, harvest, supplied.lab_tests, supplied, known)

  claim detected(crop.results, ingredient, crop.cut, carrier).has(exposure)
    == (exposure.carrier == carrier
      and exposure.cut == crop.cut
      and gathering.was_detected(exposure, ingredient, harvest, supplied, known))

  prove every pair in crop.results {
    is_result(pair.1, pair.0, harvest, supplied.lab_tests, supplied, known)
  }
}

proof fn carried_is_exact(tracer: Tracer, carriers: [Str], ingredient: Text) {
  claim every exposure: Exposure {
    tracer.carried(carriers, ingredient).has(exposure)
      == (exposure.carrier is some(carrier)
        and carriers.has(carrier)
        and any other in tracer.supplied.harvests {
          other.id == carrier
            and was_borne(exposure, ingredient, other, tracer.supplied, tracer.known)
        })
  }

  prove every other in tracer.supplied.harvests {
    every exposure: Exposure {
      tracer.brought_by(other.id, ingredient).has(exposure)
        == (exposure.carrier == other.id
          and was_borne(exposure, ingredient, other, tracer.supplied, tracer.known))
    }
  } by {
    borne_is_exact(tracer, other, ingredient, other.id)
  }
}

proof fn totals_are_exact(
  found: Evidence,
  sprays: [Spray],
  own_cut: Day,
  rest: [Exposure],
  ingredient: Text,
  block: Text,
  supplied: Records,
  known: Catalog,
  starts: [Day],
  cut: Day,
) {
  spec reaching = supplied.treatments.filter(
    treatment => spraying.brings(treatment, ingredient, block, supplied.blocks, known)
  )

  require spraying.are_sprays(sprays, reaching, block, ingredient, known)
  require found.exposures == sprayed(sprays, own_cut, none) + rest
  require every exposure in rest {
    exposure.carrier is not none or exposure.source is not :treatment(_, _)
  }

  claim acceptance.season_uses(found, starts, cut) == supplied.treatments.count(
    treatment => gathering.is_use(treatment, ingredient, block, starts, cut, known)
  )
  claim acceptance.season_micrograms(found, starts, cut) == supplied.treatments.sum(
    treatment => gathering.micrograms_used(treatment, ingredient, block, starts, cut, known)
  )

  spec own = sprayed(sprays, own_cut, none)
  prove every treatment in supplied.treatments {
    if spraying.names(treatment, block) { spraying.reaches(treatment, block, supplied.blocks) }
  }

  prove own.count(exposure => acceptance.counts_in_season(exposure, starts, cut)) == reaching.count(
    treatment => gathering.is_use(treatment, ingredient, block, starts, cut, known)
  )
  prove own.sum(exposure => acceptance.micrograms_in_season(exposure, starts, cut)) == reaching.sum(
    treatment => gathering.micrograms_used(treatment, ingredient, block, starts, cut, known)
  )
}

// A treatment that reaches a harvest has a dose that can be written down, or it was refused.
pub proof fn Tracer.has_source(self, treatment: Treatment, harvest: Harvest, ingredient: Text) {
  require @supplied.treatments.has(treatment), @supplied.harvests.has(harvest)
  require spraying.brings(treatment, ingredient, harvest.block, @supplied.blocks, @known)

  claim @known.strength(treatment.product, ingredient) is some(strength) and any source: Source {
    spraying.is_source(source, treatment, spraying.names(treatment, harvest.block), strength)
  }

  spec reaching = @supplied.treatments.filter(
    other => spraying.brings(other, ingredient, harvest.block, @supplied.blocks, @known)
  )
  spec sprays = sprays_in(@histories[harvest.block], ingredient)
  prove spraying.are_sprays(sprays, reaching, harvest.block, ingredient, @known)
}
