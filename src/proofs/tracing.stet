// The terms and lemmas that the proofs in tracing.stet use along the way.
part of tracing

// Each harvest has a crop, and each crop is a harvest's.
spec fn are_crops(
  crops: Map<Text, Crop>,
  harvests: [Harvest],
  histories: Map<Text, History>,
) -> Bool {
  (every harvest in harvests {
    crops.get(harvest.id) is some(crop)
      and crop.block == harvest.block
      and crop.cut == cut_of(harvest)
  })
    and every id, crop in crops {
      crop.harvest == id
        and histories.has(crop.block)
        and any harvest in harvests { harvest.id == id }
    }
}

spec fn evidence_in(by_ingredient: Map<Text, Evidence>, ingredient: Text) -> Evidence {
  by_ingredient.get(ingredient) else Evidence {}
}

spec fn has_only_results(found: Evidence, results: [(Text, LabResult)], ingredient: Text) -> Bool {
  found.exposures.is_empty() and found.later_findings.is_empty() and every tested: LabResult {
    found.results.has(tested) == results.has((ingredient, tested))
  }
}

spec fn has_gained(before: Evidence, after: Evidence, gained: [Exposure]) -> Bool {
  after.results == before.results
    and after.later_findings == before.later_findings
    and after.exposures == before.exposures + gained
}

spec fn has_foreseen(before: Evidence, after: Evidence, gained: [LaterFinding]) -> Bool {
  after.results == before.results
    and after.exposures == before.exposures
    and after.later_findings == before.later_findings + gained
}

spec fn found_after(
  found: [Finding],
  cut: Day,
  ingredient: Text,
  is_from_water: Bool,
) -> [LaterFinding] {
  found.flat_map(finding => if finding.ingredient == ingredient and finding.cutting.day > cut {
    [LaterFinding { day: finding.cutting.day, found: finding.tested.found, is_from_water }]
  } else {
    []
  })
}

spec fn Tracer.ahead_of(self, crop: Crop, ingredient: Text, is_from_water: Bool) -> [LaterFinding] {
  opaque

  found_after(findings_on(@lab.by_block, crop.block), crop.cut, ingredient, is_from_water)
}

spec fn Tracer.ahead_of_carriers(self, carriers: [Str], ingredient: Text) -> [LaterFinding] {
  carriers.flat_map(carrier => @ahead_of_carrier(carrier, ingredient))
}

spec fn Tracer.ahead_of_carrier(self, carrier: Text, ingredient: Text) -> [LaterFinding] {
  if @crops.get(carrier) is some(crop) { @ahead_of(crop, ingredient, true) } else { [] }
}

spec fn sprayed(sprays: [Spray], cut: Day, carrier: Text?, bunch_days: BunchDays?) -> [Exposure] {
  all = sprays.map(spray => Exposure {
    record: spray.record,
    source: spray.source,
    carrier,
    cut,
    is_before_bunch: tracing_spec.is_old(spray.source, cut, bunch_days),
  })

  if carrier is none { all } else { all.filter(exposure => not exposure.is_before_bunch) }
}

spec fn detected(
  results: [(Text, LabResult)],
  ingredient: Text,
  cut: Day,
  carrier: Text?,
) -> [Exposure] {
  results.filter(pair => pair.0 == ingredient and pair.1.found > 0).map(pair => Exposure {
    record: pair.1.record,
    source: :detection(pair.1.found_in),
    carrier,
    cut,
  })
}

spec fn Tracer.borne(self, crop: Crop, ingredient: Text, carrier: Text?) -> [Exposure] {
  opaque

  history = @histories.get(crop.block) else return []
  sprayed(sprays_in(history, ingredient), crop.cut, carrier, @bunch_days)
    + detected(results_in(@lab.by_harvest, crop.harvest), ingredient, crop.cut, carrier)
}

spec fn Tracer.carried(self, carriers: [Str], ingredient: Text) -> [Exposure] {
  carriers.flat_map(carrier => @brought_by(carrier, ingredient))
}

spec fn Tracer.brought_by(self, carrier: Text, ingredient: Text) -> [Exposure] {
  if @crops.get(carrier) is some(crop) { @borne(crop, ingredient, carrier) } else { [] }
}

spec fn Tracer.added(self, additions: [Addition], ingredient: Text, cut: Day) -> [Exposure] {
  additions
    .filter(addition => @catalog.strength(addition.product, ingredient) is not none)
    .map(addition => Exposure { record: addition.record, source: :additive(addition.product), cut })
}

proof fn gathers_all(
  tracer: Tracer,
  harvest: Harvest,
  carriers: [Str],
  additions: [Addition],
  ingredient: Text,
  found: Evidence,
) {
  spec supplied = tracer.supplied

  require any listed in supplied.harvests { listed == harvest }
  require every other: Text {
    carriers.has(other) == tank_spec.is_carrier(supplied.tank_log, other, harvest.id)
  }

  require every addition: Addition {
    additions.has(addition)
      == tank_spec.is_addition(supplied.tank_log, addition.record, addition.product, harvest.id)
  }

  require tracer.crops.get(harvest.id) is some(crop)
    and found.exposures
      == tracer.borne(crop, ingredient, none)
        + tracer.carried(carriers, ingredient)
        + tracer.added(additions, ingredient, crop.cut)
    and found.later_findings
      == tracer.ahead_of(crop, ingredient, false) + tracer.ahead_of_carriers(carriers, ingredient)
    and every tested: LabResult {
      found.results.has(tested)
        == results_in(tracer.lab.by_harvest, harvest.id).has((ingredient, tested))
    }

  claim tracing_spec.is_evidence(found, ingredient, harvest, supplied, tracer.catalog)

  spec its = tracer.crops[harvest.id]
  spec carried = tracer.carried(carriers, ingredient)
  spec added = tracer.added(additions, ingredient, its.cut)
  borne_is_exact(tracer, harvest, ingredient, none)
  carried_is_exact(tracer, carriers, ingredient)
  prove every exposure: Exposure {
    added.has(exposure)
      == (exposure.carrier is none
        and tracing_spec.was_added(exposure, ingredient, harvest, supplied, tracer.catalog))
  } by {
    prove every product: Text {
      additions.has(Addition { record: exposure.record, product })
        == tank_spec.is_addition(supplied.tank_log, exposure.record, product, harvest.id)
    }
  }

  later_findings_are_exact(tracer, harvest, carriers, ingredient, found.later_findings)

  spec sprays = sprays_in(tracer.histories[its.block], ingredient)
  spec results = results_in(tracer.lab.by_harvest, harvest.id)
  spec rest = detected(results, ingredient, its.cut, none) + carried + added

  prove every starts: List<Day> {
    every cut: Day {
      acceptance_spec.season_uses(found, starts, cut) == supplied.treatments.count(
        treatment => tracing_spec.is_use(
          treatment, ingredient, its.block, starts, cut, tracer.catalog,
        )
      )
        and acceptance_spec.season_micrograms(found, starts, cut) == supplied.treatments.sum(
          treatment => tracing_spec.micrograms_used(
            treatment, ingredient, its.block, starts, cut, tracer.catalog,
          )
        )
    }
  } by {
    totals_are_exact(
      found, sprays, its.cut, rest, ingredient, its.block, supplied, tracer.catalog, starts, cut,
    )
  }
}

proof fn borne_is_exact(tracer: Tracer, harvest: Harvest, ingredient: Text, carrier: Text?) {
  require any listed in tracer.supplied.harvests { listed == harvest }

  claim tracer.crops.get(harvest.id) is some(crop) and every exposure: Exposure {
    tracer.borne(crop, ingredient, carrier).has(exposure)
      == (exposure.carrier == carrier
        and (carrier is none or not exposure.is_before_bunch)
        and was_borne(exposure, ingredient, harvest, tracer.supplied, tracer.catalog))
  }

  spec its = tracer.crops[harvest.id]
  spec sprays = sprays_in(tracer.histories[its.block], ingredient)
  spec results = results_in(tracer.lab.by_harvest, harvest.id)
  prove every exposure: Exposure {
    tracer.borne(its, ingredient, carrier).has(exposure)
      == (exposure.carrier == carrier
        and (carrier is none or not exposure.is_before_bunch)
        and was_borne(exposure, ingredient, harvest, tracer.supplied, tracer.catalog))
  } by {
    sprayed_is_exact(
      exposure, sprays, its.cut, carrier, ingredient, its.block, tracer.supplied, tracer.catalog,
    )
    detected_is_exact(
      exposure, results, its.cut, carrier, ingredient, harvest.id, tracer.supplied, tracer.catalog,
    )
  }
}

proof fn sprayed_is_exact(
  exposure: Exposure,
  sprays: [Spray],
  cut: Day,
  carrier: Text?,
  ingredient: Text,
  block: Text,
  supplied: Records,
  catalog: Catalog,
) {
  spec reaching = supplied.treatments.filter(
    treatment => field_spec.brings(treatment, ingredient, block, supplied.blocks, catalog)
  )

  require field_spec.are_sprays(sprays, reaching, block, ingredient, catalog)

  claim sprayed(sprays, cut, carrier, supplied.bunch_days).has(exposure)
    == (exposure.carrier == carrier
      and exposure.cut == cut
      and exposure.is_before_bunch == tracing_spec.is_old(exposure.source, cut, supplied.bunch_days)
      and (carrier is none or not exposure.is_before_bunch)
      and tracing_spec.was_sprayed(exposure, ingredient, block, supplied, catalog))
}

proof fn detected_is_exact(
  exposure: Exposure,
  results: [(Text, LabResult)],
  cut: Day,
  carrier: Text?,
  ingredient: Text,
  harvest: Text,
  supplied: Records,
  catalog: Catalog,
) {
  require are_results_for(results, harvest, supplied.lab_tests, supplied, catalog)

  claim detected(results, ingredient, cut, carrier).has(exposure)
    == (exposure.carrier == carrier
      and exposure.cut == cut
      and not exposure.is_before_bunch
      and tracing_spec.was_detected(exposure, ingredient, harvest, supplied, catalog))
}

proof fn carried_is_exact(tracer: Tracer, carriers: [Str], ingredient: Text) {
  claim every exposure: Exposure {
    tracer.carried(carriers, ingredient).has(exposure)
      == (exposure.carrier is some(carrier)
        and carriers.has(carrier)
        and not exposure.is_before_bunch
        and any other in tracer.supplied.harvests {
          other.id == carrier
            and was_borne(exposure, ingredient, other, tracer.supplied, tracer.catalog)
        })
  }

  prove every other in tracer.supplied.harvests {
    every exposure: Exposure {
      tracer.brought_by(other.id, ingredient).has(exposure)
        == (exposure.carrier == other.id
          and not exposure.is_before_bunch
          and was_borne(exposure, ingredient, other, tracer.supplied, tracer.catalog))
    }
  } by {
    borne_is_exact(tracer, other, ingredient, other.id)
  }
}

proof fn later_findings_are_exact(
  tracer: Tracer,
  harvest: Harvest,
  carriers: [Str],
  ingredient: Text,
  found: [LaterFinding],
) {
  require any listed in tracer.supplied.harvests { listed == harvest }
  require every other: Text {
    carriers.has(other) == tank_spec.is_carrier(tracer.supplied.tank_log, other, harvest.id)
  }

  require tracer.crops.get(harvest.id) is some(crop)
    and found
      == tracer.ahead_of(crop, ingredient, false) + tracer.ahead_of_carriers(carriers, ingredient)

  claim every later: LaterFinding {
    found.has(later)
      == tracing_spec.is_later_finding(later, ingredient, harvest, tracer.supplied, tracer.catalog)
  }

  ahead_is_exact(tracer, harvest, ingredient, false)
  prove every other in tracer.supplied.harvests {
    every later: LaterFinding {
      tracer.ahead_of_carrier(other.id, ingredient).has(later)
        == (later.is_from_water
          and tracing_spec.was_found_after(
            later, ingredient, other, tracer.supplied, tracer.catalog,
          ))
    }
  } by {
    ahead_is_exact(tracer, other, ingredient, true)
  }

  prove every later: LaterFinding {
    tracer.ahead_of_carriers(carriers, ingredient).has(later)
      == (later.is_from_water and any other in tracer.supplied.harvests {
        carriers.has(other.id)
          and tracing_spec.was_found_after(
            later, ingredient, other, tracer.supplied, tracer.catalog,
          )
      })
  }
}

proof fn ahead_is_exact(tracer: Tracer, harvest: Harvest, ingredient: Text, is_from_water: Bool) {
  require any listed in tracer.supplied.harvests { listed == harvest }

  claim tracer.crops.get(harvest.id) is some(crop) and every later: LaterFinding {
    tracer.ahead_of(crop, ingredient, is_from_water).has(later)
      == (later.is_from_water == is_from_water
        and tracing_spec.was_found_after(
          later, ingredient, harvest, tracer.supplied, tracer.catalog,
        ))
  }

  spec on_block = findings_on(tracer.lab.by_block, harvest.block)
  prove every later: LaterFinding {
    found_after(on_block, cut_of(harvest), ingredient, is_from_water).has(later)
      == (later.is_from_water == is_from_water
        and later.day > cut_of(harvest)
        and any finding in on_block {
          finding.ingredient == ingredient
            and finding.cutting.day == later.day
            and finding.tested.found == later.found
        })
  }
}

proof fn totals_are_exact(
  found: Evidence,
  sprays: [Spray],
  own_cut: Day,
  rest: [Exposure],
  ingredient: Text,
  block: Text,
  supplied: Records,
  catalog: Catalog,
  starts: [Day],
  cut: Day,
) {
  spec reaching = supplied.treatments.filter(
    treatment => field_spec.brings(treatment, ingredient, block, supplied.blocks, catalog)
  )

  require field_spec.are_sprays(sprays, reaching, block, ingredient, catalog)
  require found.exposures == sprayed(sprays, own_cut, none, supplied.bunch_days) + rest
  require every exposure in rest {
    exposure.carrier is not none or exposure.source is not :treatment(_, _)
  }

  claim acceptance_spec.season_uses(found, starts, cut) == supplied.treatments.count(
    treatment => tracing_spec.is_use(treatment, ingredient, block, starts, cut, catalog)
  )
  claim acceptance_spec.season_micrograms(found, starts, cut) == supplied.treatments.sum(
    treatment => tracing_spec.micrograms_used(treatment, ingredient, block, starts, cut, catalog)
  )

  spec own = sprayed(sprays, own_cut, none, supplied.bunch_days)
  prove every treatment in supplied.treatments {
    if field_spec.names(treatment, block) { field_spec.reaches(treatment, block, supplied.blocks) }
  }

  prove own.count(exposure => acceptance_spec.counts_in_season(exposure, starts, cut))
    == reaching.count(
      treatment => tracing_spec.is_use(treatment, ingredient, block, starts, cut, catalog)
    )
  prove own.sum(exposure => acceptance_spec.micrograms_in_season(exposure, starts, cut))
    == reaching.sum(
      treatment => tracing_spec.micrograms_used(treatment, ingredient, block, starts, cut, catalog)
    )
}

// A treatment that reaches a harvest has a dose that can be written down, or it was refused.
pub proof fn Tracer.has_source(self, treatment: Treatment, harvest: Harvest, ingredient: Text) {
  require @supplied.treatments.has(treatment), @supplied.harvests.has(harvest)
  require field_spec.brings(treatment, ingredient, harvest.block, @supplied.blocks, @catalog)

  claim @catalog.strength(treatment.product, ingredient) is some(strength) and any source: Source {
    field_spec.is_source(source, treatment, field_spec.names(treatment, harvest.block), strength)
  }

  spec reaching = @supplied.treatments.filter(
    other => field_spec.brings(other, ingredient, harvest.block, @supplied.blocks, @catalog)
  )
  spec sprays = sprays_in(@histories[harvest.block], ingredient)
  prove field_spec.are_sprays(sprays, reaching, harvest.block, ingredient, @catalog)
}
