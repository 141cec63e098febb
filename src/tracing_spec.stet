// What the evidence on a harvest has to be, going by the records alone. These definitions are only
// for claims, and call none of the code that gathers it.
import ./acceptance_spec { season_micrograms, season_uses }
import ./catalog { Catalog }
import ./evidence { Day, Evidence, Exposure, Fruit, LabResult, LaterFinding, Source, Stage }
import ./field_spec { day_of, is_source, micrograms, names, reaches }
import ./findings { Cutting, Finding, ResultsByHarvest }
import ./map_spec
import ./records { BunchDays, Harvest, LabTest, Reading, Records, TankEvent, Treatment }
import ./tank_spec { is_addition, is_carrier }

pub spec fn is_fruit_of(
  fruit: Fruit,
  harvest: Harvest,
  supplied: Records,
  catalog: Catalog,
) -> Bool {
  opaque

  fruit.harvest == harvest.id
    and fruit.cut == cut_of(harvest)
    and fruit.is_unlogged == tank_spec.is_unlogged(supplied.tank_log, harvest.id, fruit.cut)
    and every ingredient: Text {
      is_evidence(
        fruit.by_ingredient.get(ingredient) else Evidence {},
        ingredient,
        harvest,
        supplied,
        catalog,
      )
    }
}

// Nothing is left out, nothing is made up, and no use is counted twice.
pub spec fn is_evidence(
  found: Evidence,
  ingredient: Text,
  harvest: Harvest,
  supplied: Records,
  catalog: Catalog,
) -> Bool {
  has_exposures = every exposure: Exposure {
    found.exposures.has(exposure) == is_exposure(exposure, ingredient, harvest, supplied, catalog)
  }

  has_results = every tested: LabResult {
    found.results.has(tested)
      == is_result(tested, ingredient, harvest.id, supplied.lab_tests, supplied, catalog)
  }

  has_later_findings = every later: LaterFinding {
    found.later_findings.has(later)
      == is_later_finding(later, ingredient, harvest, supplied, catalog)
  }

  has_exposures
    and has_results
    and has_later_findings
    and has_totals(found, ingredient, harvest.block, supplied.treatments, catalog)
}

pub spec fn is_exposure(
  exposure: Exposure,
  ingredient: Text,
  harvest: Harvest,
  supplied: Records,
  catalog: Catalog,
) -> Bool {
  opaque

  carrier = exposure.carrier
    else return was_borne(exposure, ingredient, harvest, supplied, catalog)
      or was_added(exposure, ingredient, harvest, supplied, catalog)

  not exposure.is_before_bunch
    and is_carrier(supplied.tank_log, carrier, harvest.id)
    and any other in supplied.harvests {
      other.id == carrier and was_borne(exposure, ingredient, other, supplied, catalog)
    }
}

// Whether the harvest bore it in the field, as a treatment or a laboratory says.
pub spec fn was_borne(
  exposure: Exposure,
  ingredient: Text,
  harvest: Harvest,
  supplied: Records,
  catalog: Catalog,
) -> Bool {
  opaque

  exposure.cut == cut_of(harvest)
    and exposure.is_before_bunch == is_old(exposure.source, cut_of(harvest), supplied.bunch_days)
    and (was_sprayed(exposure, ingredient, harvest.block, supplied, catalog)
      or was_detected(exposure, ingredient, harvest.id, supplied, catalog))
}

// Only a treatment is ever too old, and only if the records say how long a bunch hangs.
pub spec fn is_old(source: Source, cut: Day, bunch_days: BunchDays?) -> Bool {
  days = bunch_days else return false
  match source {
    :treatment(day, _) | :drift(day, _) => day + days < cut
    :additive(_) | :detection(_) => false
  }
}

pub spec fn was_sprayed(
  exposure: Exposure,
  ingredient: Text,
  block: Text,
  supplied: Records,
  catalog: Catalog,
) -> Bool {
  any treatment in supplied.treatments {
    catalog.strength(treatment.product, ingredient) is some(strength)
      and reaches(treatment, block, supplied.blocks)
      and exposure.record == treatment.id
      and is_source(exposure.source, treatment, names(treatment, block), strength)
  }
}

pub spec fn was_detected(
  exposure: Exposure,
  ingredient: Text,
  harvest: Text,
  supplied: Records,
  catalog: Catalog,
) -> Bool {
  any tested: LabResult {
    is_result(tested, ingredient, harvest, supplied.lab_tests, supplied, catalog)
      and tested.found > 0
      and exposure.source == :detection(tested.found_in)
      and exposure.record == tested.record
  }
}

pub spec fn was_added(
  exposure: Exposure,
  ingredient: Text,
  harvest: Harvest,
  supplied: Records,
  catalog: Catalog,
) -> Bool {
  exposure.source is :additive(product)
    and exposure.cut == cut_of(harvest)
    and not exposure.is_before_bunch
    and is_addition(supplied.tank_log, exposure.record, product, harvest.id)
    and catalog.strength(product, ingredient) is not none
}

pub spec fn results_in(by_harvest: ResultsByHarvest, harvest: Text) -> [(Text, LabResult)] {
  if by_harvest.get(harvest) is some(results) { results } else { [] }
}

pub spec fn are_results_for(
  results: [(Text, LabResult)],
  harvest: Text,
  lab_tests: [LabTest],
  supplied: Records,
  catalog: Catalog,
) -> Bool {
  every ingredient: Text {
    every tested: LabResult {
      results.has((ingredient, tested))
        == is_result(tested, ingredient, harvest, lab_tests, supplied, catalog)
    }
  }
}

pub spec fn is_result(
  tested: LabResult,
  ingredient: Text,
  harvest: Text,
  lab_tests: [LabTest],
  supplied: Records,
  catalog: Catalog,
) -> Bool {
  opaque

  any lab_test in lab_tests {
    reports(lab_test, tested, ingredient, harvest, catalog)
      or implicates(lab_test, tested, ingredient, harvest, supplied, catalog)
  }
}

pub spec fn reports(
  lab_test: LabTest,
  tested: LabResult,
  ingredient: Text,
  harvest: Text,
  catalog: Catalog,
) -> Bool {
  opaque

  (any sampled in lab_test.harvests { sampled == harvest })
    and any name, reading in lab_test.results {
      catalog.spelling(name) == ingredient and tested == result_of(lab_test, reading)
    }
}

// The harvest wasn't in the sample, but other fruit from its block and day was.
pub spec fn implicates(
  lab_test: LabTest,
  tested: LabResult,
  ingredient: Text,
  harvest: Text,
  supplied: Records,
  catalog: Catalog,
) -> Bool {
  opaque

  (every sampled in lab_test.harvests { sampled != harvest }) and any cutting: Cutting {
    is_part_of(harvest, cutting, supplied.harvests)
      and finds(lab_test, Finding { cutting, ingredient, tested }, supplied, catalog)
  }
}

// A finding names the first harvest in the sample that stands for its cutting.
pub spec fn finds(
  lab_test: LabTest,
  finding: Finding,
  supplied: Records,
  catalog: Catalog,
) -> Bool {
  opaque

  first = first_sampled(lab_test, finding.cutting, finding.ingredient, supplied, catalog)
  first is some(sampled) and finding.tested.found > 0 and any name, reading in lab_test.results {
    catalog.spelling(name) == finding.ingredient
      and finding.tested == LabResult { ..result_of(lab_test, reading), found_in: sampled }
  }
}

pub spec fn is_later_finding(
  later: LaterFinding,
  ingredient: Text,
  harvest: Harvest,
  supplied: Records,
  catalog: Catalog,
) -> Bool {
  opaque

  if not later.is_from_water {
    return was_found_after(later, ingredient, harvest, supplied, catalog)
  }

  any other in supplied.harvests {
    is_carrier(supplied.tank_log, other.id, harvest.id)
      and was_found_after(later, ingredient, other, supplied, catalog)
  }
}

pub spec fn was_found_after(
  later: LaterFinding,
  ingredient: Text,
  harvest: Harvest,
  supplied: Records,
  catalog: Catalog,
) -> Bool {
  opaque

  later.day > cut_of(harvest) and any finding: Finding {
    is_finding(finding, supplied.lab_tests, supplied, catalog)
      and finding.cutting == Cutting { block: harvest.block, day: later.day }
      and finding.ingredient == ingredient
      and finding.tested.found == later.found
  }
}

pub spec fn findings_on(by_block: Map<Text, List<Finding>>, block: Text) -> [Finding] {
  if by_block.get(block) is some(found) { found } else { [] }
}

pub spec fn has_findings(
  by_block: Map<Text, List<Finding>>,
  lab_tests: [LabTest],
  supplied: Records,
  catalog: Catalog,
) -> Bool {
  opaque

  every block: Text {
    every finding: Finding {
      findings_on(by_block, block).has(finding)
        == (finding.cutting.block == block and is_finding(finding, lab_tests, supplied, catalog))
    }
  }
}

pub spec fn is_finding(
  finding: Finding,
  lab_tests: [LabTest],
  supplied: Records,
  catalog: Catalog,
) -> Bool {
  any lab_test in lab_tests { finds(lab_test, finding, supplied, catalog) }
}

pub spec fn first_sampled(
  lab_test: LabTest,
  cutting: Cutting,
  ingredient: Text,
  supplied: Records,
  catalog: Catalog,
) -> Text? {
  opaque

  lab_test.harvests.first_where(
    id => stands_for(id, cutting, lab_test.stage, ingredient, supplied, catalog)
  )
}

pub spec fn stands_for(
  sampled: Text,
  cutting: Cutting,
  stage: Stage,
  ingredient: Text,
  supplied: Records,
  catalog: Catalog,
) -> Bool {
  opaque

  is_part_of(sampled, cutting, supplied.harvests)
    and (stage == :before_wash or not had_additive(sampled, ingredient, supplied, catalog))
}

pub spec fn had_additive(
  harvest: Text,
  ingredient: Text,
  supplied: Records,
  catalog: Catalog,
) -> Bool {
  opaque

  any product: Text {
    tank_spec.has_reached(supplied.tank_log, product, harvest)
      and catalog.strength(product, ingredient) is not none
  }
}

pub spec fn is_part_of(id: Text, cutting: Cutting, harvests: [Harvest]) -> Bool {
  any harvest in harvests {
    harvest.id == id and harvest.block == cutting.block and cut_of(harvest) == cutting.day
  }
}

pub spec fn are_results_of(
  results: [(Text, LabResult)],
  lab_test: LabTest,
  catalog: Catalog,
) -> Bool {
  every ingredient: Text {
    every tested: LabResult {
      results.has((ingredient, tested)) == any name, reading in lab_test.results {
        catalog.spelling(name) == ingredient and tested == result_of(lab_test, reading)
      }
    }
  }
}

pub spec fn result_of(lab_test: LabTest, reading: Reading) -> LabResult {
  LabResult {
    record: lab_test.id,
    stage: lab_test.stage,
    is_pooled: any sampled in lab_test.harvests { sampled != lab_test.harvests[0] },
    reporting_limit: reading.reporting_limit,
    found: reading.found,
  }
}

// A season's totals are those of the block's treatments, in whatever products.
pub spec fn has_totals(
  found: Evidence,
  ingredient: Text,
  block: Text,
  treatments: [Treatment],
  catalog: Catalog,
) -> Bool {
  opaque

  every season_starts: List<Day> {
    every cut: Day {
      season_uses(found, season_starts, cut) == treatments.count(
        treatment => is_use(treatment, ingredient, block, season_starts, cut, catalog)
      )
        and season_micrograms(found, season_starts, cut) == treatments.sum(
          treatment => micrograms_used(treatment, ingredient, block, season_starts, cut, catalog)
        )
    }
  }
}

pub spec fn is_use(
  treatment: Treatment,
  ingredient: Text,
  block: Text,
  season_starts: [Day],
  cut: Day,
  catalog: Catalog,
) -> Bool {
  day = day_of(treatment)
  catalog.strength(treatment.product, ingredient) is not none
    and names(treatment, block)
    and day <= cut
    and every start in season_starts { (start <= day) == (start <= cut) }
}

pub spec fn micrograms_used(
  treatment: Treatment,
  ingredient: Text,
  block: Text,
  season_starts: [Day],
  cut: Day,
  catalog: Catalog,
) -> Int {
  strength = catalog.strength(treatment.product, ingredient) else return 0
  if is_use(treatment, ingredient, block, season_starts, cut, catalog) {
    micrograms(treatment, strength)
  } else {
    0
  }
}

pub spec fn cut_of(harvest: Harvest) -> Day {
  opaque

  harvest.date.day_number()
}

// A record with a misspelled name would reach nothing, so it has to be refused. The tank log, the
// lots, the labels and the buyers' terms have claims of their own that say the same.
pub spec fn has_listed_names(supplied: Records, catalog: Catalog) -> Bool {
  (every treatment in supplied.treatments {
    field_spec.has_listed_names(treatment, supplied.blocks, catalog)
  })
    and (every harvest in supplied.harvests { map_spec.is_block(harvest.block, supplied.blocks) })
    and every lab_test in supplied.lab_tests {
      is_listed_test(lab_test, supplied.harvests, catalog)
    }
}

pub spec fn is_listed_test(lab_test: LabTest, harvests: [Harvest], catalog: Catalog) -> Bool {
  has_listed_ingredients(lab_test, catalog) and every id in lab_test.harvests {
    any harvest in harvests { harvest.id == id }
  }
}

pub spec fn has_listed_ingredients(lab_test: LabTest, catalog: Catalog) -> Bool {
  every name, _ in lab_test.results { catalog.spelling(name) is not none }
}

pub spec fn is_listed(event: TankEvent, harvests: [Harvest], catalog: Catalog) -> Bool {
  match event {
    :refill => true
    :add(product) => catalog.lists(product)
    :wash(washed) => every id in washed {
      any harvest in harvests { harvest.id == id }
    }
  }
}
