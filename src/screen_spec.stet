// When one harvest's test is a screen for another. These definitions are only for claims, and call
// none of the code that they judge.
import ./acceptance_spec
import ./archives { Archive, Measurement, Sample }
import ./buyers { Condition, ScreenDays }
import ./catalog { Catalog }
import ./evidence { Evidence, Exposure, Fruit, LabResult }
import ./loads { Dose }
import ./records { Harvest, LabTest, Records }
import ./screens { Screen, Untested }
import ./tracing_spec { cut_of, is_evidence, reports }

pub spec fn is_screened(
  fruit: Fruit,
  condition: Condition,
  screen_days: ScreenDays?,
  archive: Archive,
) -> Bool {
  acceptance_spec.lacks_only_test(fruit, condition)
    and any sample in samples_in(archive.samples, condition.ingredient) {
      is_screen(sample, fruit, condition, screen_days, archive)
    }
}

// It names a sample that's a screen, and no screen was cut later.
pub spec fn names_screen(
  screen: Screen,
  fruit: Fruit,
  condition: Condition,
  screen_days: ScreenDays?,
  archive: Archive,
) -> Bool {
  opaque

  samples = samples_in(archive.samples, condition.ingredient)
  screen.harvest == fruit.harvest
    and screen.ingredient == condition.ingredient
    and any sample in samples {
      screen.record == sample.record
        and screen.sampled == sample.harvest
        and is_screen(sample, fruit, condition, screen_days, archive)
        and every other in samples {
          if is_screen(other, fruit, condition, screen_days, archive) { other.cut <= sample.cut }
        }
    }
}

pub spec fn is_screen(
  sample: Sample,
  fruit: Fruit,
  condition: Condition,
  screen_days: ScreenDays?,
  archive: Archive,
) -> Bool {
  condition.rule is :residue(limit, _)
    and sample.reporting_limit <= limit
    and may_be_cut_on(sample.cut, fruit, condition, screen_days, archive)
    and covers(sample.load.exposures, exposures_to(fruit, condition))
}

// A screen is recent, and no result over the limit stands in its way.
pub spec fn may_be_cut_on(
  day: Int,
  fruit: Fruit,
  condition: Condition,
  screen_days: ScreenDays?,
  archive: Archive,
) -> Bool {
  opaque

  :residue(limit, _) = condition.rule else return false
  days = screen_days else return false
  fruit.cut - days <= day <= fruit.cut
    and every measured in measurements_in(archive.measurements, condition.ingredient) {
      if measured.found > limit {
        not (day <= measured.cut <= fruit.cut)
          and not was_carried(measured, exposures_to(fruit, condition))
      }
    }
}

pub spec fn was_carried(measured: Measurement, exposures: [Exposure]) -> Bool {
  any exposure in exposures {
    exposure.source is :detection(_)
      and exposure.carrier is not none
      and exposure.record == measured.record
  }
}

pub spec fn exposures_to(fruit: Fruit, condition: Condition) -> [Exposure] {
  (fruit.by_ingredient.get(condition.ingredient) else Evidence {}).exposures
}

pub spec fn describes(
  untested: Untested,
  fruit: Fruit,
  condition: Condition,
  screen_days: ScreenDays?,
  archive: Archive,
) -> Bool {
  untested.harvest == fruit.harvest
    and untested.ingredient == condition.ingredient
    and condition.rule is :residue(limit, _)
    and untested.limit == limit
    and untested.cut == fruit.cut
    and untested.load.exposures == exposures_to(fruit, condition)
    and every day: Int {
      (untested.days_back is some(days) and 0 <= fruit.cut - day <= days)
        == may_be_cut_on(day, fruit, condition, screen_days, archive)
    }
}

// Each dose that reached the untested fruit is matched on the sampled fruit. That also got each
// additive as many times, and as much spray on its block in its last 28 days.
pub spec fn covers(sampled: [Exposure], untested: [Exposure]) -> Bool {
  opaque

  has_doses = every exposure in untested {
    if dose_of(exposure) is some(dose) {
      any other in sampled { dose_of(other) is some(its) and matches(its, dose) }
    }
  }

  has_additives = every product: Text {
    entries_adding(product, sampled).size >= entries_adding(product, untested).size
  }

  has_doses and has_additives and recent_micrograms(sampled) >= recent_micrograms(untested)
}

// The entries in the tank log that added this product, each listed once.
pub spec fn entries_adding(product: Text, exposures: [Exposure]) -> [Text] {
  opaque

  claim result.all_distinct(record => record)
  claim every record: Text { result.has(record) == has_entry(exposures, product, record) }

  last = exposures.last() else return []
  before = entries_adding(product, exposures[..exposures.size - 1])
  is_new = last.source == :additive(product) and not before.has(last.record)
  if is_new { before + [last.record] } else { before }
}

pub spec fn has_entry(exposures: [Exposure], product: Text, record: Text) -> Bool {
  any exposure in exposures {
    exposure.source == :additive(product) and exposure.record == record
  }
}

pub spec fn recent_micrograms(exposures: [Exposure]) -> Int {
  exposures.sum(exposure => micrograms_if_recent(exposure))
}

pub spec fn micrograms_if_recent(exposure: Exposure) -> Int {
  :treatment(day, grams) = exposure.source else return 0
  if exposure.carrier is none and exposure.cut - 27 <= day <= exposure.cut {
    grams.units
  } else {
    0
  }
}

pub spec fn dose_of(exposure: Exposure) -> Dose? {
  if exposure.is_before_bunch { return none }
  is_carried = exposure.carrier is not none
  match exposure.source {
    :treatment(day, grams) if day <= exposure.cut => Dose {
      grams,
      days: exposure.cut - day,
      route: if is_carried { :wash_water } else { :own_block },
    }
    :drift(day, grams) if day <= exposure.cut => Dose {
      grams,
      days: exposure.cut - day,
      route: if is_carried { :wash_water } else { :drift },
    }
    else => none
  }
}

pub spec fn matches(sampled: Dose, untested: Dose) -> Bool {
  is_as_direct =
    sampled.route == untested.route or sampled.route == :own_block or untested.route == :wash_water
  sampled.grams >= untested.grams and sampled.days <= untested.days and is_as_direct
}

// Whether a clean test of fruit with this cut and these exposures would be its screen.
pub spec fn is_covered(untested: Untested, cut: Int, exposures: [Exposure]) -> Bool {
  untested.days_back is some(days)
    and 0 <= untested.cut - cut <= days
    and covers(exposures, untested.load.exposures)
}

// The rest says what the archive has to hold, going by the records alone.

pub spec fn is_archive(
  archive: Archive,
  lab_tests: [LabTest],
  supplied: Records,
  catalog: Catalog,
) -> Bool {
  opaque

  every ingredient: Text {
    are_samples(samples_in(archive.samples, ingredient), ingredient, lab_tests, supplied, catalog)
      and are_measurements(
        measurements_in(archive.measurements, ingredient),
        ingredient,
        lab_tests,
        supplied,
        catalog,
      )
  }
}

pub spec fn samples_in(by_ingredient: Map<Text, List<Sample>>, ingredient: Text) -> [Sample] {
  if by_ingredient.get(ingredient) is some(samples) { samples } else { [] }
}

pub spec fn measurements_in(
  by_ingredient: Map<Text, List<Measurement>>,
  ingredient: Text,
) -> [Measurement] {
  if by_ingredient.get(ingredient) is some(measurements) { measurements } else { [] }
}

// There's a sample for each result that's of one harvest after its wash, and no other.
pub spec fn are_samples(
  samples: [Sample],
  ingredient: Text,
  lab_tests: [LabTest],
  supplied: Records,
  catalog: Catalog,
) -> Bool {
  none_is_missing = every harvest in supplied.harvests {
    every tested: LabResult {
      if is_reported(tested, ingredient, harvest, lab_tests, catalog)
          and is_sole_and_washed(tested) {
        any sample in samples {
          is_sample(sample, tested, ingredient, harvest, supplied, catalog)
        }
      }
    }
  }

  none_is_missing and every sample in samples {
    any harvest in supplied.harvests {
      any tested: LabResult {
        is_reported(tested, ingredient, harvest, lab_tests, catalog)
          and is_sole_and_washed(tested)
          and is_sample(sample, tested, ingredient, harvest, supplied, catalog)
      }
    }
  }
}

pub spec fn is_sole_and_washed(tested: LabResult) -> Bool {
  not tested.is_pooled and tested.stage == :after_wash
}

pub spec fn is_sample(
  sample: Sample,
  tested: LabResult,
  ingredient: Text,
  harvest: Harvest,
  supplied: Records,
  catalog: Catalog,
) -> Bool {
  opaque

  sample.record == tested.record
    and sample.reporting_limit == tested.reporting_limit
    and sample.harvest == harvest.id
    and sample.cut == cut_of(harvest)
    and any found: Evidence {
      sample.load.exposures == found.exposures
        and is_evidence(found, ingredient, harvest, supplied, catalog)
    }
}

pub spec fn are_measurements(
  measurements: [Measurement],
  ingredient: Text,
  lab_tests: [LabTest],
  supplied: Records,
  catalog: Catalog,
) -> Bool {
  every measured: Measurement {
    measurements.has(measured) == any harvest in supplied.harvests {
      any tested: LabResult {
        is_reported(tested, ingredient, harvest, lab_tests, catalog)
          and tested.found > 0
          and measured
            == Measurement { record: tested.record, cut: cut_of(harvest), found: tested.found }
      }
    }
  }
}

pub spec fn is_reported(
  tested: LabResult,
  ingredient: Text,
  harvest: Harvest,
  lab_tests: [LabTest],
  catalog: Catalog,
) -> Bool {
  any lab_test in lab_tests { reports(lab_test, tested, ingredient, harvest.id, catalog) }
}
