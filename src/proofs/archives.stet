// The terms and lemmas that the proofs in archives.stet use along the way.
part of archives

spec fn has_samples(
  samples: Map<Text, List<Sample>>,
  lab_tests: [LabTest],
  tracer: Tracer,
) -> Bool {
  every ingredient: Text {
    screen_spec.are_samples(
      samples_in(samples, ingredient),
      ingredient,
      lab_tests,
      tracer.supplied,
      tracer.catalog,
    )
  }
}

spec fn has_measurements(
  measurements: Map<Text, List<Measurement>>,
  lab_tests: [LabTest],
  tracer: Tracer,
) -> Bool {
  every ingredient: Text {
    screen_spec.are_measurements(
      measurements_in(measurements, ingredient),
      ingredient,
      lab_tests,
      tracer.supplied,
      tracer.catalog,
    )
  }
}

proof fn measurements_grow(
  before: Map<Text, List<Measurement>>,
  after: Map<Text, List<Measurement>>,
  done: [LabTest],
  lab_test: LabTest,
  results: [(Text, LabResult)],
  cuts: [Day],
  tracer: Tracer,
) {
  require has_measurements(before, done, tracer)
  require tracing_spec.are_results_of(results, lab_test, tracer.catalog)
  require are_cuts(cuts, lab_test, tracer.supplied)
  require every ingredient: Text {
    has_measured(
      measurements_in(before, ingredient),
      measurements_in(after, ingredient),
      ingredient,
      results,
      cuts,
    )
  }

  claim has_measurements(after, done + [lab_test], tracer)

  prove every ingredient: Text {
    screen_spec.are_measurements(
      measurements_in(after, ingredient),
      ingredient,
      done + [lab_test],
      tracer.supplied,
      tracer.catalog,
    )
  }
}

proof fn samples_grow(
  before: Map<Text, List<Sample>>,
  after: Map<Text, List<Sample>>,
  done: [LabTest],
  lab_test: LabTest,
  results: [(Text, LabResult)],
  fruit: Fruit,
  tracer: Tracer,
) {
  require has_samples(before, done, tracer)
  require tracing_spec.are_results_of(results, lab_test, tracer.catalog)
  require is_sample_of(lab_test, fruit, tracer.supplied, tracer.catalog)
  require every ingredient: Text {
    has_sampled(
      samples_in(before, ingredient),
      samples_in(after, ingredient),
      ingredient,
      results,
      fruit,
    )
  }

  claim has_samples(after, done + [lab_test], tracer)

  prove every ingredient: Text {
    screen_spec.are_samples(
      samples_in(after, ingredient),
      ingredient,
      done + [lab_test],
      tracer.supplied,
      tracer.catalog,
    )
  } by {
    sample_list_grows(
      samples_in(before, ingredient),
      samples_in(after, ingredient),
      ingredient,
      done,
      lab_test,
      results,
      fruit,
      tracer.supplied,
      tracer.catalog,
    )
  }
}

proof fn samples_stay(
  samples: Map<Text, List<Sample>>,
  done: [LabTest],
  lab_test: LabTest,
  tracer: Tracer,
) {
  require has_samples(samples, done, tracer)
  require lab_test.stage != :after_wash
    or any id in lab_test.harvests { id != lab_test.harvests[0] }

  claim has_samples(samples, done + [lab_test], tracer)
}

spec fn are_cuts(cuts: [Day], lab_test: LabTest, supplied: Records) -> Bool {
  every cut: Day {
    cuts.has(cut)
      == any harvest in supplied.harvests { is_in(harvest, lab_test) and cut == cut_of(harvest) }
  }
}

// The test is of this fruit alone, after its wash.
spec fn is_sample_of(lab_test: LabTest, fruit: Fruit, supplied: Records, catalog: Catalog) -> Bool {
  lab_test.stage == :after_wash
    and (every id in lab_test.harvests { id == lab_test.harvests[0] })
    and (any harvest in supplied.harvests { is_in(harvest, lab_test) })
    and every harvest in supplied.harvests {
      if is_in(harvest, lab_test) { tracing_spec.is_fruit_of(fruit, harvest, supplied, catalog) }
    }
}

spec fn has_measured(
  before: [Measurement],
  after: [Measurement],
  ingredient: Text,
  results: [(Text, LabResult)],
  cuts: [Day],
) -> Bool {
  every measured: Measurement {
    after.has(measured)
      == (before.has(measured)
        or (cuts.has(measured.cut) and any (name, tested) in results {
          name == ingredient
            and tested.found > 0
            and measured.record == tested.record
            and measured.found == tested.found
        }))
  }
}

spec fn is_in(harvest: Harvest, lab_test: LabTest) -> Bool {
  any id in lab_test.harvests { id == harvest.id }
}

proof fn reports_grow(
  ingredient: Text,
  done: [LabTest],
  lab_test: LabTest,
  results: [(Text, LabResult)],
  catalog: Catalog,
) {
  require tracing_spec.are_results_of(results, lab_test, catalog)

  claim every harvest: Harvest {
    every tested: LabResult {
      screen_spec.is_reported(tested, ingredient, harvest, done + [lab_test], catalog)
        == (screen_spec.is_reported(tested, ingredient, harvest, done, catalog)
          or (is_in(harvest, lab_test) and results.has((ingredient, tested))))
    }
  }
}

spec fn has_sampled(
  before: [Sample],
  after: [Sample],
  ingredient: Text,
  results: [(Text, LabResult)],
  fruit: Fruit,
) -> Bool {
  gained = results.filter(pair => pair.0 == ingredient)
  after.size == before.size + gained.size
    and (every at in 0..before.size { identical(after[at], before[at]) })
    and every at, pair in gained { is_from(after[before.size + at], pair.1, ingredient, fruit) }
}

spec fn is_from(sample: Sample, tested: LabResult, ingredient: Text, fruit: Fruit) -> Bool {
  sample.record == tested.record
    and sample.reporting_limit == tested.reporting_limit
    and sample.harvest == fruit.harvest
    and sample.cut == fruit.cut
    and sample.load.exposures == (fruit.by_ingredient.get(ingredient) else Evidence {}).exposures
}

proof fn sample_list_grows(
  before: [Sample],
  after: [Sample],
  ingredient: Text,
  done: [LabTest],
  lab_test: LabTest,
  results: [(Text, LabResult)],
  fruit: Fruit,
  supplied: Records,
  catalog: Catalog,
) {
  require screen_spec.are_samples(before, ingredient, done, supplied, catalog)
  require tracing_spec.are_results_of(results, lab_test, catalog)
  require has_sampled(before, after, ingredient, results, fruit)
  require is_sample_of(lab_test, fruit, supplied, catalog)

  claim screen_spec.are_samples(after, ingredient, done + [lab_test], supplied, catalog)

  reports_grow(ingredient, done, lab_test, results, catalog)

  prove every harvest in supplied.harvests {
    every tested: LabResult {
      every sample in after {
        if is_in(harvest, lab_test) and is_from(sample, tested, ingredient, fruit) {
          screen_spec.is_sample(sample, tested, ingredient, harvest, supplied, catalog)
        }
      }
    }
  }

  prove every tested: LabResult {
    if results.has((ingredient, tested)) {
      any sample in after { is_from(sample, tested, ingredient, fruit) }
    }
  }

  prove every sample in after {
    (any earlier in before { identical(earlier, sample) }) or any tested: LabResult {
      results.has((ingredient, tested)) and is_from(sample, tested, ingredient, fruit)
    }
  }
}
