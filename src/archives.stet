// Files the laboratory's results by ingredient, for screens, which look beyond a harvest's own.
part proofs/archives

import ./catalog { Catalog }
import ./evidence { Day, Evidence, Fruit, LabResult, Residue, no_evidence }
import ./findings
import ./loads { Load }
import ./records { Harvest, LabTest, Records }
import ./screen_spec { measurements_in, samples_in }
import ./tracing { Tracer }
import ./tracing_spec { cut_of }

// A result for one harvest alone, from after its wash.
pub data Sample { record: Text, harvest: Text, cut: Day, reporting_limit: Residue, load: Load }

// What a test of any kind found, in a harvest that was cut on this day.
pub data Measurement { record: Text, cut: Day, found: Residue }

// Each list is in the order of the tests.
pub data Archive {
  samples: Map<Text, List<Sample>> = Map(),
  measurements: Map<Text, List<Measurement>> = Map(),
}

pub fn Archive.new(lab_tests: [LabTest], tracer: Tracer) -> Archive {
  claim if succeeds {
    screen_spec.is_archive(result, lab_tests, tracer.supplied, tracer.catalog)
  }

  var samples = Map<Text, List<Sample>>(), measurements = Map<Text, List<Measurement>>()
  for at, lab_test in lab_tests {
    invariant has_samples(samples, lab_tests[..at], tracer)
    invariant has_measurements(measurements, lab_tests[..at], tracer)

    spec done = lab_tests[..at]
    results = findings.results_of(lab_test, tracer.catalog)
    cuts = lab_test.harvests.map(harvest => tracer.cut(harvest))
    spec old_measurements = measurements
    add_measurements(edit measurements, results, cuts)
    proof measurements_grow(old_measurements, measurements, done, lab_test, results, cuts, tracer)

    if lab_test.stage is :after_wash and not findings.is_pooled(lab_test) {
      fruit = tracer.fruit(lab_test.harvests[0])
      spec old_samples = samples
      add_samples(edit samples, results, fruit)
      proof samples_grow(old_samples, samples, done, lab_test, results, fruit, tracer)
    } else {
      proof samples_stay(samples, done, lab_test, tracer)
    }

    prove done + [lab_test] == lab_tests[..at + 1]
  }

  Archive { samples, measurements }
}

fn add_measurements(
  edit by_ingredient: Map<Text, List<Measurement>>,
  results: [(Text, LabResult)],
  cuts: [Day],
) {
  claim every ingredient: Text {
    has_measured(
      measurements_in(old by_ingredient, ingredient),
      measurements_in(by_ingredient, ingredient),
      ingredient,
      results,
      cuts,
    )
  }

  for at, (ingredient, tested) in results {
    invariant every other: Text {
      has_measured(
        measurements_in(old by_ingredient, other),
        measurements_in(by_ingredient, other),
        other,
        results[..at],
        cuts,
      )
    }

    if tested.found == 0 { continue }
    measured = cuts.map(cut => Measurement { record: tested.record, cut, found: tested.found })
    by_ingredient.get_or_insert(ingredient, []).append(measured)
  }
}

fn add_samples(
  edit by_ingredient: Map<Text, List<Sample>>,
  results: [(Text, LabResult)],
  fruit: Fruit,
) {
  claim every ingredient: Text {
    has_sampled(
      samples_in(old by_ingredient, ingredient),
      samples_in(by_ingredient, ingredient),
      ingredient,
      results,
      fruit,
    )
  }

  for at, (ingredient, tested) in results {
    invariant every other: Text {
      has_sampled(
        samples_in(old by_ingredient, other),
        samples_in(by_ingredient, other),
        other,
        results[..at],
        fruit,
      )
    }

    evidence = fruit.by_ingredient.get(ingredient) else no_evidence
    by_ingredient.get_or_insert(ingredient, []).push(Sample {
      record: tested.record,
      harvest: fruit.harvest,
      cut: fruit.cut,
      reporting_limit: tested.reporting_limit,
      load: Load(evidence.exposures),
    })
  }
}

// One ingredient's samples or measurements.
pub fn filed<T>(by_ingredient: Map<Text, List<T>>, ingredient: Str) -> [T] {
  from by_ingredient

  if by_ingredient.get(ingredient) is some(items) { items } else { [] }
}
