// Files the laboratory's results by ingredient, for screens, which look beyond a harvest's own.
import ./evidence { Day, Fruit, LabResult, Residue, no_evidence }
import ./loads { Load }
import ./records { LabTest }
import ./screening
import ./tracing { Tracer }

// A result for one harvest alone, from after its wash.
pub data Sample { record: Text, harvest: Text, cut: Day, reporting_limit: Residue, load: Load }

// What a test of any kind found, in a harvest that was cut on this day.
pub data Measurement { record: Text, cut: Day, found: Residue }

// Each list is in the order of the tests.
pub data Archive {
  samples: Map<Text, List<Sample>> = Map(),
  measurements: Map<Text, List<Measurement>> = Map(),
}

pub fn Archive.new(lab_tests: [LabTest], tracer: Tracer) -> Archive {
  claim if succeeds {
    screening.is_archive(result, lab_tests, tracer.supplied, tracer.known)
  }

  var archive = Archive {}
  for lab_test in lab_tests {
    results = tracing.results_of(lab_test, tracer.known)
    for harvest in lab_test.harvests {
      add_measurements(edit archive.measurements, results, tracer.cut(harvest))
    }

    first = lab_test.harvests[0]
    if lab_test.stage is :after_wash and lab_test.harvests.all(harvest => harvest == first) {
      add_samples(edit archive.samples, results, tracer.fruit(first))
    }
  }

  archive
}

fn add_measurements(
  edit by_ingredient: Map<Text, List<Measurement>>,
  results: [(Text, LabResult)],
  cut: Day,
) {
  for (ingredient, tested) in results {
    if tested.found == 0 { continue }
    measured = Measurement { record: tested.record, cut, found: tested.found }
    by_ingredient.get_or_insert(ingredient, []).push(measured)
  }
}

fn add_samples(
  edit by_ingredient: Map<Text, List<Sample>>,
  results: [(Text, LabResult)],
  fruit: Fruit,
) {
  for (ingredient, tested) in results {
    known = fruit.by_ingredient.get(ingredient) else no_evidence
    by_ingredient.get_or_insert(ingredient, []).push(Sample {
      record: tested.record,
      harvest: fruit.harvest,
      cut: fruit.cut,
      reporting_limit: tested.reporting_limit,
      load: Load(known.exposures),
    })
  }
}

// One ingredient's samples or measurements.
pub fn filed<T>(by_ingredient: Map<Text, List<T>>, ingredient: Str) -> [T] {
  from by_ingredient

  if by_ingredient.get(ingredient) is some(items) { items } else { [] }
}
