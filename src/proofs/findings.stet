// The terms and lemmas that the proofs in findings.stet use along the way.
part of findings

spec fn is_sampled(harvest: Text, lab_test: LabTest) -> Bool {
  any sampled in lab_test.harvests { sampled == harvest }
}

spec fn has_shared(
  before: [(Text, LabResult)],
  after: [(Text, LabResult)],
  harvest: Text,
  lab_test: LabTest,
  found: [Finding],
  harvests: [Harvest],
) -> Bool {
  every pair: (Text, LabResult) {
    after.has(pair)
      == (before.has(pair)
        or (not is_sampled(harvest, lab_test) and any finding in found {
          pair == (finding.ingredient, finding.tested)
            and tracing_spec.is_part_of(harvest, finding.cutting, harvests)
        }))
  }
}

proof fn results_grow(
  before: [(Text, LabResult)],
  with_own: [(Text, LabResult)],
  after: [(Text, LabResult)],
  harvest: Text,
  done: [LabTest],
  lab_test: LabTest,
  results: [(Text, LabResult)],
  found: [Finding],
  supplied: Records,
  catalog: Catalog,
) {
  require are_results_for(before, harvest, done, supplied, catalog)
  require tracing_spec.are_results_of(results, lab_test, catalog)
  require every finding: Finding {
    found.has(finding) == tracing_spec.finds(lab_test, finding, supplied, catalog)
  }

  require with_own == before + if is_sampled(harvest, lab_test) { results } else { [] }
  require has_shared(with_own, after, harvest, lab_test, found, supplied.harvests)

  claim are_results_for(after, harvest, done + [lab_test], supplied, catalog)

  prove every ingredient: Text {
    every tested: LabResult {
      with_own.has((ingredient, tested))
        == (before.has((ingredient, tested))
          or tracing_spec.reports(lab_test, tested, ingredient, harvest, catalog))
    }
  }
}

spec fn are_grouped(groups: Map<Cutting, List<Text>>, harvests: [Harvest]) -> Bool {
  every id: Text {
    every cutting: Cutting {
      (groups.get(cutting) else []).has(id) == tracing_spec.is_part_of(id, cutting, harvests)
    }
  }
}

spec fn is_from(
  finding: Finding,
  own: (Text, LabResult),
  lab_test: LabTest,
  supplied: Records,
  catalog: Catalog,
) -> Bool {
  tracing_spec.first_sampled(lab_test, finding.cutting, own.0, supplied, catalog) is some(sampled)
    and own.1.found > 0
    and finding.ingredient == own.0
    and finding.tested == LabResult { ..own.1, found_in: sampled }
}

proof fn finding_is_exact(
  finding: Finding,
  results: [(Text, LabResult)],
  lab_test: LabTest,
  supplied: Records,
  catalog: Catalog,
) {
  require tracing_spec.are_results_of(results, lab_test, catalog)

  claim tracing_spec.finds(lab_test, finding, supplied, catalog)
    == any own in results { is_from(finding, own, lab_test, supplied, catalog) }

  spec tested = LabResult { ..finding.tested, found_in: none }
  prove results.has((finding.ingredient, tested)) == any name, reading in lab_test.results {
    catalog.spelling(name) == finding.ingredient
      and tested == tracing_spec.result_of(lab_test, reading)
  }
}
