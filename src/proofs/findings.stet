// The terms that the proofs in findings.stet use along the way.
part of findings

spec fn are_grouped(groups: Map<Cutting, List<Text>>, harvests: [Harvest]) -> Bool {
  every id: Text {
    every cutting: Cutting {
      (groups.get(cutting) else []).has(id) == tracing_spec.is_part_of(id, cutting, harvests)
    }
  }
}

spec fn is_from(
  finding: Finding,
  own: (Text, LabResult),
  lab_test: LabTest,
  supplied: Records,
  catalog: Catalog,
) -> Bool {
  tracing_spec.first_sampled(lab_test, finding.cutting, own.0, supplied, catalog) is some(sampled)
    and own.1.found > 0
    and finding.ingredient == own.0
    and finding.tested == LabResult { ..own.1, found_in: sampled }
}

proof fn finding_is_exact(
  finding: Finding,
  results: [(Text, LabResult)],
  lab_test: LabTest,
  supplied: Records,
  catalog: Catalog,
) {
  require tracing_spec.are_results_of(results, lab_test, catalog)

  claim tracing_spec.finds(lab_test, finding, supplied, catalog)
    == any own in results { is_from(finding, own, lab_test, supplied, catalog) }

  spec tested = LabResult { ..finding.tested, found_in: none }
  prove results.has((finding.ingredient, tested)) == any name, reading in lab_test.results {
    catalog.spelling(name) == finding.ingredient
      and tested == tracing_spec.result_of(lab_test, reading)
  }
}
