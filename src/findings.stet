// Files the laboratory's results under the harvests that they count against: those that were
// sampled, and for a finding, the rest of that day's cut.
part proofs/findings

import ./catalog { Catalog }
import ./evidence { Day, LabResult }
import ./problems { Problem }
import ./records { Harvest, LabTest, Records }
import ./tank_spec
import ./tanks { TankLog }
import ./tracing_spec { are_results_for, findings_on, has_findings, results_in }

// All that was cut on one block on one day. It's the same fruit, however many harvests it makes.
pub data Cutting { block: Text, day: Day }

// A result that counts against a whole cutting.
pub data Finding { cutting: Cutting, ingredient: Text, tested: LabResult }

// Each result is paired with its ingredient.
pub type ResultsByHarvest = Map<Text, List<(Text, LabResult)>>

pub data LabFiles {
  by_harvest: ResultsByHarvest,

  // Fruit that's put off joins a later cut of its block, and the findings in that.
  by_block: Map<Text, List<Finding>>,
}

pub fn LabFiles.new(supplied: Records, tank_log: TankLog, catalog: Catalog) -> LabFiles {
  proved require supplied.harvests.all_distinct(harvest => harvest.id)
  proved require tank_log.entries == supplied.tank_log
  claim if succeeds {
    every id: Text {
      are_results_for(results_in(result.by_harvest, id), id, supplied.lab_tests, supplied, catalog)
    }
  }

  claim if succeeds {
    has_findings(result.by_block, supplied.lab_tests, supplied, catalog)
  }

  claim if succeeds {
    every lab_test in supplied.lab_tests {
      tracing_spec.is_listed_test(lab_test, supplied.harvests, catalog)
    }
  }

  cuttings = Cuttings(supplied, tank_log)
  var by_harvest: ResultsByHarvest = Map(), by_block = Map<Text, List<Finding>>()
  for at, lab_test in supplied.lab_tests {
    invariant every id: Text {
      are_results_for(results_in(by_harvest, id), id, supplied.lab_tests[..at], supplied, catalog)
    }

    invariant has_findings(by_block, supplied.lab_tests[..at], supplied, catalog)

    results = results_of(lab_test, catalog)
    cuttings.check_sampled(lab_test)
    found = cuttings.findings(lab_test, results, catalog)

    spec before = by_harvest
    file_for_sample(edit by_harvest, lab_test, results)
    spec with_own = by_harvest
    file_for_rest_of_cut(edit by_harvest, lab_test, found, cuttings)
    file_by_block(edit by_block, found)

    prove every id: Text {
      are_results_for(
        results_in(by_harvest, id),
        id,
        supplied.lab_tests[..at + 1],
        supplied,
        catalog,
      )
    } by {
      results_grow(
        results_in(before, id),
        results_in(with_own, id),
        results_in(by_harvest, id),
        id,
        supplied.lab_tests[..at],
        lab_test,
        results,
        found,
        supplied,
        catalog,
      )
    }
  }

  LabFiles { by_harvest, by_block }
}

// The harvest's own results and the findings in the rest of its cut, in the order of the tests.
pub fn LabFiles.results_for(self, harvest: Str) -> [(Text, LabResult)] {
  from self
  claim result == results_in(@by_harvest, harvest)

  if @by_harvest.get(harvest) is some(results) { results } else { [] }
}

pub fn results_of(lab_test: LabTest, catalog: Catalog) -> List<(Text, LabResult)> {
  claim if succeeds { tracing_spec.are_results_of(result, lab_test, catalog) }
  claim if succeeds { tracing_spec.has_listed_ingredients(lab_test, catalog) }

  pooled = is_pooled(lab_test)
  var results = List<(Text, LabResult)>()
  for name, reading in lab_test.results {
    tested = LabResult {
      record: lab_test.id,
      stage: lab_test.stage,
      is_pooled: pooled,
      reporting_limit: reading.reporting_limit,
      found: reading.found,
    }

    results.push((catalog.ingredient(name, named_by: lab_test.id), tested))
  }

  results
}

// Whether the sample mixed fruit from several harvests.
pub fn is_pooled(lab_test: LabTest) -> Bool {
  lab_test.harvests.any(other => other != lab_test.harvests[0])
}

fn file_for_sample(
  edit by_harvest: ResultsByHarvest,
  lab_test: LabTest,
  results: [(Text, LabResult)],
) {
  claim every id: Text {
    results_in(by_harvest, id)
      == results_in(old by_harvest, id) + if is_sampled(id, lab_test) { results } else { [] }
  }

  sampled = Set.of(lab_test.harvests)
  for harvest in sampled {
    invariant every id: Text {
      results_in(by_harvest, id)
        == results_in(old by_harvest, id)
          + if sampled.has(id) and not _rest.has(id) { results } else { [] }
    }

    by_harvest.get_or_insert(harvest, []).extend(results)
  }
}

// Gives each finding to the harvests of its cutting that weren't in the sample.
fn file_for_rest_of_cut(
  edit by_harvest: ResultsByHarvest,
  lab_test: LabTest,
  found: [Finding],
  cuttings: Cuttings,
) {
  spec harvests = cuttings.supplied.harvests

  claim every id: Text {
    has_shared(
      results_in(old by_harvest, id),
      results_in(by_harvest, id),
      id,
      lab_test,
      found,
      harvests,
    )
  }

  sampled = Set.of(lab_test.harvests)
  for at, finding in found {
    invariant every id: Text {
      has_shared(
        results_in(old by_harvest, id),
        results_in(by_harvest, id),
        id,
        lab_test,
        found[..at],
        harvests,
      )
    }

    ids = cuttings.harvests_of(finding.cutting)
    spec before = by_harvest
    for index, harvest in ids {
      invariant every id: Text {
        every pair: (Text, LabResult) {
          results_in(by_harvest, id).has(pair)
            == (results_in(before, id).has(pair)
              or (pair == (finding.ingredient, finding.tested)
                and ids[..index].has(id)
                and not sampled.has(id)))
        }
      }

      if not sampled.has(harvest) {
        by_harvest.get_or_insert(harvest, []).push((finding.ingredient, finding.tested))
      }
    }
  }
}

fn file_by_block(edit by_block: Map<Text, List<Finding>>, found: [Finding]) {
  claim every block: Text {
    findings_on(by_block, block)
      == findings_on(old by_block, block) + found.filter(finding => finding.cutting.block == block)
  }

  for at, finding in found {
    invariant every block: Text {
      findings_on(by_block, block)
        == findings_on(old by_block, block)
          + found[..at].filter(done => done.cutting.block == block)
    }

    by_block.get_or_insert(finding.cutting.block, []).push(finding)
  }
}

// Which harvests make up each cutting, and which additives reached each harvest.
type Cuttings {
  of_harvest: Map<Text, Cutting>,
  harvests: Map<Cutting, List<Text>>,
  additives: Map<Text, Set<Text>>,
  supplied: ProofOnly<Records>,
}
  claim every id: Text {
    every cutting: Cutting {
      (@of_harvest.get(id) == cutting) == tracing_spec.is_part_of(id, cutting, @supplied.harvests)
    }
  }
  claim are_grouped(@harvests, @supplied.harvests)
  claim tank_spec.are_additives(@additives, @supplied.tank_log)

fn Cuttings.new(supplied: Records, tank_log: TankLog) -> Cuttings {
  proved require supplied.harvests.all_distinct(harvest => harvest.id)
  proved require tank_log.entries == supplied.tank_log
  claim identical(result.supplied, supplied)

  var of_harvest = Map<Text, Cutting>(), harvests = Map<Cutting, List<Text>>()
  for at, harvest in supplied.harvests {
    invariant every id: Text {
      every cutting: Cutting {
        (of_harvest.get(id) == cutting)
          == tracing_spec.is_part_of(id, cutting, supplied.harvests[..at])
      }
    }

    invariant are_grouped(harvests, supplied.harvests[..at])

    cutting = Cutting { block: harvest.block, day: harvest.date.day_number() }
    of_harvest[harvest.id] = cutting
    harvests.get_or_insert(cutting, []).push(harvest.id)
  }

  Cuttings { of_harvest, harvests, additives: tank_log.additives(), supplied: proof_only(supplied) }
}

fn Cuttings.check_sampled(self, lab_test: LabTest) {
  claim if succeeds {
    every id in lab_test.harvests {
      any harvest in @supplied.harvests { harvest.id == id }
    }
  }

  for id in lab_test.harvests {
    if not @of_harvest.has(id) { fail Problem.unknown(:harvest, id, lab_test.id) }
  }
}

fn Cuttings.harvests_of(self, cutting: Cutting) -> List<Text> {
  claim every id: Text {
    result.has(id) == tracing_spec.is_part_of(id, cutting, @supplied.harvests)
  }

  @harvests.get(cutting) else []
}

// `results` are the test's own, each with its ingredient.
fn Cuttings.findings(
  self,
  lab_test: LabTest,
  results: [(Text, LabResult)],
  catalog: Catalog,
) -> List<Finding> {
  proved require tracing_spec.are_results_of(results, lab_test, catalog)
  claim every finding: Finding {
    result.has(finding) == tracing_spec.finds(lab_test, finding, @supplied, catalog)
  }

  var found = List<Finding>()
  for at, (ingredient, tested) in results {
    invariant every finding: Finding {
      found.has(finding)
        == any done in results[..at] { is_from(finding, done, lab_test, @supplied, catalog) }
    }

    if tested.found == 0 { continue }
    first = @first_sampled(lab_test, ingredient, catalog)
    spec before = found
    for cutting, sampled in first {
      invariant every finding: Finding {
        found.has(finding)
          == (before.has(finding)
            or (not _rest.has(finding.cutting)
              and is_from(finding, (ingredient, tested), lab_test, @supplied, catalog)))
      }

      found.push(Finding { cutting, ingredient, tested: LabResult { ..tested, found_in: sampled } })
    }
  }

  prove every finding: Finding {
    found.has(finding) == tracing_spec.finds(lab_test, finding, @supplied, catalog)
  } by {
    finding_is_exact(finding, results, lab_test, @supplied, catalog)
  }

  found
}

// For each cutting, the first harvest in the sample in which no additive may explain a finding.
fn Cuttings.first_sampled(
  self,
  lab_test: LabTest,
  ingredient: Text,
  catalog: Catalog,
) -> Map<Cutting, Text> {
  claim every cutting: Cutting {
    result.get(cutting)
      == tracing_spec.first_sampled(lab_test, cutting, ingredient, @supplied, catalog)
  }

  var first = Map<Cutting, Text>()
  for at, sampled in lab_test.harvests {
    invariant every cutting: Cutting {
      first.get(cutting) == lab_test.harvests[..at].first_where(
        id => tracing_spec.stands_for(id, cutting, lab_test.stage, ingredient, @supplied, catalog)
      )
    }

    if lab_test.stage is :after_wash and @had_additive(sampled, ingredient, catalog) { continue }
    _ = first.get_or_insert(@of_harvest[sampled], sampled)
  }

  first
}

fn Cuttings.had_additive(self, harvest: Str, ingredient: Str, catalog: Catalog) -> Bool {
  claim result == tracing_spec.had_additive(harvest, ingredient, @supplied, catalog)

  @additives.get(harvest) is some(products)
    and products.any(product => catalog.contains(product, ingredient))
}
