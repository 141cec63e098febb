// Works out which of a laboratory's results count against the rest of a day's cut.
part proofs/findings

import ./catalog { Catalog }
import ./evidence { Day, LabResult }
import ./records { Harvest, LabTest, Records }
import ./tank_spec
import ./tanks { TankLog }
import ./tracing_spec

// All that was cut on one block on one day. It's the same fruit, however many harvests it makes.
pub data Cutting { block: Text, day: Day }

// A result that counts against a whole cutting.
pub data Finding { cutting: Cutting, ingredient: Text, tested: LabResult }

pub type Cuttings {
  of_harvest: Map<Text, Cutting>,
  harvests: Map<Cutting, List<Text>>,
  additives: Map<Text, Set<Text>>,
  pub readonly supplied: ProofOnly<Records>,
}
  claim every id: Text {
    every cutting: Cutting {
      (@of_harvest.get(id) == cutting) == tracing_spec.is_part_of(id, cutting, @supplied.harvests)
    }
  }
  claim are_grouped(@harvests, @supplied.harvests)
  claim tank_spec.are_additives(@additives, @supplied.tank_log)

pub fn Cuttings.new(supplied: Records, tank_log: TankLog) -> Cuttings {
  proved require supplied.harvests.all_distinct(harvest => harvest.id)
  proved require tank_log.entries == supplied.tank_log
  claim identical(result.supplied, supplied)

  var of_harvest = Map<Text, Cutting>(), harvests = Map<Cutting, List<Text>>()
  for at, harvest in supplied.harvests {
    invariant every id: Text {
      every cutting: Cutting {
        (of_harvest.get(id) == cutting)
          == tracing_spec.is_part_of(id, cutting, supplied.harvests[..at])
      }
    }

    invariant are_grouped(harvests, supplied.harvests[..at])

    cutting = Cutting { block: harvest.block, day: harvest.date.day_number() }
    of_harvest[harvest.id] = cutting
    harvests.get_or_insert(cutting, []).push(harvest.id)
  }

  Cuttings { of_harvest, harvests, additives: tank_log.additives(), supplied: proof_only(supplied) }
}

pub fn Cuttings.harvests_of(self, cutting: Cutting) -> List<Text> {
  claim every id: Text {
    result.has(id) == tracing_spec.is_part_of(id, cutting, @supplied.harvests)
  }

  @harvests.get(cutting) else []
}

// `results` are the test's own, each with its ingredient.
pub fn Cuttings.findings(
  self,
  lab_test: LabTest,
  results: [(Text, LabResult)],
  catalog: Catalog,
) -> List<Finding> {
  proved require tracing_spec.are_results_of(results, lab_test, catalog)
  claim every finding: Finding {
    result.has(finding) == tracing_spec.finds(lab_test, finding, @supplied, catalog)
  }

  var found = List<Finding>()
  for at, (ingredient, tested) in results {
    invariant every finding: Finding {
      found.has(finding)
        == any done in results[..at] { is_from(finding, done, lab_test, @supplied, catalog) }
    }

    if tested.found == 0 { continue }
    first = @first_sampled(lab_test, ingredient, catalog)
    spec before = found
    for cutting, sampled in first {
      invariant every finding: Finding {
        found.has(finding)
          == (before.has(finding)
            or (not _rest.has(finding.cutting)
              and is_from(finding, (ingredient, tested), lab_test, @supplied, catalog)))
      }

      found.push(Finding { cutting, ingredient, tested: LabResult { ..tested, found_in: sampled } })
    }
  }

  prove every finding: Finding {
    found.has(finding) == tracing_spec.finds(lab_test, finding, @supplied, catalog)
  } by {
    finding_is_exact(finding, results, lab_test, @supplied, catalog)
  }

  found
}

// For each cutting, the first harvest in the sample in which no additive may explain a finding.
fn Cuttings.first_sampled(
  self,
  lab_test: LabTest,
  ingredient: Text,
  catalog: Catalog,
) -> Map<Cutting, Text> {
  claim every cutting: Cutting {
    result.get(cutting)
      == tracing_spec.first_sampled(lab_test, cutting, ingredient, @supplied, catalog)
  }

  var first = Map<Cutting, Text>()
  for at, sampled in lab_test.harvests {
    invariant every cutting: Cutting {
      first.get(cutting) == lab_test.harvests[..at].first_where(
        id => tracing_spec.stands_for(id, cutting, lab_test.stage, ingredient, @supplied, catalog)
      )
    }

    if lab_test.stage is :after_wash and @had_additive(sampled, ingredient, catalog) { continue }
    _ = first.get_or_insert(@of_harvest[sampled], sampled)
  }

  first
}

fn Cuttings.had_additive(self, harvest: Str, ingredient: Str, catalog: Catalog) -> Bool {
  claim result == tracing_spec.had_additive(harvest, ingredient, @supplied, catalog)

  @additives.get(harvest) is some(products)
    and products.any(product => catalog.contains(product, ingredient))
}
