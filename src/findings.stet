// Works out which of a laboratory's results count against the rest of a day's cut.
import ./catalog { Catalog }
import ./evidence { Day, LabResult }
import ./gathering
import ./records { LabTest, Records }
import ./tanks { TankLog }
import ./washing

// All that was cut on one block on one day. It's the same fruit, however many harvests it makes.
pub data Cutting { block: Text, day: Day }

// A result that counts against a whole cutting.
pub data Finding { cutting: Cutting, ingredient: Text, tested: LabResult }

pub type Cuttings {
  of_harvest: Map<Text, Cutting>,
  harvests: Map<Cutting, List<Text>>,
  additives: Map<Text, Set<Text>>,
  pub readonly supplied: ProofOnly<Records>,
}
  claim every id: Text {
    every cutting: Cutting {
      (@of_harvest.get(id) == cutting) == gathering.is_part_of(id, cutting, @supplied.harvests)
    }
  }
  claim are_grouped(@harvests, @supplied.harvests)
  claim washing.are_additives(@additives, @supplied.tank_log)

pub fn Cuttings.new(supplied: Records, tank_log: TankLog) -> Cuttings {
  proved require supplied.harvests.all_distinct(harvest => harvest.id)
  proved require tank_log.entries == supplied.tank_log
  claim identical(result.supplied, supplied)

  var of_harvest = Map<Text, Cutting>(), harvests = Map<Cutting, List<Text>>()
  for at, harvest in supplied.harvests {
    invariant every id: Text {
      every cutting: Cutting {
        (of_harvest.get(id) == cutting)
          == gathering.is_part_of(id, cutting, supplied.harvests[..at])
      }
    }

    invariant are_grouped(harvests, supplied.harvests[..at])

    cutting = Cutting { block: harvest.block, day: harvest.date.day_number() }
    of_harvest[harvest.id] = cutting
    harvests.get_or_insert(cutting, []).push(harvest.id)
  }

  Cuttings { of_harvest, harvests, additives: tank_log.additives(), supplied: proof_only(supplied) }
}

pub fn Cuttings.harvests_of(self, cutting: Cutting) -> List<Text> {
  claim every id: Text {
    result.has(id) == gathering.is_part_of(id, cutting, @supplied.harvests)
  }

  @harvests.get(cutting) else []
}

// `results` are the test's own, each with its ingredient.
pub fn Cuttings.findings(
  self,
  lab_test: LabTest,
  results: [(Text, LabResult)],
  known: Catalog,
) -> List<Finding> {
  proved require gathering.are_results_of(results, lab_test, known)
  claim every finding: Finding {
    result.has(finding) == gathering.finds(lab_test, finding, @supplied, known)
  }

  var found = List<Finding>()
  for (ingredient, tested) in results {
    if tested.found == 0 { continue }
    for cutting, sampled in @first_sampled(lab_test, ingredient, known) {
      found.push(Finding { cutting, ingredient, tested: LabResult { ..tested, found_in: sampled } })
    }
  }

  found
}

// For each cutting, the first harvest in the sample in which no additive may explain a finding.
fn Cuttings.first_sampled(
  self,
  lab_test: LabTest,
  ingredient: Text,
  known: Catalog,
) -> Map<Cutting, Text> {
  var first = Map<Cutting, Text>()
  for sampled in lab_test.harvests {
    if lab_test.stage is :after_wash and @had_additive(sampled, ingredient, known) { continue }
    _ = first.get_or_insert(@of_harvest[sampled], sampled)
  }

  first
}

fn Cuttings.had_additive(self, harvest: Str, ingredient: Str, known: Catalog) -> Bool {
  @additives.get(harvest) is some(products)
    and products.any(product => known.contains(product, ingredient))
}

spec fn are_grouped(groups: Map<Cutting, List<Text>>, harvests: [records.Harvest]) -> Bool {
  every id: Text {
    every cutting: Cutting {
      (groups.get(cutting) else []).has(id) == gathering.is_part_of(id, cutting, harvests)
    }
  }
}
