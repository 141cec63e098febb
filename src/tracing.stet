// Gathers the evidence on a harvest: from its block, from the wash water and from the laboratory.
part proofs/tracing

import ./acceptance_spec
import ./catalog { Catalog }
import ./checks
import ./evidence { Day, Evidence, Exposure, Fruit, LabResult, LaterFinding, Source }
import ./field_spec { is_history, sprays_in }
import ./fields { History, Spray }
import ./findings { Finding, LabFiles }
import ./map_spec
import ./maps
import ./problems { Problem }
import ./records { BunchDays, Harvest, Records, Treatment }
import ./tank_spec
import ./tanks { Addition, TankLog }
import ./tracing_spec {
  are_results_for, cut_of, findings_on, has_findings, is_fruit_of, results_in, was_borne,
}

// Every name in here has been checked, so looking one up can't fail.
pub type Tracer {
  pub readonly supplied: ProofOnly<Records>,
  pub readonly catalog: Catalog,
  histories: Map<Text, History>,
  crops: Map<Text, Crop>,
  lab: LabFiles,
  tank_log: TankLog,
  bunch_days: BunchDays?,
}
  claim every id, history in @histories {
    is_history(history, id, @supplied.blocks, @supplied.treatments, @catalog)
  }
  claim @supplied.harvests.all_distinct(harvest => harvest.id)
  claim are_crops(@crops, @supplied.harvests, @histories)
  claim every id: Text {
    are_results_for(results_in(@lab.by_harvest, id), id, @supplied.lab_tests, @supplied, @catalog)
  }
  claim has_findings(@lab.by_block, @supplied.lab_tests, @supplied, @catalog)
  claim @bunch_days == @supplied.bunch_days
  claim @tank_log.entries == @supplied.tank_log
  claim @supplied.tank_log.all_distinct(entry => entry.id)
  claim every entry in @supplied.tank_log {
    tracing_spec.is_listed(entry.event, @supplied.harvests, @catalog)
  }

// Where and when a harvest was cut.
type Crop { harvest: Text, block: Text, cut: Day }

pub fn Tracer.new(supplied: Records, take catalog: Catalog) -> Tracer {
  claim if succeeds {
    identical(result.supplied, supplied) and identical(result.catalog, catalog)
  }

  claim if succeeds { tracing_spec.has_listed_names(supplied, catalog) }
  claim if succeeds { map_spec.are_on_one_grid(supplied.blocks) }
  claim if succeeds { map_spec.are_apart(supplied.blocks) }

  // If the records have several mistakes, this order decides which one is reported.
  checks.check_ids(supplied)
  outlines = maps.checked_outlines(supplied.blocks)
  histories = fields.histories(supplied.blocks, outlines, supplied.treatments, catalog)
  crops = crops_of(supplied.harvests, histories)
  tank_log = TankLog(supplied.tank_log)
  lab = LabFiles(supplied, tank_log, catalog)
  checks.check_tank_log(supplied, catalog)
  Tracer {
    supplied: proof_only(supplied),
    catalog,
    histories,
    crops,
    lab,
    tank_log,
    bunch_days: supplied.bunch_days,
  }
}

fn crops_of(harvests: [Harvest], histories: Map<Text, History>) -> Map<Text, Crop> {
  proved require harvests.all_distinct(harvest => harvest.id)
  claim if succeeds { are_crops(result, harvests, histories) }

  var crops = Map<Text, Crop>()
  for at, harvest in harvests {
    invariant are_crops(crops, harvests[..at], histories)

    if not histories.has(harvest.block) { fail Problem.unknown(:block, harvest.block, harvest.id) }
    crops[harvest.id] = Crop {
      harvest: harvest.id,
      block: harvest.block,
      cut: harvest.date.day_number(),
    }
  }

  crops
}

pub fn Tracer.has(self, harvest: Str) -> Bool {
  claim result == any listed in @supplied.harvests { listed.id == harvest }

  @crops.has(harvest)
}

pub fn Tracer.harvest_ids(self) -> List<Text> { @crops.keys() }

pub fn Tracer.cut(self, harvest: Str) -> Day {
  require @has(harvest)
  claim every listed in @supplied.harvests {
    if listed.id == harvest { result == cut_of(listed) }
  }

  @crops[harvest].cut
}

// For each ingredient, the harvest's own exposures come before those from the water.
pub fn Tracer.fruit(self, harvest: Str) -> Fruit {
  require @has(harvest)
  claim every listed in @supplied.harvests {
    if listed.id == harvest { is_fruit_of(result, listed, @supplied, @catalog) }
  }

  crop = @crops[harvest]
  var by_ingredient = results_by_ingredient(@lab.results_for(harvest))
  @add_exposures(edit by_ingredient, crop, carrier: none)

  water = @tank_log.water_of(harvest)
  spec own = by_ingredient
  for at, carrier in water.carriers {
    invariant every ingredient: Text {
      has_gained(
        evidence_in(own, ingredient),
        evidence_in(by_ingredient, ingredient),
        @carried(water.carriers[..at], ingredient),
      )
    }

    @add_exposures(edit by_ingredient, @crops[carrier], carrier)
  }

  spec washed = by_ingredient
  for at, addition in water.additions {
    invariant every ingredient: Text {
      has_gained(
        evidence_in(washed, ingredient),
        evidence_in(by_ingredient, ingredient),
        @added(water.additions[..at], ingredient, crop.cut),
      )
    }

    @add_additive(edit by_ingredient, addition, crop.cut)
  }

  spec gathered = by_ingredient
  @add_later_findings(edit by_ingredient, crop, is_from_water: false)
  for at, carrier in water.carriers {
    invariant every ingredient: Text {
      has_foreseen(
        evidence_in(gathered, ingredient),
        evidence_in(by_ingredient, ingredient),
        @ahead_of(crop, ingredient, false) + @ahead_of_carriers(water.carriers[..at], ingredient),
      )
    }

    @add_later_findings(edit by_ingredient, @crops[carrier], is_from_water: true)
  }

  prove every listed in @supplied.harvests {
    every ingredient: Text {
      if listed.id == harvest {
        tracing_spec.is_evidence(
          evidence_in(by_ingredient, ingredient),
          ingredient,
          listed,
          @supplied,
          @catalog,
        )
      }
    }
  } by {
    gathers_all(
      self,
      listed,
      water.carriers,
      water.additions,
      ingredient,
      evidence_in(by_ingredient, ingredient),
    )
  }

  is_unlogged = @tank_log.leaves_out(harvest, crop.cut)
  Fruit { harvest, cut: crop.cut, by_ingredient, is_unlogged }
}

fn results_by_ingredient(results: [(Text, LabResult)]) -> Map<Text, Evidence> {
  claim every ingredient: Text {
    has_only_results(evidence_in(result, ingredient), results, ingredient)
  }

  var by_ingredient = Map<Text, Evidence>()
  for at, (ingredient, tested) in results {
    invariant every other: Text {
      has_only_results(evidence_in(by_ingredient, other), results[..at], other)
    }

    by_ingredient.get_or_insert(ingredient, Evidence {}).results.push(tested)
  }

  by_ingredient
}

// Adds all that a crop bore when it came in from the field. A spray from before its bunches existed
// is marked as that, and a carrier doesn't bring it.
fn Tracer.add_exposures(self, edit by_ingredient: Map<Text, Evidence>, crop: Crop, carrier: Str?) {
  claim every ingredient: Text {
    has_gained(
      evidence_in(old by_ingredient, ingredient),
      evidence_in(by_ingredient, ingredient),
      @borne(crop, ingredient, carrier),
    )
  }

  history = @histories[crop.block]
  for ingredient, sprays in history {
    invariant every other: Text {
      has_gained(
        evidence_in(old by_ingredient, other),
        evidence_in(by_ingredient, other),
        if _rest.has(other) {
          []
        } else {
          sprayed(sprays_in(history, other), crop.cut, carrier, @bunch_days)
        },
      )
    }

    edit found = by_ingredient.get_or_insert(ingredient, Evidence {})
    spec before = found
    for at, spray in sprays {
      invariant has_gained(before, found, sprayed(sprays[..at], crop.cut, carrier, @bunch_days))

      is_before_bunch = @predates_bunch(spray, crop.cut)
      if is_before_bunch and carrier is not none { continue }
      found.exposures.push(Exposure {
        record: spray.record,
        source: spray.source,
        carrier,
        cut: crop.cut,
        is_before_bunch,
      })
    }
  }

  // What a laboratory found was there, even if no treatment on record explains it.
  results = @lab.results_for(crop.harvest)
  spec with_sprays = by_ingredient
  for at, (ingredient, tested) in results {
    invariant every other: Text {
      has_gained(
        evidence_in(with_sprays, other),
        evidence_in(by_ingredient, other),
        detected(results[..at], other, crop.cut, carrier),
      )
    }

    if tested.found == 0 { continue }
    source = Source.detection(tested.found_in)
    exposure = Exposure { record: tested.record, source, carrier, cut: crop.cut }
    by_ingredient.get_or_insert(ingredient, Evidence {}).exposures.push(exposure)
  }
}

fn Tracer.predates_bunch(self, spray: Spray, cut: Day) -> Bool {
  @bunch_days is some(days)
    and spray.source is :treatment(day, _) | :drift(day, _)
    and cut - day > days
}

fn Tracer.add_later_findings(
  self,
  edit by_ingredient: Map<Text, Evidence>,
  crop: Crop,
  is_from_water: Bool,
) {
  claim every ingredient: Text {
    has_foreseen(
      evidence_in(old by_ingredient, ingredient),
      evidence_in(by_ingredient, ingredient),
      @ahead_of(crop, ingredient, is_from_water),
    )
  }

  on_block = @lab.by_block.get(crop.block) else return
  for at, finding in on_block {
    invariant every ingredient: Text {
      has_foreseen(
        evidence_in(old by_ingredient, ingredient),
        evidence_in(by_ingredient, ingredient),
        found_after(on_block[..at], crop.cut, ingredient, is_from_water),
      )
    }

    if finding.cutting.day <= crop.cut { continue }
    later = LaterFinding { day: finding.cutting.day, found: finding.tested.found, is_from_water }
    by_ingredient.get_or_insert(finding.ingredient, Evidence {}).later_findings.push(later)
  }
}

fn Tracer.add_additive(
  self,
  edit by_ingredient: Map<Text, Evidence>,
  addition: Addition,
  cut: Day,
) {
  claim every ingredient: Text {
    has_gained(
      evidence_in(old by_ingredient, ingredient),
      evidence_in(by_ingredient, ingredient),
      @added([addition], ingredient, cut),
    )
  }

  contents = @catalog.contents(addition.product, named_by: addition.record) catch _ {
    panic("the tank log's products were checked")
  }

  exposure = Exposure { record: addition.record, source: :additive(addition.product), cut }
  for ingredient, _ in contents {
    invariant every other: Text {
      has_gained(
        evidence_in(old by_ingredient, other),
        evidence_in(by_ingredient, other),
        if contents.has(other) and not _rest.has(other) { [exposure] } else { [] },
      )
    }

    by_ingredient.get_or_insert(ingredient, Evidence {}).exposures.push(exposure)
  }
}
