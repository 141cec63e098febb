// Gathers the evidence on a harvest: from its block, from the wash water and from the laboratory.
import ./catalog { Catalog }
import ./evidence { Day, Evidence, Exposure, Fruit, LabResult }
import ./fields { History }
import ./problems { Problem }
import ./records { LabTest, Records }
import ./tanks { TankLog }

// Every name in here has been checked, so looking one up can't fail.
pub type Tracer {
  known: Catalog,
  histories: Map<Text, History>,
  crops: Map<Text, Crop>,
  tank_log: TankLog,
}

// A harvest, apart from its washing. Each result is paired with its ingredient.
type Crop { block: Text, cut: Day, results: List<(Text, LabResult)> = [] }

pub fn Tracer.new(supplied: Records, take known: Catalog) -> Tracer {
  // A verdict cites these three kinds of record by id alone.
  ids = supplied.treatments.map(treatment => treatment.id)
    + supplied.tank_log.map(entry => entry.id)
    + supplied.lab_tests.map(lab_test => lab_test.id)
  problems.check_unique(:record, ids)
  problems.check_unique(:harvest, supplied.harvests.map(harvest => harvest.id))

  histories = fields.histories(supplied.blocks, supplied.treatments, known)
  var crops = Map<Text, Crop>()
  for harvest in supplied.harvests {
    if not histories.has(harvest.block) { fail Problem.unknown(:block, harvest.block, harvest.id) }
    crops[harvest.id] = Crop { block: harvest.block, cut: harvest.date.day_number() }
  }

  for lab_test in supplied.lab_tests { file_results(edit crops, lab_test, known) }

  check_tank_log(supplied, crops, known)
  Tracer { known, histories, crops, tank_log: TankLog(supplied.tank_log) }
}

fn file_results(edit crops: Map<Text, Crop>, lab_test: LabTest, known: Catalog) {
  sampled = Set.of(lab_test.harvests)
  for harvest in sampled {
    edit crop = crops.get(harvest) else fail Problem.unknown(:harvest, harvest, lab_test.id)
    for name, reading in lab_test.results {
      tested = LabResult {
        record: lab_test.id,
        stage: lab_test.stage,
        is_pooled: sampled.size > 1,
        reporting_limit: reading.reporting_limit,
        found: reading.found,
      }

      crop.results.push((known.ingredient(name, named_by: lab_test.id), tested))
    }
  }
}

fn check_tank_log(supplied: Records, crops: Map<Text, Crop>, known: Catalog) {
  problems.check_unique(:tank, supplied.tanks)
  for index, entry in supplied.tank_log {
    if not supplied.tanks.has(entry.tank) { fail Problem.unknown(:tank, entry.tank, entry.id) }

    // The order decides who shared water, so the dates mustn't contradict it.
    if index > 0 and entry.date < supplied.tank_log[index - 1].date {
      fail Problem.out_of_order(entry.id)
    }

    match entry.event {
      :refill => {}
      :add(product) => _ = known.contents(product, named_by: entry.id)
      :wash(harvests) => for harvest in harvests {
        crop = crops.get(harvest) else fail Problem.unknown(:harvest, harvest, entry.id)
        if entry.date.day_number() < crop.cut { fail Problem.washed_before_cut(entry.id, harvest) }
      }
    }
  }
}

pub fn Tracer.has(self, harvest: Str) -> Bool { @crops.has(harvest) }

pub fn Tracer.harvest_ids(self) -> List<Text> { @crops.keys() }

// For each ingredient, the harvest's own exposures come before those from the water.
pub fn Tracer.fruit(self, harvest: Str) -> Fruit {
  require @has(harvest)

  crop = @crops[harvest]
  var by_ingredient = Map<Text, Evidence>()
  for (ingredient, tested) in crop.results {
    by_ingredient.get_or_insert(ingredient, Evidence {}).results.push(tested)
  }

  @add_exposures(edit by_ingredient, crop, carrier: none)

  water = @tank_log.water_of(harvest)
  for carrier in water.carriers { @add_exposures(edit by_ingredient, @crops[carrier], carrier) }
  for addition in water.additions {
    contents = @known.contents(addition.product, named_by: addition.record) catch _ {
      panic("the tank log's products were checked")
    }

    for ingredient, _ in contents {
      exposure = Exposure { record: addition.record, source: :additive, cut: crop.cut }
      by_ingredient.get_or_insert(ingredient, Evidence {}).exposures.push(exposure)
    }
  }

  Fruit { harvest, cut: crop.cut, by_ingredient }
}

// Adds all that a crop bore when it came in from the field.
fn Tracer.add_exposures(self, edit by_ingredient: Map<Text, Evidence>, crop: Crop, carrier: Str?) {
  for ingredient, sprays in @histories[crop.block] {
    edit found = by_ingredient.get_or_insert(ingredient, Evidence {})
    for spray in sprays {
      found.exposures.push(Exposure {
        record: spray.record,
        source: spray.source,
        carrier,
        cut: crop.cut,
      })
    }
  }

  // What a laboratory found was there, even if no treatment on record explains it.
  for (ingredient, tested) in crop.results {
    if tested.found == 0 { continue }
    exposure = Exposure { record: tested.record, source: :detection, carrier, cut: crop.cut }
    by_ingredient.get_or_insert(ingredient, Evidence {}).exposures.push(exposure)
  }
}
