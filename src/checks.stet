// Checks the records' ids and the tank log. The map has its own checks, in maps.stet, and any other
// name is checked where it's first looked up.
import time { Date }
import ./catalog { Catalog }
import ./problems { Problem }
import ./records { Records }
import ./tracing_spec

pub fn check_ids(supplied: Records) {
  claim if succeeds { supplied.tank_log.all_distinct(entry => entry.id) }
  claim if succeeds { supplied.harvests.all_distinct(harvest => harvest.id) }

  // A verdict cites these three kinds of record by id alone.
  ids = supplied.treatments.map(treatment => treatment.id)
    + supplied.tank_log.map(entry => entry.id)
    + supplied.lab_tests.map(lab_test => lab_test.id)
  problems.check_unique(:record, ids)
  problems.check_unique(:harvest, supplied.harvests.map(harvest => harvest.id))
}

pub fn check_tank_log(supplied: Records, catalog: Catalog) {
  claim if succeeds {
    every entry in supplied.tank_log {
      tracing_spec.is_listed(entry.event, supplied.harvests, catalog)
    }
  }

  problems.check_unique(:tank, supplied.tanks)
  cuts: Map<Text, Date> = Map.of(supplied.harvests, harvest => (harvest.id, harvest.date))
  for index, entry in supplied.tank_log {
    if not supplied.tanks.has(entry.tank) { fail Problem.unknown(:tank, entry.tank, entry.id) }

    // The order decides who shared water, so the dates mustn't contradict it.
    if index > 0 and entry.date < supplied.tank_log[index - 1].date {
      fail Problem.out_of_order(entry.id)
    }

    match entry.event {
      :refill => {}
      :add(product) => _ = catalog.contents(product, named_by: entry.id)
      :wash(harvests) => for harvest in harvests {
        cut = cuts.get(harvest) else fail Problem.unknown(:harvest, harvest, entry.id)
        if entry.date < cut { fail Problem.washed_before_cut(entry.id, harvest) }
      }
    }
  }
}
