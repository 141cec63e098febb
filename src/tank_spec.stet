// What the wash water brings to a harvest, going by the tank log alone. These definitions are only
// for claims, and call none of the code that they judge.
import ./records { TankEntry }

// Whether what went into the water at this entry ended up on the harvest.
pub spec fn flows_to(log: [TankEntry], position: Int, harvest: Str) -> Bool {
  opaque

  decreases log.size - position

  0 <= position < log.size
    and (washes(log[position], harvest) or any later in position + 1..log.size {
      feeds(log, position, later) and flows_to(log, later, harvest)
    })
}

// It's passed on by water that stays in a tank, or by fruit that's washed again.
pub spec fn feeds(log: [TankEntry], earlier: Int, later: Int) -> Bool {
  opaque

  0 <= earlier < later < log.size
    and (is_same_water(log, earlier, later) or has_same_fruit(log[earlier], log[later]))
}

pub spec fn is_same_water(log: [TankEntry], earlier: Int, later: Int) -> Bool {
  0 <= earlier < later < log.size
    and log[earlier].tank == log[later].tank
    and every between in earlier + 1..=later {
      log[between].tank != log[later].tank or log[between].event is not :refill
    }
}

pub spec fn has_same_fruit(one: TankEntry, other: TankEntry) -> Bool {
  one.event is :wash(harvests) and any harvest in harvests { washes(other, harvest) }
}

pub spec fn washes(entry: TankEntry, harvest: Str) -> Bool {
  entry.event is :wash(harvests) and any washed in harvests { washed == harvest }
}

// The log has no wash of the harvest, but has one of other fruit on or after the day of its cut.
pub spec fn is_unlogged(log: [TankEntry], harvest: Str, cut: Int) -> Bool {
  (every entry in log { not washes(entry, harvest) }) and has_wash_since(log, cut)
}

pub spec fn has_wash_since(log: [TankEntry], day: Int) -> Bool {
  any entry in log { entry.event is :wash(_) and entry.date.day_number() >= day }
}

pub spec fn is_carrier(log: [TankEntry], carrier: Str, harvest: Str) -> Bool {
  carrier != harvest
    and any position, entry in log { washes(entry, carrier) and flows_to(log, position, harvest) }
}

pub spec fn is_addition(log: [TankEntry], record: Str, product: Str, harvest: Str) -> Bool {
  any position, entry in log {
    adds(entry, record, product) and flows_to(log, position, harvest)
  }
}

pub spec fn has_reached(log: [TankEntry], product: Text, harvest: Text) -> Bool {
  any position, entry in log {
    entry.event is :add(added) and added == product and flows_to(log, position, harvest)
  }
}

pub spec fn are_additives(by_harvest: Map<Text, Set<Text>>, log: [TankEntry]) -> Bool {
  every harvest: Text {
    every product: Text {
      (by_harvest.get(harvest) is some(products) and products.has(product))
        == has_reached(log, product, harvest)
    }
  }
}

pub spec fn adds(entry: TankEntry, record: Str, product: Str) -> Bool {
  entry.id == record and entry.event is :add(added) and added == product
}
