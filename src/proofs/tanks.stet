// Why following each step's few links finds all that flows to a harvest.
part of tanks

// A step has a link for each way that it's fed, to the latest entry that feeds it that way.
spec fn are_links(fed_by: [Size], log: [TankEntry], position: Int) -> Bool {
  opaque

  (every link in fed_by { link < position and feeds(log, link, position) })
    and every earlier in 0..position {
      if feeds(log, earlier, position) {
        any link in fed_by { link == earlier or feeds(log, earlier, link) }
      }
    }
}

spec fn are_steps(steps: [Step], log: [TankEntry]) -> Bool {
  every position, step in steps {
    log.get(position) == step.entry and are_links(step.fed_by, log, position)
  }
}

spec fn are_last_washes(last_wash: Map<Text, Size>, log: [TankEntry], end: Int) -> Bool {
  end <= log.size
    and (every harvest, last in last_wash { last < end and washes(log[last], harvest) })
    and every harvest: Text {
      every position in 0..end {
        if washes(log[position], harvest) {
          last_wash.get(harvest) is some(last) and position <= last
        }
      }
    }
}

spec fn are_last_in_tanks(last_in_tank: Map<Text, Size>, log: [TankEntry], end: Int) -> Bool {
  end <= log.size
    and (every tank, last in last_in_tank { last < end and log[last].tank == tank })
    and every position in 0..end {
      last_in_tank.get(log[position].tank) is some(last) and position <= last
    }
}

spec fn is_closed(found: [Size], steps: [Step]) -> Bool {
  every position in found {
    position < steps.size and every link in steps[position].fed_by { found.has(link) }
  }
}

proof fn feeder_is_found(
  found: [Size],
  steps: [Step],
  log: [TankEntry],
  earlier: Size,
  later: Size,
) {
  require steps.size == log.size, are_steps(steps, log), is_closed(found, steps)
  require found.has(later), feeds(log, earlier, later)
  decreases later

  claim found.has(earlier)

  prove every link in steps[later].fed_by {
    if feeds(log, earlier, link) { found.has(earlier) }
  } by {
    feeder_is_found(found, steps, log, earlier, link)
  }
}

proof fn source_is_found(
  found: [Size],
  steps: [Step],
  log: [TankEntry],
  harvest: Text,
  last: Size,
  position: Size,
) {
  require steps.size == log.size, are_steps(steps, log), is_closed(found, steps)
  require found.has(last), is_last_wash(log, harvest, last), flows_to(log, position, harvest)
  decreases log.size - position

  claim found.has(position)

  if washes(log[position], harvest) {
    if position != last { feeder_is_found(found, steps, log, position, last) }
  } else {
    prove every later in position + 1..log.size {
      if feeds(log, position, later) and flows_to(log, later, harvest) { found.has(position) }
    } by {
      source_is_found(found, steps, log, harvest, last, later)
    }
  }
}

spec fn is_last_wash(log: [TankEntry], harvest: Text, last: Size) -> Bool {
  last < log.size
    and washes(log[last], harvest)
    and every later in last + 1..log.size { not washes(log[later], harvest) }
}

proof fn nothing_flows_to_unwashed(log: [TankEntry], harvest: Text, position: Int) {
  require every entry in log { not washes(entry, harvest) }
  require 0 <= position <= log.size
  decreases log.size - position

  claim not flows_to(log, position, harvest)

  prove every later in position + 1..log.size { not flows_to(log, later, harvest) } by {
    nothing_flows_to_unwashed(log, harvest, later)
  }
}

spec fn holds(held: [Set<Text>], position: Int, product: Text) -> Bool {
  held.get(position) is some(products) and products.has(product)
}

// Each step's water holds what it adds, and what's held by the steps that feed it.
spec fn are_held(held: [Set<Text>], steps: [Step]) -> Bool {
  held.size <= steps.size and every position in 0..held.size {
    every product: Text {
      holds(held, position, product)
        == ((steps[position].entry.event is :add(added) and added == product)
          or any link in steps[position].fed_by { link < position and holds(held, link, product) })
    }
  }
}

proof fn held_has_reached(
  log: TankLog,
  held: [Set<Text>],
  harvest: Text,
  product: Text,
  position: Size,
) {
  require held.size == log.steps.size, are_held(held, log.steps)
  require holds(held, position, product), flows_to(log.entries, position, harvest)
  decreases position

  claim tank_spec.has_reached(log.entries, product, harvest)

  prove every link in log.steps[position].fed_by {
    if holds(held, link, product) { tank_spec.has_reached(log.entries, product, harvest) }
  } by {
    held_has_reached(log, held, harvest, product, link)
  }
}

proof fn last_wash_holds_all(log: TankLog, held: [Set<Text>], harvest: Text, product: Text) {
  require held.size == log.steps.size, are_held(held, log.steps)

  claim (log.last_wash.get(harvest) is some(last) and holds(held, last, product))
    == tank_spec.has_reached(log.entries, product, harvest)

  if log.last_wash.get(harvest) is some(last) {
    if holds(held, last, product) {
      held_has_reached(log, held, harvest, product, last)
    } else {
      // No link leads from a step without the product to one with it.
      spec clean =
        range_list(0, held.size).filter(at => not holds(held, at, product)).map(at => Size(at))
      prove every at: Size {
        clean.has(at) == (at < held.size and not holds(held, at, product))
      }

      prove every at in clean { are_links(log.steps[at].fed_by, log.entries, at) }
      prove every position in 0..held.size {
        if flows_to(log.entries, position, harvest) { clean.has(position) }
      } by {
        source_is_found(clean, log.steps, log.entries, harvest, last, position)
      }
    }
  } else {
    prove every position in 0..held.size { not flows_to(log.entries, position, harvest) }
  }
}
