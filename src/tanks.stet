// Traces what the wash water may have carried to a harvest.
//
// Water holds all that has entered it since the tank was refilled. Fruit picks all of that up, and
// takes it along to the next tank.
part proofs/tanks

import ./evidence { Day }
import ./records { TankEntry }
import ./tank_spec { feeds, flows_to, is_addition, is_carrier, washes }

// An entry of the log, with the positions of the earlier entries that feed straight into it.
type Step { entry: TankEntry, fed_by: List<Size> }

pub type TankLog {
  steps: List<Step>,
  last_wash: Map<Text, Size>,
  last_wash_day: Day?,  // of any harvest
  pub readonly entries: ProofOnly<List<TankEntry>>,
}
  claim @steps.size == @entries.size and are_steps(@steps, @entries)
  claim are_last_washes(@last_wash, @entries, @entries.size)
  claim every day: Int {
    (@last_wash_day is some(last) and last >= day) == tank_spec.has_wash_since(@entries, day)
  }

pub data Addition { record: Str, product: Str }

// What was in the water that a harvest passed through, nearest to its last wash first.
pub data Water { carriers: List<Str> = [], additions: List<Addition> = [] }

pub fn TankLog.new(entries: [TankEntry]) -> TankLog {
  claim result.entries == entries

  var steps = List<Step>(), last_wash = Map<Text, Size>(), last_in_tank = Map<Text, Size>()
  for position, entry in entries {
    invariant steps.size == position and are_steps(steps, entries)

    steps.push(Step { entry, fed_by: links_to(entries, position, last_wash, last_in_tank) })
    last_in_tank[entry.tank] = position
    if entry.event is :wash(harvests) {
      spec before = last_wash
      for at, harvest in harvests {
        invariant every other: Text {
          last_wash.get(other)
            == if any done in harvests[..at] { done == other } {
              position
            } else {
              before.get(other)
            }
        }

        last_wash[harvest] = position
      }
    }
  }

  washings = entries.filter(entry => entry.event is :wash(_))
  last_wash_day = washings.map(entry => entry.date.day_number()).max()
  TankLog { steps, last_wash, last_wash_day, entries: proof_only(entries) }
}

fn links_to(
  entries: [TankEntry],
  position: Size,
  last_wash: Map<Text, Size>,
  last_in_tank: Map<Text, Size>,
) -> List<Size> {
  proved require position < entries.size
  proved require are_last_washes(last_wash, entries, position)
  proved require are_last_in_tanks(last_in_tank, entries, position)
  claim are_links(result, entries, position)

  entry = entries[position]
  var fed_by = List<Size>()
  if entry.event is not :refill and last_in_tank.get(entry.tank) is some(earlier) {
    prove feeds(entries, earlier, position)
    fed_by.push(earlier)
  }

  if entry.event is :wash(harvests) {
    fed_by.extend(harvests.filter_map(harvest => last_wash.get(harvest)))
  }

  prove every link in fed_by { link < position and feeds(entries, link, position) }

  prove every earlier in 0..position {
    every harvest: Text {
      if washes(entries[earlier], harvest) and washes(entry, harvest) {
        last_wash.get(harvest) is some(link)
          and fed_by.has(link)
          and (link == earlier or feeds(entries, earlier, link))
      }
    }
  }

  fed_by
}

// Fruit that was cut after the last wash on record may just be waiting for its own.
pub fn TankLog.leaves_out(self, harvest: Str, cut: Day) -> Bool {
  claim result == tank_spec.is_unlogged(@entries, harvest, cut)

  not @last_wash.has(harvest) and @last_wash_day is some(last) and last >= cut
}

pub fn TankLog.water_of(self, harvest: Str) -> Water {
  from self
  claim every other: Text {
    result.carriers.has(other) == is_carrier(@entries, other, harvest)
  }

  claim every addition: Addition {
    result.additions.has(addition)
      == is_addition(@entries, addition.record, addition.product, harvest)
  }

  var water = Water {}, seen_harvests = Set<Text>()
  found = @upstream(harvest)
  for at, position in found {
    invariant every other: Text { seen_harvests.has(other) == water.carriers.has(other) }
    invariant every other: Text {
      water.carriers.has(other)
        == (other != harvest and any done in found[..at] { washes(@entries[done], other) })
    }

    invariant every addition: Addition {
      water.additions.has(addition) == any done in found[..at] {
        tank_spec.adds(@entries[done], addition.record, addition.product)
      }
    }

    entry = @steps[position].entry
    spec before = water
    match entry.event {
      :refill => {}
      :add(product) => water.additions.push(Addition { record: entry.id, product })
      :wash(harvests) => for index, other in harvests {
        invariant every name: Text {
          water.carriers.has(name)
            == (before.carriers.has(name)
              or (name != harvest and any done in harvests[..index] { done == name }))
        }

        if other != harvest and seen_harvests.add(other) { water.carriers.push(other) }
      }
    }
  }

  water
}

// The products that reached each harvest that was washed. This takes one pass through the log,
// where `water_of` would take one for each harvest if the water were never changed.
pub fn TankLog.additives(self) -> Map<Text, Set<Text>> {
  claim tank_spec.are_additives(result, @entries)

  var held = List<Set<Text>>()
  for position, step in @steps {
    invariant held.size == position and are_held(held, @steps)

    var products = Set<Text>()
    for at, link in step.fed_by {
      invariant every product: Text {
        products.has(product) == any done in step.fed_by[..at] { holds(held, done, product) }
      }

      products.add_all(held[link])
    }

    if step.entry.event is :add(product) { _ = products.add(product) }
    held.push(products)
  }

  var by_harvest = Map<Text, Set<Text>>()
  for harvest, last in @last_wash {
    invariant every other: Text {
      every product: Text {
        (by_harvest.get(other) is some(products) and products.has(product))
          == (not _rest.has(other)
            and @last_wash.get(other) is some(at)
            and holds(held, at, product))
      }
    }

    by_harvest[harvest] = held[last]
  }

  prove every harvest: Text {
    every product: Text {
      (@last_wash.get(harvest) is some(last) and holds(held, last, product))
        == tank_spec.has_reached(@entries, product, harvest)
    }
  } by {
    last_wash_holds_all(self, held, harvest, product)
  }

  by_harvest
}

// The harvest's last wash and all that feed into it, by any number of steps.
fn TankLog.upstream(self, harvest: Str) -> List<Size> {
  claim every position in result {
    position < @entries.size and flows_to(@entries, position, harvest)
  }

  claim every position in 0..@entries.size {
    if flows_to(@entries, position, harvest) { result.has(position) }
  }

  start = @last_wash.get(harvest) else {
    prove every position in 0..@entries.size { not flows_to(@entries, position, harvest) } by {
      nothing_flows_to_unwashed(@entries, harvest, position)
    }

    return []
  }

  var found: List<Size> = [start], seen = Set.of([start]), next = 0
  while next < found.size {
    invariant every position: Size { seen.has(position) == found.has(position) }
    invariant every position in found {
      position < @entries.size and flows_to(@entries, position, harvest)
    }

    invariant every done in 0..next {
      every link in @steps[found[done]].fed_by { found.has(link) }
    }

    links = @steps[found[next]].fed_by
    prove are_links(links, @entries, found[next])
    prove every link in links { link < @entries.size and flows_to(@entries, link, harvest) } by {
      prove link < found[next] and feeds(@entries, link, found[next])
    }

    for earlier in links {
      if seen.add(earlier) { found.push(earlier) }
    }

    next += 1
  }

  // No link leads out of what was found, so nothing upstream was missed.
  prove is_closed(found, @steps)
  prove every position in 0..@entries.size {
    if flows_to(@entries, position, harvest) { found.has(position) }
  } by {
    source_is_found(found, @steps, @entries, harvest, start, position)
  }

  found
}
