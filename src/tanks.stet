// Traces what the wash water may have carried to a harvest.
//
// Water holds all that has entered it since the tank was refilled. Fruit picks all of that up, and
// takes it along to the next tank.
import ./records { TankEntry }

// An entry of the log, with the positions of the earlier entries that feed straight into it.
type Step { entry: TankEntry, fed_by: List<Size> }

pub type TankLog { steps: List<Step>, last_wash: Map<Text, Size> }

pub data Addition { record: Str, product: Str }

// What was in the water that a harvest passed through, nearest to its last wash first.
pub data Water { carriers: List<Str> = [], additions: List<Addition> = [] }

pub fn TankLog.new(entries: [TankEntry]) -> TankLog {
  var steps = List<Step>(), last_wash = Map<Text, Size>(), last_in_tank = Map<Text, Size>()
  for position, entry in entries {
    var fed_by = List<Size>()
    if entry.event is not :refill and last_in_tank.get(entry.tank) is some(earlier) {
      fed_by.push(earlier)
    }

    if entry.event is :wash(harvests) {
      fed_by.extend(harvests.filter_map(harvest => last_wash.get(harvest)))
      for harvest in harvests { last_wash[harvest] = position }
    }

    last_in_tank[entry.tank] = position
    steps.push(Step { entry, fed_by })
  }

  TankLog { steps, last_wash }
}

pub fn TankLog.water_of(self, harvest: Str) -> Water {
  from self

  last = @last_wash.get(harvest) else return Water {}
  var water = Water {}, seen_harvests = Set<Text>()
  for position in @upstream(last) {
    entry = @steps[position].entry
    match entry.event {
      :refill => {}
      :add(product) => water.additions.push(Addition { record: entry.id, product })
      :wash(harvests) => for other in harvests {
        if other != harvest and seen_harvests.add(other) { water.carriers.push(other) }
      }
    }
  }

  water
}

// This entry and all that feed into it, by any number of steps.
fn TankLog.upstream(self, start: Size) -> List<Size> {
  var found: List<Size> = [start], seen = Set.of([start]), next = 0
  while next < found.size {
    for earlier in @steps[found[next]].fed_by {
      if seen.add(earlier) { found.push(earlier) }
    }

    next += 1
  }

  found
}
