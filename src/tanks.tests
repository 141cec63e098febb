import time { Date }
import ./records { TankEvent }

// Gives the entries the ids W0, W1 and so on.
fn log_of(events: [(Str, TankEvent)]) -> TankLog {
  date = Date.from_day_number(0)
  var entries = List<TankEntry>()
  for index, (tank, event) in events {
    entries.push(TankEntry { id: "W{index}", date, tank, event })
  }

  TankLog(entries)
}

// The other harvests and the additions that reached a harvest, sorted.
fn reached(log: TankLog, harvest: Str) -> List<Text> {
  water = log.water_of(harvest)
  names = water.carriers + water.additions.map(addition => addition.record)
  names.map(name => Text(name)).sorted()
}

test "fruit picks up what came before it, until the tank is refilled" {
  log = log_of([
    ("A", :wash(["H1"])),
    ("A", :add("Dip")),
    ("A", :wash(["H2", "H3"])),
    ("B", :wash(["H4"])),
    ("A", :refill),
    ("A", :wash(["H5"])),
  ])

  expect reached(log, "H2") == ["H1", "H3", "W1"]
  for harvest in ["H1", "H4", "H5", "unwashed"] { expect reached(log, harvest).is_empty() }
}

test "fruit takes what it picked up to the next tank, but not to the one before" {
  log = log_of([
    ("A", :wash(["H1"])),
    ("A", :wash(["H2"])),
    ("B", :add("Dip")),
    ("B", :wash(["H2"])),
    ("B", :wash(["H3"])),
    ("A", :wash(["H4"])),
  ])

  expect reached(log, "H3") == ["H1", "H2", "W2"]
  expect reached(log, "H4") == ["H1", "H2"]
}

type Tank = north | south | east
type Picked = h1 | h2 | h3 | h4 | h5
type Action = refill | add | wash(Picked, Picked)

test "tracing back agrees with playing the log forward" (actions: List<(Tank, Action)>) {
  var events = List<(Str, TankEvent)>(), holds = Map<Text, Set<Text>>()
  for tank in Tank.all { holds[tank.name] = Set() }
  for picked in Picked.all { holds[picked.name] = Set.of([Text(picked.name)]) }

  for index, (tank, action) in actions {
    match action {
      :refill => {
        events.push((tank.name, :refill))
        holds[tank.name] = Set()
      }
      :add => {
        events.push((tank.name, :add("Dip")))
        _ = holds[tank.name].add("W{index}")
      }
      :wash(a, b) => {
        events.push((tank.name, :wash([a.name, b.name])))
        mixed = holds[tank.name].union(holds[a.name]).union(holds[b.name])
        for name in [tank.name, a.name, b.name] { holds[name] = mixed }
      }
    }
  }

  log = log_of(events)
  for picked in Picked.all {
    others = holds[picked.name].keys().filter(name => name != picked.name)
    expect reached(log, picked.name) == others.sorted()

    products = log.additives().get(picked.name) else Set()
    expect products.has("Dip") == others.any(name => name.starts_with("W"))
  }
}
