// Tries the warning about a harvest that's in no wash, on generated tank logs, lots and dates.
import ./clearance { Plantation }
import ./model { laid_out }
import ./records
import ./report
import ./worlds { Few, Pick, World, date }

type LogDay = Int where 0 <= it <= 10

// The log's entries are put on these days in order, or as soon after as their fruit was cut.
fn with_log_days(world: World, days: [LogDay; 4]) -> records.Records {
  var supplied = world.records(), day = 0
  for index, (_, action) in world.log {
    day = max(day, days.sorted()[min(index, 3)])
    if action is :wash(a, b) {
      day = max(day, max(world.harvests[a].1, world.harvests[b].1))
    }

    supplied.tank_log[index].date = date(day)
  }

  supplied
}

fn expect_warnings(text: Str, harvests: [Pick], supplied: records.Records) {
  washes = supplied.tank_log.filter(entry => entry.event is :wash(_))
  unlogged = Set.of(harvests)
    .keys()
    .filter(
      pick => not washes.any(entry => entry.event is :wash(washed) and washed.has("H{pick}"))
        and washes.any(entry => entry.date >= supplied.harvests[pick].date)
    )

  warnings = unlogged.map(pick => "  warning: H{pick} is in no wash in the tank log\n")
  expect text.starts_with("Title\n{warnings.join("")}")
  expect text.count("warning") == warnings.size
}

test "a report warns of just the harvests that the log leaves out, with a wash since their cut" (
  drawn: World,
  days: [LogDay; 4],
  entries: Few,
) {
  whole = laid_out(drawn)
  for world in [whole, World { ..whole, log: whole.log.first_items(entries) }] {
    supplied = with_log_days(world, days)
    plantation = Plantation(supplied)
    for index, lot in world.lots {
      text = report.of_clearance("Title", try plantation.clear_lot("L{index}"))
      expect_warnings(text, lot, supplied)
    }

    for pick in 0..4 {
      text = report.of_clearance("Title", try plantation.clear_harvest("H{pick}"))
      expect_warnings(text, [pick], supplied)
    }
  }
}
