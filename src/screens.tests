import ./archives { Sample }
import ./buyers { Testing }
import ./shorthand { fruit_with, tested, treated }

fn sample(record: Str, cut: Day, reporting_limit: Residue = 0.01) -> Sample {
  Sample { record, harvest: "H0", cut, reporting_limit, load: Load([]) }
}

// The test that screens the fruit, which was cut on day 10, for a limit of 0.05.
fn screen_of(
  fruit: Fruit,
  take samples: List<Sample>,
  screen_days: ScreenDays? = 7,
  take measurements: List<Measurement> = [],
  testing: Testing = :always,
) -> Text? {
  var archive = Archive {}
  archive.samples["mancozeb"] = samples
  archive.measurements["mancozeb"] = measurements
  condition = Condition { ingredient: "mancozeb", rule: :residue(0.05, testing) }
  find(fruit, condition, screen_days, archive).map(screen => screen.record)
}

test "a screen is cut on the same day, or at most screen_days earlier" {
  fruit = fruit_with([])
  cut = each(2, 3, 10, 11)
  expect (screen_of(fruit, [sample("R1", cut)]) == "R1") == (3 <= cut <= 10)
  expect (screen_of(fruit, [sample("R1", cut)], screen_days: 0) == "R1") == (cut == 10)
  expect (screen_of(fruit, [sample("R1", cut)], screen_days: Int.max_value()) == "R1")
    == (cut <= 10)
  expect screen_of(fruit, [sample("R1", cut)], screen_days: none) is none
}

test "a screen is fine enough, and its fruit got as much" {
  expect screen_of(fruit_with([]), [sample("R1", 10, 0.05)]) == "R1"
  expect screen_of(fruit_with([]), [sample("R1", 10, 0.050001)]) is none
  expect screen_of(fruit_with([treated("T1", 0, cut: 10)]), [sample("R1", 10)]) is none
}

test "of several screens, the one cut latest is named, and then the first" {
  samples = [
    sample("R1", 8),
    sample("R2", 9),
    sample("R3", 9),
    sample("R4", 5),
    sample("R5", 10, 1),
  ]
  expect screen_of(fruit_with([]), samples) == "R2"
}

test "a result over the limit stops a screen, from the sample's day through the harvest's" {
  cut = each(4, 5, 7, 10, 11)
  over = Measurement { record: "R9", cut, found: 0.050001 }
  expect (screen_of(fruit_with([]), [sample("R1", 5)], measurements: [over]) is none)
    == (5 <= cut <= 10)

  within = Measurement { ..over, found: 0.05 }
  expect screen_of(fruit_with([]), [sample("R1", 5)], measurements: [within]) == "R1"
}

test "so does one that came in the wash water, whenever its fruit was cut" {
  cut = each(0, 11)
  fruit = fruit_with([Exposure { record: "R9", source: :detection(none), carrier: "H9", cut }])
  over = Measurement { record: "R9", cut, found: 0.050001 }
  expect screen_of(fruit, [sample("R1", 5)], measurements: [over]) is none

  others = [Measurement { ..over, found: 0.05 }, Measurement { ..over, record: "R8" }]
  expect screen_of(fruit, [sample("R1", 5)], measurements: others) == "R1"
}

test "only fruit that lacks nothing but a test gets a screen" {
  samples = [sample("R1", 10)]
  expect screen_of(fruit_with([], results: [tested("R2", 0, reporting_limit: 1)]), samples) == "R1"
  expect screen_of(fruit_with([], results: [tested("R2", 0)]), samples) is none
  expect screen_of(fruit_with([], results: [tested("R2", 2, reporting_limit: 1)]), samples) is none
  expect screen_of(fruit_with([]), samples, testing: :if_exposed) is none
}
