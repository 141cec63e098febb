import ./buyers { Rule }
import ./shorthand { added, drifted, fruit_with, tested, treated }

// The records that block the fruit, joined by spaces, or none if it passes.
fn blocking(fruit: Fruit, rule: Rule, season_starts: [Day] = []) -> Text? {
  blocker = try find(fruit, Condition { ingredient: "mancozeb", rule }, season_starts)
  exposures = blocker.breach.exposures.map(exposure => exposure.record)
  (exposures + blocker.breach.results.map(result => result.record)).join(" ")
}

test "a ban covers every route, however long ago" {
  fruit = fruit_with([treated("T1", -9000, cut: 10), drifted("T2", 5, cut: 10), added("A1", 10)])
  expect blocking(fruit, :ban) == "T1 T2 A1"
}

test "a treatment on the day of the cut counts, and one on the next day doesn't" {
  fruit = fruit_with([treated("T1", 11, cut: 10), treated("T2", 10, cut: 10)])
  expect blocking(fruit, :ban) == "T2"
  expect blocking(fruit, :waiting_period(1)) == "T2"
  expect blocking(fruit, :waiting_period(0)) is none
}

test "a ban on another ingredient blocks nothing" {
  fruit = fruit_with([treated("T1", 0, cut: 10)])
  expect find(fruit, Condition { ingredient: "imazalil", rule: :ban }, []) is none
}

test "a waiting period of 7 days ends on the seventh day after the treatment" {
  fruit = fruit_with([treated("T1", 3, cut: 10), drifted("T2", 4, cut: 10)])
  expect blocking(fruit, :waiting_period(6)) is none
  expect blocking(fruit, :waiting_period(7)) == "T2"
  expect blocking(fruit, :waiting_period(8)) == "T1 T2"
}

test "a tank additive only meets a waiting period of no days" {
  fruit = fruit_with([added("A1", 10)])
  expect blocking(fruit, :waiting_period(0)) is none
  expect blocking(fruit, :waiting_period(1)) == "A1"
}

test "a seasonal limit may be reached, but not passed" {
  fruit = fruit_with([treated("T1", 1, cut: 10, grams: 0.1), treated("T2", 2, cut: 10, grams: 0.2)])
  expect blocking(fruit, :season_uses(2)) is none
  expect blocking(fruit, :season_uses(1)) == "T1 T2"
  expect blocking(fruit, :season_grams(0.3)) is none
  expect blocking(fruit, :season_grams(0.299999)) == "T1 T2"
}

test "a season runs from its first day to the cut" {
  fruit = fruit_with([
    treated("T1", 4, cut: 10),
    treated("T2", 5, cut: 10),
    treated("T3", 10, cut: 10),
    treated("T4", 11, cut: 10),
  ])

  expect blocking(fruit, :season_uses(0), season_starts: [11, 0, 5]) == "T2 T3"
  expect blocking(fruit, :season_uses(0), season_starts: [10]) == "T3"
  expect blocking(fruit, :season_uses(0), season_starts: []) == "T1 T2 T3"
}

test "a new season doesn't end a ban or a waiting period" {
  fruit = fruit_with([treated("T1", 9, cut: 10)])
  expect blocking(fruit, :ban, season_starts: [10]) == "T1"
  expect blocking(fruit, :waiting_period(2), season_starts: [10]) == "T1"
}

test "drift and wash water aren't uses on the block" {
  carried = Exposure { ..treated("T2", 1, cut: 10), carrier: "H2" }
  fruit = fruit_with([drifted("T1", 1, cut: 10), carried, added("A1", 10)])
  expect blocking(fruit, :season_uses(0)) is none
  expect blocking(fruit, :season_grams(0)) is none
}

test "a test proves a limit only if it can measure that little" (testing: Testing) {
  fruit = fruit_with([treated("T1", 1, cut: 10)], results: [tested("R1", 0, reporting_limit: 0.05)])
  expect blocking(fruit, :residue(0.05, testing)) is none
  expect blocking(fruit, :residue(0.049999, testing)) == "T1 R1"
}

test "a figure below a coarse test's own reporting limit proves nothing" {
  fruit = fruit_with([], results: [tested("R1", 0.005, reporting_limit: 0.05)])
  expect blocking(fruit, :residue(0.01, :always)) == "R1"
}

test "a clean retest doesn't outweigh a result over the limit" (testing: Testing) {
  fruit = fruit_with([], results: [tested("R1", 0.06, reporting_limit: 0.05), tested("R2", 0)])
  expect blocking(fruit, :residue(0.06, testing)) is none
  expect blocking(fruit, :residue(0.02, testing)) == "R1"
}

test "untouched fruit needs a test only if the buyer always asks for one" {
  fruit = fruit_with([treated("T1", 11, cut: 10)])
  expect blocking(fruit, :residue(0.01, :if_exposed)) is none
  expect blocking(fruit, :residue(0.01, :always)) == ""
}

test "a pooled sample can block a harvest, but can't clear it" {
  fruit = fruit_with([], results: [LabResult { ..tested("R1", 0.02), is_pooled: true }])
  expect blocking(fruit, :residue(0.01, :if_exposed)) == "R1"
  expect blocking(fruit, :residue(0.05, :always)) == "R1"
}

test "a sample from before the wash says nothing of what the water added" {
  results: List<LabResult> = [LabResult { ..tested("R1", 0), stage: :before_wash }]
  sprayed = treated("T1", 1, cut: 10)
  carried = Exposure { ..sprayed, carrier: "H2" }
  rule = Rule.residue(0.01, :always)
  expect blocking(fruit_with([sprayed], results: results), rule) is none
  expect blocking(fruit_with([carried], results: results), rule) == "T1 R1"
  expect blocking(fruit_with([added("A1", 10)], results: results), rule) == "A1 R1"
}

test "a detection breaks a ban, but not a waiting period" {
  fruit = fruit_with([Exposure { record: "R1", source: :detection(none), cut: 10 }])
  expect blocking(fruit, :ban) == "R1"
  expect blocking(fruit, :waiting_period(30)) is none
}

test "the largest amounts add up without overflow" {
  most = Grams.units(Int.max_value())
  fruit =
    fruit_with([treated("T1", 1, cut: 10, grams: most), treated("T2", 2, cut: 10, grams: most)])
  expect blocking(fruit, :season_grams(most)) == "T1 T2"
}
