import ./buyers { Rule }
import ./samples { added, drifted, fruit_with, treated }

// The records that block the fruit, joined by spaces, or none if it passes.
fn blocking(fruit: Fruit, rule: Rule, season_starts: [Day] = []) -> Text? {
  blocker = try find(fruit, Condition { ingredient: "mancozeb", rule }, season_starts)
  blocker.breach.exposures.map(exposure => exposure.record).join(" ")
}

test "a ban covers every route, however long ago" {
  fruit = fruit_with([treated("T1", -9000, cut: 10), drifted("T2", 5, cut: 10), added("A1", 10)])
  expect blocking(fruit, :ban) == "T1 T2 A1"
}

test "a treatment on the day of the cut counts, and one on the next day doesn't" {
  fruit = fruit_with([treated("T1", 11, cut: 10), treated("T2", 10, cut: 10)])
  expect blocking(fruit, :ban) == "T2"
  expect blocking(fruit, :waiting_period(1)) == "T2"
  expect blocking(fruit, :waiting_period(0)) is none
}

test "a ban on another ingredient blocks nothing" {
  fruit = fruit_with([treated("T1", 0, cut: 10)])
  expect find(fruit, Condition { ingredient: "imazalil", rule: :ban }, []) is none
}

test "a waiting period of 7 days ends on the seventh day after the treatment" {
  fruit = fruit_with([treated("T1", 3, cut: 10), drifted("T2", 4, cut: 10)])
  expect blocking(fruit, :waiting_period(6)) is none
  expect blocking(fruit, :waiting_period(7)) == "T2"
  expect blocking(fruit, :waiting_period(8)) == "T1 T2"
}

test "a tank additive only meets a waiting period of no days" {
  fruit = fruit_with([added("A1", 10)])
  expect blocking(fruit, :waiting_period(0)) is none
  expect blocking(fruit, :waiting_period(1)) == "A1"
}

test "a seasonal limit may be reached, but not passed" {
  fruit = fruit_with([treated("T1", 1, cut: 10, grams: 0.1), treated("T2", 2, cut: 10, grams: 0.2)])
  expect blocking(fruit, :season_uses(2)) is none
  expect blocking(fruit, :season_uses(1)) == "T1 T2"
  expect blocking(fruit, :season_grams(0.3)) is none
  expect blocking(fruit, :season_grams(0.299999)) == "T1 T2"
}

test "a season runs from its first day to the cut" {
  fruit = fruit_with([
    treated("T1", 4, cut: 10),
    treated("T2", 5, cut: 10),
    treated("T3", 10, cut: 10),
    treated("T4", 11, cut: 10),
  ])

  expect blocking(fruit, :season_uses(0), season_starts: [11, 0, 5]) == "T2 T3"
  expect blocking(fruit, :season_uses(0), season_starts: [10]) == "T3"
  expect blocking(fruit, :season_uses(0), season_starts: []) == "T1 T2 T3"
}

test "a new season doesn't end a ban or a waiting period" {
  fruit = fruit_with([treated("T1", 9, cut: 10)])
  expect blocking(fruit, :ban, season_starts: [10]) == "T1"
  expect blocking(fruit, :waiting_period(2), season_starts: [10]) == "T1"
}

test "drift and wash water aren't uses on the block" {
  carried = Exposure { ..treated("T2", 1, cut: 10), carrier: "H2" }
  fruit = fruit_with([drifted("T1", 1, cut: 10), carried, added("A1", 10)])
  expect blocking(fruit, :season_uses(0)) is none
  expect blocking(fruit, :season_grams(0)) is none
}
