import ./buyers { Rule }
import ./samples { added, drifted, fruit_with, treated }

// The records that block the fruit, joined by spaces, or none if it passes.
fn blocking(fruit: Fruit, rule: Rule) -> Text? {
  blocker = try find(fruit, Condition { ingredient: "mancozeb", rule })
  blocker.breach.exposures.map(exposure => exposure.record).join(" ")
}

test "a ban covers every route, however long ago" {
  fruit = fruit_with([treated("T1", 0, cut: 900), drifted("T2", 5, cut: 900), added("A1", 900)])
  expect blocking(fruit, :ban) == "T1 T2 A1"
}

test "a treatment on the day of the cut counts, and one on the next day doesn't" {
  fruit = fruit_with([treated("T1", 11, cut: 10), treated("T2", 10, cut: 10)])
  expect blocking(fruit, :ban) == "T2"
  expect blocking(fruit, :waiting_period(1)) == "T2"
  expect blocking(fruit, :waiting_period(0)) is none
}

test "a ban on another ingredient blocks nothing" {
  fruit = fruit_with([treated("T1", 0, cut: 10)])
  expect find(fruit, Condition { ingredient: "imazalil", rule: :ban }) is none
}

test "a waiting period of 7 days ends on the seventh day after the treatment" {
  fruit = fruit_with([treated("T1", 3, cut: 10), drifted("T2", 4, cut: 10)])
  expect blocking(fruit, :waiting_period(6)) is none
  expect blocking(fruit, :waiting_period(7)) == "T2"
  expect blocking(fruit, :waiting_period(8)) == "T1 T2"
}

test "a tank additive only meets a waiting period of no days" {
  fruit = fruit_with([added("A1", 10)])
  expect blocking(fruit, :waiting_period(0)) is none
  expect blocking(fruit, :waiting_period(1)) == "A1"
}
