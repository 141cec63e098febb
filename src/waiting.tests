import ./shorthand { added, buyer_with, drifted, fruit_with, tested, treated }

test "the longest wait in a mixed lot decides" {
  lot = [fruit_with([treated("T1", 9, cut: 10)]), fruit_with([drifted("T2", 5, cut: 10)])]
  expect earliest_day(lot, buyer_with([:waiting_period(7)])) == 16
  expect earliest_day(lot, buyer_with([:waiting_period(1)])) == first_day
}

test "waiting can run into later treatments, in whatever order they're listed" {
  fruit = fruit_with([
    treated("T4", 31, cut: 10),
    treated("T3", 23, cut: 10),
    treated("T2", 16, cut: 10),
    treated("T1", 9, cut: 10),
  ])

  expect earliest_day([fruit], buyer_with([:waiting_period(7)])) == 30
}

test "a seasonal limit lifts when the next season starts, if one is known" {
  lot = [fruit_with([treated("T1", 1, cut: 10), treated("T2", 2, cut: 10)])]
  expect earliest_day(lot, buyer_with([:season_uses(1)], [200, 0, 100])) == 100
  expect earliest_day(lot, buyer_with([:season_grams(199)], [0, 100])) == 100
  expect earliest_day(lot, buyer_with([:season_uses(1)], [0])) is none
}

test "waiting can run into a seasonal limit" {
  lot = [fruit_with([treated("T1", 9, cut: 10), treated("T2", 12, cut: 10)])]
  expect earliest_day(lot, buyer_with([:season_uses(1), :waiting_period(7)], [100])) == 100
}

test "waiting doesn't help with a ban, an additive or a high residue" {
  sprayed = treated("T1", 9, cut: 10)
  expect earliest_day([fruit_with([sprayed])], buyer_with([:ban], [100])) is none
  expect earliest_day([fruit_with([added("A1", 10)])], buyer_with([:waiting_period(1)])) is none

  tainted = fruit_with([sprayed], results: [tested("R1", 2)])
  expect earliest_day([tainted], buyer_with([:waiting_period(7), :residue(1, :always)])) is none
}

test "waiting doesn't help if the fruit would need a test for a limit of 0" {
  lot = [fruit_with([treated("T1", 12, cut: 10)])]
  expect earliest_day(lot, buyer_with([:residue(0, :if_exposed)])) == first_day
  expect earliest_day(lot, buyer_with([:residue(0, :always)])) is none

  sprayed = [fruit_with([treated("T1", 9, cut: 10)])]
  expect earliest_day(sprayed, buyer_with([:waiting_period(7), :residue(0, :if_exposed)])) is none
  expect earliest_day(sprayed, buyer_with([:waiting_period(7), :residue(0.000001, :always)])) == 16
}

test "a wait that would outlast the calendar has no day" {
  lot = [fruit_with([treated("T1", 9, cut: 10)])]
  expect earliest_day(lot, buyer_with([:waiting_period(last_day - 9)])) == last_day
  expect earliest_day(lot, buyer_with([:waiting_period(last_day - 8)])) is none
}

const test_of_h1 = NeededTest { harvest: "H1", ingredient: "mancozeb", limit: 1 }

test "waiting can run into a treatment that calls for a test" {
  lot = [fruit_with([treated("T1", 12, cut: 10)])]
  buyer = buyer_with([:residue(1, :if_exposed)])
  expect needed_tests(lot, buyer, 11).is_empty()
  expect needed_tests(lot, buyer, 12) == [test_of_h1]
}

test "a test on record doesn't cover fruit that's cut later" {
  lot = [fruit_with([treated("T1", 9, cut: 10)], results: [tested("R1", 0)])]
  buyer = buyer_with([:residue(1, each(:always, :if_exposed))])
  expect needed_tests(lot, buyer, 10).is_empty()
  expect needed_tests(lot, buyer, 11) == [test_of_h1]
}

test "a test on record doesn't cover what a carrier would bring if it were cut later" {
  carried = Exposure { ..treated("T1", 8, cut: 5), carrier: "H2" }
  lot = [fruit_with([carried], results: [tested("R1", 0)])]
  buyer = buyer_with([:residue(1, :always)])
  expect needed_tests(lot, buyer, 7).is_empty()
  expect needed_tests(lot, buyer, 8) == [test_of_h1]
}
