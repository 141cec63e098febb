import ./samples { added, buyer_with, drifted, fruit_with, tested, treated }

test "the longest wait in a mixed lot decides" {
  lot = [fruit_with([treated("T1", 9, cut: 10)]), fruit_with([drifted("T2", 5, cut: 10)])]
  expect earliest_day(lot, buyer_with([:waiting_period(7)])) == 16
  expect earliest_day(lot, buyer_with([:waiting_period(1)])) == first_day
}

test "waiting can run into later treatments, in whatever order they're listed" {
  fruit = fruit_with([
    treated("T4", 31, cut: 10),
    treated("T3", 23, cut: 10),
    treated("T2", 16, cut: 10),
    treated("T1", 9, cut: 10),
  ])

  expect earliest_day([fruit], buyer_with([:waiting_period(7)])) == 30
}

test "a seasonal limit lifts when the next season starts, if one is known" {
  lot = [fruit_with([treated("T1", 1, cut: 10), treated("T2", 2, cut: 10)])]
  expect earliest_day(lot, buyer_with([:season_uses(1)], [200, 0, 100])) == 100
  expect earliest_day(lot, buyer_with([:season_grams(199)], [0, 100])) == 100
  expect earliest_day(lot, buyer_with([:season_uses(1)], [0])) is none
}

test "waiting can run into a seasonal limit" {
  lot = [fruit_with([treated("T1", 9, cut: 10), treated("T2", 12, cut: 10)])]
  expect earliest_day(lot, buyer_with([:season_uses(1), :waiting_period(7)], [100])) == 100
}

test "waiting doesn't help with a ban, an additive or a high residue" {
  sprayed = treated("T1", 9, cut: 10)
  expect earliest_day([fruit_with([sprayed])], buyer_with([:ban], [100])) is none
  expect earliest_day([fruit_with([added("A1", 10)])], buyer_with([:waiting_period(1)])) is none

  tainted = fruit_with([sprayed], results: [tested("R1", 2)])
  expect earliest_day([tainted], buyer_with([:waiting_period(7), :residue(1, :always)])) is none
}

test "a wait that would outlast the calendar has no day" {
  lot = [fruit_with([treated("T1", 9, cut: 10)])]
  expect earliest_day(lot, buyer_with([:waiting_period(last_day - 9)])) == last_day
  expect earliest_day(lot, buyer_with([:waiting_period(last_day - 8)])) is none
}
