import ./shorthand { buyer_with, fruit_with, treated }

test "a mixed lot is refused for one harvest, and the verdict says which" {
  clean = fruit_with([treated("T1", 0, cut: 10)], "H1")
  fresh = fruit_with([treated("T2", 9, cut: 10)], "H2")
  buyer = buyer_with([:waiting_period(7)])
  expect judge([clean], buyer, Archive {}).is_permitted()
  expect judge([clean, fresh], buyer, Archive {}).blockers.map(blocker => blocker.harvest) == ["H2"]
}

test "every broken condition is listed" {
  lot = [fruit_with([treated("T1", 9, cut: 10)])]
  buyer = buyer_with([:ban, :waiting_period(1), :waiting_period(7)])
  reasons = judge(lot, buyer, Archive {}).blockers.map(blocker => blocker.breach.reason)
  expect reasons == [:banned, :cut_too_soon(7)]
}

test "a day is given only if there's something to wait for" {
  lot = [fruit_with([treated("T1", 9, cut: 10)])]
  expect judge(lot, buyer_with([:waiting_period(1)]), Archive {}).wait_until is none
  expect judge(lot, buyer_with([:residue(1, :always)]), Archive {}).wait_until is none
  expect judge(lot, buyer_with([:residue(1, :always), :waiting_period(7)]), Archive {}).wait_until
    == 16
}
