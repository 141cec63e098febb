import ./samples { added, drifted, treated }

fn covers(sampled: [Exposure], untested: [Exposure]) -> Bool {
  Load(sampled).covers(Load(untested))
}

fn carried(exposure: Exposure) -> Exposure { Exposure { ..exposure, carrier: "H9" } }

test "a dose is matched by one that's as heavy and as fresh, whatever their dates" {
  sampled = [treated("T1", 5, cut: 10, grams: 100)]
  expect covers(sampled, [treated("T2", 7, cut: 12, grams: 100)])
  expect not covers(sampled, [treated("T2", 7, cut: 12, grams: 100.000001)])
  expect not covers(sampled, [treated("T2", 7, cut: 11, grams: 100)])
}

test "a block's own treatment is most direct, then drift, then wash water" {
  own = treated("T1", 5, cut: 10)
  drift = drifted("T2", 5, cut: 10)
  ranked = [(2, own), (1, drift), (0, carried(own)), (0, carried(drift))]
  for (rank, sampled) in ranked {
    for (other_rank, untested) in ranked {
      expect covers([sampled], [untested]) == (rank >= other_rank)
    }
  }
}

test "one treatment may match several, but two don't add up to match one" {
  heavy = treated("T1", 2, cut: 10, grams: 200)
  fresh = treated("T2", 8, cut: 10, grams: 100)
  both = treated("T3", 8, cut: 10, grams: 200)
  expect covers([both], [heavy, fresh, both])
  expect covers([fresh, heavy], [heavy, fresh])
  expect not covers([heavy, fresh], [both])
}

test "a treatment after the cut matches nothing, and needs no match" {
  later = treated("T1", 11, cut: 10)
  expect covers([], [later])
  expect not covers([later], [treated("T2", 0, cut: 10)])
  expect not covers([], [treated("T2", 10, cut: 10, grams: 0)])
}

test "an additive is matched only by the same product" {
  expect covers([added("W1", 10)], [added("W2", 12)])
  expect not covers([added("W1", 10), treated("T1", 10, cut: 10)], [added("W2", 10, "Crown Plus")])
}
