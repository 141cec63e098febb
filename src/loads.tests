import ./shorthand { added, drifted, treated }

fn covers(sampled: [Exposure], untested: [Exposure]) -> Bool {
  Load(sampled).covers(Load(untested))
}

fn carried(exposure: Exposure) -> Exposure { Exposure { ..exposure, carrier: "H9" } }

test "a dose is matched by one that's as heavy and as fresh, whatever their dates" {
  sampled = [treated("T1", 5, cut: 10, grams: 100)]
  expect covers(sampled, [treated("T2", 7, cut: 12, grams: 100)])
  expect not covers(sampled, [treated("T2", 7, cut: 12, grams: 100.000001)])
  expect not covers(sampled, [treated("T2", 7, cut: 11, grams: 100)])
}

test "a block's own treatment is most direct, then drift, then wash water" {
  own = treated("T1", 5, cut: 10)
  drift = drifted("T2", 5, cut: 10)
  ranked = [(2, own), (1, drift), (0, carried(own)), (0, carried(drift))]
  for (rank, sampled) in ranked {
    for (other_rank, untested) in ranked {
      expect covers([sampled], [untested]) == (rank >= other_rank)
    }
  }
}

test "one treatment may match several, but two don't add up to match one" {
  heavy = treated("T1", 2, cut: 40, grams: 200)
  fresh = treated("T2", 8, cut: 40, grams: 100)
  both = treated("T3", 8, cut: 40, grams: 200)
  expect covers([both], [heavy, fresh, both])
  expect covers([fresh, heavy], [heavy, fresh])
  expect not covers([heavy, fresh], [both])
}

test "a block's sprays add up from 27 days before the cut through that day" {
  last = treated("T1", 10, cut: 10)
  day = each(-18, -17, 10, 11)
  other = treated("T2", day, cut: 10, grams: 0.000001)
  expect covers([last], [last, other]) == (day < -17 or day > 10)
  expect covers([last, other], [last, treated("T3", 0, cut: 10, grams: 0.000001)])
    == (-17 <= day <= 10)
}

test "drift and carriers' sprays don't add up, on either harvest" {
  own = treated("T1", 5, cut: 10)
  others = [drifted("T2", 5, cut: 10), carried(treated("T3", 5, cut: 10))]
  expect covers([own], [own] + others)
  expect not covers([own] + others, [own, treated("T4", 5, cut: 10)])
}

test "the largest sprays add up without overflowing" {
  most = treated("T1", 5, cut: 10, grams: Grams.units(Int.max_value()))
  expect covers([most, most, most], [most, most]) and not covers([most, most], [most, most, most])
}

test "a treatment after the cut matches nothing, and needs no match" {
  later = treated("T1", 11, cut: 10)
  expect covers([], [later])
  expect not covers([later], [treated("T2", 0, cut: 10)])
  expect not covers([], [treated("T2", 10, cut: 10, grams: 0)])
}

test "an additive is matched only by the same product" {
  expect covers([added("W1", 10)], [added("W2", 12)])
  expect not covers([added("W1", 10), treated("T1", 10, cut: 10)], [added("W2", 10, "Crown Plus")])
}

test "an additive has to have reached the sample as many times, and each entry counts once" {
  (first, second) = (added("W1", 10), added("W2", 10))
  expect covers([first, second], [added("W3", 10), added("W4", 10)])
  expect covers([first], [second, second])
  expect not covers([first, first], [first, second])
  expect not covers([first, added("W3", 10, "Crown Plus")], [first, second])
}
