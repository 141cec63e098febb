import ./archives { Archive }
import ./shorthand { added, buyer_with, drifted, fruit_with, tested, treated }

test "a refusal gives each broken condition with its records" {
  results: List<LabResult> = [
    tested("R1", 0, reporting_limit: 0.05),
    LabResult { ..tested("R2", 0), is_pooled: true },
    LabResult { ..tested("R3", 0), stage: :before_wash },
  ]

  carried = Exposure { ..drifted("T2", 2, cut: 10), carrier: "H2" }
  fruit = fruit_with([treated("T1", 9, cut: 10, grams: 1.05), carried], results: results)
  buyer = buyer_with(
    [:waiting_period(2), :season_uses(0), :season_grams(1), :residue(0.01, :always)],
    [31],
  )
  cleared = Clearance { permitted: ["Lima"], refused: [verdicts.judge([fruit], buyer, Archive {})] }
  expect of_clearance("Lot L1", cleared) == """
    Lot L1
      permitted: Lima
      refused: Hamburg (put off cutting until 1970-02-01, and test as below)
        H1, mancozeb: inside the waiting period of 2 days
          T1: 1.05 g/ha on 1970-01-10
        H1, mancozeb: 1 use this season, over the limit of 0
          T1: 1.05 g/ha on 1970-01-10
        H1, mancozeb: 1.05 g/ha this season, over the limit of 1
          T1: 1.05 g/ha on 1970-01-10
        H1, mancozeb: no test proves the limit of 0.01 mg/kg
          T1: 1.05 g/ha on 1970-01-10
          T2: drift on 1970-01-03, in wash water from H2
          R1: too coarse, as it can't measure below 0.05 mg/kg
          R2: the sample mixed several harvests
          R3: the sample was taken before the wash
        then test H1 for mancozeb, after its wash, to 0.01 mg/kg or finer

    """
}

test "a refusal that waiting can't lift says so" {
  detected = Exposure { record: "R1", source: :detection(none), cut: 10 }
  fruit = fruit_with([detected, added("W1", 10)], results: [tested("R1", 0.2)])
  refused: List<Verdict> = [
    verdicts.judge([fruit], buyer_with([:ban, :residue(0.1, :always)]), Archive {}),
  ]
  expect of_clearance("Harvest H1", Clearance { permitted: [], refused }) == """
    Harvest H1
      refused: Hamburg (no date to wait for)
        H1, mancozeb: banned
          R1: found by a laboratory
          W1: added to the wash water
        H1, mancozeb: residue over the limit of 0.1 mg/kg
          R1: found 0.2 mg/kg

    """
}

test "a record that arrived by several routes is shown once" {
  own = treated("T1", 0, cut: 10)
  var by_ingredient = Map<Text, List<Exposure>>()
  expect of_exposures("H1", by_ingredient) == "H1\n  nothing on record\n"
  by_ingredient["zinc"] = [own, Exposure { ..own, carrier: "H2" }]
  expect of_exposures("H1", by_ingredient) == "H1\n  zinc\n    T1: 100 g/ha on 1970-01-01\n"
}

expect grams_text(2_000_000_000) == "2000"
expect grams_text(i128(Int.max_value()) * 2) == "18446744073709.551614"
