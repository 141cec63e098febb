// Which harvests a laboratory's finding counts against.
import server/scenarios
import ./farms { Farm, printed }

test "a finding counts against the rest of that day's cut, and no other" with scenarios {
  var farm = Farm()
  farm.cut("H1", "A", "2027-03-01")
  farm.cut("H2", "A", "2027-03-01")
  farm.cut("H3", "A", "2027-03-02")
  farm.cut("H4", "B", "2027-03-01")
  farm.lab_test("R1", ["H1"], :before_wash, [("chlorpyrifos", 0.3)])
  farm.pack("L1", ["H1"])
  farm.pack("L2", ["H2"])
  farm.pack("L3", ["H3"])
  farm.pack("L4", ["H4"])
  farm.buyer("Hamburg", [`"banned": ["chlorpyrifos"]`])

  expect farm.run("lots") == printed("""
    Lot L1
      refused: Hamburg (no date to wait for)
        H1, chlorpyrifos: banned
          R1: found by a laboratory
    Lot L2
      refused: Hamburg (no date to wait for)
        H2, chlorpyrifos: banned
          R1: found by a laboratory in H1
    Lot L3
      permitted: Hamburg
    Lot L4
      permitted: Hamburg
    """)
}

test "the rest of the cut passes a finding on, unless an additive may explain it" with scenarios {
  var farm = Farm()
  farm.cut("H1", "A", "2027-03-01")
  farm.cut("H2", "A", "2027-03-01")
  farm.cut("H3", "B", "2027-03-01")
  farm.add_to_tank("W1", "2027-03-01", "Crown Dip")
  farm.wash("W2", "2027-03-01", ["H1"])
  farm.wash("W3", "2027-03-01", ["H2"], tank: "West")
  farm.wash("W4", "2027-03-01", ["H3"], tank: "West")
  farm.lab_test("R1", ["H1"], :after_wash, [
    ("imazalil", 0.5),
    ("chlorpyrifos", 0.02),
    ("mancozeb", 0),
  ])

  expect farm.run("exposures", "H2 H3") == printed("""
    Harvest H2
      chlorpyrifos
        R1: found by a laboratory in H1
    Harvest H3
      chlorpyrifos
        R1: found by a laboratory in H1, in wash water from H2
    """)
}

test "a result can put the rest of the cut over a limit, but can't clear it" with scenarios {
  var farm = Farm()
  farm.cut("H1", "A", "2027-03-01")
  farm.cut("H2", "A", "2027-03-01")
  farm.cut("H3", "A", "2027-03-01")
  farm.lab_test("R1", ["H1"], :after_wash, [("mancozeb", 0.3)])
  farm.lab_test("R2", ["H3"], :after_wash, [("mancozeb", 0)])
  farm.buyer("Oslo", [`"residue_limits": {"mancozeb": 0.1}`])
  farm.buyer("Genoa", [`"residue_limits": {"mancozeb": 2}`, `"testing": "if_exposed"`])

  expect farm.run("harvests") == printed("""
    Harvest H1
      permitted: Genoa
      refused: Oslo (no date to wait for)
        H1, mancozeb: residue over the limit of 0.1 mg/kg
          R1: found 0.3 mg/kg
    Harvest H2
      refused: Oslo (no date to wait for)
        H2, mancozeb: residue over the limit of 0.1 mg/kg
          R1: found 0.3 mg/kg in H1
      refused: Genoa (no date to wait for)
        H2, mancozeb: no test proves the limit of 2 mg/kg
          R1: found by a laboratory in H1
    Harvest H3
      permitted: Genoa
      refused: Oslo (no date to wait for)
        H3, mancozeb: residue over the limit of 0.1 mg/kg
          R1: found 0.3 mg/kg in H1
    """)
}

test "a pooled sample names the first harvest of each cut that it lists" with scenarios {
  var farm = Farm()
  farm.cut("H1", "A", "2027-03-01")
  farm.cut("H2", "A", "2027-03-01")
  farm.cut("H3", "A", "2027-03-01")
  farm.cut("H4", "B", "2027-03-01")
  farm.cut("H5", "B", "2027-03-01")
  farm.lab_test("R1", ["H4", "H2", "H1"], :before_wash, [("chlorpyrifos", 0.05)])

  expect farm.run("exposures", "H1 H3 H5") == printed("""
    Harvest H1
      chlorpyrifos
        R1: found by a laboratory
    Harvest H3
      chlorpyrifos
        R1: found by a laboratory in H2
    Harvest H5
      chlorpyrifos
        R1: found by a laboratory in H4
    """)
}

test "an additive explains a pooled finding only in the harvests that it reached" with scenarios {
  var farm = Farm()
  farm.cut("H1", "A", "2027-03-01")
  farm.cut("H2", "A", "2027-03-01")
  farm.cut("H3", "A", "2027-03-01")
  farm.wash("W1", "2027-03-01", ["H2"])
  farm.add_to_tank("W2", "2027-03-01", "Crown Dip")
  farm.wash("W3", "2027-03-01", ["H1"])
  farm.lab_test("R1", ["H1", "H2"], :after_wash, [("imazalil", 0.5)])

  expect farm.run("exposures", "H3") == printed("""
    Harvest H3
      imazalil
        R1: found by a laboratory in H2
    """)
}
