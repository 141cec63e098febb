// When one harvest's test stands in for another's.
import server/scenarios
import ./farms { Farm, printed, refusal }

test "a screen clears fruit that's cut up to screen_days later, and the report names it"
    with scenarios {
  var farm = Farm()
  farm.cut("H1", "A", "2027-03-10")
  farm.cut("H2", "B", "2027-03-10")
  farm.cut("H3", "C", "2027-03-17")
  farm.cut("H4", "C", "2027-03-18")
  farm.cut("H5", "C", "2027-03-09")
  farm.lab_test("R1", ["H1"], :after_wash, [("mancozeb", 0), ("imazalil", 0.3)])
  farm.pack("L1", ["H3", "H1", "H2"])
  farm.pack("L2", ["H2", "H4", "H5"])
  farm.buyer("Hamburg", [`"residue_limits": {"imazalil": 2, "mancozeb": 0.05}`, `"screen_days": 7`])
  farm.buyer("Yokohama", [`"residue_limits": {"mancozeb": 0.05}`])

  expect farm.run("lots") == printed("""
    Lot L1
      permitted: Hamburg
        H3, imazalil: screened by R1 of H1
        H3, mancozeb: screened by R1 of H1
        H2, imazalil: screened by R1 of H1
        H2, mancozeb: screened by R1 of H1
      refused: Yokohama (no date to wait for)
        H3, mancozeb: no test proves the limit of 0.05 mg/kg
        H2, mancozeb: no test proves the limit of 0.05 mg/kg
    Lot L2
      refused: Hamburg (no date to wait for)
        H4, imazalil: no test proves the limit of 2 mg/kg
        H4, mancozeb: no test proves the limit of 0.05 mg/kg
        H5, imazalil: no test proves the limit of 2 mg/kg
        H5, mancozeb: no test proves the limit of 0.05 mg/kg
      refused: Yokohama (no date to wait for)
        H2, mancozeb: no test proves the limit of 0.05 mg/kg
        H4, mancozeb: no test proves the limit of 0.05 mg/kg
        H5, mancozeb: no test proves the limit of 0.05 mg/kg
    """)
}

test "screen_days can't be negative" with scenarios {
  var farm = Farm()
  farm.cut("H1", "A", "2027-03-10")
  farm.pack("L1", ["H1"])
  farm.buyer("Hamburg", [`"residue_limits": {"mancozeb": 0.05}`, `"screen_days": -1`])

  expect farm.run("samples") == refusal(`"buyers[0].screen_days": must be at least 0`)
}

test "a screen doesn't clear a heavier, fresher or more direct dose" with scenarios {
  var farm = Farm()
  farm.spray("T1", "2027-03-05", "Manco 80", ["C"])
  farm.spray("T2", "2027-03-07", "Manco Flow", ["D"], units: 2)
  farm.spray("T3", "2027-03-02", "Manco Flow", ["E"], units: 2.5)
  farm.spray("T4", "2027-03-09", "Manco Flow", ["A"], drift: 30)
  farm.cut("H1", "C", "2027-03-10")
  farm.cut("H2", "B", "2027-03-10")
  farm.cut("H3", "D", "2027-03-12")
  farm.cut("H4", "D", "2027-03-11")
  farm.cut("H5", "E", "2027-03-12")
  farm.cut("H6", "A", "2027-03-10")
  farm.cut("H7", "B", "2027-03-11")
  farm.lab_test("R1", ["H1"], :after_wash, [("mancozeb", 0.02)])
  farm.lab_test("R2", ["H2"], :after_wash, [("mancozeb", 0)])
  farm.buyer("Hamburg", [
    `"residue_limits": {"mancozeb": 0.05}`,
    `"testing": "if_exposed"`,
    `"screen_days": 30`,
  ])

  expect farm.run("harvests", "H3 H4 H5 H6 H7") == printed("""
    Harvest H3
      permitted: Hamburg
        H3, mancozeb: screened by R1 of H1
    Harvest H4
      refused: Hamburg (no date to wait for)
        H4, mancozeb: no test proves the limit of 0.05 mg/kg
          T2: 800 g/ha on 2027-03-07
    Harvest H5
      refused: Hamburg (no date to wait for)
        H5, mancozeb: no test proves the limit of 0.05 mg/kg
          T3: 1000 g/ha on 2027-03-02
    Harvest H6
      refused: Hamburg (no date to wait for)
        H6, mancozeb: no test proves the limit of 0.05 mg/kg
          T4: 400 g/ha on 2027-03-09
    Harvest H7
      permitted: Hamburg
        H7, mancozeb: screened by R2 of H2
    """)
}

test "a screen needs the same additives, and a sample that's fit to check the limit"
    with scenarios {
  var farm = Farm()
  farm.cut("H1", "A", "2027-03-10")
  farm.cut("H2", "C", "2027-03-11")
  farm.cut("H3", "D", "2027-03-12")
  farm.cut("H4", "E", "2027-03-12")
  farm.add_to_tank("W1", "2027-03-10", "Crown Dip")
  farm.wash("W2", "2027-03-10", ["H1"])
  farm.refill("W3", "2027-03-11")
  farm.add_to_tank("W4", "2027-03-11", "Crown Dip")
  farm.wash("W5", "2027-03-11", ["H2"])
  farm.add_to_tank("W6", "2027-03-12", "Crown Plus")
  farm.wash("W7", "2027-03-12", ["H3"])
  farm.refill("W8", "2027-03-12")
  farm.wash("W9", "2027-03-12", ["H4"])
  farm.lab_test("R1", ["H1"], :after_wash, [("imazalil", 0.3)])
  farm.lab_test("R2", ["H3", "H4"], :after_wash, [("imazalil", 0)])
  farm.lab_test("R3", ["H3"], :before_wash, [("imazalil", 0)])
  farm.lab_test("R4", ["H3"], :after_wash, [("imazalil", 0)], reporting_limit: 5)
  farm.buyer("Hamburg", [`"residue_limits": {"imazalil": 2}`, `"screen_days": 7`])

  expect farm.run("harvests", "H2 H3 H4") == printed("""
    Harvest H2
      permitted: Hamburg
        H2, imazalil: screened by R1 of H1
    Harvest H3
      refused: Hamburg (no date to wait for)
        H3, imazalil: no test proves the limit of 2 mg/kg
          W6: added to the wash water
          W4: added to the wash water
          R2: the sample mixed several harvests
          R3: the sample was taken before the wash
          R4: too coarse, as it can't measure below 5 mg/kg
    Harvest H4
      permitted: Hamburg
        H4, imazalil: screened by R1 of H1
    """)
}

test "a screen doesn't clear fruit that got more doses of an additive" with scenarios {
  var farm = Farm()
  farm.cut("H1", "A", "2027-03-01")
  farm.cut("H2", "B", "2027-03-01")
  farm.cut("H3", "C", "2027-03-01")
  farm.cut("H4", "D", "2027-03-01")
  farm.add_to_tank("A1", "2027-03-01", "Crown Dip")
  farm.wash("W1", "2027-03-01", ["H1"])
  farm.wash("W2", "2027-03-01", ["H2"])
  farm.wash("W3", "2027-03-01", ["H2"])
  farm.add_to_tank("A2", "2027-03-01", "Crown Dip")
  farm.wash("W4", "2027-03-01", ["H3"])
  farm.refill("F1", "2027-03-01")
  farm.add_to_tank("A3", "2027-03-01", "Crown Dip")
  farm.wash("W5", "2027-03-01", ["H4"])
  farm.lab_test("R1", ["H1"], :after_wash, [("imazalil", 0)])
  farm.buyer("Hamburg", [`"residue_limits": {"imazalil": 1}`, `"screen_days": 7`])

  expect farm.run("harvests") == printed("""
    Harvest H1
      permitted: Hamburg
    Harvest H2
      permitted: Hamburg
        H2, imazalil: screened by R1 of H1
    Harvest H3
      refused: Hamburg (no date to wait for)
        H3, imazalil: no test proves the limit of 1 mg/kg
          A2: added to the wash water
          A1: added to the wash water
    Harvest H4
      permitted: Hamburg
        H4, imazalil: screened by R1 of H1
    """)
}

test "a screen doesn't clear fruit whose block got more in its last 28 days" with scenarios {
  var farm = Farm()
  farm.spray("T1", "2027-03-02", "Manco 80", ["D"], units: 2)
  farm.spray("T2", "2027-03-03", "Manco 80", ["B", "C", "D"])
  farm.spray("T3", "2027-03-03", "Manco Flow", ["C"])
  farm.spray("T4", "2027-03-28", "Manco 80", ["B", "C", "D"])
  farm.spray("T5", "2027-03-28", "Manco 80", ["A"], units: 2)
  farm.cut("H1", "A", "2027-03-30")
  farm.cut("H2", "B", "2027-03-30")
  farm.cut("H3", "C", "2027-03-30")
  farm.cut("H4", "D", "2027-03-30")
  farm.lab_test("R1", ["H1"], :after_wash, [("mancozeb", 0.9)])
  farm.buyer("Hamburg", [`"residue_limits": {"mancozeb": 1}`, `"screen_days": 7`])

  expect farm.run("harvests", "H2 H3 H4") == printed("""
    Harvest H2
      permitted: Hamburg
        H2, mancozeb: screened by R1 of H1
    Harvest H3
      refused: Hamburg (no date to wait for)
        H3, mancozeb: no test proves the limit of 1 mg/kg
          T2: 800 g/ha on 2027-03-03
          T3: 400 g/ha on 2027-03-03
          T4: 800 g/ha on 2027-03-28
    Harvest H4
      permitted: Hamburg
        H4, mancozeb: screened by R1 of H1
    """)
}

test "a result over a buyer's limit stops its screens until the next sample" with scenarios {
  var farm = Farm()
  farm.cut("H1", "A", "2027-03-01")
  farm.cut("H2", "C", "2027-03-04")
  farm.cut("H3", "D", "2027-03-05")
  farm.cut("H4", "C", "2027-03-05")
  farm.cut("H5", "A", "2027-03-08")
  farm.cut("H6", "E", "2027-03-08")
  farm.cut("H7", "C", "2027-03-09")
  farm.lab_test("R1", ["H1"], :after_wash, [("mancozeb", 0)])
  farm.lab_test("R2", ["H3"], :before_wash, [("mancozeb", 0.3)], reporting_limit: 0.1)
  farm.lab_test("R3", ["H6"], :after_wash, [("mancozeb", 0)])
  farm.lab_test("R4", ["H5"], :after_wash, [("mancozeb", 0)])
  farm.buyer("Hamburg", [`"residue_limits": {"mancozeb": 0.05}`, `"screen_days": 30`])
  farm.buyer("Valparaíso", [`"residue_limits": {"mancozeb": 0.3}`, `"screen_days": 30`])

  expect farm.run("harvests", "H2 H4 H7") == printed("""
    Harvest H2
      permitted: Hamburg
        H2, mancozeb: screened by R1 of H1
      permitted: Valparaíso
        H2, mancozeb: screened by R1 of H1
    Harvest H4
      permitted: Valparaíso
        H4, mancozeb: screened by R1 of H1
      refused: Hamburg (no date to wait for)
        H4, mancozeb: no test proves the limit of 0.05 mg/kg
    Harvest H7
      permitted: Hamburg
        H7, mancozeb: screened by R3 of H6
      permitted: Valparaíso
        H7, mancozeb: screened by R3 of H6
    """)
}

test "a screen lifts no other refusal, and doesn't count toward a date" with scenarios {
  var farm = Farm()
  farm.spray("T1", "2027-03-08", "Manco 80", ["A", "C"])
  farm.cut("H1", "A", "2027-03-10")
  farm.cut("H2", "C", "2027-03-11")
  farm.lab_test("R1", ["H1"], :after_wash, [("mancozeb", 0)])
  farm.pack("L1", ["H2"])
  farm.buyer("Hamburg", [
    `"waiting_days": {"mancozeb": 7}`,
    `"residue_limits": {"mancozeb": 0.05}`,
    `"screen_days": 30`,
  ])
  farm.buyer("Yokohama", [
    `"banned": ["mancozeb"]`,
    `"residue_limits": {"mancozeb": 0.05}`,
    `"screen_days": 30`,
  ])

  expect farm.run("lots") == printed("""
    Lot L1
      refused: Hamburg (put off cutting until 2027-03-15, and test as below)
        H2, mancozeb: inside the waiting period of 7 days
          T1: 800 g/ha on 2027-03-08
        then test H2 for mancozeb, after its wash, to 0.05 mg/kg or finer
      refused: Yokohama (no date to wait for)
        H2, mancozeb: banned
          T1: 800 g/ha on 2027-03-08
    """)
}
