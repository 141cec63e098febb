// A buyer's bans and limits, at their edges.
import server/scenarios
import ./farms { Farm, printed, refusal }

test "a seasonal limit adds up every product, and leaves out drift" with scenarios {
  var farm = Farm()
  farm.product("Manco 43", "MANCOZEB", 430)
  farm.spray("T1", "2027-02-01", "Manco 80", ["A", "B"], units: 1.5)
  farm.spray("T2", "2027-02-15", "Manco 43", ["A"], units: 2, drift: 30)
  farm.cut("H1", "A", "2027-03-01")
  farm.cut("H2", "B", "2027-03-01")
  farm.pack("L1", ["H2"])
  farm.pack("L2", ["H2", "H1"])
  farm.buyer("Hamburg", [
    `"season_starts": ["2027-01-01", "2027-07-01"]`,
    `"uses_per_season": {"Mancozeb": 1}`,
  ])
  farm.buyer("Oslo", [`"grams_per_hectare_per_season": {"mancozeb": 2059.999999}`])
  farm.buyer("Yokohama", [
    `"uses_per_season": {"mancozeb": 2}`,
    `"grams_per_hectare_per_season": {"mancozeb": 2060}`,
  ])

  expect farm.run("lots") == printed("""
    Lot L1
      permitted: Hamburg
      permitted: Oslo
      permitted: Yokohama
    Lot L2
      permitted: Yokohama
      refused: Hamburg (put off cutting until 2027-07-01)
        H1, mancozeb: 2 uses this season, over the limit of 1
          T1: 1200 g/ha on 2027-02-01
          T2: 860 g/ha on 2027-02-15
      refused: Oslo (no date to wait for)
        H1, mancozeb: 2060 g/ha this season, over the limit of 2059.999999
          T1: 1200 g/ha on 2027-02-01
          T2: 860 g/ha on 2027-02-15
    """)
}

test "an additive meets only a waiting period of 0, and no test meets a limit of 0" with scenarios {
  var farm = Farm()
  farm.cut("H1", "A", "2027-03-01")
  farm.add_to_tank("A1", "2027-03-01", "Crown Dip")
  farm.wash("W1", "2027-03-01", ["H1"])
  farm.lab_test("R1", ["H1"], :after_wash, [("imazalil", 0)])
  farm.pack("L1", ["H1"])
  farm.buyer("Hamburg", [`"waiting_days": {"imazalil": 1}`])
  farm.buyer("Oslo", [`"residue_limits": {"imazalil": 0}`])
  farm.buyer("Yokohama", [
    `"waiting_days": {"imazalil": 0}`,
    `"residue_limits": {"imazalil": 0.01}`,
  ])

  expect farm.run("lots") == printed("""
    Lot L1
      permitted: Yokohama
      refused: Hamburg (no date to wait for)
        H1, imazalil: inside the waiting period of 1 day
          A1: added to the wash water
      refused: Oslo (no date to wait for)
        H1, imazalil: no test proves the limit of 0 mg/kg
          A1: added to the wash water
          R1: too coarse, as it can't measure below 0.01 mg/kg
    """)
}

test "a ban on an ingredient that isn't listed prints no verdict" with scenarios {
  var farm = Farm()
  farm.cut("H1", "A", "2027-03-01")
  farm.add_to_tank("A1", "2027-03-01", "Crown Dip")
  farm.wash("W1", "2027-03-01", ["H1"])
  farm.lab_test("R1", ["H1"], :after_wash, [("imazalil", 0)])
  farm.pack("L1", ["H1"])
  farm.buyer("Hamburg", [`"banned": ["clorpirifos"]`])

  expect farm.run("lots")
    == refusal(`Hamburg names the ingredient "clorpirifos", which isn't listed`)
}
