// What the command makes of the tank log.
import server/scenarios
import ./farms { Farm, printed, refusal }

test "a harvest that's in no wash has a warning, if any was logged since its cut" with scenarios {
  var farm = Farm()
  farm.cut("H1", "A", "2027-03-02")
  farm.cut("H2", "B", "2027-03-02")
  farm.cut("H3", "B", "2027-03-01")
  farm.cut("H4", "B", "2027-03-03")
  farm.add_to_tank("A1", "2027-03-02", "Crown Dip")
  farm.wash("W1", "2027-03-02", ["H1"])
  farm.refill("F1", "2027-03-03")
  farm.pack("L1", ["H2"])
  farm.pack("L2", ["H3", "H1", "H2", "H3"])
  farm.pack("L3", ["H4"])
  farm.buyer("Hamburg", [`"banned": ["imazalil"]`])

  expect farm.run("lots") == printed("""
    Lot L1
      warning: H2 is in no wash in the tank log
      permitted: Hamburg
    Lot L2
      warning: H3 is in no wash in the tank log
      warning: H2 is in no wash in the tank log
      refused: Hamburg (no date to wait for)
        H1, imazalil: banned
          A1: added to the wash water
    Lot L3
      permitted: Hamburg
    """)
  expect farm.run("harvests", "H2 H4") == printed("""
    Harvest H2
      warning: H2 is in no wash in the tank log
      permitted: Hamburg
    Harvest H4
      permitted: Hamburg
    """)
  expect farm.run("exposures", "H2") == printed("""
    Harvest H2
      nothing on record
    """)
  expect farm.run("samples") == printed("""
    Hamburg
      nothing to test
    """)
}

test "fruit takes one tank's water to the next, but not back in time or past a refill"
    with scenarios {
  var farm = Farm()
  farm.spray("T1", "2027-02-20", "Clor 48", ["A"])
  farm.cut("H1", "A", "2027-03-01")
  farm.cut("H2", "C", "2027-03-01")
  farm.cut("H3", "C", "2027-03-01")
  farm.cut("H4", "C", "2027-03-01")
  farm.cut("H5", "C", "2027-03-01")
  farm.wash("W1", "2027-03-01", ["H4"], tank: "West")
  farm.wash("W2", "2027-03-01", ["H1"])
  farm.add_to_tank("A1", "2027-03-01", "Crown Dip")
  farm.wash("W3", "2027-03-01", ["H2"])
  farm.wash("W4", "2027-03-01", ["H2"], tank: "West")
  farm.wash("W5", "2027-03-01", ["H3"], tank: "West")
  farm.refill("F1", "2027-03-01", tank: "West")
  farm.wash("W6", "2027-03-01", ["H5"], tank: "West")

  expect farm.run("exposures") == printed("""
    Harvest H1
      chlorpyrifos
        T1: 480 g/ha on 2027-02-20
    Harvest H2
      chlorpyrifos
        T1: 480 g/ha on 2027-02-20, in wash water from H1
      imazalil
        A1: added to the wash water
    Harvest H3
      chlorpyrifos
        T1: 480 g/ha on 2027-02-20, in wash water from H1
      imazalil
        A1: added to the wash water
    Harvest H4
      nothing on record
    Harvest H5
      nothing on record
    """)
}

test "a wash that's dated before its harvest's cut prints no verdict" with scenarios {
  var farm = Farm()
  farm.cut("H1", "A", "2027-03-02")
  farm.add_to_tank("A1", "2027-03-01", "Crown Dip")
  farm.wash("W1", "2027-03-01", ["H1"])
  farm.lab_test("R1", ["H1"], :after_wash, [("imazalil", 0)])
  farm.pack("L1", ["H1"])
  farm.buyer("Hamburg", [`"waiting_days": {"imazalil": 1}`])
  farm.buyer("Oslo", [`"residue_limits": {"imazalil": 0}`])
  farm.buyer("Yokohama", [
    `"waiting_days": {"imazalil": 0}`,
    `"residue_limits": {"imazalil": 0.01}`,
  ])

  expect farm.run("harvests") == refusal("W1 washes H1 before it was cut")
}
