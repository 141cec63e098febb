// What the command makes of the tank log.
import server/scenarios
import ./farms { Farm, printed }

test "a harvest that's in no wash has a warning, if any was logged since its cut" with scenarios {
  var farm = Farm()
  farm.cut("H1", "A", "2027-03-02")
  farm.cut("H2", "B", "2027-03-02")
  farm.cut("H3", "B", "2027-03-01")
  farm.cut("H4", "B", "2027-03-03")
  farm.add_to_tank("A1", "2027-03-02", "Crown Dip")
  farm.wash("W1", "2027-03-02", ["H1"])
  farm.refill("F1", "2027-03-03")
  farm.pack("L1", ["H2"])
  farm.pack("L2", ["H3", "H1", "H2", "H3"])
  farm.pack("L3", ["H4"])
  farm.buyer("Hamburg", [`"banned": ["imazalil"]`])

  expect farm.run("lots") == printed("""
    Lot L1
      warning: H2 is in no wash in the tank log
      permitted: Hamburg
    Lot L2
      warning: H3 is in no wash in the tank log
      warning: H2 is in no wash in the tank log
      refused: Hamburg (no date to wait for)
        H1, imazalil: banned
          A1: added to the wash water
    Lot L3
      permitted: Hamburg
    """)
  expect farm.run("harvests", "H2 H4") == printed("""
    Harvest H2
      warning: H2 is in no wash in the tank log
      permitted: Hamburg
    Harvest H4
      permitted: Hamburg
    """)
  expect farm.run("exposures", "H2") == printed("""
    Harvest H2
      nothing on record
    """)
  expect farm.run("samples") == printed("""
    Hamburg
      nothing to test
    """)
}
