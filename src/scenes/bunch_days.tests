// What a spray from before the bunch existed counts toward, and what it doesn't.
import server/scenarios
import ./farms { Farm, printed, refusal }

test "a spray breaks a ban for bunch_days and no longer, and those can't be under 60"
    with scenarios {
  var farm = Farm()
  farm.bunch_days = 84
  farm.spray("T1", "2027-01-01", "Clor 48", ["A"], drift: 30)
  farm.cut("H1", "A", "2027-03-26")
  farm.cut("H2", "A", "2027-03-27")
  farm.pack("L1", ["H1"])
  farm.pack("L2", ["H2"])
  farm.buyer("Hamburg", [`"banned": ["chlorpyrifos"]`])

  expect farm.run("lots") == printed("""
    Lot L1
      refused: Hamburg (no date to wait for)
        H1, chlorpyrifos: banned
          T1: 480 g/ha on 2027-01-01
    Lot L2
      permitted: Hamburg
    """)

  farm.bunch_days = 59
  expect farm.run("lots") == refusal(`"bunch_days": must be at least 60`)
}

test "exposures leaves out a spray or drift from before the bunch existed" with scenarios {
  var farm = Farm()
  farm.bunch_days = 84
  farm.spray("T1", "2027-01-01", "Clor 48", ["A"], drift: 30)
  farm.spray("T2", "2027-02-01", "Clor 48", ["A"], units: 2, drift: 30)
  farm.cut("H1", "B", "2027-03-26")
  farm.cut("H2", "B", "2027-03-27")
  farm.cut("H3", "A", "2027-04-26")
  farm.cut("H4", "A", "2027-04-27")
  farm.pack("L1", ["H1"])
  farm.pack("L2", ["H2"])
  farm.pack("L3", ["H3"])
  farm.pack("L4", ["H4"])
  farm.buyer("Hamburg", [`"banned": ["chlorpyrifos"]`])

  expect farm.run("exposures") == printed("""
    Harvest H1
      chlorpyrifos
        T1: drift on 2027-01-01
        T2: drift on 2027-02-01
    Harvest H2
      chlorpyrifos
        T2: drift on 2027-02-01
    Harvest H3
      chlorpyrifos
        T2: 960 g/ha on 2027-02-01
    Harvest H4
      nothing on record
    """)
}

test "a spray comes in the water only if it reached the carrier by its cut" with scenarios {
  var farm = Farm()
  farm.bunch_days = 84
  farm.spray("T1", "2027-01-01", "Clor 48", ["A"], drift: 30)
  farm.cut("H1", "A", "2027-03-26")
  farm.cut("H2", "A", "2027-03-27")
  farm.cut("H3", "C", "2027-03-27")
  farm.cut("H4", "C", "2027-03-27")
  farm.wash("W1", "2027-03-27", ["H1"])
  farm.wash("W2", "2027-03-27", ["H3"])
  farm.wash("W3", "2027-03-27", ["H2"], tank: "West")
  farm.wash("W4", "2027-03-27", ["H4"], tank: "West")
  farm.pack("L3", ["H3"])
  farm.pack("L4", ["H2", "H4"])
  farm.buyer("Hamburg", [`"banned": ["chlorpyrifos"]`])

  expect farm.run("lots") == printed("""
    Lot L3
      refused: Hamburg (no date to wait for)
        H3, chlorpyrifos: banned
          T1: 480 g/ha on 2027-01-01, in wash water from H1
    Lot L4
      permitted: Hamburg
    """)
}

test "a finding counts however old the spray was" with scenarios {
  var farm = Farm()
  farm.bunch_days = 84
  farm.spray("T1", "2027-01-01", "Clor 48", ["A"], drift: 30)
  farm.cut("H1", "A", "2027-06-01")
  farm.lab_test("R1", ["H1"], :after_wash, [("chlorpyrifos", 0.02)])
  farm.pack("L1", ["H1"])
  farm.buyer("Hamburg", [`"banned": ["chlorpyrifos"]`])

  expect farm.run("harvests") == printed("""
    Harvest H1
      refused: Hamburg (no date to wait for)
        H1, chlorpyrifos: banned
          R1: found by a laboratory
    """)
}

test "putting off a cut neither undoes a spray nor brings back an old one" with scenarios {
  var farm = Farm()
  farm.bunch_days = 84
  farm.spray("T1", "2027-01-01", "Clor 48", ["A"], drift: 30)
  farm.spray("T2", "2027-03-25", "Manco 80", ["A"])
  farm.cut("H1", "A", "2027-03-26")
  farm.cut("H2", "A", "2027-03-27")
  farm.pack("L1", ["H1"])
  farm.pack("L2", ["H2"])
  farm.buyer("Hamburg", [`"banned": ["chlorpyrifos"]`, `"waiting_days": {"mancozeb": 7}`])

  expect farm.run("lots") == printed("""
    Lot L1
      refused: Hamburg (no date to wait for)
        H1, chlorpyrifos: banned
          T1: 480 g/ha on 2027-01-01
        H1, mancozeb: inside the waiting period of 7 days
          T2: 800 g/ha on 2027-03-25
    Lot L2
      refused: Hamburg (put off cutting until 2027-04-01)
        H2, mancozeb: inside the waiting period of 7 days
          T2: 800 g/ha on 2027-03-25
    """)
}

test "an old spray calls for no test, and needs no match on a screen" with scenarios {
  var farm = Farm()
  farm.bunch_days = 84
  farm.spray("T1", "2027-01-01", "Manco 80", ["A"], units: 3)
  farm.cut("H1", "C", "2027-03-27")
  farm.cut("H2", "A", "2027-03-27")
  farm.lab_test("R1", ["H1"], :after_wash, [("mancozeb", 0)])
  farm.pack("L2", ["H2"])
  farm.buyer("Hamburg", [`"residue_limits": {"mancozeb": 2}`, `"screen_days": 7`])
  farm.buyer("Yokohama", [`"residue_limits": {"mancozeb": 2}`, `"testing": "if_exposed"`])

  expect farm.run("lots") == printed("""
    Lot L2
      permitted: Hamburg
        H2, mancozeb: screened by R1 of H1
      permitted: Yokohama
    """)
}

test "samples lists no test for an old spray" with scenarios {
  var farm = Farm()
  farm.bunch_days = 60
  farm.spray("T1", "2027-01-01", "Clor 48", ["A"], drift: 30)
  farm.cut("H1", "A", "2027-03-02")
  farm.cut("H2", "A", "2027-03-03")
  farm.pack("L1", ["H1"])
  farm.pack("L2", ["H2"])
  farm.buyer("Yokohama", [`"residue_limits": {"chlorpyrifos": 0.01}`, `"testing": "if_exposed"`])

  expect farm.run("samples") == printed("""
    Yokohama
      test H1 for chlorpyrifos, after its wash, to 0.01 mg/kg or finer
    """)
}

test "an old spray still counts toward its block's seasonal limits" with scenarios {
  var farm = Farm()
  farm.bunch_days = 84
  farm.spray("T2", "2027-05-01", "Manco 80", ["A"])
  farm.spray("T1", "2027-01-01", "Manco 80", ["A"], units: 2)
  farm.cut("H1", "A", "2027-06-01")
  farm.buyer("Hamburg", [`"uses_per_season": {"mancozeb": 1}`])
  farm.buyer("Yokohama", [
    `"grams_per_hectare_per_season": {"mancozeb": 2000}`,
    `"season_starts": ["2027-01-01", "2027-07-01"]`,
  ])

  expect farm.run("harvests") == printed("""
    Harvest H1
      refused: Hamburg (no date to wait for)
        H1, mancozeb: 2 uses this season, over the limit of 1
          T2: 800 g/ha on 2027-05-01
          T1: 1600 g/ha on 2027-01-01
      refused: Yokohama (put off cutting until 2027-07-01)
        H1, mancozeb: 2400 g/ha this season, over the limit of 2000
          T2: 800 g/ha on 2027-05-01
          T1: 1600 g/ha on 2027-01-01
    """)
}

test "a waiting period outlasts bunch_days on the block, but doesn't follow the water"
    with scenarios {
  var farm = Farm()
  farm.bunch_days = 84
  farm.spray("T1", "2027-01-01", "Clor 48", ["A"], drift: 30)
  farm.cut("H1", "A", "2027-04-11")
  farm.cut("H2", "B", "2027-04-11")
  farm.cut("H3", "C", "2027-04-11")
  farm.wash("W1", "2027-04-11", ["H1", "H2", "H3"])
  farm.buyer("Hamburg", [`"waiting_days": {"chlorpyrifos": 120}`])

  expect farm.run("harvests") == printed("""
    Harvest H1
      refused: Hamburg (put off cutting until 2027-05-01)
        H1, chlorpyrifos: inside the waiting period of 120 days
          T1: 480 g/ha on 2027-01-01
    Harvest H2
      refused: Hamburg (put off cutting until 2027-05-01)
        H2, chlorpyrifos: inside the waiting period of 120 days
          T1: drift on 2027-01-01
    Harvest H3
      permitted: Hamburg
    """)
}

test "an additive counts however long it's been in the tank" with scenarios {
  var farm = Farm()
  farm.bunch_days = 84
  farm.cut("H1", "A", "2027-06-01")
  farm.add_to_tank("W1", "2027-01-01", "Manco 80")
  farm.wash("W2", "2027-06-01", ["H1"])

  expect farm.run("exposures") == printed("""
    Harvest H1
      mancozeb
        W1: added to the wash water
    """)
}

test "an old spray breaks no ban, but counts for a long wait and for its block's uses"
    with scenarios {
  var farm = Farm()
  farm.bunch_days = 84
  farm.spray("T1", "2027-01-01", "Clor 48", ["A"], drift: 10)
  farm.cut("H1", "A", "2027-04-11")
  farm.cut("H2", "B", "2027-04-11")
  farm.cut("H3", "C", "2027-04-11")
  farm.wash("W1", "2027-04-11", ["H1", "H2", "H3"])
  farm.buyer("Hamburg", [`"waiting_days": {"chlorpyrifos": 120}`])
  farm.buyer("Oslo", [`"uses_per_season": {"chlorpyrifos": 0}`])
  farm.buyer("Yokohama", [`"banned": ["chlorpyrifos"]`])

  expect farm.run("harvests") == printed("""
    Harvest H1
      permitted: Yokohama
      refused: Hamburg (put off cutting until 2027-05-01)
        H1, chlorpyrifos: inside the waiting period of 120 days
          T1: 480 g/ha on 2027-01-01
      refused: Oslo (no date to wait for)
        H1, chlorpyrifos: 1 use this season, over the limit of 0
          T1: 480 g/ha on 2027-01-01
    Harvest H2
      permitted: Oslo
      permitted: Yokohama
      refused: Hamburg (put off cutting until 2027-05-01)
        H2, chlorpyrifos: inside the waiting period of 120 days
          T1: drift on 2027-01-01
    Harvest H3
      permitted: Hamburg
      permitted: Oslo
      permitted: Yokohama
    """)
}
