// The date that a refusal says to wait for, and the tests that come with it.
import server/scenarios
import ./farms { Farm, printed }

test "a date says which harvest to test, even if it isn't the one that's put off" with scenarios {
  // Only H1's cut is put off. It then meets T2, and brings that to H2 in the water.
  var farm = Farm()
  farm.spray("T1", "2027-02-25", "Manco 80", ["A"])
  farm.spray("T2", "2027-03-03", "Crown Dip", ["A"])
  farm.cut("H1", "A", "2027-03-01")
  farm.cut("H2", "B", "2027-03-04")
  farm.wash("W1", "2027-03-04", ["H1", "H2"])
  farm.buyer("Hamburg", [
    `"waiting_days": {"mancozeb": 7}`,
    `"residue_limits": {"imazalil": 0.01}`,
    `"testing": "if_exposed"`,
  ])

  stdout = farm.run("harvests", "H2").stdout
  expect stdout.contains("put off cutting until 2027-03-04")
  expect stdout.contains("    then test H2 for imazalil, after its wash, to 0.01 mg/kg or finer\n")
}

test "a date skips a day on which the block's fruit has a finding that would block it"
    with scenarios {
  (term, found_on, date) = each(
    (`"banned": ["chlorpyrifos"]`, "2027-03-04", "2027-03-05"),
    (`"banned": ["chlorpyrifos"]`, "2027-03-03", "2027-03-04"),
    (`"banned": ["chlorpyrifos"]`, "2027-03-05", "2027-03-04"),
    (`"residue_limits": {"chlorpyrifos": 0.29}`, "2027-03-04", "2027-03-05"),
    (`"residue_limits": {"chlorpyrifos": 0.3}`, "2027-03-04", "2027-03-04, and test as below"),
  )

  var farm = Farm()
  farm.spray("T1", "2027-02-25", "Manco 80", ["A"])
  farm.cut("H1", "A", "2027-03-01")
  farm.cut("H2", "A", found_on)
  farm.lab_test("R1", ["H2"], :before_wash, [("chlorpyrifos", 0.3)])
  farm.buyer("Hamburg", [`"waiting_days": {"mancozeb": 7}`, `"testing": "if_exposed"`, term])

  expect farm.run("harvests", "H1").stdout.contains("(put off cutting until {date})")
}

test "a mixed lot's date can be later than each harvest's own, in any order of lots"
    with scenarios {
  // Waiting for H1 takes H2 into T2's waiting period, and waiting for that takes H1 into T3's.
  var farm = Farm()
  farm.spray("T1", "2027-02-25", "Manco 80", ["A"])
  farm.spray("T2", "2027-03-04", "Manco 80", ["C"])
  farm.spray("T3", "2027-03-10", "Manco 80", ["A"])
  farm.spray("T4", "2027-03-15", "Crown Dip", ["C"])
  farm.cut("H1", "A", "2027-03-01")
  farm.cut("H2", "C", "2027-03-01")
  farm.pack("L1", ["H1"])
  farm.pack("L2", ["H1", "H2"])
  farm.pack("L3", ["H2"])
  farm.buyer("Hamburg", [
    `"waiting_days": {"mancozeb": 7}`,
    `"residue_limits": {"imazalil": 0.5}`,
    `"testing": "if_exposed"`,
  ])

  expect farm.run("lots", "L2 L1 L3 L2") == printed("""
    Lot L2
      refused: Hamburg (put off cutting until 2027-03-17, and test as below)
        H1, mancozeb: inside the waiting period of 7 days
          T1: 800 g/ha on 2027-02-25
        then test H2 for imazalil, after its wash, to 0.5 mg/kg or finer
    Lot L1
      refused: Hamburg (put off cutting until 2027-03-04)
        H1, mancozeb: inside the waiting period of 7 days
          T1: 800 g/ha on 2027-02-25
    Lot L3
      permitted: Hamburg
    Lot L2
      refused: Hamburg (put off cutting until 2027-03-17, and test as below)
        H1, mancozeb: inside the waiting period of 7 days
          T1: 800 g/ha on 2027-02-25
        then test H2 for imazalil, after its wash, to 0.5 mg/kg or finer
    """)
}

test "a later finding moves a ban's date, calls for a limit's test, and is otherwise ignored"
    with scenarios {
  var farm = Farm()
  farm.spray("T1", "2027-02-25", "Manco 80", ["A"])
  farm.cut("H1", "A", "2027-03-01")
  farm.cut("H2", "A", "2027-03-04")
  farm.lab_test("R1", ["H2"], :before_wash, [("chlorpyrifos", 0.3)])
  farm.pack("L1", ["H1"])
  farm.buyer("Hamburg", [
    `"banned": ["chlorpyrifos"]`,
    `"waiting_days": {"mancozeb": 7}`,
    `"testing": "if_exposed"`,
  ])
  farm.buyer("Oslo", [
    `"residue_limits": {"chlorpyrifos": 0.3}`,
    `"waiting_days": {"mancozeb": 7}`,
    `"testing": "if_exposed"`,
  ])
  farm.buyer("Yokohama", [`"waiting_days": {"mancozeb": 7}`, `"testing": "if_exposed"`])

  expect farm.run("lots") == printed("""
    Lot L1
      refused: Hamburg (put off cutting until 2027-03-05)
        H1, mancozeb: inside the waiting period of 7 days
          T1: 800 g/ha on 2027-02-25
      refused: Oslo (put off cutting until 2027-03-04, and test as below)
        H1, mancozeb: inside the waiting period of 7 days
          T1: 800 g/ha on 2027-02-25
        then test H1 for chlorpyrifos, after its wash, to 0.3 mg/kg or finer
      refused: Yokohama (put off cutting until 2027-03-04)
        H1, mancozeb: inside the waiting period of 7 days
          T1: 800 g/ha on 2027-02-25
    """)
}
