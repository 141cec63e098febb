// The date that a refusal says to wait for, and the tests that come with it.
import server/scenarios
import ./farms { Farm }

test "a date says which harvest to test, even if it isn't the one that's put off" with scenarios {
  // Only H1's cut is put off. It then meets T2, and brings that to H2 in the water.
  var farm = Farm()
  farm.spray("T1", "2027-02-25", "Manco 80", ["A"])
  farm.spray("T2", "2027-03-03", "Crown Dip", ["A"])
  farm.cut("H1", "A", "2027-03-01")
  farm.cut("H2", "B", "2027-03-04")
  farm.wash("W1", "2027-03-04", ["H1", "H2"])
  farm.buyer("Hamburg", [
    `"waiting_days": {"mancozeb": 7}`,
    `"residue_limits": {"imazalil": 0.01}`,
    `"testing": "if_exposed"`,
  ])

  stdout = farm.run("harvests", "H2").stdout
  expect stdout.contains("put off cutting until 2027-03-04")
  expect stdout.contains("    then test H2 for imazalil, after its wash, to 0.01 mg/kg or finer\n")
}

test "a date skips a day on which the block's fruit has a finding that would block it"
    with scenarios {
  (term, found_on, date) = each(
    (`"banned": ["chlorpyrifos"]`, "2027-03-04", "2027-03-05"),
    (`"banned": ["chlorpyrifos"]`, "2027-03-03", "2027-03-04"),
    (`"banned": ["chlorpyrifos"]`, "2027-03-05", "2027-03-04"),
    (`"residue_limits": {"chlorpyrifos": 0.29}`, "2027-03-04", "2027-03-05"),
    (`"residue_limits": {"chlorpyrifos": 0.3}`, "2027-03-04", "2027-03-04, and test as below"),
  )

  var farm = Farm()
  farm.spray("T1", "2027-02-25", "Manco 80", ["A"])
  farm.cut("H1", "A", "2027-03-01")
  farm.cut("H2", "A", found_on)
  farm.lab_test("R1", ["H2"], :before_wash, [("chlorpyrifos", 0.3)])
  farm.buyer("Hamburg", [`"waiting_days": {"mancozeb": 7}`, `"testing": "if_exposed"`, term])

  expect farm.run("harvests", "H1").stdout.contains("(put off cutting until {date})")
}
