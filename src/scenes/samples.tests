// Which tests `samples` says to order.
import server/scenarios
import ./farms { Farm, printed }

test "samples lists the tests to order for each buyer, for all lots or some" with scenarios {
  var farm = Farm()
  farm.spray("T1", "2027-03-01", "Manco Flow", ["A", "B", "E"])
  farm.spray("T2", "2027-03-01", "Manco 80", ["C", "D"])
  farm.spray("T3", "2027-03-01", "Clor 48", ["E"])
  farm.cut("H1", "A", "2027-03-18")
  farm.cut("H2", "A", "2027-03-10")
  farm.cut("H3", "C", "2027-03-10")
  farm.cut("H4", "D", "2027-03-10")
  farm.cut("H5", "B", "2027-03-17")
  farm.cut("H6", "E", "2027-03-09")
  farm.add_to_tank("W1", "2027-03-17", "Crown Dip")
  farm.wash("W2", "2027-03-17", ["H5"])
  farm.pack("L1", ["H1"])
  farm.pack("L2", ["H2", "H4", "H3"])
  farm.pack("L3", ["H5"])
  farm.pack("L4", ["H6"])
  farm.buyer("Hamburg", [
    `"banned": ["chlorpyrifos"]`,
    `"residue_limits": {"imazalil": 2, "mancozeb": 0.05}`,
    `"testing": "if_exposed"`,
    `"screen_days": 7`,
  ])
  farm.buyer("Yokohama", [
    `"residue_limits": {"imazalil": 0, "mancozeb": 2}`,
    `"testing": "if_exposed"`,
  ])
  farm.buyer("Valparaíso", [`"waiting_days": {"mancozeb": 3}`])

  expect farm.run("samples") == printed("""
    Hamburg
      test H3 for mancozeb, after its wash, to 0.05 mg/kg or finer
      test H5 for imazalil, after its wash, to 2 mg/kg or finer
      test H1 for mancozeb, after its wash, to 0.05 mg/kg or finer
    Yokohama
      test H6 for mancozeb, after its wash, to 2 mg/kg or finer
      test H2 for mancozeb, after its wash, to 2 mg/kg or finer
      test H3 for mancozeb, after its wash, to 2 mg/kg or finer
      test H4 for mancozeb, after its wash, to 2 mg/kg or finer
      test H1 for mancozeb, after its wash, to 2 mg/kg or finer
    Valparaíso
      nothing to test
    """)

  for_some = printed("""
    Hamburg
      test H5 for imazalil, after its wash, to 2 mg/kg or finer
      test H5 for mancozeb, after its wash, to 0.05 mg/kg or finer
    Yokohama
      test H1 for mancozeb, after its wash, to 2 mg/kg or finer
    Valparaíso
      nothing to test
    """)
  expect farm.run("samples", "L3 L1") == for_some
  expect farm.run("samples", "L1 L3 L1") == for_some
}

test "samples lists the harvest that was sprayed more often" with scenarios {
  var farm = Farm()
  farm.spray("T1", "2027-03-07", "Manco 80", ["C"])
  farm.spray("T2", "2027-03-08", "Manco 80", ["A", "C"])
  farm.cut("H1", "A", "2027-03-10")
  farm.cut("H2", "C", "2027-03-10")
  farm.pack("L1", ["H1"])
  farm.pack("L2", ["H2"])
  farm.buyer("Hamburg", [`"residue_limits": {"mancozeb": 1}`, `"screen_days": 7`])

  expect farm.run("samples") == printed("""
    Hamburg
      test H2 for mancozeb, after its wash, to 1 mg/kg or finer
    """)
}
