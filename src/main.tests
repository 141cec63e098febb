// These tests run the real main on a simulated machine.
import server/scenarios { CommandResult, run_command, start_command }
import ./example { example, example_with }

fn with_records(source: Str, scene: fn()) {
  scenarios.run(main, autostart: false, files: [("in", source)], scene)
}

fn refusal(message: Str) -> CommandResult {
  CommandResult { exit_code: 2, stderr: "clearance: {message}\n" }
}

const example_lots: Str = embed "../examples/lots.txt"

test "lots reports every lot" with scenarios {
  with_records(example, () => {
    expect run_command("lots in") == CommandResult { stdout: example_lots }
  })
}

test "harvests reports the ones that are asked for" with scenarios {
  with_records(example, () => {
    stdout = """
      Harvest H3
        permitted: Yokohama
        permitted: Valparaíso
        refused: Hamburg (no date to wait for)
          H3, chlorpyrifos: banned
            T3: drift on 2027-02-10

      """
    expect run_command("harvests in H3") == CommandResult { stdout }
  })
}

test "a date that runs into a later treatment comes with the test that it calls for"
    with scenarios {
  dipped = example_with(
    `"treatments": [`,
    `"treatments": [{"id": "T4", "date": "2027-03-03", "product": "Crown Dip",`
      + `"blocks": ["Guayacán"], "units_per_hectare": 1, "drift_meters": 0},`,
  )

  with_records(dipped, () => {
    blocker =
      "\n    H2, mancozeb: inside the waiting period of 7 days\n      T2: 860 g/ha on 2027-02-25\n"
    needed = "    then test H2 for imazalil, after its wash, to 0.01 mg/kg or finer\n"
    stdout = example_lots.replace("){blocker}", ", and test as below){blocker}{needed}")
    expect run_command("lots in") == CommandResult { stdout }
  })
}

test "a date says which harvest to test, even if it isn't the one that's put off" with scenarios {
  // Only H1's cut is put off. It then meets T2, and brings that to H2 in the water.
  source = `
    {
      "ingredients": ["zinc", "copper"],
      "products": [
        {"name": "Z", "grams_per_unit": {"zinc": 1}}, {"name": "C", "grams_per_unit": {"copper": 1}}
      ],
      "blocks": [
        {"id": "A", "outline": [[0, 0], [9, 0], [0, 9]]},
        {"id": "B", "outline": [[50, 0], [59, 0], [50, 9]]}
      ],
      "treatments": [
        {"id": "T1", "date": "2027-02-25", "product": "Z", "blocks": ["A"],
         "units_per_hectare": 1, "drift_meters": 0},
        {"id": "T2", "date": "2027-03-03", "product": "C", "blocks": ["A"],
         "units_per_hectare": 1, "drift_meters": 0}
      ],
      "harvests": [
        {"id": "H1", "block": "A", "date": "2027-03-01"},
        {"id": "H2", "block": "B", "date": "2027-03-04"}
      ],
      "tanks": ["M"],
      "tank_log": [{"id": "W", "date": "2027-03-04", "tank": "M", "event": {"wash": ["H1", "H2"]}}],
      "lab_tests": [],
      "lots": [],
      "buyers": [
        {"name": "Hamburg", "waiting_days": {"zinc": 7}, "residue_limits": {"copper": 0.01},
         "testing": "if_exposed"}
      ]
    }
    `

  with_records(source, () => {
    stdout = run_command("harvests in H2").stdout
    expect stdout.contains("put off cutting until 2027-03-04")
    expect stdout.contains("    then test H2 for copper, after its wash, to 0.01 mg/kg or finer\n")
  })
}

test "exposures lists what reached a harvest" with scenarios {
  with_records(example, () => {
    stdout = """
      Harvest H4
        chlorpyrifos
          T3: drift on 2027-02-10, in wash water from H3
        imazalil
          W5: added to the wash water
        mancozeb
          T1: 1200 g/ha on 2027-02-01

      """
    expect run_command("exposures in H4") == CommandResult { stdout }
  })
}

test "a wrong file, id or command prints no verdict" with scenarios {
  with_records(example, () => {
    expect run_command("lots x") == refusal(`"x": no such file or folder`)
    expect run_command("lots in L1 H1") == refusal(`there's no lot "H1"`)
    expect run_command("exposures in L1") == refusal(`there's no harvest "L1"`)
    expect run_command("ship in") is CommandResult { exit_code: 2, stdout: "", .. }
  })
}

test "a mistake in the records prints no verdict" with scenarios {
  (original, replacement, message) = each(
    (
      `["chlorpyrifos"]`,
      `["clorpirifos"]`,
      `Hamburg names the ingredient "clorpirifos", which isn't listed`,
    ),
    (`"R1"`, `"T1"`, `the record "T1" is listed twice`),
    (`"wash": ["H2"]`, `"wash": ["H3"]`, "W2 washes H3 before it was cut"),
    ("1.5", "-1.5", `"treatments[0].units_per_hectare": must be at least 0`),
  )

  with_records(example_with(original, replacement), () => {
    expect run_command("lots in") == refusal(message)
  })
}

test "a block whose corners are out of order prints no verdict" with scenarios {
  // The neighbor's field is 20 m from the middle of Laurel's east side, which the mistake removes.
  crossed = example_with(
    `[620800, 9640200], [620600, 9640200]`,
    `[620600, 9640200], [620800, 9640200]`,
  )
    .replace(
      `[620820, 9640000], [621000, 9640000], [620820, 9640200]`,
      `[620820, 9640100], [621000, 9640000], [621000, 9640200]`,
    )

  with_records(crossed, () => {
    expect run_command("harvests in H3") == refusal(
      "the outline of Laurel runs into itself between [620800, 9640000] and [620600, 9640200]"
    )
  })
}

// Lists these ids and outlines ahead of the example's own blocks.
fn example_with_blocks(blocks: [(Str, Str)]) -> Text {
  added = blocks.map(((id, outline)) => `{"id": "` + id + `", "outline": ` + outline + `},`)
  example_with(`{"id": "Ceibo"`, added.join("") + `{"id": "Ceibo"`)
}

test "blocks that overlap print no report, even if nothing was cut or sprayed on them"
    with scenarios {
  farm = "[[619900, 9639900], [620250, 9639900], [620250, 9640900], [619900, 9640900]]"
  wide = "[[0, 100], [500, 100], [500, 140], [0, 140]]"
  tall = "[[60, 600], [90, 600], [90, -400], [60, -400]]"
  north = "[[500, 0], [700, 0], [700, 200], [500, 200]]"
  norte = "[[500, 200], [700, 200], [700, 0], [500, 0]]"
  (source, names) = each(
    (example_with_blocks([("Farm", farm)]), `"Farm" and "Ceibo"`),
    (example_with_blocks([("Wide", wide), ("Tall", tall)]), `"Wide" and "Tall"`),
    (example_with_blocks([("North", north), ("Norte", norte)]), `"North" and "Norte"`),
  )

  with_records(source, () => {
    for command in ["lots", "harvests", "exposures"] {
      expect run_command("{command} in")
        == refusal("the blocks {names} overlap by more than 5% of the smaller one's area")
    }
  })
}

test "blocks that share a sliver or a border count as touching" with scenarios {
  east = "[[620192, 9640000], [620292, 9639800], [620292, 9640400], [620192, 9640200]]"
  ell = "[[619900, 9639900], [620150, 9639900], [620150, 9640000], [620000, 9640000],"
    + "[620000, 9640200], [619900, 9640200]]"
  source = example_with_blocks([("East", east), ("Ell", ell)]).replace(
    `"treatments": [`,
    `"treatments": [{"id": "T4", "date": "2027-02-01", "product": "Clor 48",`
      + `"blocks": ["East", "Ell"], "units_per_hectare": 1, "drift_meters": 0},`
      + `{"id": "T5", "date": "2027-02-02", "product": "Manco 80",`
      + `"blocks": ["East"], "units_per_hectare": 1, "drift_meters": 1},`,
  )

  with_records(source, () => {
    stdout = """
      Harvest H1
        mancozeb
          T5: drift on 2027-02-02
          T1: 1200 g/ha on 2027-02-01

      """
    expect run_command("exposures in H1") == CommandResult { stdout }
  })
}

// Two blocks that are far apart, with these harvests and then these other lists.
fn two_blocks(harvests: [(Str, Str, Str)], lists: Str) -> Text {
  listed = harvests.map(
    ((id, block, date)) => "\{\"id\": \"{id}\", \"block\": \"{block}\", \"date\": \"{date}\"}"
  )

  others = `
    "ingredients": ["mancozeb", "chlorpyrifos", "imazalil"],
    "products": [
      {"name": "Manco", "grams_per_unit": {"mancozeb": 800}},
      {"name": "Crown Dip", "grams_per_unit": {"imazalil": 500}}
    ],
    "blocks": [
      {"id": "A", "outline": [[0, 0], [200, 0], [200, 200], [0, 200]]},
      {"id": "B", "outline": [[500, 0], [700, 0], [700, 200], [500, 200]]}
    ],
    "tanks": ["Dip", "Plain"]
    `

  "\{\"harvests\": [{listed.join(", ")}], {lists}, {others}}"
}

const march_1 = "2027-03-01"

test "a finding counts against the rest of that day's cut, and no other" with scenarios {
  harvests = [
    ("H1", "A", march_1),
    ("H2", "A", march_1),
    ("H3", "A", "2027-03-02"),
    ("H4", "B", march_1),
  ]

  lists = `
    "treatments": [], "tank_log": [],
    "lab_tests": [{"id": "R1", "harvests": ["H1"], "stage": "before_wash",
      "results": {"chlorpyrifos": {"found": 0.3, "reporting_limit": 0.01}}}],
    "lots": [
      {"id": "L1", "harvests": ["H1"]}, {"id": "L2", "harvests": ["H2"]},
      {"id": "L3", "harvests": ["H3"]}, {"id": "L4", "harvests": ["H4"]}
    ],
    "buyers": [{"name": "Hamburg", "banned": ["chlorpyrifos"]}]
    `

  with_records(two_blocks(harvests, lists), () => {
    stdout = """
      Lot L1
        refused: Hamburg (no date to wait for)
          H1, chlorpyrifos: banned
            R1: found by a laboratory
      Lot L2
        refused: Hamburg (no date to wait for)
          H2, chlorpyrifos: banned
            R1: found by a laboratory in H1
      Lot L3
        permitted: Hamburg
      Lot L4
        permitted: Hamburg

      """
    expect run_command("lots in") == CommandResult { stdout }
  })
}

test "the rest of the cut passes a finding on, unless an additive may explain it" with scenarios {
  harvests = [("H1", "A", march_1), ("H2", "A", march_1), ("H3", "B", march_1)]

  lists = `
    "treatments": [], "lots": [], "buyers": [],
    "tank_log": [
      {"id": "W1", "date": "2027-03-01", "tank": "Dip", "event": {"add": "Crown Dip"}},
      {"id": "W2", "date": "2027-03-01", "tank": "Dip", "event": {"wash": ["H1"]}},
      {"id": "W3", "date": "2027-03-01", "tank": "Plain", "event": {"wash": ["H2"]}},
      {"id": "W4", "date": "2027-03-01", "tank": "Plain", "event": {"wash": ["H3"]}}
    ],
    "lab_tests": [{"id": "R1", "harvests": ["H1"], "stage": "after_wash", "results": {
      "imazalil": {"found": 0.5, "reporting_limit": 0.01},
      "chlorpyrifos": {"found": 0.02, "reporting_limit": 0.01},
      "mancozeb": {"found": 0, "reporting_limit": 0.01}
    }}]
    `

  with_records(two_blocks(harvests, lists), () => {
    stdout = """
      Harvest H2
        chlorpyrifos
          R1: found by a laboratory in H1
      Harvest H3
        chlorpyrifos
          R1: found by a laboratory in H1, in wash water from H2

      """
    expect run_command("exposures in H2 H3") == CommandResult { stdout }
  })
}

test "a result can put the rest of the cut over a limit, but can't clear it" with scenarios {
  harvests = [("H1", "A", march_1), ("H2", "A", march_1), ("H3", "A", march_1)]

  lists = `
    "treatments": [], "tank_log": [], "lots": [],
    "lab_tests": [
      {"id": "R1", "harvests": ["H1"], "stage": "after_wash",
       "results": {"mancozeb": {"found": 0.3, "reporting_limit": 0.01}}},
      {"id": "R2", "harvests": ["H3"], "stage": "after_wash",
       "results": {"mancozeb": {"found": 0, "reporting_limit": 0.01}}}
    ],
    "buyers": [
      {"name": "Oslo", "residue_limits": {"mancozeb": 0.1}},
      {"name": "Genoa", "residue_limits": {"mancozeb": 2}, "testing": "if_exposed"}
    ]
    `

  with_records(two_blocks(harvests, lists), () => {
    stdout = """
      Harvest H1
        permitted: Genoa
        refused: Oslo (no date to wait for)
          H1, mancozeb: residue over the limit of 0.1 mg/kg
            R1: found 0.3 mg/kg
      Harvest H2
        refused: Oslo (no date to wait for)
          H2, mancozeb: residue over the limit of 0.1 mg/kg
            R1: found 0.3 mg/kg in H1
        refused: Genoa (no date to wait for)
          H2, mancozeb: no test proves the limit of 2 mg/kg
            R1: found by a laboratory in H1
      Harvest H3
        permitted: Genoa
        refused: Oslo (no date to wait for)
          H3, mancozeb: residue over the limit of 0.1 mg/kg
            R1: found 0.3 mg/kg in H1

      """
    expect run_command("harvests in") == CommandResult { stdout }
  })
}

test "a pooled sample names the first harvest of each cut that it lists" with scenarios {
  harvests = [
    ("H1", "A", march_1),
    ("H2", "A", march_1),
    ("H3", "A", march_1),
    ("H4", "B", march_1),
    ("H5", "B", march_1),
  ]

  lists = `
    "treatments": [], "tank_log": [], "lots": [], "buyers": [],
    "lab_tests": [{"id": "R1", "harvests": ["H4", "H2", "H1"], "stage": "before_wash",
      "results": {"chlorpyrifos": {"found": 0.05, "reporting_limit": 0.01}}}]
    `

  with_records(two_blocks(harvests, lists), () => {
    stdout = """
      Harvest H1
        chlorpyrifos
          R1: found by a laboratory
      Harvest H3
        chlorpyrifos
          R1: found by a laboratory in H2
      Harvest H5
        chlorpyrifos
          R1: found by a laboratory in H4

      """
    expect run_command("exposures in H1 H3 H5") == CommandResult { stdout }
  })
}

test "an additive explains a pooled finding only in the harvests that it reached" with scenarios {
  harvests = [("H1", "A", march_1), ("H2", "A", march_1), ("H3", "A", march_1)]
  lists = `
    "treatments": [], "lots": [], "buyers": [],
    "tank_log": [
      {"id": "W1", "date": "2027-03-01", "tank": "Dip", "event": {"wash": ["H2"]}},
      {"id": "W2", "date": "2027-03-01", "tank": "Dip", "event": {"add": "Crown Dip"}},
      {"id": "W3", "date": "2027-03-01", "tank": "Dip", "event": {"wash": ["H1"]}}
    ],
    "lab_tests": [{"id": "R1", "harvests": ["H1", "H2"], "stage": "after_wash",
      "results": {"imazalil": {"found": 0.5, "reporting_limit": 0.01}}}]
    `

  with_records(two_blocks(harvests, lists), () => {
    expect run_command("exposures in H3").stdout
      == "Harvest H3\n  imazalil\n    R1: found by a laboratory in H2\n"
  })
}

test "a date skips a day on which the block's fruit has a finding that would block it"
    with scenarios {
  (term, found_on, date) = each(
    (`"banned": ["chlorpyrifos"]`, "2027-03-04", "2027-03-05"),
    (`"banned": ["chlorpyrifos"]`, "2027-03-03", "2027-03-04"),
    (`"banned": ["chlorpyrifos"]`, "2027-03-05", "2027-03-04"),
    (`"residue_limits": {"chlorpyrifos": 0.29}`, "2027-03-04", "2027-03-05"),
    (`"residue_limits": {"chlorpyrifos": 0.3}`, "2027-03-04", "2027-03-04, and test as below"),
  )

  lists = `
    "tank_log": [], "lots": [],
    "treatments": [{"id": "T1", "date": "2027-02-25", "product": "Manco", "blocks": ["A"],
      "units_per_hectare": 1, "drift_meters": 0}],
    "lab_tests": [{"id": "R1", "harvests": ["H2"], "stage": "before_wash",
      "results": {"chlorpyrifos": {"found": 0.3, "reporting_limit": 0.01}}}],
    "buyers": [{"name": "Hamburg", "waiting_days": {"mancozeb": 7}, "testing": "if_exposed", TERM}]
    `

  source = two_blocks([("H1", "A", march_1), ("H2", "A", found_on)], lists.replace("TERM", term))
  with_records(source, () => {
    expect run_command("harvests in H1").stdout.contains("(put off cutting until {date})")
  })
}

test "a reader that goes away ends the command with 141" with scenarios {
  with_records(example, () => {
    process = start_command("lots in")
    process.close_output()
    expect process.wait_for_exit(1m) == 141
  })
}
