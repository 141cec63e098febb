// These tests run the real main on a simulated machine.
import server/scenarios { CommandResult, run_command, start_command }
import ./example { example, example_with }
import ./scenes/farms { refusal }

fn with_records(source: Str, scene: fn()) {
  scenarios.run(main, autostart: false, files: [("in", source)], scene)
}

const example_lots: Str = embed "../examples/lots.txt"

test "lots reports every lot" with scenarios {
  with_records(example, () => {
    expect run_command("lots in") == CommandResult { stdout: example_lots }
  })
}

test "harvests reports the ones that are asked for" with scenarios {
  with_records(example, () => {
    stdout = """
      Harvest H3
        permitted: Yokohama
        permitted: Valparaíso
        refused: Hamburg (no date to wait for)
          H3, chlorpyrifos: banned
            T3: drift on 2027-02-10

      """
    expect run_command("harvests in H3") == CommandResult { stdout }
  })
}

test "a date that runs into a later treatment comes with the test that it calls for"
    with scenarios {
  dipped = example_with(
    `"treatments": [`,
    `"treatments": [{"id": "T4", "date": "2027-03-03", "product": "Crown Dip",`
      + `"blocks": ["Guayacán"], "units_per_hectare": 1, "drift_meters": 0},`,
  )

  with_records(dipped, () => {
    blocker =
      "\n    H2, mancozeb: inside the waiting period of 7 days\n      T2: 860 g/ha on 2027-02-25\n"
    needed = "    then test H2 for imazalil, after its wash, to 0.01 mg/kg or finer\n"
    stdout = example_lots.replace("){blocker}", ", and test as below){blocker}{needed}")
    expect run_command("lots in") == CommandResult { stdout }
  })
}

test "exposures lists what reached a harvest" with scenarios {
  with_records(example, () => {
    stdout = """
      Harvest H4
        chlorpyrifos
          T3: drift on 2027-02-10, in wash water from H3
        imazalil
          W5: added to the wash water
        mancozeb
          T1: 1200 g/ha on 2027-02-01

      """
    expect run_command("exposures in H4") == CommandResult { stdout }
  })
}

test "a wrong file, id or command prints no verdict" with scenarios {
  with_records(example, () => {
    expect run_command("lots x") == refusal(`"x": no such file or folder`)
    expect run_command("lots in L1 H1") == refusal(`there's no lot "H1"`)
    expect run_command("exposures in L1") == refusal(`there's no harvest "L1"`)
    expect run_command("samples in L1 H1") == refusal(`there's no lot "H1"`)
    expect run_command("ship in") is CommandResult { exit_code: 2, stdout: "", .. }
  })
}

test "a mistake in the records prints no verdict" with scenarios {
  (original, replacement, message) = each(
    (
      `["chlorpyrifos"]`,
      `["clorpirifos"]`,
      `Hamburg names the ingredient "clorpirifos", which isn't listed`,
    ),
    (`"R1"`, `"T1"`, `the record "T1" is listed twice`),
    (`"wash": ["H2"]`, `"wash": ["H3"]`, "W2 washes H3 before it was cut"),
    ("1.5", "-1.5", `"treatments[0].units_per_hectare": must be at least 0`),
  )

  with_records(example_with(original, replacement), () => {
    expect run_command("lots in") == refusal(message)
  })
}

test "a reader that goes away ends the command with 141" with scenarios {
  with_records(example, () => {
    process = start_command("lots in")
    process.close_output()
    expect process.wait_for_exit(1m) == 141
  })
}

// Five blocks in a row, with these other lists. Only A and B are near enough for drift.
fn five_blocks(lists: Str) -> Text {
  others = `
    "ingredients": ["mancozeb", "imazalil", "chlorpyrifos"],
    "products": [
      {"name": "Manco 80", "grams_per_unit": {"mancozeb": 800}},
      {"name": "Manco Flow", "grams_per_unit": {"mancozeb": 400}},
      {"name": "Crown Dip", "grams_per_unit": {"imazalil": 500}},
      {"name": "Crown Plus", "grams_per_unit": {"imazalil": 200}},
      {"name": "Clor 48", "grams_per_unit": {"chlorpyrifos": 480}}
    ],
    "blocks": [
      {"id": "A", "outline": [[0, 0], [100, 0], [100, 100], [0, 100]]},
      {"id": "B", "outline": [[120, 0], [220, 0], [220, 100], [120, 100]]},
      {"id": "C", "outline": [[400, 0], [500, 0], [500, 100], [400, 100]]},
      {"id": "D", "outline": [[600, 0], [700, 0], [700, 100], [600, 100]]},
      {"id": "E", "outline": [[800, 0], [900, 0], [900, 100], [800, 100]]}
    ],
    "tanks": ["Main"]
    `

  "\{{lists}, {others}}"
}

test "a screen clears fruit that's cut up to screen_days later, and the report names it"
    with scenarios {
  lists = `
    "treatments": [], "tank_log": [],
    "harvests": [
      {"id": "H1", "block": "A", "date": "2027-03-10"},
      {"id": "H2", "block": "B", "date": "2027-03-10"},
      {"id": "H3", "block": "C", "date": "2027-03-17"},
      {"id": "H4", "block": "C", "date": "2027-03-18"},
      {"id": "H5", "block": "C", "date": "2027-03-09"}
    ],
    "lab_tests": [
      {"id": "R1", "harvests": ["H1"], "stage": "after_wash",
       "results": {"mancozeb": {"found": 0, "reporting_limit": 0.01},
                   "imazalil": {"found": 0.3, "reporting_limit": 0.01}}}
    ],
    "lots": [
      {"id": "L1", "harvests": ["H3", "H1", "H2"]},
      {"id": "L2", "harvests": ["H2", "H4", "H5"]}
    ],
    "buyers": [
      {"name": "Hamburg", "residue_limits": {"imazalil": 2, "mancozeb": 0.05}, "screen_days": 7},
      {"name": "Yokohama", "residue_limits": {"mancozeb": 0.05}}
    ]
    `

  stdout = """
    Lot L1
      permitted: Hamburg
        H3, imazalil: screened by R1 of H1
        H3, mancozeb: screened by R1 of H1
        H2, imazalil: screened by R1 of H1
        H2, mancozeb: screened by R1 of H1
      refused: Yokohama (no date to wait for)
        H3, mancozeb: no test proves the limit of 0.05 mg/kg
        H2, mancozeb: no test proves the limit of 0.05 mg/kg
    Lot L2
      refused: Hamburg (no date to wait for)
        H4, imazalil: no test proves the limit of 2 mg/kg
        H4, mancozeb: no test proves the limit of 0.05 mg/kg
        H5, imazalil: no test proves the limit of 2 mg/kg
        H5, mancozeb: no test proves the limit of 0.05 mg/kg
      refused: Yokohama (no date to wait for)
        H2, mancozeb: no test proves the limit of 0.05 mg/kg
        H4, mancozeb: no test proves the limit of 0.05 mg/kg
        H5, mancozeb: no test proves the limit of 0.05 mg/kg

    """
  with_records(five_blocks(lists), () => {
    expect run_command("lots in") == CommandResult { stdout }
  })
}

test "a screen doesn't clear a heavier, fresher or more direct dose" with scenarios {
  lists = `
    "tank_log": [], "lots": [],
    "treatments": [
      {"id": "T1", "date": "2027-03-05", "product": "Manco 80", "blocks": ["C"],
       "units_per_hectare": 1, "drift_meters": 0},
      {"id": "T2", "date": "2027-03-07", "product": "Manco Flow", "blocks": ["D"],
       "units_per_hectare": 2, "drift_meters": 0},
      {"id": "T3", "date": "2027-03-02", "product": "Manco Flow", "blocks": ["E"],
       "units_per_hectare": 2.5, "drift_meters": 0},
      {"id": "T4", "date": "2027-03-09", "product": "Manco Flow", "blocks": ["A"],
       "units_per_hectare": 1, "drift_meters": 30}
    ],
    "harvests": [
      {"id": "H1", "block": "C", "date": "2027-03-10"},
      {"id": "H2", "block": "B", "date": "2027-03-10"},
      {"id": "H3", "block": "D", "date": "2027-03-12"},
      {"id": "H4", "block": "D", "date": "2027-03-11"},
      {"id": "H5", "block": "E", "date": "2027-03-12"},
      {"id": "H6", "block": "A", "date": "2027-03-10"},
      {"id": "H7", "block": "B", "date": "2027-03-11"}
    ],
    "lab_tests": [
      {"id": "R1", "harvests": ["H1"], "stage": "after_wash",
       "results": {"mancozeb": {"found": 0.02, "reporting_limit": 0.01}}},
      {"id": "R2", "harvests": ["H2"], "stage": "after_wash",
       "results": {"mancozeb": {"found": 0, "reporting_limit": 0.01}}}
    ],
    "buyers": [
      {"name": "Hamburg", "residue_limits": {"mancozeb": 0.05}, "testing": "if_exposed",
       "screen_days": 30}
    ]
    `

  stdout = """
    Harvest H3
      permitted: Hamburg
        H3, mancozeb: screened by R1 of H1
    Harvest H4
      refused: Hamburg (no date to wait for)
        H4, mancozeb: no test proves the limit of 0.05 mg/kg
          T2: 800 g/ha on 2027-03-07
    Harvest H5
      refused: Hamburg (no date to wait for)
        H5, mancozeb: no test proves the limit of 0.05 mg/kg
          T3: 1000 g/ha on 2027-03-02
    Harvest H6
      refused: Hamburg (no date to wait for)
        H6, mancozeb: no test proves the limit of 0.05 mg/kg
          T4: 400 g/ha on 2027-03-09
    Harvest H7
      permitted: Hamburg
        H7, mancozeb: screened by R2 of H2

    """
  with_records(five_blocks(lists), () => {
    expect run_command("harvests in H3 H4 H5 H6 H7") == CommandResult { stdout }
  })
}

test "a screen needs the same additives, and a sample that's fit to check the limit"
    with scenarios {
  lists = `
    "treatments": [], "lots": [],
    "harvests": [
      {"id": "H1", "block": "A", "date": "2027-03-10"},
      {"id": "H2", "block": "C", "date": "2027-03-11"},
      {"id": "H3", "block": "D", "date": "2027-03-12"},
      {"id": "H4", "block": "E", "date": "2027-03-12"}
    ],
    "tank_log": [
      {"id": "W1", "date": "2027-03-10", "tank": "Main", "event": {"add": "Crown Dip"}},
      {"id": "W2", "date": "2027-03-10", "tank": "Main", "event": {"wash": ["H1"]}},
      {"id": "W3", "date": "2027-03-11", "tank": "Main", "event": "refill"},
      {"id": "W4", "date": "2027-03-11", "tank": "Main", "event": {"add": "Crown Dip"}},
      {"id": "W5", "date": "2027-03-11", "tank": "Main", "event": {"wash": ["H2"]}},
      {"id": "W6", "date": "2027-03-12", "tank": "Main", "event": {"add": "Crown Plus"}},
      {"id": "W7", "date": "2027-03-12", "tank": "Main", "event": {"wash": ["H3"]}},
      {"id": "W8", "date": "2027-03-12", "tank": "Main", "event": "refill"},
      {"id": "W9", "date": "2027-03-12", "tank": "Main", "event": {"wash": ["H4"]}}
    ],
    "lab_tests": [
      {"id": "R1", "harvests": ["H1"], "stage": "after_wash",
       "results": {"imazalil": {"found": 0.3, "reporting_limit": 0.01}}},
      {"id": "R2", "harvests": ["H3", "H4"], "stage": "after_wash",
       "results": {"imazalil": {"found": 0, "reporting_limit": 0.01}}},
      {"id": "R3", "harvests": ["H3"], "stage": "before_wash",
       "results": {"imazalil": {"found": 0, "reporting_limit": 0.01}}},
      {"id": "R4", "harvests": ["H3"], "stage": "after_wash",
       "results": {"imazalil": {"found": 0, "reporting_limit": 5}}}
    ],
    "buyers": [
      {"name": "Hamburg", "residue_limits": {"imazalil": 2}, "screen_days": 7}
    ]
    `

  stdout = """
    Harvest H2
      permitted: Hamburg
        H2, imazalil: screened by R1 of H1
    Harvest H3
      refused: Hamburg (no date to wait for)
        H3, imazalil: no test proves the limit of 2 mg/kg
          W6: added to the wash water
          W4: added to the wash water
          R2: the sample mixed several harvests
          R3: the sample was taken before the wash
          R4: too coarse, as it can't measure below 5 mg/kg
    Harvest H4
      permitted: Hamburg
        H4, imazalil: screened by R1 of H1

    """
  with_records(five_blocks(lists), () => {
    expect run_command("harvests in H2 H3 H4") == CommandResult { stdout }
  })
}

test "a screen doesn't clear fruit that got more doses of an additive" with scenarios {
  lists = `
    "treatments": [], "lots": [],
    "harvests": [
      {"id": "H1", "block": "A", "date": "2027-03-01"},
      {"id": "H2", "block": "B", "date": "2027-03-01"},
      {"id": "H3", "block": "C", "date": "2027-03-01"},
      {"id": "H4", "block": "D", "date": "2027-03-01"}
    ],
    "tank_log": [
      {"id": "A1", "date": "2027-03-01", "tank": "Main", "event": {"add": "Crown Dip"}},
      {"id": "W1", "date": "2027-03-01", "tank": "Main", "event": {"wash": ["H1"]}},
      {"id": "W2", "date": "2027-03-01", "tank": "Main", "event": {"wash": ["H2"]}},
      {"id": "W3", "date": "2027-03-01", "tank": "Main", "event": {"wash": ["H2"]}},
      {"id": "A2", "date": "2027-03-01", "tank": "Main", "event": {"add": "Crown Dip"}},
      {"id": "W4", "date": "2027-03-01", "tank": "Main", "event": {"wash": ["H3"]}},
      {"id": "F1", "date": "2027-03-01", "tank": "Main", "event": "refill"},
      {"id": "A3", "date": "2027-03-01", "tank": "Main", "event": {"add": "Crown Dip"}},
      {"id": "W5", "date": "2027-03-01", "tank": "Main", "event": {"wash": ["H4"]}}
    ],
    "lab_tests": [
      {"id": "R1", "harvests": ["H1"], "stage": "after_wash",
       "results": {"imazalil": {"found": 0, "reporting_limit": 0.01}}}
    ],
    "buyers": [
      {"name": "Hamburg", "residue_limits": {"imazalil": 1}, "screen_days": 7}
    ]
    `

  stdout = """
    Harvest H1
      permitted: Hamburg
    Harvest H2
      permitted: Hamburg
        H2, imazalil: screened by R1 of H1
    Harvest H3
      refused: Hamburg (no date to wait for)
        H3, imazalil: no test proves the limit of 1 mg/kg
          A2: added to the wash water
          A1: added to the wash water
    Harvest H4
      permitted: Hamburg
        H4, imazalil: screened by R1 of H1

    """
  with_records(five_blocks(lists), () => {
    expect run_command("harvests in") == CommandResult { stdout }
  })
}

test "a screen doesn't clear fruit whose block got more in its last 28 days" with scenarios {
  lists = `
    "tank_log": [], "lots": [],
    "treatments": [
      {"id": "T1", "date": "2027-03-02", "product": "Manco 80", "blocks": ["D"],
       "units_per_hectare": 2, "drift_meters": 0},
      {"id": "T2", "date": "2027-03-03", "product": "Manco 80", "blocks": ["B", "C", "D"],
       "units_per_hectare": 1, "drift_meters": 0},
      {"id": "T3", "date": "2027-03-03", "product": "Manco Flow", "blocks": ["C"],
       "units_per_hectare": 1, "drift_meters": 0},
      {"id": "T4", "date": "2027-03-28", "product": "Manco 80", "blocks": ["B", "C", "D"],
       "units_per_hectare": 1, "drift_meters": 0},
      {"id": "T5", "date": "2027-03-28", "product": "Manco 80", "blocks": ["A"],
       "units_per_hectare": 2, "drift_meters": 0}
    ],
    "harvests": [
      {"id": "H1", "block": "A", "date": "2027-03-30"},
      {"id": "H2", "block": "B", "date": "2027-03-30"},
      {"id": "H3", "block": "C", "date": "2027-03-30"},
      {"id": "H4", "block": "D", "date": "2027-03-30"}
    ],
    "lab_tests": [
      {"id": "R1", "harvests": ["H1"], "stage": "after_wash",
       "results": {"mancozeb": {"found": 0.9, "reporting_limit": 0.01}}}
    ],
    "buyers": [
      {"name": "Hamburg", "residue_limits": {"mancozeb": 1}, "screen_days": 7}
    ]
    `

  stdout = """
    Harvest H2
      permitted: Hamburg
        H2, mancozeb: screened by R1 of H1
    Harvest H3
      refused: Hamburg (no date to wait for)
        H3, mancozeb: no test proves the limit of 1 mg/kg
          T2: 800 g/ha on 2027-03-03
          T3: 400 g/ha on 2027-03-03
          T4: 800 g/ha on 2027-03-28
    Harvest H4
      permitted: Hamburg
        H4, mancozeb: screened by R1 of H1

    """
  with_records(five_blocks(lists), () => {
    expect run_command("harvests in H2 H3 H4") == CommandResult { stdout }
  })
}

test "samples lists the harvest that was sprayed more often" with scenarios {
  lists = `
    "tank_log": [], "lab_tests": [],
    "treatments": [
      {"id": "T1", "date": "2027-03-07", "product": "Manco 80", "blocks": ["C"],
       "units_per_hectare": 1, "drift_meters": 0},
      {"id": "T2", "date": "2027-03-08", "product": "Manco 80", "blocks": ["A", "C"],
       "units_per_hectare": 1, "drift_meters": 0}
    ],
    "harvests": [
      {"id": "H1", "block": "A", "date": "2027-03-10"},
      {"id": "H2", "block": "C", "date": "2027-03-10"}
    ],
    "lots": [{"id": "L1", "harvests": ["H1"]}, {"id": "L2", "harvests": ["H2"]}],
    "buyers": [
      {"name": "Hamburg", "residue_limits": {"mancozeb": 1}, "screen_days": 7}
    ]
    `

  stdout = "Hamburg\n  test H2 for mancozeb, after its wash, to 1 mg/kg or finer\n"
  with_records(five_blocks(lists), () => {
    expect run_command("samples in") == CommandResult { stdout }
  })
}

test "a result over a buyer's limit stops its screens until the next sample" with scenarios {
  lists = `
    "treatments": [], "tank_log": [], "lots": [],
    "harvests": [
      {"id": "H1", "block": "A", "date": "2027-03-01"},
      {"id": "H2", "block": "C", "date": "2027-03-04"},
      {"id": "H3", "block": "D", "date": "2027-03-05"},
      {"id": "H4", "block": "C", "date": "2027-03-05"},
      {"id": "H5", "block": "A", "date": "2027-03-08"},
      {"id": "H6", "block": "E", "date": "2027-03-08"},
      {"id": "H7", "block": "C", "date": "2027-03-09"}
    ],
    "lab_tests": [
      {"id": "R1", "harvests": ["H1"], "stage": "after_wash",
       "results": {"mancozeb": {"found": 0, "reporting_limit": 0.01}}},
      {"id": "R2", "harvests": ["H3"], "stage": "before_wash",
       "results": {"mancozeb": {"found": 0.3, "reporting_limit": 0.1}}},
      {"id": "R3", "harvests": ["H6"], "stage": "after_wash",
       "results": {"mancozeb": {"found": 0, "reporting_limit": 0.01}}},
      {"id": "R4", "harvests": ["H5"], "stage": "after_wash",
       "results": {"mancozeb": {"found": 0, "reporting_limit": 0.01}}}
    ],
    "buyers": [
      {"name": "Hamburg", "residue_limits": {"mancozeb": 0.05}, "screen_days": 30},
      {"name": "Valparaíso", "residue_limits": {"mancozeb": 0.3}, "screen_days": 30}
    ]
    `

  stdout = """
    Harvest H2
      permitted: Hamburg
        H2, mancozeb: screened by R1 of H1
      permitted: Valparaíso
        H2, mancozeb: screened by R1 of H1
    Harvest H4
      permitted: Valparaíso
        H4, mancozeb: screened by R1 of H1
      refused: Hamburg (no date to wait for)
        H4, mancozeb: no test proves the limit of 0.05 mg/kg
    Harvest H7
      permitted: Hamburg
        H7, mancozeb: screened by R3 of H6
      permitted: Valparaíso
        H7, mancozeb: screened by R3 of H6

    """
  with_records(five_blocks(lists), () => {
    expect run_command("harvests in H2 H4 H7") == CommandResult { stdout }
  })
}

test "a screen lifts no other refusal, and doesn't count toward a date" with scenarios {
  lists = `
    "tank_log": [],
    "treatments": [
      {"id": "T1", "date": "2027-03-08", "product": "Manco 80", "blocks": ["A", "C"],
       "units_per_hectare": 1, "drift_meters": 0}
    ],
    "harvests": [
      {"id": "H1", "block": "A", "date": "2027-03-10"},
      {"id": "H2", "block": "C", "date": "2027-03-11"}
    ],
    "lab_tests": [
      {"id": "R1", "harvests": ["H1"], "stage": "after_wash",
       "results": {"mancozeb": {"found": 0, "reporting_limit": 0.01}}}
    ],
    "lots": [
      {"id": "L1", "harvests": ["H2"]}
    ],
    "buyers": [
      {"name": "Hamburg", "waiting_days": {"mancozeb": 7}, "residue_limits": {"mancozeb": 0.05},
       "screen_days": 30},
      {"name": "Yokohama", "banned": ["mancozeb"], "residue_limits": {"mancozeb": 0.05},
       "screen_days": 30}
    ]
    `

  stdout = """
    Lot L1
      refused: Hamburg (put off cutting until 2027-03-15, and test as below)
        H2, mancozeb: inside the waiting period of 7 days
          T1: 800 g/ha on 2027-03-08
        then test H2 for mancozeb, after its wash, to 0.05 mg/kg or finer
      refused: Yokohama (no date to wait for)
        H2, mancozeb: banned
          T1: 800 g/ha on 2027-03-08

    """
  with_records(five_blocks(lists), () => {
    expect run_command("lots in") == CommandResult { stdout }
  })
}

test "samples lists the tests to order for each buyer, for all lots or some" with scenarios {
  lists = `
    "lab_tests": [],
    "treatments": [
      {"id": "T1", "date": "2027-03-01", "product": "Manco Flow", "blocks": ["A", "B", "E"],
       "units_per_hectare": 1, "drift_meters": 0},
      {"id": "T2", "date": "2027-03-01", "product": "Manco 80", "blocks": ["C", "D"],
       "units_per_hectare": 1, "drift_meters": 0},
      {"id": "T3", "date": "2027-03-01", "product": "Clor 48", "blocks": ["E"],
       "units_per_hectare": 1, "drift_meters": 0}
    ],
    "harvests": [
      {"id": "H1", "block": "A", "date": "2027-03-18"},
      {"id": "H2", "block": "A", "date": "2027-03-10"},
      {"id": "H3", "block": "C", "date": "2027-03-10"},
      {"id": "H4", "block": "D", "date": "2027-03-10"},
      {"id": "H5", "block": "B", "date": "2027-03-17"},
      {"id": "H6", "block": "E", "date": "2027-03-09"}
    ],
    "tank_log": [
      {"id": "W1", "date": "2027-03-17", "tank": "Main", "event": {"add": "Crown Dip"}},
      {"id": "W2", "date": "2027-03-17", "tank": "Main", "event": {"wash": ["H5"]}}
    ],
    "lots": [
      {"id": "L1", "harvests": ["H1"]},
      {"id": "L2", "harvests": ["H2", "H4", "H3"]},
      {"id": "L3", "harvests": ["H5"]},
      {"id": "L4", "harvests": ["H6"]}
    ],
    "buyers": [
      {"name": "Hamburg", "banned": ["chlorpyrifos"],
       "residue_limits": {"imazalil": 2, "mancozeb": 0.05}, "testing": "if_exposed",
       "screen_days": 7},
      {"name": "Yokohama", "residue_limits": {"imazalil": 0, "mancozeb": 2},
       "testing": "if_exposed"},
      {"name": "Valparaíso", "waiting_days": {"mancozeb": 3}}
    ]
    `

  for_all = """
    Hamburg
      test H3 for mancozeb, after its wash, to 0.05 mg/kg or finer
      test H5 for imazalil, after its wash, to 2 mg/kg or finer
      test H1 for mancozeb, after its wash, to 0.05 mg/kg or finer
    Yokohama
      test H6 for mancozeb, after its wash, to 2 mg/kg or finer
      test H2 for mancozeb, after its wash, to 2 mg/kg or finer
      test H3 for mancozeb, after its wash, to 2 mg/kg or finer
      test H4 for mancozeb, after its wash, to 2 mg/kg or finer
      test H1 for mancozeb, after its wash, to 2 mg/kg or finer
    Valparaíso
      nothing to test

    """
  for_some = """
    Hamburg
      test H5 for imazalil, after its wash, to 2 mg/kg or finer
      test H5 for mancozeb, after its wash, to 0.05 mg/kg or finer
    Yokohama
      test H1 for mancozeb, after its wash, to 2 mg/kg or finer
    Valparaíso
      nothing to test

    """
  with_records(five_blocks(lists), () => {
    expect run_command("samples in") == CommandResult { stdout: for_all }
    expect run_command("samples in L3 L1") == CommandResult { stdout: for_some }
    expect run_command("samples in L1 L3 L1") == CommandResult { stdout: for_some }
  })
}

test "screen_days can't be negative" with scenarios {
  lists = `
    "treatments": [], "tank_log": [], "lab_tests": [],
    "harvests": [
      {"id": "H1", "block": "A", "date": "2027-03-10"}
    ],
    "lots": [
      {"id": "L1", "harvests": ["H1"]}
    ],
    "buyers": [
      {"name": "Hamburg", "residue_limits": {"mancozeb": 0.05}, "screen_days": -1}
    ]
    `

  with_records(five_blocks(lists), () => {
    expect run_command("samples in") == refusal(`"buyers[0].screen_days": must be at least 0`)
  })
}

// Block B is 10 m from A, and C is far from both.
fn three_blocks(lists: Str, bunch_days: Int = 84) -> Text {
  others = `
    "ingredients": ["chlorpyrifos", "mancozeb"],
    "products": [
      {"name": "Clor 48", "grams_per_unit": {"chlorpyrifos": 480}},
      {"name": "Manco 80", "grams_per_unit": {"mancozeb": 800}}
    ],
    "blocks": [
      {"id": "A", "outline": [[0, 0], [100, 0], [100, 100], [0, 100]]},
      {"id": "B", "outline": [[110, 0], [210, 0], [210, 100], [110, 100]]},
      {"id": "C", "outline": [[1000, 0], [1100, 0], [1100, 100], [1000, 100]]}
    ],
    "tanks": ["East", "West"]
    `

  "\{{lists}, {others}, \"bunch_days\": {bunch_days}}"
}

test "a spray breaks a ban for bunch_days and no longer, and those can't be under 60"
    with scenarios {
  lists = `
    "tank_log": [], "lab_tests": [],
    "treatments": [
      {"id": "T1", "date": "2027-01-01", "product": "Clor 48", "blocks": ["A"],
       "units_per_hectare": 1, "drift_meters": 30}
    ],
    "harvests": [
      {"id": "H1", "block": "A", "date": "2027-03-26"},
      {"id": "H2", "block": "A", "date": "2027-03-27"}
    ],
    "lots": [
      {"id": "L1", "harvests": ["H1"]},
      {"id": "L2", "harvests": ["H2"]}
    ],
    "buyers": [
      {"name": "Hamburg", "banned": ["chlorpyrifos"]}
    ]
    `

  stdout = """
    Lot L1
      refused: Hamburg (no date to wait for)
        H1, chlorpyrifos: banned
          T1: 480 g/ha on 2027-01-01
    Lot L2
      permitted: Hamburg

    """
  with_records(three_blocks(lists), () => {
    expect run_command("lots in") == CommandResult { stdout }
  })

  with_records(three_blocks(lists, bunch_days: 59), () => {
    expect run_command("lots in") == refusal(`"bunch_days": must be at least 60`)
  })
}

test "exposures leaves out a spray or drift from before the bunch existed" with scenarios {
  lists = `
    "tank_log": [], "lab_tests": [],
    "treatments": [
      {"id": "T1", "date": "2027-01-01", "product": "Clor 48", "blocks": ["A"],
       "units_per_hectare": 1, "drift_meters": 30},
      {"id": "T2", "date": "2027-02-01", "product": "Clor 48", "blocks": ["A"],
       "units_per_hectare": 2, "drift_meters": 30}
    ],
    "harvests": [
      {"id": "H1", "block": "B", "date": "2027-03-26"},
      {"id": "H2", "block": "B", "date": "2027-03-27"},
      {"id": "H3", "block": "A", "date": "2027-04-26"},
      {"id": "H4", "block": "A", "date": "2027-04-27"}
    ],
    "lots": [
      {"id": "L1", "harvests": ["H1"]},
      {"id": "L2", "harvests": ["H2"]},
      {"id": "L3", "harvests": ["H3"]},
      {"id": "L4", "harvests": ["H4"]}
    ],
    "buyers": [
      {"name": "Hamburg", "banned": ["chlorpyrifos"]}
    ]
    `

  stdout = """
    Harvest H1
      chlorpyrifos
        T1: drift on 2027-01-01
        T2: drift on 2027-02-01
    Harvest H2
      chlorpyrifos
        T2: drift on 2027-02-01
    Harvest H3
      chlorpyrifos
        T2: 960 g/ha on 2027-02-01
    Harvest H4
      nothing on record

    """
  with_records(three_blocks(lists), () => {
    expect run_command("exposures in") == CommandResult { stdout }
  })
}

test "a spray comes in the water only if it reached the carrier by its cut" with scenarios {
  lists = `
    "lab_tests": [],
    "treatments": [
      {"id": "T1", "date": "2027-01-01", "product": "Clor 48", "blocks": ["A"],
       "units_per_hectare": 1, "drift_meters": 30}
    ],
    "harvests": [
      {"id": "H1", "block": "A", "date": "2027-03-26"},
      {"id": "H2", "block": "A", "date": "2027-03-27"},
      {"id": "H3", "block": "C", "date": "2027-03-27"},
      {"id": "H4", "block": "C", "date": "2027-03-27"}
    ],
    "tank_log": [
      {"id": "W1", "date": "2027-03-27", "tank": "East", "event": {"wash": ["H1"]}},
      {"id": "W2", "date": "2027-03-27", "tank": "East", "event": {"wash": ["H3"]}},
      {"id": "W3", "date": "2027-03-27", "tank": "West", "event": {"wash": ["H2"]}},
      {"id": "W4", "date": "2027-03-27", "tank": "West", "event": {"wash": ["H4"]}}
    ],
    "lots": [
      {"id": "L3", "harvests": ["H3"]},
      {"id": "L4", "harvests": ["H2", "H4"]}
    ],
    "buyers": [
      {"name": "Hamburg", "banned": ["chlorpyrifos"]}
    ]
    `

  stdout = """
    Lot L3
      refused: Hamburg (no date to wait for)
        H3, chlorpyrifos: banned
          T1: 480 g/ha on 2027-01-01, in wash water from H1
    Lot L4
      permitted: Hamburg

    """
  with_records(three_blocks(lists), () => {
    expect run_command("lots in") == CommandResult { stdout }
  })
}

test "a finding counts however old the spray was" with scenarios {
  lists = `
    "tank_log": [],
    "treatments": [
      {"id": "T1", "date": "2027-01-01", "product": "Clor 48", "blocks": ["A"],
       "units_per_hectare": 1, "drift_meters": 30}
    ],
    "harvests": [
      {"id": "H1", "block": "A", "date": "2027-06-01"}
    ],
    "lab_tests": [
      {"id": "R1", "harvests": ["H1"], "stage": "after_wash",
       "results": {"chlorpyrifos": {"found": 0.02, "reporting_limit": 0.01}}}
    ],
    "lots": [
      {"id": "L1", "harvests": ["H1"]}
    ],
    "buyers": [
      {"name": "Hamburg", "banned": ["chlorpyrifos"]}
    ]
    `

  stdout = """
    Harvest H1
      refused: Hamburg (no date to wait for)
        H1, chlorpyrifos: banned
          R1: found by a laboratory

    """
  with_records(three_blocks(lists), () => {
    expect run_command("harvests in") == CommandResult { stdout }
  })
}

test "putting off a cut neither undoes a spray nor brings back an old one" with scenarios {
  lists = `
    "tank_log": [], "lab_tests": [],
    "treatments": [
      {"id": "T1", "date": "2027-01-01", "product": "Clor 48", "blocks": ["A"],
       "units_per_hectare": 1, "drift_meters": 30},
      {"id": "T2", "date": "2027-03-25", "product": "Manco 80", "blocks": ["A"],
       "units_per_hectare": 1, "drift_meters": 0}
    ],
    "harvests": [
      {"id": "H1", "block": "A", "date": "2027-03-26"},
      {"id": "H2", "block": "A", "date": "2027-03-27"}
    ],
    "lots": [
      {"id": "L1", "harvests": ["H1"]},
      {"id": "L2", "harvests": ["H2"]}
    ],
    "buyers": [
      {"name": "Hamburg", "banned": ["chlorpyrifos"], "waiting_days": {"mancozeb": 7}}
    ]
    `

  stdout = """
    Lot L1
      refused: Hamburg (no date to wait for)
        H1, chlorpyrifos: banned
          T1: 480 g/ha on 2027-01-01
        H1, mancozeb: inside the waiting period of 7 days
          T2: 800 g/ha on 2027-03-25
    Lot L2
      refused: Hamburg (put off cutting until 2027-04-01)
        H2, mancozeb: inside the waiting period of 7 days
          T2: 800 g/ha on 2027-03-25

    """
  with_records(three_blocks(lists), () => {
    expect run_command("lots in") == CommandResult { stdout }
  })
}

test "an old spray calls for no test, and needs no match on a screen" with scenarios {
  lists = `
    "tank_log": [],
    "treatments": [
      {"id": "T1", "date": "2027-01-01", "product": "Manco 80", "blocks": ["A"],
       "units_per_hectare": 3, "drift_meters": 0}
    ],
    "harvests": [
      {"id": "H1", "block": "C", "date": "2027-03-27"},
      {"id": "H2", "block": "A", "date": "2027-03-27"}
    ],
    "lab_tests": [
      {"id": "R1", "harvests": ["H1"], "stage": "after_wash",
       "results": {"mancozeb": {"found": 0, "reporting_limit": 0.01}}}
    ],
    "lots": [
      {"id": "L2", "harvests": ["H2"]}
    ],
    "buyers": [
      {"name": "Hamburg", "residue_limits": {"mancozeb": 2}, "screen_days": 7},
      {"name": "Yokohama", "residue_limits": {"mancozeb": 2}, "testing": "if_exposed"}
    ]
    `

  stdout = """
    Lot L2
      permitted: Hamburg
        H2, mancozeb: screened by R1 of H1
      permitted: Yokohama

    """
  with_records(three_blocks(lists), () => {
    expect run_command("lots in") == CommandResult { stdout }
  })
}

test "samples lists no test for an old spray" with scenarios {
  lists = `
    "tank_log": [], "lab_tests": [],
    "treatments": [
      {"id": "T1", "date": "2027-01-01", "product": "Clor 48", "blocks": ["A"],
       "units_per_hectare": 1, "drift_meters": 30}
    ],
    "harvests": [
      {"id": "H1", "block": "A", "date": "2027-03-02"},
      {"id": "H2", "block": "A", "date": "2027-03-03"}
    ],
    "lots": [
      {"id": "L1", "harvests": ["H1"]},
      {"id": "L2", "harvests": ["H2"]}
    ],
    "buyers": [
      {"name": "Yokohama", "residue_limits": {"chlorpyrifos": 0.01}, "testing": "if_exposed"}
    ]
    `

  stdout = """
    Yokohama
      test H1 for chlorpyrifos, after its wash, to 0.01 mg/kg or finer

    """
  with_records(three_blocks(lists, bunch_days: 60), () => {
    expect run_command("samples in") == CommandResult { stdout }
  })
}

test "an old spray still counts toward its block's seasonal limits" with scenarios {
  lists = `
    "tank_log": [], "lab_tests": [], "lots": [],
    "treatments": [
      {"id": "T2", "date": "2027-05-01", "product": "Manco 80", "blocks": ["A"],
       "units_per_hectare": 1, "drift_meters": 0},
      {"id": "T1", "date": "2027-01-01", "product": "Manco 80", "blocks": ["A"],
       "units_per_hectare": 2, "drift_meters": 0}
    ],
    "harvests": [
      {"id": "H1", "block": "A", "date": "2027-06-01"}
    ],
    "buyers": [
      {"name": "Hamburg", "uses_per_season": {"mancozeb": 1}},
      {"name": "Yokohama", "grams_per_hectare_per_season": {"mancozeb": 2000},
       "season_starts": ["2027-01-01", "2027-07-01"]}
    ]
    `

  stdout = """
    Harvest H1
      refused: Hamburg (no date to wait for)
        H1, mancozeb: 2 uses this season, over the limit of 1
          T2: 800 g/ha on 2027-05-01
          T1: 1600 g/ha on 2027-01-01
      refused: Yokohama (put off cutting until 2027-07-01)
        H1, mancozeb: 2400 g/ha this season, over the limit of 2000
          T2: 800 g/ha on 2027-05-01
          T1: 1600 g/ha on 2027-01-01

    """
  with_records(three_blocks(lists), () => {
    expect run_command("harvests in") == CommandResult { stdout }
  })
}

test "a waiting period outlasts bunch_days on the block, but doesn't follow the water"
    with scenarios {
  lists = `
    "lab_tests": [], "lots": [],
    "treatments": [
      {"id": "T1", "date": "2027-01-01", "product": "Clor 48", "blocks": ["A"],
       "units_per_hectare": 1, "drift_meters": 30}
    ],
    "harvests": [
      {"id": "H1", "block": "A", "date": "2027-04-11"},
      {"id": "H2", "block": "B", "date": "2027-04-11"},
      {"id": "H3", "block": "C", "date": "2027-04-11"}
    ],
    "tank_log": [
      {"id": "W1", "date": "2027-04-11", "tank": "East", "event": {"wash": ["H1", "H2", "H3"]}}
    ],
    "buyers": [
      {"name": "Hamburg", "waiting_days": {"chlorpyrifos": 120}}
    ]
    `

  stdout = """
    Harvest H1
      refused: Hamburg (put off cutting until 2027-05-01)
        H1, chlorpyrifos: inside the waiting period of 120 days
          T1: 480 g/ha on 2027-01-01
    Harvest H2
      refused: Hamburg (put off cutting until 2027-05-01)
        H2, chlorpyrifos: inside the waiting period of 120 days
          T1: drift on 2027-01-01
    Harvest H3
      permitted: Hamburg

    """
  with_records(three_blocks(lists), () => {
    expect run_command("harvests in") == CommandResult { stdout }
  })
}

test "an additive counts however long it's been in the tank" with scenarios {
  lists = `
    "treatments": [], "lab_tests": [], "lots": [], "buyers": [],
    "harvests": [
      {"id": "H1", "block": "A", "date": "2027-06-01"}
    ],
    "tank_log": [
      {"id": "W1", "date": "2027-01-01", "tank": "East", "event": {"add": "Manco 80"}},
      {"id": "W2", "date": "2027-06-01", "tank": "East", "event": {"wash": ["H1"]}}
    ]
    `

  with_records(three_blocks(lists), () => {
    stdout = "Harvest H1\n  mancozeb\n    W1: added to the wash water\n"
    expect run_command("exposures in") == CommandResult { stdout }
  })
}
