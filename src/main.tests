// These tests run the real main on a simulated machine.
import server/scenarios { CommandResult, run_command, start_command }
import ./example { example, example_with }
import ./scenes/farms { refusal }

fn with_records(source: Str, scene: fn()) {
  scenarios.run(main, autostart: false, files: [("in", source)], scene)
}

const example_lots: Str = embed "../examples/lots.txt"

test "lots reports every lot" with scenarios {
  with_records(example, () => {
    expect run_command("lots in") == CommandResult { stdout: example_lots }
  })
}

test "harvests reports the ones that are asked for" with scenarios {
  with_records(example, () => {
    stdout = """
      Harvest H3
        permitted: Yokohama
        permitted: Valparaíso
        refused: Hamburg (no date to wait for)
          H3, chlorpyrifos: banned
            T3: drift on 2027-02-10

      """
    expect run_command("harvests in H3") == CommandResult { stdout }
  })
}

test "a date that runs into a later treatment comes with the test that it calls for"
    with scenarios {
  dipped = example_with(
    `"treatments": [`,
    `"treatments": [{"id": "T4", "date": "2027-03-03", "product": "Crown Dip",`
      + `"blocks": ["Guayacán"], "units_per_hectare": 1, "drift_meters": 0},`,
  )

  with_records(dipped, () => {
    blocker =
      "\n    H2, mancozeb: inside the waiting period of 7 days\n      T2: 860 g/ha on 2027-02-25\n"
    needed = "    then test H2 for imazalil, after its wash, to 0.01 mg/kg or finer\n"
    stdout = example_lots.replace("){blocker}", ", and test as below){blocker}{needed}")
    expect run_command("lots in") == CommandResult { stdout }
  })
}

test "exposures lists what reached a harvest" with scenarios {
  with_records(example, () => {
    stdout = """
      Harvest H4
        chlorpyrifos
          T3: drift on 2027-02-10, in wash water from H3
        imazalil
          W5: added to the wash water
        mancozeb
          T1: 1200 g/ha on 2027-02-01

      """
    expect run_command("exposures in H4") == CommandResult { stdout }
  })
}

test "a wrong file, id or command prints no verdict" with scenarios {
  with_records(example, () => {
    expect run_command("lots x") == refusal(`"x": no such file or folder`)
    expect run_command("lots in L1 H1") == refusal(`there's no lot "H1"`)
    expect run_command("exposures in L1") == refusal(`there's no harvest "L1"`)
    expect run_command("samples in L1 H1") == refusal(`there's no lot "H1"`)
    expect run_command("ship in") is CommandResult { exit_code: 2, stdout: "", .. }
  })
}

test "a mistake in the records prints no verdict" with scenarios {
  (original, replacement, message) = each(
    (
      `["chlorpyrifos"]`,
      `["clorpirifos"]`,
      `Hamburg names the ingredient "clorpirifos", which isn't listed`,
    ),
    (`"R1"`, `"T1"`, `the record "T1" is listed twice`),
    (`"wash": ["H2"]`, `"wash": ["H3"]`, "W2 washes H3 before it was cut"),
    ("1.5", "-1.5", `"treatments[0].units_per_hectare": must be at least 0`),
  )

  with_records(example_with(original, replacement), () => {
    expect run_command("lots in") == refusal(message)
  })
}

test "a reader that goes away ends the command with 141" with scenarios {
  with_records(example, () => {
    process = start_command("lots in")
    process.close_output()
    expect process.wait_for_exit(1m) == 141
  })
}

// Block B is 10 m from A, and C is far from both.
fn three_blocks(lists: Str, bunch_days: Int = 84) -> Text {
  others = `
    "ingredients": ["chlorpyrifos", "mancozeb"],
    "products": [
      {"name": "Clor 48", "grams_per_unit": {"chlorpyrifos": 480}},
      {"name": "Manco 80", "grams_per_unit": {"mancozeb": 800}}
    ],
    "blocks": [
      {"id": "A", "outline": [[0, 0], [100, 0], [100, 100], [0, 100]]},
      {"id": "B", "outline": [[110, 0], [210, 0], [210, 100], [110, 100]]},
      {"id": "C", "outline": [[1000, 0], [1100, 0], [1100, 100], [1000, 100]]}
    ],
    "tanks": ["East", "West"]
    `

  "\{{lists}, {others}, \"bunch_days\": {bunch_days}}"
}

test "a spray breaks a ban for bunch_days and no longer, and those can't be under 60"
    with scenarios {
  lists = `
    "tank_log": [], "lab_tests": [],
    "treatments": [
      {"id": "T1", "date": "2027-01-01", "product": "Clor 48", "blocks": ["A"],
       "units_per_hectare": 1, "drift_meters": 30}
    ],
    "harvests": [
      {"id": "H1", "block": "A", "date": "2027-03-26"},
      {"id": "H2", "block": "A", "date": "2027-03-27"}
    ],
    "lots": [
      {"id": "L1", "harvests": ["H1"]},
      {"id": "L2", "harvests": ["H2"]}
    ],
    "buyers": [
      {"name": "Hamburg", "banned": ["chlorpyrifos"]}
    ]
    `

  stdout = """
    Lot L1
      refused: Hamburg (no date to wait for)
        H1, chlorpyrifos: banned
          T1: 480 g/ha on 2027-01-01
    Lot L2
      permitted: Hamburg

    """
  with_records(three_blocks(lists), () => {
    expect run_command("lots in") == CommandResult { stdout }
  })

  with_records(three_blocks(lists, bunch_days: 59), () => {
    expect run_command("lots in") == refusal(`"bunch_days": must be at least 60`)
  })
}

test "exposures leaves out a spray or drift from before the bunch existed" with scenarios {
  lists = `
    "tank_log": [], "lab_tests": [],
    "treatments": [
      {"id": "T1", "date": "2027-01-01", "product": "Clor 48", "blocks": ["A"],
       "units_per_hectare": 1, "drift_meters": 30},
      {"id": "T2", "date": "2027-02-01", "product": "Clor 48", "blocks": ["A"],
       "units_per_hectare": 2, "drift_meters": 30}
    ],
    "harvests": [
      {"id": "H1", "block": "B", "date": "2027-03-26"},
      {"id": "H2", "block": "B", "date": "2027-03-27"},
      {"id": "H3", "block": "A", "date": "2027-04-26"},
      {"id": "H4", "block": "A", "date": "2027-04-27"}
    ],
    "lots": [
      {"id": "L1", "harvests": ["H1"]},
      {"id": "L2", "harvests": ["H2"]},
      {"id": "L3", "harvests": ["H3"]},
      {"id": "L4", "harvests": ["H4"]}
    ],
    "buyers": [
      {"name": "Hamburg", "banned": ["chlorpyrifos"]}
    ]
    `

  stdout = """
    Harvest H1
      chlorpyrifos
        T1: drift on 2027-01-01
        T2: drift on 2027-02-01
    Harvest H2
      chlorpyrifos
        T2: drift on 2027-02-01
    Harvest H3
      chlorpyrifos
        T2: 960 g/ha on 2027-02-01
    Harvest H4
      nothing on record

    """
  with_records(three_blocks(lists), () => {
    expect run_command("exposures in") == CommandResult { stdout }
  })
}

test "a spray comes in the water only if it reached the carrier by its cut" with scenarios {
  lists = `
    "lab_tests": [],
    "treatments": [
      {"id": "T1", "date": "2027-01-01", "product": "Clor 48", "blocks": ["A"],
       "units_per_hectare": 1, "drift_meters": 30}
    ],
    "harvests": [
      {"id": "H1", "block": "A", "date": "2027-03-26"},
      {"id": "H2", "block": "A", "date": "2027-03-27"},
      {"id": "H3", "block": "C", "date": "2027-03-27"},
      {"id": "H4", "block": "C", "date": "2027-03-27"}
    ],
    "tank_log": [
      {"id": "W1", "date": "2027-03-27", "tank": "East", "event": {"wash": ["H1"]}},
      {"id": "W2", "date": "2027-03-27", "tank": "East", "event": {"wash": ["H3"]}},
      {"id": "W3", "date": "2027-03-27", "tank": "West", "event": {"wash": ["H2"]}},
      {"id": "W4", "date": "2027-03-27", "tank": "West", "event": {"wash": ["H4"]}}
    ],
    "lots": [
      {"id": "L3", "harvests": ["H3"]},
      {"id": "L4", "harvests": ["H2", "H4"]}
    ],
    "buyers": [
      {"name": "Hamburg", "banned": ["chlorpyrifos"]}
    ]
    `

  stdout = """
    Lot L3
      refused: Hamburg (no date to wait for)
        H3, chlorpyrifos: banned
          T1: 480 g/ha on 2027-01-01, in wash water from H1
    Lot L4
      permitted: Hamburg

    """
  with_records(three_blocks(lists), () => {
    expect run_command("lots in") == CommandResult { stdout }
  })
}

test "a finding counts however old the spray was" with scenarios {
  lists = `
    "tank_log": [],
    "treatments": [
      {"id": "T1", "date": "2027-01-01", "product": "Clor 48", "blocks": ["A"],
       "units_per_hectare": 1, "drift_meters": 30}
    ],
    "harvests": [
      {"id": "H1", "block": "A", "date": "2027-06-01"}
    ],
    "lab_tests": [
      {"id": "R1", "harvests": ["H1"], "stage": "after_wash",
       "results": {"chlorpyrifos": {"found": 0.02, "reporting_limit": 0.01}}}
    ],
    "lots": [
      {"id": "L1", "harvests": ["H1"]}
    ],
    "buyers": [
      {"name": "Hamburg", "banned": ["chlorpyrifos"]}
    ]
    `

  stdout = """
    Harvest H1
      refused: Hamburg (no date to wait for)
        H1, chlorpyrifos: banned
          R1: found by a laboratory

    """
  with_records(three_blocks(lists), () => {
    expect run_command("harvests in") == CommandResult { stdout }
  })
}

test "putting off a cut neither undoes a spray nor brings back an old one" with scenarios {
  lists = `
    "tank_log": [], "lab_tests": [],
    "treatments": [
      {"id": "T1", "date": "2027-01-01", "product": "Clor 48", "blocks": ["A"],
       "units_per_hectare": 1, "drift_meters": 30},
      {"id": "T2", "date": "2027-03-25", "product": "Manco 80", "blocks": ["A"],
       "units_per_hectare": 1, "drift_meters": 0}
    ],
    "harvests": [
      {"id": "H1", "block": "A", "date": "2027-03-26"},
      {"id": "H2", "block": "A", "date": "2027-03-27"}
    ],
    "lots": [
      {"id": "L1", "harvests": ["H1"]},
      {"id": "L2", "harvests": ["H2"]}
    ],
    "buyers": [
      {"name": "Hamburg", "banned": ["chlorpyrifos"], "waiting_days": {"mancozeb": 7}}
    ]
    `

  stdout = """
    Lot L1
      refused: Hamburg (no date to wait for)
        H1, chlorpyrifos: banned
          T1: 480 g/ha on 2027-01-01
        H1, mancozeb: inside the waiting period of 7 days
          T2: 800 g/ha on 2027-03-25
    Lot L2
      refused: Hamburg (put off cutting until 2027-04-01)
        H2, mancozeb: inside the waiting period of 7 days
          T2: 800 g/ha on 2027-03-25

    """
  with_records(three_blocks(lists), () => {
    expect run_command("lots in") == CommandResult { stdout }
  })
}

test "an old spray calls for no test, and needs no match on a screen" with scenarios {
  lists = `
    "tank_log": [],
    "treatments": [
      {"id": "T1", "date": "2027-01-01", "product": "Manco 80", "blocks": ["A"],
       "units_per_hectare": 3, "drift_meters": 0}
    ],
    "harvests": [
      {"id": "H1", "block": "C", "date": "2027-03-27"},
      {"id": "H2", "block": "A", "date": "2027-03-27"}
    ],
    "lab_tests": [
      {"id": "R1", "harvests": ["H1"], "stage": "after_wash",
       "results": {"mancozeb": {"found": 0, "reporting_limit": 0.01}}}
    ],
    "lots": [
      {"id": "L2", "harvests": ["H2"]}
    ],
    "buyers": [
      {"name": "Hamburg", "residue_limits": {"mancozeb": 2}, "screen_days": 7},
      {"name": "Yokohama", "residue_limits": {"mancozeb": 2}, "testing": "if_exposed"}
    ]
    `

  stdout = """
    Lot L2
      permitted: Hamburg
        H2, mancozeb: screened by R1 of H1
      permitted: Yokohama

    """
  with_records(three_blocks(lists), () => {
    expect run_command("lots in") == CommandResult { stdout }
  })
}

test "samples lists no test for an old spray" with scenarios {
  lists = `
    "tank_log": [], "lab_tests": [],
    "treatments": [
      {"id": "T1", "date": "2027-01-01", "product": "Clor 48", "blocks": ["A"],
       "units_per_hectare": 1, "drift_meters": 30}
    ],
    "harvests": [
      {"id": "H1", "block": "A", "date": "2027-03-02"},
      {"id": "H2", "block": "A", "date": "2027-03-03"}
    ],
    "lots": [
      {"id": "L1", "harvests": ["H1"]},
      {"id": "L2", "harvests": ["H2"]}
    ],
    "buyers": [
      {"name": "Yokohama", "residue_limits": {"chlorpyrifos": 0.01}, "testing": "if_exposed"}
    ]
    `

  stdout = """
    Yokohama
      test H1 for chlorpyrifos, after its wash, to 0.01 mg/kg or finer

    """
  with_records(three_blocks(lists, bunch_days: 60), () => {
    expect run_command("samples in") == CommandResult { stdout }
  })
}

test "an old spray still counts toward its block's seasonal limits" with scenarios {
  lists = `
    "tank_log": [], "lab_tests": [], "lots": [],
    "treatments": [
      {"id": "T2", "date": "2027-05-01", "product": "Manco 80", "blocks": ["A"],
       "units_per_hectare": 1, "drift_meters": 0},
      {"id": "T1", "date": "2027-01-01", "product": "Manco 80", "blocks": ["A"],
       "units_per_hectare": 2, "drift_meters": 0}
    ],
    "harvests": [
      {"id": "H1", "block": "A", "date": "2027-06-01"}
    ],
    "buyers": [
      {"name": "Hamburg", "uses_per_season": {"mancozeb": 1}},
      {"name": "Yokohama", "grams_per_hectare_per_season": {"mancozeb": 2000},
       "season_starts": ["2027-01-01", "2027-07-01"]}
    ]
    `

  stdout = """
    Harvest H1
      refused: Hamburg (no date to wait for)
        H1, mancozeb: 2 uses this season, over the limit of 1
          T2: 800 g/ha on 2027-05-01
          T1: 1600 g/ha on 2027-01-01
      refused: Yokohama (put off cutting until 2027-07-01)
        H1, mancozeb: 2400 g/ha this season, over the limit of 2000
          T2: 800 g/ha on 2027-05-01
          T1: 1600 g/ha on 2027-01-01

    """
  with_records(three_blocks(lists), () => {
    expect run_command("harvests in") == CommandResult { stdout }
  })
}

test "a waiting period outlasts bunch_days on the block, but doesn't follow the water"
    with scenarios {
  lists = `
    "lab_tests": [], "lots": [],
    "treatments": [
      {"id": "T1", "date": "2027-01-01", "product": "Clor 48", "blocks": ["A"],
       "units_per_hectare": 1, "drift_meters": 30}
    ],
    "harvests": [
      {"id": "H1", "block": "A", "date": "2027-04-11"},
      {"id": "H2", "block": "B", "date": "2027-04-11"},
      {"id": "H3", "block": "C", "date": "2027-04-11"}
    ],
    "tank_log": [
      {"id": "W1", "date": "2027-04-11", "tank": "East", "event": {"wash": ["H1", "H2", "H3"]}}
    ],
    "buyers": [
      {"name": "Hamburg", "waiting_days": {"chlorpyrifos": 120}}
    ]
    `

  stdout = """
    Harvest H1
      refused: Hamburg (put off cutting until 2027-05-01)
        H1, chlorpyrifos: inside the waiting period of 120 days
          T1: 480 g/ha on 2027-01-01
    Harvest H2
      refused: Hamburg (put off cutting until 2027-05-01)
        H2, chlorpyrifos: inside the waiting period of 120 days
          T1: drift on 2027-01-01
    Harvest H3
      permitted: Hamburg

    """
  with_records(three_blocks(lists), () => {
    expect run_command("harvests in") == CommandResult { stdout }
  })
}

test "an additive counts however long it's been in the tank" with scenarios {
  lists = `
    "treatments": [], "lab_tests": [], "lots": [], "buyers": [],
    "harvests": [
      {"id": "H1", "block": "A", "date": "2027-06-01"}
    ],
    "tank_log": [
      {"id": "W1", "date": "2027-01-01", "tank": "East", "event": {"add": "Manco 80"}},
      {"id": "W2", "date": "2027-06-01", "tank": "East", "event": {"wash": ["H1"]}}
    ]
    `

  with_records(three_blocks(lists), () => {
    stdout = "Harvest H1\n  mancozeb\n    W1: added to the wash water\n"
    expect run_command("exposures in") == CommandResult { stdout }
  })
}
