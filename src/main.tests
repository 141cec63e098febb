// Runs the real main on the example, on a simulated machine. The tests in scenes/ do the same for
// each topic of the rules.
import server/scenarios { CommandResult, run_command, start_command }
import ./example { example, example_with }
import ./scenes/farms { refusal }

fn with_records(source: Str, scene: fn()) {
  scenarios.run(main, autostart: false, files: [("in", source)], scene)
}

const example_lots: Str = embed "../examples/lots.txt"

test "lots reports every lot" with scenarios {
  with_records(example, () => {
    expect run_command("lots in") == CommandResult { stdout: example_lots }
  })
}

test "harvests reports the ones that are asked for" with scenarios {
  with_records(example, () => {
    stdout = """
      Harvest H3
        permitted: Yokohama
        permitted: Valparaíso
        refused: Hamburg (no date to wait for)
          H3, chlorpyrifos: banned
            T3: drift on 2027-02-10

      """
    expect run_command("harvests in H3") == CommandResult { stdout }
  })
}

test "a date that runs into a later treatment comes with the test that it calls for"
    with scenarios {
  dipped = example_with(
    `"treatments": [`,
    `"treatments": [{"id": "T4", "date": "2027-03-03", "product": "Crown Dip",`
      + `"blocks": ["Guayacán"], "units_per_hectare": 1, "drift_meters": 0},`,
  )

  with_records(dipped, () => {
    blocker =
      "\n    H2, mancozeb: inside the waiting period of 7 days\n      T2: 860 g/ha on 2027-02-25\n"
    needed = "    then test H2 for imazalil, after its wash, to 0.01 mg/kg or finer\n"
    stdout = example_lots.replace("){blocker}", ", and test as below){blocker}{needed}")
    expect run_command("lots in") == CommandResult { stdout }
  })
}

test "exposures lists what reached a harvest" with scenarios {
  with_records(example, () => {
    stdout = """
      Harvest H4
        chlorpyrifos
          T3: drift on 2027-02-10, in wash water from H3
        imazalil
          W5: added to the wash water
        mancozeb
          T1: 1200 g/ha on 2027-02-01

      """
    expect run_command("exposures in H4") == CommandResult { stdout }
  })
}

test "a wrong file, id or command prints no verdict" with scenarios {
  with_records(example, () => {
    expect run_command("lots x") == refusal(`"x": no such file or folder`)
    expect run_command("lots in L1 H1") == refusal(`there's no lot "H1"`)
    expect run_command("exposures in L1") == refusal(`there's no harvest "L1"`)
    expect run_command("samples in L1 H1") == refusal(`there's no lot "H1"`)
    expect run_command("ship in") is CommandResult { exit_code: 2, stdout: "", .. }
  })
}

test "a mistake in the records prints no verdict" with scenarios {
  (original, replacement, message) = each(
    (
      `["chlorpyrifos"]`,
      `["clorpirifos"]`,
      `Hamburg names the ingredient "clorpirifos", which isn't listed`,
    ),
    (`"R1"`, `"T1"`, `the record "T1" is listed twice`),
    (`"wash": ["H2"]`, `"wash": ["H3"]`, "W2 washes H3 before it was cut"),
    ("1.5", "-1.5", `"treatments[0].units_per_hectare": must be at least 0`),
  )

  with_records(example_with(original, replacement), () => {
    expect run_command("lots in") == refusal(message)
  })
}

test "a reader that goes away ends the command with 141" with scenarios {
  with_records(example, () => {
    process = start_command("lots in")
    process.close_output()
    expect process.wait_for_exit(1m) == 141
  })
}
