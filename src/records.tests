import ./example { example, example_with }

fn complaint(original: Str, replacement: Str) -> Text {
  _ = parse(example_with(original, replacement)) catch e { return "{e}" }
  "accepted"
}

test "the example is read" {
  records = parse(example)
  expect records.treatments[0].units_per_hectare == 1.5
  expect records.tank_log[2].event == :refill
  expect records.tank_log[4].event == :add("Crown Dip")
  expect records.buyers[1].testing == :always
}

test "a field that's missing or misspelled is refused" {
  expect complaint(`"banned"`, `"baned"`)
    .ends_with("baned isn't allowed here. Did you mean banned?")
  expect complaint(`, "drift_meters": 30`, "").ends_with(`drift_meters": is needed`)
  expect complaint(`"found": 0, `, "").ends_with(`found, line 36": is needed`)
  expect complaint(`{"mancozeb": 7}`, `{"mancozeb": 7, "mancozeb": 1}`).ends_with("appears twice")
}

test "a value that makes no sense is refused" {
  expect complaint(`"mancozeb": 7`, `"mancozeb": -7`).ends_with("must be 0 to 3652424")
  expect complaint(`"banned"`, `"screen_days": 1.5, "banned"`).contains("screen_days")
  expect complaint("1.5", "-1.5").ends_with("must be at least 0")
  expect complaint("0.05", "0").ends_with("reporting_limit must be above 0")
  expect complaint("2027-02-25", "2027-02-30").ends_with("must be a date, such as 2026-01-02")
  expect complaint(`["H1", "H2"]`, "[]").ends_with("can't be empty")
  expect complaint(`{"imazalil": 500}`, `{}`).ends_with("needs at least one ingredient")
  expect complaint(", [620820, 9640200]", "").ends_with("needs at least 3 corners")
  expect complaint(`"L1"`, `"L1\npermitted"`)
    .ends_with("can't be blank or hold a control character")
}

test "a number is never rounded, so degrees aren't taken for meters" {
  expect complaint("[620000, 9640000]", "[-79.9213, -3.2581]")
    .ends_with("at most 2 digits after the point")
  expect complaint("0.01", "0.0000001").ends_with("at most 6 digits after the point")
}

test "a block north of the equator is read in Ecuador's usual zone, 17 south" {
  expect complaint("[620000, 9640000]", "[670000, 10036000]") == "accepted"
}

test "bunch_days may be left out, and is otherwise a whole number from 60 up" {
  expect parse(example).bunch_days is none
  expect parse(example_with(`"tanks"`, `"bunch_days": 60, "tanks"`)).bunch_days == 60

  wrong = each("59", "12", "0", "-84", "84.5", `"84"`)
  expect complaint(`"tanks"`, `"bunch_days": ` + wrong + `, "tanks"`).contains("bunch_days")
}
