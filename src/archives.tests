import ./catalog { Catalog }
import ./example { example_with }

// The example's one test, R1, with another sample and another amount of imazalil.
fn archive_with(sample: Str, found: Str = "0.3") -> Archive {
  source = example_with(`["H4"], "stage": "after_wash"`, sample)
    .replace(`"imazalil": {"found": 0`, `"IMAZALIL": {"found": ` + found)
  supplied = records.parse(source)
  Archive(supplied.lab_tests, Tracer(supplied, Catalog(supplied.ingredients, supplied.products)))
}

const march_1 = 20_878

test "only a test of one harvest, after its wash, is a sample" {
  (sample, expected) = each(
    (`["H4"], "stage": "after_wash"`, "R1 of H4"),
    (`["H4", "H4"], "stage": "after_wash"`, "R1 of H4"),
    (`["H4", "H3"], "stage": "after_wash"`, ""),
    (`["H4"], "stage": "before_wash"`, ""),
  )

  archive = archive_with(sample)
  expect filed(archive.samples, "imazalil").map(it => "{it.record} of {it.harvest}").join("")
    == expected
  expect filed(archive.samples, "mancozeb").is_empty()
}

test "what any test found is filed under the day of each harvest in it" {
  pooled = `["H1", "H4"], "stage": "before_wash"`
  expect archive_with(pooled).measurements["imazalil"] == [
    Measurement { record: "R1", cut: march_1, found: 0.3 },
    Measurement { record: "R1", cut: march_1 + 1, found: 0.3 },
  ]
  expect archive_with(pooled, found: "0").measurements.is_empty()
}
