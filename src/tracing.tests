import ./example { example, example_with }

fn load(source: Str) -> Tracer {
  supplied = records.parse(source)
  Tracer(supplied, Catalog(supplied.ingredients, supplied.products))
}

// Each record that reached the harvest, with its carrier if it has one.
fn exposures(source: Str, harvest: Str, ingredient: Str) -> List<Text> {
  tracer = load(source)
  fruit = tracer.fruit(harvest)
  evidence = fruit.by_ingredient.get(ingredient) else return []
  evidence.exposures.map(exposure => "{exposure.record}/{exposure.carrier else "own"}")
}

test "a neighbor's spray drifts onto one harvest, and the water takes it to the next" {
  expect exposures(example, "H3", "chlorpyrifos") == ["T3/own"]
  expect exposures(example, "H4", "chlorpyrifos") == ["T3/H3"]
  expect exposures(example, "H1", "chlorpyrifos").is_empty()
}

test "an additive reaches only the fruit that's washed after it" {
  expect exposures(example, "H4", "imazalil") == ["W5/own"]
  expect exposures(example, "H3", "imazalil").is_empty()
}

test "drift keeps its treatment's full rate, even in the water, and an additive its product" {
  fruit = load(example).fruit("H4")
  expect fruit.by_ingredient["chlorpyrifos"].exposures[0].source is :drift(_, grams)
    and grams == 480
  expect fruit.by_ingredient["imazalil"].exposures[0].source == :additive("Crown Dip")
}

test "what a laboratory finds on one harvest is passed on, but its test isn't" {
  source = example_with(`["H4"], "stage"`, `["H1"], "stage"`).replace(`"found": 0`, `"found": 0.1`)
  expect exposures(source, "H1", "imazalil") == ["R1/own"]
  expect exposures(source, "H2", "imazalil") == ["R1/H1"]

  tracer = load(source)
  expect tracer.fruit("H2").by_ingredient["imazalil"].results.is_empty()
}

test "a sample is pooled if it has fruit from two harvests" {
  (sampled, is_pooled) = each((`["H4", "H4"]`, false), (`["H1", "H4"]`, true))
  tracer = load(example_with(`["H4"], "stage"`, sampled + `, "stage"`))
  expect tracer.fruit("H4").by_ingredient["imazalil"].results.map(tested => tested.is_pooled)
    == [is_pooled]
}

test "a name that isn't listed is refused" {
  expect load(example_with(`"block": "Laurel"`, `"block": "X"`)) fails Problem.unknown(
    :block,
    "X",
    "H3",
  )
  expect load(example_with(`["Main"]`, `["X"]`)) fails Problem.unknown(:tank, "Main", "W1")
  expect load(example_with(`"add": "Crown Dip"`, `"add": "X"`)) fails Problem.unknown(
    :product,
    "X",
    "W5",
  )
  expect load(example_with(`["H3"]`, `["X"]`)) fails Problem.unknown(:harvest, "X", "W4")
  expect load(example_with(`["H4"], "stage"`, `["X"], "stage"`)) fails Problem.unknown(
    :harvest,
    "X",
    "R1",
  )
  expect load(example_with(`"imazalil": {`, `"X": {`)) fails Problem.unknown(:ingredient, "X", "R1")
}

test "an id that's used twice is refused" {
  expect load(example_with(`"R1"`, `"T1"`)) fails Problem.repeated(:record, "T1")
  expect load(example_with(`"id": "H2"`, `"id": "H1"`)) fails Problem.repeated(:harvest, "H1")
  expect load(example_with(`["Main"]`, `["Main", "Main"]`)) fails Problem.repeated(:tank, "Main")
}

test "a tank log whose dates can't be right is refused" {
  expect load(
    example_with(`"W4", "date": "2027-03-02"`, `"W4", "date": "2027-03-01"`)
  ) fails Problem.out_of_order("W4")
  expect load(example_with(`"wash": ["H2"]`, `"wash": ["H3"]`)) fails Problem.washed_before_cut(
    "W2",
    "H3",
  )
}
