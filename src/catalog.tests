fn product(name: Name, ingredients: [Text]) -> Product {
  Product { name, grams_per_unit: Map.of(ingredients, ingredient => (ingredient, Amount(500))) }
}

test "an ingredient is the same one however it's capitalized" {
  catalog = Catalog(["Mancozeb"], [product("Manco", ["MANCOZEB "])])
  expect catalog.ingredient("mancozeb", named_by: "Hamburg") == "Mancozeb"
  expect catalog.contents("Manco", named_by: "T1").keys() == ["Mancozeb"]
}

test "a name that isn't listed is refused" {
  catalog = Catalog(["chlorpyrifos"], [])
  expect catalog.ingredient("clorpirifos", "R1") fails :unknown(:ingredient, "clorpirifos", "R1")
  expect catalog.contents("Manco", "T1") fails :unknown(:product, "Manco", "T1")
  expect Catalog([], [product("Manco", ["zinc"])]) fails :unknown(:ingredient, "zinc", "Manco")
}

test "a name that's listed twice is refused" {
  manco = product("Manco", ["zinc"])
  expect Catalog(["zinc", "Zinc"], []) fails :repeated(:ingredient, "Zinc")
  expect Catalog(["zinc"], [manco, manco]) fails :repeated(:product, "Manco")
  expect Catalog(["zinc"], [product("Mix", ["zinc", "ZINC"])]) fails :repeated_ingredient(
    "Mix",
    "zinc",
  )
}
