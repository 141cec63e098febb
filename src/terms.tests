import ./example { example }

test "each term becomes a condition" {
  supplied = records.parse(example)
  found = buyers_from(supplied.buyers, Catalog(supplied.ingredients, []))
  expect found[0].conditions == [
    Condition { ingredient: "chlorpyrifos", rule: :ban },
    Condition { ingredient: "mancozeb", rule: :waiting_period(7) },
    Condition { ingredient: "imazalil", rule: :residue(0.01, :if_exposed) },
  ]
  expect found[1].conditions.map(condition => condition.rule)
    == [:season_uses(4), :season_grams(2000)]
  expect found[1].season_starts == [20_819, 21_000]
}

test "a ban that's written twice is one condition" {
  terms = BuyerTerms { name: "Hamburg", banned: ["ZINC", "zinc"] }
  expect buyer_from(terms, Catalog(["Zinc"], [])).conditions
    == [Condition { ingredient: "Zinc", rule: :ban }]
}

test "a misspelled ban is refused, and so is a second buyer of the same name" {
  terms = BuyerTerms { name: "Hamburg", banned: ["zink"] }
  catalog = Catalog(["zinc"], [])
  expect buyers_from([terms], catalog) fails :unknown(:ingredient, "zink", "Hamburg")
  expect buyers_from([terms, terms], catalog) fails :repeated(:buyer, "Hamburg")
}
