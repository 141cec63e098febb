// The ingredients, and the products that contain them.
import unicode
import ./problems { Problem }
import ./records { Amount, Name, Product }

// The grams of each ingredient in one unit of a product.
pub type Contents = Map<Text, Amount>

pub type Catalog { spellings: Map<Text, Text>, products: Map<Text, Contents> }

pub fn Catalog.new(ingredients: [Name], products: [Product]) -> Catalog {
  claim if succeeds {
    result.has_ingredients(ingredients) and result.has_products(products)
  }

  var catalog = Catalog { spellings: spellings_of(ingredients), products: Map() }
  problems.check_unique(:product, products.map(product => product.name))
  for at, product in products {
    invariant are_spellings(catalog.spellings, ingredients)
    invariant every done in products[..at] { catalog.has_product(done) }

    contents = catalog.read_label(product)
    catalog.products[product.name] = contents
  }

  catalog
}

fn spellings_of(ingredients: [Name]) -> Map<Text, Text> {
  claim if succeeds { are_spellings(result, ingredients) }

  var spellings = Map<Text, Text>()
  for at, name in ingredients {
    invariant every done in ingredients[..at] {
      key_of(done) is some(key) and spellings.get(key) == done
    }

    invariant every key, listed in spellings {
      key_of(listed) == key and any other in ingredients { other == listed }
    }

    key = unicode.name_key(name)
    if spellings.has(key) { fail Problem.repeated(:ingredient, name) }
    spellings[key] = name
  }

  spellings
}

fn Catalog.read_label(self, product: Product) -> Contents {
  claim if succeeds { @is_label(result, product) }

  var contents: Contents = Map()
  for name, grams in product.grams_per_unit {
    invariant every done, strength in product.grams_per_unit {
      _rest.has(done)
        or (@spelling(done) is some(ingredient) and contents.get(ingredient) == strength)
    }

    invariant every ingredient, _ in contents {
      any done, _ in product.grams_per_unit { @spelling(done) == ingredient }
    }

    ingredient = @ingredient(name, named_by: product.name)
    if contents.has(ingredient) { fail Problem.repeated_ingredient(product.name, ingredient) }
    contents[ingredient] = grams
  }

  contents
}

// Labels, laboratories and buyers capitalize differently, so this returns the listed spelling.
pub fn Catalog.ingredient(self, name: Str, named_by: Str) -> Text {
  claim if succeeds { @spelling(name) == result } else { @spelling(name) is none }

  @spellings.get(unicode.name_key(name)) else fail Problem.unknown(:ingredient, name, named_by)
}

pub fn Catalog.contents(self, product: Str, named_by: Str) -> read Contents {
  from self
  claim succeeds == @lists(product)
  claim if succeeds {
    every ingredient: Text { result.get(ingredient) == @strength(product, ingredient) }
  }

  @products.get(product) else fail Problem.unknown(:product, product, named_by)
}

pub fn Catalog.contains(self, product: Str, ingredient: Str) -> Bool {
  claim result == (@strength(product, ingredient) is not none)

  @products.get(product) is some(contents) and contents.has(ingredient)
}

// The rest is only for claims.

// The listed ingredient that a name stands for.
pub spec fn Catalog.spelling(self, name: Str) -> Text? { look_up(@spellings, name) }

spec fn look_up(spellings: Map<Text, Text>, name: Str) -> Text? {
  opaque

  spellings.get(try key_of(name))
}

pub spec fn Catalog.lists(self, product: Str) -> Bool { @products.has(product) }

// The grams of a listed ingredient in one unit of a product, if it has any.
pub spec fn Catalog.strength(self, product: Str, ingredient: Str) -> Amount? {
  (try @products.get(product)).get(ingredient)
}

// A name stands for the listed ingredient that has the same key.
pub spec fn Catalog.has_ingredients(self, ingredients: [Name]) -> Bool {
  are_spellings(@spellings, ingredients)
}

spec fn are_spellings(spellings: Map<Text, Text>, ingredients: [Name]) -> Bool {
  none_is_lost = every listed in ingredients {
    key_of(listed) is some(key) and spellings.get(key) == listed
  }

  none_is_lost and every key, listed in spellings {
    key_of(listed) == key and any other in ingredients { other == listed }
  }
}

// Each product has the ingredients on its label, at their strengths, and no others.
pub spec fn Catalog.has_products(self, products: [Product]) -> Bool {
  (every product in products { @has_product(product) }) and every name, _ in @products {
    any product in products { product.name == name }
  }
}

pub spec fn Catalog.has_product(self, product: Product) -> Bool {
  @products.get(product.name) is some(contents) and @is_label(contents, product)
}

spec fn Catalog.is_label(self, contents: Contents, product: Product) -> Bool {
  none_is_lost = every name, grams in product.grams_per_unit {
    @spelling(name) is some(ingredient) and contents.get(ingredient) == grams
  }

  none_is_lost and every ingredient, _ in contents {
    any name, _ in product.grams_per_unit { @spelling(name) == ingredient }
  }
}

// A spec function needs a value for every input, and `name_key` isn't proved to return. So claims
// call it through this, whose result a proof takes to be none if it doesn't. It never runs.
pub fn key_of(name: Str) -> Text? { unicode.name_key(name) }
