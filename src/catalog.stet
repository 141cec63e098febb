// The ingredients, and the products that contain them.
import unicode
import ./problems { Problem }
import ./records { Amount, Name, Product }

// The grams of each ingredient in one unit of a product.
pub type Contents = Map<Text, Amount>

pub type Catalog { spellings: Map<Text, Text>, products: Map<Text, Contents> }

pub fn Catalog.new(ingredients: [Name], products: [Product]) -> Catalog {
  var catalog = Catalog { spellings: Map(), products: Map() }
  for name in ingredients {
    key = unicode.name_key(name)
    if catalog.spellings.has(key) { fail Problem.repeated(:ingredient, name) }
    catalog.spellings[key] = name
  }

  problems.check_unique(:product, products.map(product => product.name))
  for product in products {
    var contents: Contents = Map()
    for name, grams in product.grams_per_unit {
      ingredient = catalog.ingredient(name, named_by: product.name)
      if contents.has(ingredient) { fail Problem.repeated_ingredient(product.name, ingredient) }
      contents[ingredient] = grams
    }

    catalog.products[product.name] = contents
  }

  catalog
}

// Labels, laboratories and buyers capitalize differently, so this returns the listed spelling.
pub fn Catalog.ingredient(self, name: Str, named_by: Str) -> Text {
  @spellings.get(unicode.name_key(name)) else fail Problem.unknown(:ingredient, name, named_by)
}

pub fn Catalog.contents(self, product: Str, named_by: Str) -> read Contents {
  from self

  @products.get(product) else fail Problem.unknown(:product, product, named_by)
}
