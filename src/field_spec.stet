// Which treatments reach a block, going by the records alone. These definitions are only for
// claims, and leave the distances to map_spec.stet.
import ./catalog { Catalog }
import ./evidence { Source }
import ./fields { History, Spray }
import ./map_spec
import ./records { Amount, Block, Treatment }

// A block's history has one spray for each treatment that brought it an ingredient, in order.
pub spec fn is_history(
  history: History,
  block: Text,
  blocks: [Block],
  treatments: [Treatment],
  catalog: Catalog,
) -> Bool {
  every ingredient: Text {
    are_sprays(
      sprays_in(history, ingredient),
      treatments.filter(treatment => brings(treatment, ingredient, block, blocks, catalog)),
      block,
      ingredient,
      catalog,
    )
  }
}

pub spec fn sprays_in(history: History, ingredient: Text) -> [Spray] {
  if history.get(ingredient) is some(sprays) { sprays } else { [] }
}

pub spec fn are_sprays(
  sprays: [Spray],
  treatments: [Treatment],
  block: Text,
  ingredient: Text,
  catalog: Catalog,
) -> Bool {
  sprays.size == treatments.size and every index in 0..sprays.size {
    treatment = treatments[index]
    catalog.strength(treatment.product, ingredient) is some(strength)
      and sprays[index].record == treatment.id
      and is_source(sprays[index].source, treatment, names(treatment, block), strength)
  }
}

pub spec fn is_source(
  source: Source,
  treatment: Treatment,
  is_treated: Bool,
  strength: Amount,
) -> Bool {
  match source {
    :treatment(day, grams) =>
      is_treated and day == day_of(treatment) and grams.units == micrograms(treatment, strength)
    :drift(day, grams) =>
      not is_treated and day == day_of(treatment) and grams.units == micrograms(treatment, strength)
    :additive(_) | :detection(_) => false
  }
}

pub spec fn day_of(treatment: Treatment) -> Int {
  opaque

  treatment.date.day_number()
}

// Thousandths of a unit per hectare, times milligrams per unit.
pub spec fn micrograms(treatment: Treatment, strength: Amount) -> Int {
  opaque

  treatment.units_per_hectare.units * strength.units
}

pub spec fn brings(
  treatment: Treatment,
  ingredient: Text,
  block: Text,
  blocks: [Block],
  catalog: Catalog,
) -> Bool {
  catalog.strength(treatment.product, ingredient) is not none and reaches(treatment, block, blocks)
}

pub spec fn reaches(treatment: Treatment, block: Text, blocks: [Block]) -> Bool {
  opaque

  names(treatment, block)
    or (treatment.drift_meters > 0 and any treated in treatment.blocks {
      map_spec.are_near(treated, block, treatment.drift_meters, blocks)
    })
}

pub spec fn names(treatment: Treatment, block: Text) -> Bool {
  any treated in treatment.blocks { treated == block }
}

pub spec fn has_listed_names(treatment: Treatment, blocks: [Block], catalog: Catalog) -> Bool {
  catalog.lists(treatment.product)
    and every id in treatment.blocks { map_spec.is_block(id, blocks) }
}
