// Which treatments reach a block, going by the records alone. These definitions are only for
// claims. All that they share with the code is the measuring, by `Outline.is_within` and
// `Outline.overlaps`.
import ./catalog { Catalog }
import ./evidence { Source }
import ./fields { History, Spray }
import ./outlines { Distance, Outline, Point }
import ./records { Amount, Block, Treatment }

// A block's history has one spray for each treatment that brought it an ingredient, in order.
pub spec fn is_history(
  history: History,
  block: Text,
  blocks: [Block],
  treatments: [Treatment],
  catalog: Catalog,
) -> Bool {
  every ingredient: Text {
    are_sprays(
      sprays_in(history, ingredient),
      treatments.filter(treatment => brings(treatment, ingredient, block, blocks, catalog)),
      block,
      ingredient,
      catalog,
    )
  }
}

pub spec fn sprays_in(history: History, ingredient: Text) -> [Spray] {
  if history.get(ingredient) is some(sprays) { sprays } else { [] }
}

pub spec fn are_sprays(
  sprays: [Spray],
  treatments: [Treatment],
  block: Text,
  ingredient: Text,
  catalog: Catalog,
) -> Bool {
  sprays.size == treatments.size and every index in 0..sprays.size {
    treatment = treatments[index]
    catalog.strength(treatment.product, ingredient) is some(strength)
      and sprays[index].record == treatment.id
      and is_source(sprays[index].source, treatment, names(treatment, block), strength)
  }
}

pub spec fn is_source(
  source: Source,
  treatment: Treatment,
  is_treated: Bool,
  strength: Amount,
) -> Bool {
  match source {
    :treatment(day, grams) =>
      is_treated and day == day_of(treatment) and grams.units == micrograms(treatment, strength)
    :drift(day, grams) =>
      not is_treated and day == day_of(treatment) and grams.units == micrograms(treatment, strength)
    :additive(_) | :detection(_) => false
  }
}

pub spec fn day_of(treatment: Treatment) -> Int {
  opaque

  treatment.date.day_number()
}

// Thousandths of a unit per hectare, times milligrams per unit.
pub spec fn micrograms(treatment: Treatment, strength: Amount) -> Int {
  opaque

  treatment.units_per_hectare.units * strength.units
}

pub spec fn brings(
  treatment: Treatment,
  ingredient: Text,
  block: Text,
  blocks: [Block],
  catalog: Catalog,
) -> Bool {
  catalog.strength(treatment.product, ingredient) is not none and reaches(treatment, block, blocks)
}

pub spec fn reaches(treatment: Treatment, block: Text, blocks: [Block]) -> Bool {
  opaque

  names(treatment, block)
    or (treatment.drift_meters > 0 and any treated in treatment.blocks {
      are_near(treated, block, treatment.drift_meters, blocks)
    })
}

pub spec fn names(treatment: Treatment, block: Text) -> Bool {
  any treated in treatment.blocks { treated == block }
}

pub spec fn are_near(one: Text, other: Text, reach: Distance, blocks: [Block]) -> Bool {
  opaque

  any a in blocks {
    any b in blocks {
      a.id == one and b.id == other and is_near(Outline(a.outline), Outline(b.outline), reach)
    }
  }
}

pub spec fn is_near(one: Outline, other: Outline, reach: Distance) -> Bool {
  opaque

  one.is_within(other, reach)
}

// No two corners of the map are over 300 km apart either way, and each block has two that are at
// least 1 m apart one way.
pub spec fn are_on_one_grid(blocks: [Block]) -> Bool {
  is_compact = every one in blocks {
    every other in blocks { are_all_within(one.outline, other.outline, 30_000_000) }
  }

  is_compact and every block in blocks { not are_all_within(block.outline, block.outline, 99) }
}

pub spec fn are_all_within(corners: [Point], others: [Point], centimeters: Int) -> Bool {
  every corner in corners {
    every other in others {
      corner.0.units - other.0.units <= centimeters
        and corner.1.units - other.1.units <= centimeters
    }
  }
}

pub spec fn are_apart(blocks: [Block]) -> Bool {
  every later, block in blocks {
    every earlier in blocks[..later] {
      not do_overlap(Outline(earlier.outline), Outline(block.outline))
    }
  }
}

pub spec fn do_overlap(one: Outline, other: Outline) -> Bool {
  opaque

  one.overlaps(other)
}

pub spec fn has_listed_names(treatment: Treatment, blocks: [Block], catalog: Catalog) -> Bool {
  catalog.lists(treatment.product) and every id in treatment.blocks { is_block(id, blocks) }
}

pub spec fn is_block(id: Text, blocks: [Block]) -> Bool {
  any block in blocks { block.id == id }
}
