// Files each treatment under the blocks that it reached, directly or by drift.
part proofs/fields

import ./catalog { Catalog, Contents }
import ./drift { DriftMap }
import ./evidence { Grams, Source }
import ./field_spec { has_listed_names, is_history, is_source, names, reaches, sprays_in }
import ./map_spec { are_outlines, is_block }
import ./outlines { Outline }
import ./problems { Problem }
import ./records { Amount, Block, Treatment }

pub data Spray { record: Text, source: Source }

// The sprays that reached one block. They're filed by ingredient and not by product, which is how
// an ingredient's uses come to be totaled across all the products that contain it.
pub type History = Map<Text, List<Spray>>

// Returns the history of every block, by the block's id.
pub fn histories(
  blocks: [Block],
  take outlines: Map<Text, Outline>,
  treatments: [Treatment],
  catalog: Catalog,
) -> Map<Text, History> {
  proved require are_outlines(outlines, blocks)
  claim if succeeds {
    every id, history in result { is_history(history, id, blocks, treatments, catalog) }
  }

  claim if succeeds {
    every id, _ in result { is_block(id, blocks) }
  }

  claim if succeeds {
    every treatment in treatments { has_listed_names(treatment, blocks, catalog) }
  }

  map = DriftMap(blocks, outlines, treatments)
  var by_block = Map<Text, History>()
  for block in blocks { by_block[block.id] = Map() }

  for at, treatment in treatments {
    // Each history is right for the treatments so far.
    invariant every id, history in by_block {
      is_history(history, id, blocks, treatments[..at], catalog)
    }

    contents = catalog.contents(treatment.product, named_by: treatment.id)
    spec before = by_block
    file_treatment(edit by_block, treatment, contents, map.reached_by(treatment))
    prove every id, history in by_block {
      is_history(history, id, blocks, treatments[..at + 1], catalog)
    } by {
      history_grows(before[id], history, id, blocks, treatments[..at], treatment, contents, catalog)
    }
  }

  by_block
}

fn file_treatment(
  edit by_block: Map<Text, History>,
  treatment: Treatment,
  contents: Contents,
  reached: Set<Text>,
) {
  claim if succeeds {
    every id, history in by_block {
      (old by_block).get(id) is some(before)
        and if reached.has(id) {
          has_added(before, history, treatment, contents, names(treatment, id))
        } else {
          identical(history, before)
        }
    }
  }

  treated = Set.of(treatment.blocks)
  for block in reached {
    invariant every id, history in by_block {
      (old by_block).get(id) is some(before)
        and if reached.has(id) and not _rest.has(id) {
          has_added(before, history, treatment, contents, names(treatment, id))
        } else {
          identical(history, before)
        }
    }

    add_sprays(edit by_block[block], treatment, contents, is_treated: treated.has(block))
  }
}

fn add_sprays(edit history: History, treatment: Treatment, contents: Contents, is_treated: Bool) {
  claim if succeeds {
    has_added(old history, history, treatment, contents, is_treated)
  }

  day = treatment.date.day_number()
  for ingredient, grams_per_unit in contents {
    invariant every other: Text {
      has_added_one(
        sprays_in(old history, other),
        sprays_in(history, other),
        treatment,
        if _rest.has(other) { none } else { contents.get(other) },
        is_treated,
      )
    }

    grams = dose(treatment, grams_per_unit)
    source = if is_treated { Source.treatment(day, grams) } else { Source.drift(day, grams) }
    prove is_source(source, treatment, is_treated, grams_per_unit)
    history.get_or_insert(ingredient, []).push(Spray { record: treatment.id, source })
  }
}

// Each factor has three decimal places and the answer has six, so nothing is rounded.
fn dose(treatment: Treatment, grams_per_unit: Amount) -> Grams {
  claim if succeeds {
    result.units == field_spec.micrograms(treatment, grams_per_unit)
  }

  micrograms = treatment.units_per_hectare.units.checked_mul(grams_per_unit.units)
    else fail Problem.dose_too_large(treatment.id)
  Grams.units(micrograms)
}
