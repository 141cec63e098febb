// Works out which treatments reached each block, directly or by drift.
part proofs/fields

import ./catalog { Catalog, Contents }
import ./evidence { Grams, Source }
import ./field_spec { has_listed_names, is_history, is_source, names, reaches, sprays_in }
import ./map_spec { are_near, are_outlines, is_block, is_near }
import ./outlines { Distance, Outline }
import ./problems { Problem }
import ./records { Amount, Block, Treatment }

pub data Spray { record: Text, source: Source }

// The sprays that reached one block. They're filed by ingredient and not by product, which is how
// an ingredient's uses come to be totaled across all the products that contain it.
pub type History = Map<Text, List<Spray>>

// Returns the history of every block, by the block's id.
pub fn histories(
  blocks: [Block],
  take outlines: Map<Text, Outline>,
  treatments: [Treatment],
  catalog: Catalog,
) -> Map<Text, History> {
  proved require are_outlines(outlines, blocks)
  claim if succeeds {
    every id, history in result { is_history(history, id, blocks, treatments, catalog) }
  }

  claim if succeeds {
    every id, _ in result { is_block(id, blocks) }
  }

  claim if succeeds {
    every treatment in treatments { has_listed_names(treatment, blocks, catalog) }
  }

  map = BlockMap(blocks, outlines, treatments)
  var by_block = Map<Text, History>()
  for block in blocks { by_block[block.id] = Map() }

  for at, treatment in treatments {
    // Each history is right for the treatments so far.
    invariant every id, history in by_block {
      is_history(history, id, blocks, treatments[..at], catalog)
    }

    contents = catalog.contents(treatment.product, named_by: treatment.id)
    spec before = by_block
    file_treatment(edit by_block, treatment, contents, map.reached_by(treatment))
    prove every id, history in by_block {
      is_history(history, id, blocks, treatments[..at + 1], catalog)
    } by {
      history_grows(before[id], history, id, blocks, treatments[..at], treatment, contents, catalog)
    }
  }

  by_block
}

fn file_treatment(
  edit by_block: Map<Text, History>,
  treatment: Treatment,
  contents: Contents,
  reached: Set<Text>,
) {
  claim if succeeds {
    every id, history in by_block {
      (old by_block).get(id) is some(before)
        and if reached.has(id) {
          has_added(before, history, treatment, contents, names(treatment, id))
        } else {
          identical(history, before)
        }
    }
  }

  treated = Set.of(treatment.blocks)
  for block in reached {
    invariant every id, history in by_block {
      (old by_block).get(id) is some(before)
        and if reached.has(id) and not _rest.has(id) {
          has_added(before, history, treatment, contents, names(treatment, id))
        } else {
          identical(history, before)
        }
    }

    add_sprays(edit by_block[block], treatment, contents, is_treated: treated.has(block))
  }
}

fn add_sprays(edit history: History, treatment: Treatment, contents: Contents, is_treated: Bool) {
  claim if succeeds {
    has_added(old history, history, treatment, contents, is_treated)
  }

  day = treatment.date.day_number()
  for ingredient, grams_per_unit in contents {
    invariant every other: Text {
      has_added_one(
        sprays_in(old history, other),
        sprays_in(history, other),
        treatment,
        if _rest.has(other) { none } else { contents.get(other) },
        is_treated,
      )
    }

    grams = dose(treatment, grams_per_unit)
    source = if is_treated { Source.treatment(day, grams) } else { Source.drift(day, grams) }
    prove is_source(source, treatment, is_treated, grams_per_unit)
    history.get_or_insert(ingredient, []).push(Spray { record: treatment.id, source })
  }
}

// Each factor has three decimal places and the answer has six, so nothing is rounded.
fn dose(treatment: Treatment, grams_per_unit: Amount) -> Grams {
  claim if succeeds {
    result.units == field_spec.micrograms(treatment, grams_per_unit)
  }

  micrograms = treatment.units_per_hectare.units.checked_mul(grams_per_unit.units)
    else fail Problem.dose_too_large(treatment.id)
  Grams.units(micrograms)
}

// Measuring is slow, so a block's neighbors are found at once for all of its treatments' reaches.
type BlockMap {
  outlines: Map<Text, Outline>,
  neighbors: Map<(Text, Distance), List<Text>>,
  blocks: ProofOnly<List<Block>>,
}
  claim are_outlines(@outlines, @blocks)
  claim every key, ids in @neighbors { are_neighbors(ids, key.0, key.1, @blocks) }

fn BlockMap.new(
  blocks: [Block],
  take outlines: Map<Text, Outline>,
  treatments: [Treatment],
) -> BlockMap {
  proved require are_outlines(outlines, blocks)
  claim result.blocks == blocks

  neighbors = find_neighbors(outlines, treatments, proof_only(blocks))
  BlockMap { outlines, neighbors, blocks: proof_only(blocks) }
}

// The blocks that were treated, and those within reach of any of them. The treatment has to be one
// that the map was made with.
fn BlockMap.reached_by(self, treatment: Treatment) -> Set<Text> {
  claim if succeeds {
    every id: Text { result.has(id) == reaches(treatment, id, @blocks) }
  }

  claim if succeeds {
    every id in treatment.blocks { is_block(id, @blocks) }
  }

  var reached = Set<Text>()
  reach = treatment.drift_meters
  for at, block in treatment.blocks {
    invariant every id: Text {
      reached.has(id) == any treated in treatment.blocks[..at] {
        treated == id or (reach > 0 and are_near(treated, id, reach, @blocks))
      }
    }

    if not @outlines.has(block) { fail Problem.unknown(:block, block, treatment.id) }
    _ = reached.add(block)
    if reach > 0 { reached.extend(@neighbors[(block, reach)]) }
  }

  reached
}

// For each block that's treated, the distances that its treatments drift.
fn reaches_by_block(treatments: [Treatment]) -> Map<Text, Set<Distance>> {
  var by_block = Map<Text, Set<Distance>>()
  for treatment in treatments {
    if treatment.drift_meters == 0 { continue }
    for block in treatment.blocks {
      _ = by_block.get_or_insert(block, Set()).add(treatment.drift_meters)
    }
  }

  by_block
}

fn find_neighbors(
  outlines: Map<Text, Outline>,
  treatments: [Treatment],
  blocks: ProofOnly<List<Block>>,
) -> Map<(Text, Distance), List<Text>> {
  proved require are_outlines(outlines, blocks)
  claim every key, ids in result { are_neighbors(ids, key.0, key.1, blocks) }

  var neighbors = Map<(Text, Distance), List<Text>>()
  for block, distances in reaches_by_block(treatments) {
    outline = outlines.get(block) else continue  // Its treatment is refused when it's filed.
    reaches = distances.keys().sorted()
    firsts = first_reaches(outline, outlines, reaches)
    for at, reach in reaches {
      ids = firsts.keys().filter(id => firsts[id] <= at)
      prove are_neighbors(ids, block, reach, blocks)
      neighbors[(block, reach)] = ids
    }
  }

  neighbors
}

// For each block that's within any of the reaches, the position of the first.
fn first_reaches(
  outline: Outline,
  outlines: Map<Text, Outline>,
  reaches: [Distance],
) -> Map<Text, Size> {
  proved require reaches.is_sorted()
  claim every id: Text {
    every at, reach in reaches {
      (result.get(id) is some(first) and first <= at)
        == (outlines.get(id) is some(other) and is_near(outline, other, reach))
    }
  }

  var firsts = Map<Text, Size>()
  for id, other in outlines {
    invariant every done: Text {
      every at, reach in reaches {
        (firsts.get(done) is some(first) and first <= at)
          == (not _rest.has(done)
            and outlines.get(done) is some(its)
            and is_near(outline, its, reach))
      }
    }

    if outline.first_reach(other, reaches) is some(first) { firsts[id] = first }
  }

  firsts
}
