// Works out which treatments reached each block, directly or by drift.
import ./catalog { Catalog }
import ./evidence { Grams, Source }
import ./outlines { Distance, Outline }
import ./problems { Problem }
import ./records { Amount, Block, Treatment }

pub data Spray { record: Text, source: Source }

// The sprays that reached one block. They're filed by ingredient and not by product, which is how
// an ingredient's uses come to be totaled across all the products that contain it.
pub type History = Map<Text, List<Spray>>

// Returns the history of every block, by the block's id.
pub fn histories(blocks: [Block], treatments: [Treatment], known: Catalog) -> Map<Text, History> {
  var map = BlockMap(blocks), by_block = Map<Text, History>()
  for block in blocks { by_block[block.id] = Map() }

  for treatment in treatments {
    contents = known.contents(treatment.product, named_by: treatment.id)
    treated = Set.of(treatment.blocks)
    day = treatment.date.day_number()
    for block in map.reached_by(treatment) {
      for ingredient, grams_per_unit in contents {
        source = if treated.has(block) {
          Source.treatment(day, dose(treatment, grams_per_unit))
        } else {
          Source.drift(day)
        }

        by_block[block].get_or_insert(ingredient, []).push(Spray { record: treatment.id, source })
      }
    }
  }

  by_block
}

// Each factor has three decimal places and the answer has six, so nothing is rounded.
fn dose(treatment: Treatment, grams_per_unit: Amount) -> Grams {
  micrograms = treatment.units_per_hectare.units.checked_mul(grams_per_unit.units)
    else fail Problem.dose_too_large(treatment.id)
  Grams.units(micrograms)
}

// A block is treated many times with the same few reaches, so its neighbors are remembered.
type BlockMap { outlines: Map<Text, Outline>, neighbors: Map<(Text, Distance), List<Text>> = Map() }

fn BlockMap.new(blocks: [Block]) -> BlockMap {
  problems.check_unique(:block, blocks.map(block => block.id))
  BlockMap { outlines: Map.of(blocks, block => (block.id, Outline(block.outline))) }
}

// The blocks that were treated, and those within reach of any of them.
fn BlockMap.reached_by(edit self, treatment: Treatment) -> Set<Text> {
  var reached = Set<Text>()
  reach = treatment.drift_meters
  for block in treatment.blocks {
    outline = @outlines.get(block) else fail Problem.unknown(:block, block, treatment.id)
    _ = reached.add(block)
    if reach == 0 { continue }

    reached.extend(@neighbors.get_or_insert_by((block, reach), () => {
      @outlines.filter_map((id, other) => if outline.is_within(other, reach) { id } else { none })
    }))
  }

  reached
}
