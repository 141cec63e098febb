// Finds the blocks that a treatment reaches: those that it names, and their neighbors.
import ./field_spec
import ./map_spec { are_near, are_outlines, is_block, is_near }
import ./outlines { Distance, Outline }
import ./problems { Problem }
import ./records { Block, Treatment }

// Measuring is slow, so a block's neighbors are found at once for all of its treatments' reaches.
pub type DriftMap {
  outlines: Map<Text, Outline>,
  neighbors: Map<(Text, Distance), List<Text>>,
  pub readonly blocks: ProofOnly<List<Block>>,
}
  claim are_outlines(@outlines, @blocks)
  claim every key, ids in @neighbors { are_neighbors(ids, key.0, key.1, @blocks) }

pub fn DriftMap.new(
  blocks: [Block],
  take outlines: Map<Text, Outline>,
  treatments: [Treatment],
) -> DriftMap {
  proved require are_outlines(outlines, blocks)
  claim result.blocks == blocks

  neighbors = find_neighbors(outlines, treatments, proof_only(blocks))
  DriftMap { outlines, neighbors, blocks: proof_only(blocks) }
}

// The blocks that were treated, and those within reach of any of them. The treatment has to be one
// that the map was made with.
pub fn DriftMap.reached_by(self, treatment: Treatment) -> Set<Text> {
  claim if succeeds {
    every id: Text { result.has(id) == field_spec.reaches(treatment, id, @blocks) }
  }

  claim if succeeds {
    every id in treatment.blocks { is_block(id, @blocks) }
  }

  var reached = Set<Text>()
  reach = treatment.drift_meters
  for at, block in treatment.blocks {
    invariant every id: Text {
      reached.has(id) == any treated in treatment.blocks[..at] {
        treated == id or (reach > 0 and are_near(treated, id, reach, @blocks))
      }
    }

    if not @outlines.has(block) { fail Problem.unknown(:block, block, treatment.id) }
    _ = reached.add(block)
    if reach > 0 { reached.extend(@neighbors[(block, reach)]) }
  }

  reached
}

// For each block that's treated, the distances that its treatments drift.
fn reaches_by_block(treatments: [Treatment]) -> Map<Text, Set<Distance>> {
  var by_block = Map<Text, Set<Distance>>()
  for treatment in treatments {
    if treatment.drift_meters == 0 { continue }
    for block in treatment.blocks {
      _ = by_block.get_or_insert(block, Set()).add(treatment.drift_meters)
    }
  }

  by_block
}

fn find_neighbors(
  outlines: Map<Text, Outline>,
  treatments: [Treatment],
  blocks: ProofOnly<List<Block>>,
) -> Map<(Text, Distance), List<Text>> {
  proved require are_outlines(outlines, blocks)
  claim every key, ids in result { are_neighbors(ids, key.0, key.1, blocks) }

  var neighbors = Map<(Text, Distance), List<Text>>()
  for block, distances in reaches_by_block(treatments) {
    outline = outlines.get(block) else continue  // Its treatment is refused when it's filed.
    reaches = distances.keys().sorted()
    firsts = first_reaches(outline, outlines, reaches)
    for at, reach in reaches {
      ids = firsts.keys().filter(id => firsts[id] <= at)
      prove are_neighbors(ids, block, reach, blocks)
      neighbors[(block, reach)] = ids
    }
  }

  neighbors
}

// For each block that's within any of the reaches, the position of the first.
fn first_reaches(
  outline: Outline,
  outlines: Map<Text, Outline>,
  reaches: [Distance],
) -> Map<Text, Size> {
  proved require reaches.is_sorted()
  claim every id: Text {
    every at, reach in reaches {
      (result.get(id) is some(first) and first <= at)
        == (outlines.get(id) is some(other) and is_near(outline, other, reach))
    }
  }

  var firsts = Map<Text, Size>()
  for id, other in outlines {
    invariant every done: Text {
      every at, reach in reaches {
        (firsts.get(done) is some(first) and first <= at)
          == (not _rest.has(done)
            and outlines.get(done) is some(its)
            and is_near(outline, its, reach))
      }
    }

    if outline.first_reach(other, reaches) is some(first) { firsts[id] = first }
  }

  firsts
}

spec fn are_neighbors(ids: [Text], block: Text, reach: Distance, blocks: [Block]) -> Bool {
  every id: Text { ids.has(id) == are_near(block, id, reach, blocks) }
}
