// Checks the map of the blocks, which is refused if drift couldn't be measured on it.
import ./map_spec { are_apart, are_on_one_grid, are_outlines }
import ./outlines { Coordinate, Corners, Outline, Point }
import ./problems { Problem }
import ./records { Block }

pub const max_map_kilometers = 300
pub const min_block_meters = 1

type Axis = east | north

// Returns each block's outline, by its id.
pub fn checked_outlines(blocks: [Block]) -> Map<Text, Outline> {
  claim if succeeds { are_outlines(result, blocks) }
  claim if succeeds { are_on_one_grid(blocks) and are_apart(blocks) }

  problems.check_unique(:block, blocks.map(block => block.id))

  // This comes first, since the wrong grid can also tangle outlines or make them overlap.
  check_grid(blocks)
  outlines: Map<Text, Outline> = Map.of(blocks, block => (block.id, Outline(block.outline)))
  for id, outline in outlines {
    if outline.tangle() is some((start, end)) { fail Problem.tangled_outline(id, start, end) }
  }

  check_apart(blocks, blocks.map(block => outlines[block.id]))
  outlines
}

// A treatment reaches other blocks only as drift, so it would miss one that's on the same ground.
fn check_apart(blocks: [Block], outlines: [Outline]) {
  proved require outlines.size == blocks.size
  proved require every at, block in blocks { outlines[at] == Outline(block.outline) }
  claim succeeds == are_apart(blocks)

  for later, outline in outlines {
    if outlines[..later].find_where(earlier => earlier.overlaps(outline)) is some(at) {
      fail Problem.overlapping_blocks(blocks[at].id, blocks[later].id)
    }
  }
}

// Drift would miss a block that's on another grid, and reach every block of a map in degrees.
fn check_grid(blocks: [Block]) {
  claim succeeds == are_on_one_grid(blocks)

  check_span(blocks, :east)
  check_span(blocks, :north)
  for block in blocks {
    if is_narrow(block.outline, :east) and is_narrow(block.outline, :north) {
      fail Problem.tiny_block(block.id)
    }
  }
}

fn check_span(blocks: [Block], axis: Axis) {
  first = blocks.min_by(block => least(block.outline, axis)) else return
  last = blocks.max_by(block => greatest(block.outline, axis)) else return
  meters = greatest(last.outline, axis) - least(first.outline, axis)
  if meters > 1000 * max_map_kilometers { fail Problem.map_too_wide(first.id, last.id) }
}

fn is_narrow(corners: Corners, axis: Axis) -> Bool {
  greatest(corners, axis) - least(corners, axis) < min_block_meters
}

fn least(corners: Corners, axis: Axis) -> Coordinate {
  corners.map(corner => axis.of(corner)).min() else panic("an outline has corners")
}

fn greatest(corners: Corners, axis: Axis) -> Coordinate {
  corners.map(corner => axis.of(corner)).max() else panic("an outline has corners")
}

fn Axis.of(self, point: Point) -> Coordinate {
  if self is :east { point.0 } else { point.1 }
}
