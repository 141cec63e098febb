// Refuses a map that can't be all on one grid in meters. Drift is measured on the map, so it would
// miss a block that's on another grid, and reach every block of a map in degrees.
import ./field_spec { are_on_one_grid }
import ./outlines { Coordinate, Corners, Point }
import ./problems { Problem }
import ./records { Block }

pub const max_map_kilometers = 300
pub const min_block_meters = 1

type Axis = east | north

pub fn check(blocks: [Block]) {
  claim succeeds == are_on_one_grid(blocks)

  check_span(blocks, :east)
  check_span(blocks, :north)
  for block in blocks {
    if is_narrow(block.outline, :east) and is_narrow(block.outline, :north) {
      fail Problem.tiny_block(block.id)
    }
  }
}

fn check_span(blocks: [Block], axis: Axis) {
  first = blocks.min_by(block => least(block.outline, axis)) else return
  last = blocks.max_by(block => greatest(block.outline, axis)) else return
  meters = greatest(last.outline, axis) - least(first.outline, axis)
  if meters > 1000 * max_map_kilometers { fail Problem.map_too_wide(first.id, last.id) }
}

fn is_narrow(corners: Corners, axis: Axis) -> Bool {
  greatest(corners, axis) - least(corners, axis) < min_block_meters
}

fn least(corners: Corners, axis: Axis) -> Coordinate {
  corners.map(corner => axis.of(corner)).min() else panic("an outline has corners")
}

fn greatest(corners: Corners, axis: Axis) -> Coordinate {
  corners.map(corner => axis.of(corner)).max() else panic("an outline has corners")
}

fn Axis.of(self, point: Point) -> Coordinate {
  if self is :east { point.0 } else { point.1 }
}
