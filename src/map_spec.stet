// What a map has to be, and which of its blocks are near each other. These definitions are only for
// claims. All that they share with the code is the measuring, by `Outline.is_within` and
// `Outline.overlaps`.
import ./outlines { Distance, Outline, Point }
import ./records { Block }

pub spec fn are_near(one: Text, other: Text, reach: Distance, blocks: [Block]) -> Bool {
  opaque

  any a in blocks {
    any b in blocks {
      a.id == one and b.id == other and is_near(Outline(a.outline), Outline(b.outline), reach)
    }
  }
}

pub spec fn is_near(one: Outline, other: Outline, reach: Distance) -> Bool {
  opaque

  one.is_within(other, reach)
}

// No two corners of the map are over 300 km apart either way, and each block has two that are at
// least 1 m apart one way.
pub spec fn are_on_one_grid(blocks: [Block]) -> Bool {
  is_compact = every one in blocks {
    every other in blocks { are_all_within(one.outline, other.outline, 30_000_000) }
  }

  is_compact and every block in blocks { not are_all_within(block.outline, block.outline, 99) }
}

pub spec fn are_all_within(corners: [Point], others: [Point], centimeters: Int) -> Bool {
  every corner in corners {
    every other in others {
      corner.0.units - other.0.units <= centimeters
        and corner.1.units - other.1.units <= centimeters
    }
  }
}

pub spec fn are_apart(blocks: [Block]) -> Bool {
  every later, block in blocks {
    every earlier in blocks[..later] {
      not do_overlap(Outline(earlier.outline), Outline(block.outline))
    }
  }
}

pub spec fn do_overlap(one: Outline, other: Outline) -> Bool {
  opaque

  one.overlaps(other)
}

pub spec fn is_block(id: Text, blocks: [Block]) -> Bool {
  any block in blocks { block.id == id }
}

pub spec fn are_outlines(outlines: Map<Text, Outline>, blocks: [Block]) -> Bool {
  (every block in blocks { outlines.get(block.id) == Outline(block.outline) })
    and every id, _ in outlines {
      any block in blocks { block.id == id }
    }
}
