// The ways that records can contradict each other. None is skipped or guessed at, since a record
// that's lost to a typing mistake could clear fruit that it should block.
import ./maps { max_map_kilometers, min_block_meters }
import ./outlines { Point, sliver_percent }

pub table Kind | noun: Str {
  ingredient   | "ingredient"
  product      | "product"
  block        | "block"
  harvest      | "harvest"
  tank         | "tank"
  record       | "record"
  lot          | "lot"
  buyer        | "buyer"
}

pub type Problem =
  | unknown(kind: Kind, name: Text, named_by: Text)
  | repeated(kind: Kind, name: Text)
  | repeated_ingredient(product: Text, ingredient: Text)
  | map_too_wide(first: Text, last: Text)  // the blocks at its two ends
  | tiny_block(block: Text)
  | tangled_outline(block: Text, start: Point, end: Point)
  | overlapping_blocks(one: Text, other: Text)
  | dose_too_large(treatment: Text)
  | out_of_order(entry: Text)
  | washed_before_cut(entry: Text, harvest: Text)

pub Problem is Shown {
  fn text(self) -> Text {
    match self {
      :unknown(kind, name, named_by) =>
        "{named_by} names the {kind.noun} \"{name}\", which isn't listed"
      :repeated(kind, name) => "the {kind.noun} \"{name}\" is listed twice"
      :repeated_ingredient(product, ingredient) =>
        "{product} lists the ingredient \"{ingredient}\" twice"
      :map_too_wide(first, last) =>
        "the map spans more than {max_map_kilometers} km, from \"{first}\" to \"{last}\", "
          + "so it isn't all on one grid"
      :tiny_block(block) => "the block \"{block}\" spans less than {min_block_meters} m both ways, "
        + "so it isn't on a grid in meters"
      :tangled_outline(block, start, end) =>
        "the outline of {block} runs into itself between {corner(start)} and {corner(end)}"
      :overlapping_blocks(one, other) =>
        "the blocks \"{one}\" and \"{other}\" overlap by more than {sliver_percent}% "
          + "of the smaller one's area"
      :dose_too_large(treatment) => "the dose of {treatment} is too large to work with"
      :out_of_order(entry) => "{entry} is dated before the entry above it in the tank log"
      :washed_before_cut(entry, harvest) => "{entry} washes {harvest} before it was cut"
    }
  }
}

fn corner(point: Point) -> Text {
  "[{point.0.text().without_trailing_zeros()}, {point.1.text().without_trailing_zeros()}]"
}

pub fn check_unique(kind: Kind, names: [Text]) {
  claim succeeds == names.all_distinct(name => name)

  var seen = Set<Text>()
  for name in names {
    if not seen.add(name) { fail Problem.repeated(kind, name) }
  }
}
