// The terms and the lemma that the proofs in fields.stet use along the way.
part of fields

spec fn has_added(
  before: History,
  after: History,
  treatment: Treatment,
  contents: Contents,
  is_treated: Bool,
) -> Bool {
  opaque

  every ingredient: Text {
    has_added_one(
      sprays_in(before, ingredient),
      sprays_in(after, ingredient),
      treatment,
      contents.get(ingredient),
      is_treated,
    )
  }
}

spec fn has_added_one(
  before: [Spray],
  after: [Spray],
  treatment: Treatment,
  strength: Amount?,
  is_treated: Bool,
) -> Bool {
  grams_per_unit = strength else return after == before
  after.last() is some(spray)
    and after == before + [spray]
    and spray.record == treatment.id
    and is_source(spray.source, treatment, is_treated, grams_per_unit)
}

proof fn history_grows(
  before: History,
  after: History,
  block: Text,
  blocks: [Block],
  done: [Treatment],
  treatment: Treatment,
  contents: Contents,
  catalog: Catalog,
) {
  require is_history(before, block, blocks, done, catalog)
  require every ingredient: Text {
    contents.get(ingredient) == catalog.strength(treatment.product, ingredient)
  }

  require if reaches(treatment, block, blocks) {
    has_added(before, after, treatment, contents, names(treatment, block))
  } else {
    identical(after, before)
  }

  claim is_history(after, block, blocks, done + [treatment], catalog)
}
