// Short ways to write evidence and buyers, for tests that are about one ingredient.
import ./buyers { Buyer, Condition, Rule }
import ./evidence { Day, Evidence, Exposure, Fruit, Grams, LabResult, Residue }

pub fn treated(record: Str, day: Day, cut: Day, grams: Grams = 100) -> Exposure {
  Exposure { record, source: :treatment(day, grams), cut }
}

pub fn drifted(record: Str, day: Day, cut: Day, grams: Grams = 100) -> Exposure {
  Exposure { record, source: :drift(day, grams), cut }
}

pub fn added(record: Str, cut: Day, product: Str = "Crown Dip") -> Exposure {
  Exposure { record, source: :additive(product), cut }
}

// A sample of one harvest, taken after it was washed.
pub fn tested(record: Str, found: Residue, reporting_limit: Residue = 0.01) -> LabResult {
  LabResult { record, stage: :after_wash, is_pooled: false, reporting_limit, found }
}

// Fruit that was cut on day 10.
pub fn fruit_with(
  take exposures: List<Exposure>,
  harvest: Str = "H1",
  take results: List<LabResult> = [],
) -> Fruit {
  var by_ingredient = Map<Text, Evidence>()
  by_ingredient["mancozeb"] = Evidence { exposures, results }
  Fruit { harvest, cut: 10, by_ingredient }
}

pub fn buyer_with(rules: [Rule], season_starts: [Day] = []) -> Buyer {
  conditions = rules.map(rule => Condition { ingredient: "mancozeb", rule })
  Buyer { name: "Hamburg", conditions, season_starts }
}
