// Turns the terms that the manager wrote down for each buyer into a list of conditions.
import ./buyers { Buyer, Condition, Rule }
import ./catalog { Catalog }
import ./problems
import ./records { BuyerTerms }

pub fn buyers_from(all_terms: [BuyerTerms], known: Catalog) -> List<Buyer> {
  problems.check_unique(:buyer, all_terms.map(terms => terms.name))
  all_terms.map(terms => buyer_from(terms, known))
}

fn buyer_from(terms: BuyerTerms, known: Catalog) -> Buyer {
  var rules = List<(Str, Rule)>()
  for name in terms.banned { rules.push((name, :ban)) }
  for name, days in terms.waiting_days { rules.push((name, :waiting_period(days))) }
  for name, uses in terms.uses_per_season { rules.push((name, :season_uses(uses))) }
  for name, grams in terms.grams_per_hectare_per_season { rules.push((name, :season_grams(grams))) }
  for name, limit in terms.residue_limits { rules.push((name, :residue(limit, terms.testing))) }

  var conditions = List<Condition>()
  for (name, rule) in rules {
    conditions.push_unique(Condition {
      ingredient: known.ingredient(name, named_by: terms.name),
      rule,
    })
  }

  season_starts = terms.season_starts.map(date => date.day_number())
  Buyer { name: terms.name, conditions, season_starts }
}
