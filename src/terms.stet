// Turns the terms that the manager wrote down for each buyer into a list of conditions.
import ./buyers { Buyer, Condition, Rule }
import ./catalog { Catalog }
import ./problems
import ./records { BuyerTerms }

pub fn buyers_from(all_terms: [BuyerTerms], catalog: Catalog) -> List<Buyer> {
  claim if succeeds { are_buyers_for(result, all_terms, catalog) }

  problems.check_unique(:buyer, all_terms.map(terms => terms.name))
  all_terms.map(terms => buyer_from(terms, catalog))
}

fn buyer_from(terms: BuyerTerms, catalog: Catalog) -> Buyer {
  claim if succeeds { is_buyer_for(result, terms, catalog) }

  rules = written_rules(terms)
  var conditions = List<Condition>()
  for (name, rule) in rules {
    conditions.push_unique(Condition {
      ingredient: catalog.ingredient(name, named_by: terms.name),
      rule,
    })
  }

  season_starts = terms.season_starts.map(date => date.day_number())
  Buyer { name: terms.name, conditions, season_starts, screen_days: terms.screen_days }
}

// Each rule is paired with its ingredient, as the manager spelled it.
fn written_rules(terms: BuyerTerms) -> List<(Text, Rule)> {
  claim every (name, rule) in result { is_written(terms, name, rule) }
  claim every name: Text {
    every rule: Rule {
      if is_written(terms, name, rule) { result.has((name, rule)) }
    }
  }

  bans = terms.banned.map(name => (Text(name), Rule.ban))
  waits = terms.waiting_days.map((name, days) => (name, Rule.waiting_period(days)))
  uses = terms.uses_per_season.map((name, limit) => (name, Rule.season_uses(limit)))
  grams = terms.grams_per_hectare_per_season.map((name, limit) => (name, Rule.season_grams(limit)))
  residues = terms.residue_limits.map((name, limit) => (name, Rule.residue(limit, terms.testing)))
  bans + waits + uses + grams + residues
}

pub spec fn are_buyers_for(buyers: [Buyer], all_terms: [BuyerTerms], catalog: Catalog) -> Bool {
  buyers.size == all_terms.size
    and buyers.all_distinct(buyer => buyer.name)
    and every index, terms in all_terms { is_buyer_for(buyers[index], terms, catalog) }
}

// Each term that's written down is a condition, and nothing else is.
pub spec fn is_buyer_for(buyer: Buyer, terms: BuyerTerms, catalog: Catalog) -> Bool {
  none_is_lost = every name: Text {
    every rule: Rule {
      if is_written(terms, name, rule) {
        catalog.spelling(name) is some(ingredient)
          and buyer.conditions.has(Condition { ingredient, rule })
      }
    }
  }

  none_is_made_up = every condition in buyer.conditions {
    any name: Text {
      is_written(terms, name, condition.rule) and catalog.spelling(name) == condition.ingredient
    }
  }

  buyer.name == terms.name
    and buyer.season_starts == terms.season_starts.map(date => date.day_number())
    and buyer.screen_days == terms.screen_days
    and none_is_lost
    and none_is_made_up
}

pub spec fn is_written(terms: BuyerTerms, name: Text, rule: Rule) -> Bool {
  opaque

  match rule {
    :ban => any banned in terms.banned { banned == name }
    :waiting_period(days) => terms.waiting_days.get(name) == days
    :season_uses(limit) => terms.uses_per_season.get(name) == limit
    :season_grams(limit) => terms.grams_per_hectare_per_season.get(name) == limit
    :residue(limit, testing) => terms.residue_limits.get(name) == limit and testing == terms.testing
  }
}
