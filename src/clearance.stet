// Decides which buyers may receive a plantation's lots and harvests.
part proofs/clearance

import ./acceptance_spec
import ./archives { Archive }
import ./buyers { Buyer }
import ./catalog { Catalog }
import ./evidence { Evidence, Exposure, Fruit }
import ./map_spec
import ./orders { Order }
import ./problems { Problem }
import ./records { Harvest, Lot, Name, Records }
import ./refusal_spec
import ./screen_spec
import ./screens { Screen }
import ./terms
import ./tracing { Tracer }
import ./tracing_spec { is_exposure, is_fruit_of }
import ./verdicts { Verdict }

// Records that have been checked against each other.
pub type Plantation {
  internal readonly tracer: Tracer,
  internal readonly lots: Map<Text, List<Text>>,
  internal readonly buyers: List<Buyer>,
  internal readonly archive: Archive,
}
  claim @tracer.catalog.has_ingredients(@tracer.supplied.ingredients)
  claim @tracer.catalog.has_products(@tracer.supplied.products)
  claim map_spec.are_on_one_grid(@tracer.supplied.blocks)
  claim terms.are_buyers_for(@buyers, @tracer.supplied.buyers, @tracer.catalog)
  claim are_lots(@lots, @tracer.supplied.lots)
  claim every _, ids in @lots { are_listed(ids, @tracer.supplied.harvests) }
  claim every buyer in @buyers {
    if buyer.screen_days is not none {
      screen_spec.is_archive(
        @archive, @tracer.supplied.lab_tests, @tracer.supplied, @tracer.catalog,
      )
    }
  }

// Each buyer is in one of the two lists, in the order of the records.
pub data Clearance {
  permitted: List<Text>,
  refused: List<Verdict>,

  // By name, for each permitted buyer that needed any.
  screens: Map<Text, List<Screen>> = Map(),

  // The harvests that are in no wash, though the tank log has one on or after the day of their cut.
  // They're judged as unwashed. Each is listed once, in the lot's order.
  unlogged: List<Text> = [],
}

// Fails with a Problem if the records contradict each other, or name something that isn't listed.
pub fn Plantation.new(supplied: Records) -> Plantation fails Problem {
  claim if succeeds { identical(result.tracer.supplied, supplied) }
  claim if succeeds {
    tracing_spec.has_listed_names(supplied, result.tracer.catalog)
  }

  claim if succeeds { map_spec.are_apart(supplied.blocks) }

  catalog = Catalog(supplied.ingredients, supplied.products)
  buyers = terms.buyers_from(supplied.buyers, catalog)
  tracer = Tracer(supplied, catalog)
  lots = lots_by_id(supplied.lots, tracer)

  // Each sample has to be traced, which is slow if there are many.
  takes_screens = buyers.any(buyer => buyer.screen_days is not none)
  archive = if takes_screens { Archive(supplied.lab_tests, tracer) } else { Archive {} }
  Plantation { tracer, lots, buyers, archive }
}

fn lots_by_id(listed: [Lot], tracer: Tracer) -> Map<Text, List<Text>> {
  claim if succeeds { are_lots(result, listed) }
  claim if succeeds {
    every _, ids in result { are_listed(ids, tracer.supplied.harvests) }
  }

  problems.check_unique(:lot, listed.map(lot => lot.id))
  var lots = Map<Text, List<Text>>()
  for at, lot in listed {
    invariant are_lots(lots, listed[..at])

    var harvests = List<Text>()
    for index, harvest in lot.harvests {
      invariant has_same_ids(harvests, lot.harvests[..index])

      if not tracer.has(harvest) { fail Problem.unknown(:harvest, harvest, lot.id) }
      harvests.push_unique(harvest)
    }

    lots[lot.id] = harvests
  }

  lots
}

pub fn Plantation.lot_ids(self) -> List<Text> { @lots.keys() }

pub fn Plantation.harvest_ids(self) -> List<Text> { @tracer.harvest_ids() }

// This and the next three return none for an id that isn't in the records.
pub fn Plantation.clear_lot(self, id: Str) -> Clearance? {
  claim never panics
  claim (result is none) == every lot in @tracer.supplied.lots { lot.id != id }

  // The promise about a lot: it's judged on just its own harvests' evidence, and is permitted to
  // just the buyers that accept that. The claims of `decide` and `verdicts.judge` give the rest.
  claim every lot in @tracer.supplied.lots {
    if lot.id == id {
      result is some(cleared) and any fruits: List<Fruit> {
        @are_fruits_of(fruits, lot.harvests)
          and cleared == decide(fruits, @buyers, @archive)
          and every buyer in @buyers {
            cleared.permitted.has(buyer.name) == acceptance_spec.accepts(buyer, fruits, @archive)
          }
          and every buyer in @buyers {
            if cleared.permitted.has(buyer.name) {
              refusal_spec.names_all_screens(
                cleared.screens.get(buyer.name) else [],
                fruits,
                buyer,
                @archive,
              )
            }
          }
      }
    }
  }

  harvests = try @lots.get(id)
  fruits = harvests.map(harvest => @tracer.fruit(harvest))

  prove every lot in @tracer.supplied.lots {
    if lot.id == id {
      every name in lot.harvests { harvests.has(name) }
    }
  }

  decide(fruits, @buyers, @archive)
}

pub fn Plantation.clear_harvest(self, id: Str) -> Clearance? {
  claim never panics
  claim (result is none) == every harvest in @tracer.supplied.harvests { harvest.id != id }
  claim every harvest in @tracer.supplied.harvests {
    if harvest.id == id {
      any fruit: Fruit {
        is_fruit_of(fruit, harvest, @tracer.supplied, @tracer.catalog)
          and result == decide([fruit], @buyers, @archive)
      }
    }
  }

  if not @tracer.has(id) { return none }
  decide([@tracer.fruit(id)], @buyers, @archive)
}

// The tests to order for each buyer, so that it takes those of these lots that lack only tests.
pub fn Plantation.samples(self, lot_ids: [Text]) -> List<Order>? {
  var lots = List<List<Text>>()
  for id in lot_ids { lots.push(try @lots.get(id)) }
  orders.for_lots(lots, @buyers, @tracer, @archive)
}

// All that reached a harvest, by ingredient in sorted order. A record appears once for each way
// that it did.
pub fn Plantation.exposures(self, harvest: Str) -> Map<Text, List<Exposure>>? {
  claim (result is none) == every listed in @tracer.supplied.harvests { listed.id != harvest }
  claim every listed in @tracer.supplied.harvests {
    if listed.id == harvest {
      result is some(by_ingredient) and @are_exposures_of(by_ingredient, listed)
    }
  }

  if not @tracer.has(harvest) { return none }
  fruit = @tracer.fruit(harvest)

  var by_ingredient = Map<Text, List<Exposure>>()
  ingredients = fruit.by_ingredient.keys().sorted()
  for at, ingredient in ingredients {
    invariant every other: Text {
      (by_ingredient.get(other) else [])
        == if ingredients[..at].has(other) {
          refusal_spec.reached(fruit.by_ingredient.get(other) else Evidence {})
        } else {
          []
        }
    }

    evidence = fruit.by_ingredient[ingredient]
    reached = evidence.exposures.filter(exposure => exposure.has_reached_fruit())
    if not reached.is_empty() { by_ingredient[ingredient] = reached }
  }

  prove every other: Text {
    (by_ingredient.get(other) else [])
      == refusal_spec.reached(fruit.by_ingredient.get(other) else Evidence {})
  }

  by_ingredient
}

spec fn Plantation.are_exposures_of(
  self,
  by_ingredient: Map<Text, List<Exposure>>,
  harvest: Harvest,
) -> Bool {
  every ingredient: Text {
    every exposure: Exposure {
      (by_ingredient.get(ingredient) else []).has(exposure)
        == (is_exposure(exposure, ingredient, harvest, @tracer.supplied, @tracer.catalog)
          and not acceptance_spec.missed(exposure, exposure.cut))
    }
  }
}

// The evidence on each harvest that's named, and on no other.
internal spec fn Plantation.are_fruits_of(self, fruits: [Fruit], ids: [Name]) -> Bool {
  supplied = @tracer.supplied
  none_is_left_out = every id in ids {
    any harvest in supplied.harvests {
      harvest.id == id
        and any fruit in fruits { is_fruit_of(fruit, harvest, supplied, @tracer.catalog) }
    }
  }

  none_is_left_out and every fruit in fruits {
    any harvest in supplied.harvests {
      ids.has(harvest.id) and is_fruit_of(fruit, harvest, supplied, @tracer.catalog)
    }
  }
}

// Each buyer is permitted if it accepts the lot, and otherwise has its verdict among the refusals.
fn decide(lot: [Fruit], buyers: [Buyer], archive: Archive) -> Clearance {
  claim every name in result.permitted {
    any buyer in buyers {
      buyer.name == name and acceptance_spec.accepts(buyer, lot, archive)
    }
  }

  claim every buyer in buyers {
    if acceptance_spec.accepts(buyer, lot, archive) { result.permitted.has(buyer.name) }
  }

  claim every verdict in result.refused {
    not verdict.is_permitted()
      and any buyer in buyers { verdict == verdicts.judge(lot, buyer, archive) }
  }

  claim every buyer in buyers {
    acceptance_spec.accepts(buyer, lot, archive)
      or any verdict in result.refused { verdict.buyer == buyer.name }
  }

  claim every id: Text {
    result.unlogged.has(id) == any fruit in lot { fruit.harvest == id and fruit.is_unlogged }
  }

  claim result.permitted.size + result.refused.size == buyers.size
  claim if buyers.all_distinct(buyer => buyer.name) {
    every buyer in buyers {
      if acceptance_spec.accepts(buyer, lot, archive) {
        refusal_spec.names_all_screens(result.screens.get(buyer.name) else [], lot, buyer, archive)
      }
    }
  }

  unlogged: List<Text> =
    lot.filter_map(fruit => if fruit.is_unlogged { fruit.harvest } else { none })
  Clearance(buyers.map(buyer => verdicts.judge(lot, buyer, archive)), unlogged)
}

internal fn Clearance.new(take judged: List<Verdict>, take unlogged: List<Text>) -> Clearance {
  claim if judged.all_distinct(verdict => verdict.buyer) {
    every verdict in judged {
      if verdict.is_permitted() {
        (result.screens.get(verdict.buyer) else []) == verdict.screens
      }
    }
  }

  var permitted = List<Text>(), refused = List<Verdict>(), screened = Map<Text, List<Screen>>()
  for at, verdict in take judged {
    invariant every name, _ in screened {
      any done in (old judged)[..at] { done.buyer == name }
    }

    invariant if (old judged).all_distinct(each => each.buyer) {
      every done in (old judged)[..at] {
        if done.is_permitted() { (screened.get(done.buyer) else []) == done.screens }
      }
    }

    if verdict.is_permitted() {
      if not verdict.screens.is_empty() { screened[verdict.buyer] = verdict.screens }
      permitted.push(verdict.buyer)
    } else {
      refused.push(verdict)
    }
  }

  Clearance { permitted, refused, screens: screened, unlogged }
}
