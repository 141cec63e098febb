// Compares the whole library with a slow model that's written from SPEC.md and NOTES.md. The model
// reads a small generated world directly, plays the tank log forward and tries every day in turn.
import time { Date }
import ./blockers { Reason }
import ./buyers { Testing }
import ./clearance { Plantation }
import ./evidence { Grams, Residue, Stage }
import ./outlines { Coordinate, Distance }
import ./records

type Day = Int where 0 <= it <= 9
type Few = Int where 0 <= it <= 3
type Pick = Int where 0 <= it <= 2  // one of the three harvests
type Ingredient = zinc | copper
type Tank = north | south

// Squares of 100 m in a row.
table Block | west: Int {
  a         | 0
  b         | 100
  c         | 220
}

table Reach | meters: Int {
  nowhere   | 0
  short     | 19
  long      | 20
}

table Product | zinc: Int | copper: Int {
  plain       | 1         | 0
  mix         | 2         | 1
  blue        | 0         | 3
}

type Treatment { day: Day, product: Product, blocks: [Block; 2], rate: Few, reach: Reach }
type Action = refill | add(Product) | wash(Pick, Pick)
type LabTest { harvests: [Pick; 2], stage: Stage, ingredient: Ingredient, found: Few, limit: Pick }
type Term = ban | wait(Few) | uses(Few) | grams(Day) | residue(Few)

type World {
  harvests: [(Block, Day); 3],
  treatments: List<Treatment>,
  log: List<(Tank, Action)>,
  lab_tests: List<LabTest>,
  lot: [Pick; 2],
  season_starts: List<Day>,
  testing: Testing,
}

// Every treatment has worn off by then, and every season has started.
const horizon = 13

fn Product.grams(self, ingredient: Ingredient) -> Int {
  if ingredient is :zinc { @zinc } else { @copper }
}

fn Treatment.reaches(self, block: Block) -> Bool {
  @blocks.has(block)
    or (@reach.meters > 0
      and @blocks.any(treated => (treated.west - block.west).abs() - 100 <= @reach.meters))
}

// For each harvest, which harvests and which additions its water held. They're H0, W0 and so on.
fn World.wash(self) -> Map<Text, Set<Text>> {
  var holds = Map<Text, Set<Text>>()
  for tank in Tank.all { holds[tank.name] = Set() }
  for pick in 0..3 { holds["H{pick}"] = Set() }
  for index, (tank, action) in @log {
    match action {
      :refill => holds[tank.name] = Set()
      :add(_) => _ = holds[tank.name].add("W{index}")
      :wash(a, b) => {
        var mixed = holds[tank.name].union(holds["H{a}"]).union(holds["H{b}"])
        mixed.extend(["H{a}", "H{b}"])
        for name in ["{tank.name}", "H{a}", "H{b}"] { holds[name] = mixed }
      }
    }
  }

  holds
}

// `age` is the days from the record to the cut, or none if that isn't known.
type Contact { record: Text, age: Int?, is_from_water: Bool }

fn World.contacts(self, pick: Pick, ingredient: Ingredient, not_before: Int) -> List<Contact> {
  holds = @wash()
  water = holds["H{pick}"]
  var contacts = List<Contact>()
  for other, (block, cut) in @harvests {
    is_from_water = other != pick
    if is_from_water and not water.has("H{other}") { continue }
    for index, treatment in @treatments {
      age = max(cut, not_before) - treatment.day
      if age >= 0 and treatment.reaches(block) and treatment.product.grams(ingredient) > 0 {
        contacts.push(Contact { record: "T{index}", age, is_from_water })
      }
    }

    for index, lab in @lab_tests {
      if lab.ingredient == ingredient
          and lab.found > 0
          and lab.harvests.any(sampled => sampled == other) {
        contacts.push(Contact { record: "R{index}", age: none, is_from_water })
      }
    }
  }

  for index, (_, action) in @log {
    if action is :add(product) and product.grams(ingredient) > 0 and water.has("W{index}") {
      contacts.push(Contact { record: "W{index}", age: 0, is_from_water: true })
    }
  }

  contacts
}

// The word for how a harvest breaks a term, and then the records. It's empty if the term is met.
fn World.faults(
  self,
  pick: Pick,
  ingredient: Ingredient,
  term: Term,
  not_before: Int,
) -> List<Text> {
  contacts = @contacts(pick, ingredient, not_before)
  (block, cut_day) = @harvests[pick]
  cut = max(cut_day, not_before)
  season_start = @season_starts.filter(start => start <= cut).max() else 0

  var used = List<Text>(), grams = 0
  for index, treatment in @treatments {
    strength = treatment.product.grams(ingredient)
    if strength > 0 and treatment.blocks.has(block) and season_start <= treatment.day <= cut {
      used.push("T{index}")
      grams += strength * treatment.rate
    }
  }

  match term {
    :ban => labeled("banned", contacts.map(contact => contact.record))
    :wait(days) => labeled(
      "soon",
      contacts
        .filter(contact => contact.age is some(age) and age < days)
        .map(contact => contact.record),
    )
    :uses(limit) => if used.size > limit { labeled("uses", used) } else { [] }
    :grams(limit) => if grams > limit { labeled("grams", used) } else { [] }
    :residue(limit) => @residue_faults(pick, ingredient, limit, contacts)
  }
}

fn World.residue_faults(
  self,
  pick: Pick,
  ingredient: Ingredient,
  limit: Int,
  contacts: [Contact],
) -> List<Text> {
  var all = List<Text>(), high = List<Text>(), is_proved = false
  for index, lab in @lab_tests {
    if lab.ingredient != ingredient or not lab.harvests.has(pick) { continue }
    all.push("R{index}")
    if lab.found > limit { high.push("R{index}") }
    covers_wash = lab.stage is :after_wash or not contacts.any(contact => contact.is_from_water)
    if lab.limit + 1 <= limit and lab.harvests[0] == lab.harvests[1] and covers_wash {
      is_proved = true
    }
  }

  if not high.is_empty() { return labeled("high", high) }
  if is_proved or (@testing is :if_exposed and contacts.is_empty()) { return [] }
  [Text("unproved")] + contacts.map(contact => contact.record) + all
}

fn labeled(word: Str, ids: [Text]) -> List<Text> {
  if ids.is_empty() { [] } else { ["{word}"] + ids }
}

// Each line is a harvest, an ingredient, and a word or a record from `faults`.
fn World.lot_faults(self, terms: [(Ingredient, Term)], not_before: Int) -> Set<Text> {
  var lines = Set<Text>()
  for pick in @lot {
    for (ingredient, term) in terms {
      faults = @faults(pick, ingredient, term, not_before)
      for fault in faults {
        _ = lines.add("H{pick} {ingredient.name} {faults[0]} {fault}")
      }
    }
  }

  lines
}

fn World.wait_until(self, terms: [(Ingredient, Term)]) -> Int? {
  for day in 0..=horizon {
    // No test is fine enough for a limit of 0.
    hopeless = terms.filter(((_, term)) => term == :residue(0))
    if @lot_faults(terms, day).all(line => line.contains("unproved"))
        and @lot_faults(hopeless, day).is_empty() {
      return if day == 0 { none } else { day }
    }
  }

  none
}

// The rest writes the world down as records, and reads the library's answer.

fn date(day: Int) -> Date { Date.from_day_number(day) }

fn harvest_ids(picks: [Pick]) -> List<records.Name> { picks.map(pick => "H{pick}") }

fn World.records(self, terms: [(Ingredient, Term)]) -> records.Records {
  var supplied = records.Records {
    ingredients: ["zinc", "copper"],
    products: Product.all.map(product => product.record()),
    blocks: Block.all.map(block => block.record()),
    treatments: [],
    harvests: [],
    tanks: ["north", "south"],
    tank_log: [],
    lab_tests: [],
    lots: [records.Lot { id: "L", harvests: harvest_ids(@lot) }],
    buyers: [@buyer(terms)],
  }

  for index, treatment in @treatments { supplied.treatments.push(treatment.record("T{index}")) }
  for index, lab in @lab_tests { supplied.lab_tests.push(lab.record("R{index}")) }
  for index, (block, day) in @harvests {
    supplied.harvests.push(records.Harvest { id: "H{index}", block: block.name, date: date(day) })
  }

  for index, (tank, action) in @log {
    event: records.TankEvent = match action {
      :refill => :refill
      :add(product) => :add(product.name)
      :wash(a, b) => :wash(harvest_ids([a, b]))
    }

    supplied.tank_log.push(records.TankEntry {
      id: "W{index}",
      date: date(9),
      tank: tank.name,
      event,
    })
  }

  supplied
}

fn Product.record(self) -> records.Product {
  contained = Ingredient.all.filter(ingredient => @grams(ingredient) > 0)
  grams_per_unit =
    Map.of(contained, ingredient => (Text(ingredient.name), records.Amount(@grams(ingredient))))
  records.Product { name: @name, grams_per_unit }
}

fn Block.record(self) -> records.Block {
  west = Coordinate(@west)
  records.Block { id: @name, outline: [(west, 0), (west + 100, 0), (west + 100, 100), (west, 100)] }
}

fn Treatment.record(self, id: records.Name) -> records.Treatment {
  records.Treatment {
    id,
    date: date(@day),
    product: @product.name,
    blocks: [@blocks[0].name, @blocks[1].name],
    units_per_hectare: records.Amount(@rate),
    drift_meters: Distance(@reach.meters),
  }
}

fn LabTest.record(self, id: records.Name) -> records.LabTest {
  reading = records.Reading { found: Residue(@found), reporting_limit: Residue(@limit + 1) }
  results = Map.of_pairs([(Text(@ingredient.name), reading)])
  records.LabTest { id, harvests: harvest_ids(@harvests), stage: @stage, results }
}

// A buyer's Map holds one entry for a name, so each term spells its ingredient with more spaces.
fn World.buyer(self, terms: [(Ingredient, Term)]) -> records.BuyerTerms {
  season_starts = @season_starts.map(day => date(day))
  var buyer = records.BuyerTerms { name: "B", season_starts, testing: @testing }
  for index, (ingredient, term) in terms {
    name = ingredient.name + " ".repeat(index)
    match term {
      :ban => buyer.banned.push(name)
      :wait(days) => buyer.waiting_days[name] = days
      :uses(limit) => buyer.uses_per_season[name] = limit
      :grams(limit) => buyer.grams_per_hectare_per_season[name] = Grams(limit)
      :residue(limit) => buyer.residue_limits[name] = Residue(limit)
    }
  }

  buyer
}

table word(reason: Reason) -> Str {
  :banned               => "banned"
  :cut_too_soon(_)      => "soon"
  :too_many_uses(_)     => "uses"
  :too_many_grams(_, _) => "grams"
  :too_much_residue(_)  => "high"
  :residue_unproved(_)  => "unproved"
}

fn expect_agreement(world: World, terms: [(Ingredient, Term)]) {
  cleared = Plantation(world.records(terms)).clear_lot("L") else panic("the lot is listed")
  verdict = cleared.refused.first()
  var lines = Set<Text>()
  for blocker in verdict?.blockers else [] {
    breach = blocker.breach
    cited = breach.exposures.map(exposure => exposure.record)
      + breach.results.map(tested => tested.record)
    for fault in ["{word(breach.reason)}"] + cited {
      _ = lines.add("{blocker.harvest} {blocker.ingredient} {word(breach.reason)} {fault}")
    }
  }

  expected = world.lot_faults(terms, 0)
  expect lines.keys().sorted() == expected.keys().sorted()
  expect cleared.permitted.has("B") == expected.is_empty()
  expect verdict?.wait_until.map(day => Int(day)) == world.wait_until(terms)
}

// One or two terms leave many lots permitted, or with a day to wait for. A long list seldom does.
test "a lot's verdict, records and day agree with the model" (
  world: World,
  first: (Ingredient, Term),
  second: (Ingredient, Term),
) {
  expect_agreement(world, [first])
  expect_agreement(world, [first, second])
}
