// Small plantations for tests to generate, and how each is written down as records.
import time { Date }
import ./buyers { Testing }
import ./evidence { Grams, Residue, Stage }
import ./outlines { Coordinate, Distance }
import ./records

pub type Day = Int where 0 <= it <= 9
pub type SprayDay = Int where -60 <= it <= 9
pub type Wait = Int where 0 <= it <= 63
pub type BunchDays = Int where 60 <= it <= 62
pub type Few = Int where 0 <= it <= 3
pub type Pick = Int where 0 <= it <= 3  // one of the four blocks, or of the four harvests
pub type Picks = List<Pick> where 1 <= it.size <= 4
pub type Ingredient = zinc | copper
pub type Tank = north | south

// Blocks are laid out in cells of 10 m. There's room to the east for all four in a row.
pub type Easting = Int where 0 <= it <= 22
pub type Northing = Int where 0 <= it <= 7
pub type Shape = square | ell | horseshoe | wide
pub data Block { shape: Shape, east: Easting, north: Northing }

pub table Reach | meters: Int {
  nowhere       | 0
  short         | 9
  one_cell      | 10
  two_cells     | 20
  askew         | 23
  long          | 50
}

pub table Product | zinc: Int | copper: Int {
  plain           | 1         | 0
  mix             | 2         | 1
  blue            | 0         | 3
}

pub data Treatment { day: SprayDay, product: Product, blocks: [Pick; 2], rate: Few, reach: Reach }
pub type Action = refill | add(Product) | wash(Pick, Pick)

// The reporting limit is one more than `limit`.
pub data LabTest {
  harvests: [Pick; 2],
  stage: Stage,
  ingredient: Ingredient,
  found: Few,
  limit: Few,
}

pub type Term = ban | wait(Wait) | uses(Few) | grams(Day) | residue(Few)

// One or two terms leave many lots permitted, or with a day to wait for. A long list seldom does.
pub type Terms = List<(Ingredient, Term)> where it.size <= 4
pub data Buyer { terms: Terms, season_starts: List<Day>, testing: Testing, screen_days: Day? }

pub data World {
  blocks: [Block; 4],
  is_turned: Bool,  // The map is turned by the angle of a 3-4-5 triangle, which slants every edge.
  harvests: [(Pick, Day); 4],
  treatments: List<Treatment>,
  log: List<(Tank, Action)>,
  lab_tests: List<LabTest>,
  lots: [Picks; 3],
  buyers: [Buyer; 4],
  bunch_days: BunchDays?,
}

// Sprays and cuts have to be close together to clash. So here each spray is on one of the days of
// the cuts, and each waiting period is a few days.
pub fn World.with_recent_sprays(self) -> World {
  var world = copy self
  for edit treatment in world.treatments { treatment.day = treatment.day.floor_mod(10) }
  for edit buyer in world.buyers {
    for edit entry in buyer.terms {
      if entry.1 is :wait(days) { entry.1 = :wait(days % 4) }
    }
  }

  world
}

// Here each recent spray with zinc is 60 days earlier, which is near the end of `bunch_days`, and
// so is the end of each waiting period for zinc.
pub fn World.with_old_sprays(self) -> World {
  var world = copy self
  world.bunch_days = @bunch_days else 60
  for edit treatment in world.treatments {
    if treatment.product.zinc > 0 { treatment.day -= 60 }
  }

  for edit buyer in world.buyers {
    for edit entry in buyer.terms {
      if entry is (:zinc, :wait(days)) { entry.1 = :wait(days + 60) }
    }
  }

  world
}

// Random terms seldom give a date and call for a test at once. So here each buyer has a waiting
// period and a residue limit, and there are no additives or findings to rule a date out.
pub fn World.with_dates(self, terms: [(Few, Ingredient, Few); 4]) -> World {
  var world = copy self
  world.log.retain(((_, action)) => action is not :add(_))
  for edit lab in world.lab_tests { lab.found = 0 }
  for index, (days, ingredient, limit) in terms {
    world.buyers[index].terms = [(:zinc, :wait(max(days, 1))), (ingredient, :residue(limit))]
  }

  world
}

// Random harvests are seldom of one block and day. So here there are just two of each.
pub fn World.with_split_cuts(self) -> World {
  var world = copy self
  for index, (block, day) in @harvests { world.harvests[index] = (block / 2, 4 + day / 5) }
  world
}

// A date seldom falls on a day with a finding. So here the fruit is cut on the four days after a
// spraying of zinc, and each buyer has a waiting period for that and a term on the copper that's
// found.
pub fn World.with_later_findings(self) -> World {
  var world = copy self
  for index, (block, _) in @harvests { world.harvests[index] = (block / 3, index) }
  world.treatments = [
    Treatment { day: 0, product: :plain, blocks: [0, 1], rate: 1, reach: :nowhere },
  ]
  world.log.retain(((_, action)) => action is not :add(:plain | :mix))
  for edit lab in world.lab_tests { lab.ingredient = :copper }
  for index, term in [Term.ban, :residue(0), :residue(1), :residue(2)] {
    world.buyers[index].terms = [(:zinc, :wait(max(@harvests[index].1 % 4, 1))), (:copper, term)]
  }

  world
}

// A random test is seldom a screen. So here the fruit is cut within four days, most tests are of
// one harvest after its wash, and each buyer has a limit on zinc. Three keep a random term as well.
pub fn World.with_screens(self) -> World {
  var world = copy self
  for index, (block, day) in @harvests { world.harvests[index] = (block, 5 + day / 3) }
  world.treatments.truncate(4)
  world.lab_tests.truncate(4)
  for index, lab in copy world.lab_tests {
    if index == 2 { continue }
    world.lab_tests[index] = LabTest {
      harvests: [lab.harvests[0], lab.harvests[0]],
      stage: :after_wash,
      ingredient: :zinc,
      found: if lab.stage is :after_wash { 0 } else { lab.found },
      limit: lab.limit / 2,
    }
  }

  for index, (limit, days) in [(1, 0), (1, 9), (2, 1), (2, 2)] {
    edit buyer = world.buyers[index]
    buyer.terms = [(:zinc, :residue(limit))] + buyer.terms.first_items(min(index, 1))
    buyer.screen_days = days
  }

  world
}

// Two harvests seldom differ only in how many doses they got. So here all are cut within two days,
// and every block gets the heaviest spray just before. The other sprays are about 28 days old, and
// the tanks have one additive. H0 tests clean.
pub fn World.with_repeated_doses(self) -> World {
  var world = @with_screens()
  for index, (block, day) in @harvests { world.harvests[index] = (block, 5 + day / 5) }
  for edit treatment in world.treatments { treatment.day = -23 + treatment.day / 3 }
  heaviest = Treatment { day: 5, product: :mix, blocks: [0, 1], rate: 3, reach: :nowhere }
  world.treatments += [heaviest, Treatment { ..heaviest, blocks: [2, 3] }]
  for edit entry in world.log {
    if entry.1 is :add(_) { entry.1 = :add(:plain) }
  }

  world.lab_tests = [
    LabTest { harvests: [0, 0], stage: :after_wash, ingredient: :zinc, found: 0, limit: 0 },
  ]
  world
}

pub fn Product.grams(self, ingredient: Ingredient) -> Int {
  if ingredient is :zinc { @zinc } else { @copper }
}

pub fn date(day: Int) -> Date { Date.from_day_number(day) }

// An id is a letter and a position in a list. F0 is the first block, and B0 is the first buyer.
pub fn ids(letter: Str, picks: [Pick]) -> List<records.Name> { picks.map(pick => "{letter}{pick}") }

pub fn World.records(self) -> records.Records {
  var supplied = records.Records {
    ingredients: ["zinc", "copper"],
    products: Product.all.map(product => product.record()),
    blocks: [],
    treatments: [],
    harvests: [],
    tanks: ["north", "south"],
    tank_log: [],
    lab_tests: [],
    lots: [],
    buyers: [],
    bunch_days: @bunch_days.map(days => records.BunchDays(days)),
  }

  for index, block in @blocks { supplied.blocks.push(block.record("F{index}", @is_turned)) }
  for index, treatment in @treatments { supplied.treatments.push(treatment.record("T{index}")) }
  for index, lab in @lab_tests { supplied.lab_tests.push(lab.record("R{index}")) }
  for index, buyer in @buyers { supplied.buyers.push(buyer.record("B{index}")) }
  for index, picks in @lots {
    supplied.lots.push(records.Lot { id: "L{index}", harvests: ids("H", picks) })
  }

  for index, (block, day) in @harvests {
    supplied.harvests.push(records.Harvest { id: "H{index}", block: "F{block}", date: date(day) })
  }

  for index, (tank, action) in @log {
    event: records.TankEvent = match action {
      :refill => :refill
      :add(product) => :add(product.name)
      :wash(a, b) => :wash(ids("H", [a, b]))
    }

    supplied.tank_log.push(records.TankEntry {
      id: "W{index}",
      date: date(horizon),
      tank: tank.name,
      event,
    })
  }

  supplied
}

// Every treatment has worn off by then, and every season has started.
pub const horizon = 13

fn Product.record(self) -> records.Product {
  contained = Ingredient.all.filter(ingredient => @grams(ingredient) > 0)
  grams_per_unit =
    Map.of(contained, ingredient => (Text(ingredient.name), records.Amount(@grams(ingredient))))
  records.Product { name: @name, grams_per_unit }
}

fn Shape.corners(self) -> List<(Int, Int)> {
  match self {
    :square => [(0, 0), (1, 0), (1, 1), (0, 1)]
    :ell => [(0, 0), (0, 3), (1, 3), (1, 1), (3, 1), (3, 0)]
    :horseshoe => [(0, 0), (5, 0), (5, 3), (4, 3), (4, 1), (1, 1), (1, 3), (0, 3), (0, 0)]
    :wide => [(0, 0), (5, 0), (5, 5), (0, 5)]
  }
}

fn Block.record(self, id: records.Name, is_turned: Bool) -> records.Block {
  outline = @shape.corners().map(((across, up)) => {
    (x, y) = (@east + across, @north + up)
    (east, north) = if is_turned { (8 * x - 6 * y, 6 * x + 8 * y) } else { (10 * x, 10 * y) }
    (Coordinate(east), Coordinate(north))
  })

  records.Block { id, outline }
}

fn Treatment.record(self, id: records.Name) -> records.Treatment {
  records.Treatment {
    id,
    date: date(@day),
    product: @product.name,
    blocks: ids("F", @blocks),
    units_per_hectare: records.Amount(@rate),
    drift_meters: Distance(@reach.meters),
  }
}

fn LabTest.record(self, id: records.Name) -> records.LabTest {
  reading = records.Reading { found: Residue(@found), reporting_limit: Residue(@limit + 1) }
  results = Map.of_pairs([(Text(@ingredient.name), reading)])
  records.LabTest { id, harvests: ids("H", @harvests), stage: @stage, results }
}

// A buyer's Map holds one entry for a name, so each term spells its ingredient with more spaces.
fn Buyer.record(self, name: records.Name) -> records.BuyerTerms {
  season_starts = @season_starts.map(day => date(day))
  var buyer = records.BuyerTerms {
    name,
    season_starts,
    testing: @testing,
    screen_days: @screen_days,
  }

  for index, (ingredient, term) in @terms {
    spelling = ingredient.name + " ".repeat(index)
    match term {
      :ban => buyer.banned.push(spelling)
      :wait(days) => buyer.waiting_days[spelling] = days
      :uses(limit) => buyer.uses_per_season[spelling] = limit
      :grams(limit) => buyer.grams_per_hectare_per_season[spelling] = Grams(limit)
      :residue(limit) => buyer.residue_limits[spelling] = Residue(limit)
    }
  }

  buyer
}
