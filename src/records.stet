// The records as a manager supplies them. They refer to each other by name.
import json { Json }
import time { Date }
import ./buyers { Days, ScreenDays, Testing }
import ./evidence { Grams, Residue, Stage }
import ./outlines { Corners, Distance }

// A line break or an escape in a name could forge a line of a report.
pub type Name = Text where is_name(it), "can't be blank or hold a control character"
pub type Names = List<Name> where it.size > 0, "can't be empty"

// A product's unit is a liter or a kilogram, whichever its label uses.
pub type Amount = Decimal(3) where it >= 0

// The longest that a bunch hangs before it's cut. A smaller number is likely to be weeks.
pub type BunchDays = Int where it >= 60

// No list has a default, since one that was left out by mistake would clear fruit.
pub data Records {
  ingredients: List<Name>,
  products: List<Product>,
  blocks: List<Block>,
  treatments: List<Treatment>,
  harvests: List<Harvest>,
  tanks: List<Name>,
  tank_log: List<TankEntry>,  // in the order that things happened, across all tanks
  lab_tests: List<LabTest>,
  lots: List<Lot>,
  buyers: List<BuyerTerms>,
  bunch_days: BunchDays? = none,
}

pub data Product { name: Name, grams_per_unit: Map<Text, Amount> }
  where not grams_per_unit.is_empty(), "needs at least one ingredient"

// A neighbor's field is a block too, with treatments and no harvests.
pub data Block { id: Name, outline: Corners }

pub data Treatment {
  id: Name,
  date: Date,
  product: Name,
  blocks: Names,
  units_per_hectare: Amount,

  // How far the product may have traveled. With 0, it reached no other block, even one that
  // touches.
  drift_meters: Distance,
}

pub data Harvest { id: Name, block: Name, date: Date }

pub data TankEntry { id: Name, date: Date, tank: Name, event: TankEvent }

pub type TankEvent =
  | refill  // The tank is drained, cleaned and filled with fresh water.
  | add(product: Name)
  | wash(harvests: Names)  // These are in the water together.

pub data LabTest { id: Name, harvests: Names, stage: Stage, results: Map<Text, Reading> }

// `found` is 0 if the laboratory found none.
pub data Reading { found: Residue, reporting_limit: Residue }
  where reporting_limit > 0, "reporting_limit must be above 0"

pub data Lot { id: Name, harvests: Names }

// Each Map's keys are ingredients.
pub data BuyerTerms {
  name: Name,
  banned: List<Name> = [],
  waiting_days: Map<Text, Days> = Map(),
  season_starts: List<Date> = [],
  uses_per_season: Map<Text, Size> = Map(),
  grams_per_hectare_per_season: Map<Text, Grams> = Map(),
  residue_limits: Map<Text, Residue> = Map(),
  testing: Testing = :always,
  screen_days: ScreenDays? = none,
}

pub Records is Json

// An unknown field is refused, since it's likely to be a misspelled condition.
pub fn parse(source: [u8]) -> Records { json.decode_strict<Records>(source) }

fn is_name(text: Str) -> Bool {
  not text.is_blank() and not text.chars.any(char => char.is_unsafe_to_print())
}
