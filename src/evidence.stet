// What the records say about one harvest. It's all that a buyer's conditions are judged by.
import time

pub type Day = time.DayNumber

pub const first_day = -719_528  // 0000-01-01
pub const last_day = 2_932_896  // 9999-12-31

// Grams of an active ingredient per hectare.
pub type Grams = Decimal(6) where it >= 0

// Milligrams of an ingredient per kilogram of fruit.
pub type Residue = Decimal(6) where it >= 0

pub type Source =
  | treatment(day: Day, grams: Grams)  // a treatment of the block that the fruit grew on
  | drift(day: Day, grams: Grams)      // a treatment of a block nearby, at its rate there
  | additive(product: Text)            // a product that was added to a wash tank
  | detection(found_in: Text?)         // a laboratory result that found some, as in LabResult

// A record that links an ingredient to a harvest.
pub data Exposure {
  record: Text,
  source: Source,

  // The other harvest that brought the ingredient into the wash water, if one did.
  carrier: Text? = none,

  // When the fruit that first bore the ingredient was cut. If there's a carrier, it's the carrier's
  // day, since that's when a treatment of its block stopped wearing off in the field.
  cut: Day,

  // The treatment came more than `bunch_days` before the recorded cut, so it never reached the
  // fruit. It counts only toward the block's waiting periods and seasonal limits.
  is_before_bunch: Bool = false,
}

pub type Stage = before_wash | after_wash

// One ingredient's result in a laboratory's report.
pub data LabResult {
  record: Text,
  stage: Stage,
  is_pooled: Bool,  // The sample mixed fruit from several harvests.

  // The least that the test can measure. Finding nothing only shows that there's less than this.
  reporting_limit: Residue,
  found: Residue,

  // The harvest that was sampled, if this one wasn't but was cut on the same block and day.
  found_in: Text? = none,
} where reporting_limit > 0

// A finding in a later cut of the harvest's block, or of a carrier's. It counts only if the fruit
// is put off until that very day, which makes it part of that cut.
pub data LaterFinding { day: Day, found: Residue, is_from_water: Bool } where day > first_day

// What's known of one ingredient. It includes the treatments and findings that came after the cut,
// which could have reached the fruit if it had been left longer, and its own block's treatments
// from before the bunch existed.
pub data Evidence {
  exposures: List<Exposure> = [],
  results: List<LabResult> = [],
  later_findings: List<LaterFinding> = [],
}

pub const no_evidence = Evidence {}

pub data Fruit {
  harvest: Text,
  cut: Day,
  by_ingredient: Map<Text, Evidence>,

  // It's in no wash, though the tank log has one on or after the day of its cut.
  is_unlogged: Bool = false,
}

pub fn LabResult.is_own(self) -> Bool { @found_in is none }

// The day of a treatment in the field, here or nearby.
pub fn Exposure.field_day(self) -> Day? {
  match @source {
    :treatment(day, _) | :drift(day, _) => day
    :additive(_) | :detection(_) => none
  }
}

// Records have no time of day, so a treatment on the day of the cut is taken to have come first.
pub fn Exposure.has_reached_fruit(self) -> Bool {
  day = @field_day() else return true
  day <= @cut and not @is_before_bunch
}

// What a treatment adds to its own block's seasonal total. Nothing else counts toward that, so this
// is 0 even for drift. A screen reads drift's rate from its Source.
pub fn Exposure.grams(self) -> Grams {
  if @source is :treatment(_, grams) { grams } else { 0 }
}

pub fn Exposure.is_from_water(self) -> Bool { @source is :additive(_) or @carrier is not none }

// The exposure as it would be if no fruit had been cut before this day.
pub fn Exposure.postponed(self, day: Day) -> Exposure { Exposure { ..self, cut: max(@cut, day) } }
