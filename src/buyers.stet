// A buyer, and the conditions that its market sets.
import ./evidence { Day, Grams, Residue }

// No period is longer than the calendar, which runs from the year 0 to 9999.
pub type Days = Int where 0 <= it <= 3_652_424

// How much earlier than a harvest another may have been cut, for its test to be a screen.
pub type ScreenDays = Int where it >= 0

// When a harvest needs a test to show that it's within a residue limit.
pub type Testing = always | if_exposed

pub type Rule =
  | ban
  | waiting_period(Days)  // from a treatment to the cut
  | season_uses(limit: Size)
  | season_grams(limit: Grams)
  | residue(limit: Residue, testing: Testing)

pub data Condition { ingredient: Text, rule: Rule }

pub data Buyer {
  name: Text,
  conditions: List<Condition>,

  // The first day of each season, in any order. The last season never ends.
  season_starts: List<Day> = [],

  // Without this, the buyer accepts no screens.
  screen_days: ScreenDays? = none,
}
