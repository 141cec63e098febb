// Finds another harvest's test to stand in for one that a harvest lacks.
import ./acceptance_spec
import ./archives { Archive, Measurement, Sample, filed }
import ./blockers
import ./buyers { Condition, ScreenDays }
import ./evidence { Day, Exposure, Fruit, Residue, no_evidence }
import ./loads { Load }
import ./screen_spec

// The test `record`, of the harvest `sampled`, shows that `harvest` is within a limit.
pub data Screen { harvest: Text, ingredient: Text, record: Text, sampled: Text }

// A harvest that would meet a residue limit but for a missing test.
pub data Untested {
  harvest: Text,
  ingredient: Text,
  limit: Residue,
  cut: Day,
  load: Load,

  // The most days before the cut that a screen may be from, or none if there can't be one.
  days_back: ScreenDays?,
}

// Returns none if the fruit has no screen for this condition, or doesn't need one.
pub fn find(
  fruit: Fruit,
  condition: Condition,
  screen_days: ScreenDays?,
  archive: Archive,
) -> Screen? {
  claim (result is not none) == screen_spec.is_screened(fruit, condition, screen_days, archive)
  claim if result is some(screen) {
    screen_spec.names_screen(screen, fruit, condition, screen_days, archive)
  }

  if screen_days is none { return none }
  (try untested(fruit, condition, screen_days, archive)).screen(archive)
}

pub fn untested(
  fruit: Fruit,
  condition: Condition,
  screen_days: ScreenDays?,
  archive: Archive,
) -> Untested? {
  claim (result is not none) == acceptance_spec.lacks_only_test(fruit, condition)
  claim if result is some(found) {
    screen_spec.describes(found, fruit, condition, screen_days, archive)
  }

  :residue(limit, testing) = condition.rule else return none
  ingredient = condition.ingredient
  evidence = fruit.by_ingredient.get(ingredient) else no_evidence
  if not blockers.lacks_only_test(evidence, limit, testing) { return none }

  excesses = filed(archive.measurements, ingredient).filter(measured => measured.found > limit)
  Untested {
    harvest: fruit.harvest,
    ingredient,
    limit,
    cut: fruit.cut,
    load: Load(evidence.exposures),
    days_back: days_back_for(fruit.cut, evidence.exposures, screen_days, excesses),
  }
}

// A screen can't go back to a day with a result over the limit, or clear fruit that one reached.
fn days_back_for(
  cut: Day,
  exposures: [Exposure],
  screen_days: ScreenDays?,
  excesses: [Measurement],
) -> ScreenDays? {
  claim every day: Int {
    (result is some(most) and 0 <= cut - day <= most)
      == (screen_days is some(days) and cut - days <= day <= cut and every excess in excesses {
        not (day <= excess.cut <= cut) and not screen_spec.was_carried(excess, exposures)
      })
  }

  var days = try screen_days
  for excess in excesses {
    if excess.cut == cut { return none }
    if excess.cut < cut { days = min(days, cut - excess.cut - 1) }
  }

  if excesses.is_empty() { return days }
  is_tainted = exposures.any(
    exposure => exposure.source is :detection(_)
      and exposure.is_from_water()
      and excesses.any(excess => excess.record == exposure.record)
  )
  if is_tainted { none } else { days }
}

// Whether a clean and fine enough test of fruit with this cut and load would be a screen.
pub fn Untested.is_covered_by(self, cut: Day, load: Load) -> Bool {
  claim result == screen_spec.is_covered(self, cut, load.exposures)

  @days_back is some(days) and 0 <= @cut - cut <= days and load.covers(@load)
}

// The screen that was cut latest, and then the first on record.
pub fn Untested.screen(self, archive: Archive) -> Screen? {
  spec filed_samples = screen_spec.samples_in(archive.samples, @ingredient)

  claim (result is none) == every sample in filed_samples { not @is_screened_by(sample) }
  claim if result is some(screen) {
    screen.harvest == @harvest
      and screen.ingredient == @ingredient
      and any sample in filed_samples {
        screen.record == sample.record
          and screen.sampled == sample.harvest
          and @is_latest_screen(sample, filed_samples)
      }
  }

  samples = filed(archive.samples, @ingredient)
  var best: Size? = none
  for at, sample in samples {
    invariant if best is some(chosen) {
      chosen < at and @is_latest_screen(samples[chosen], samples[..at])
    } else {
      every done in samples[..at] { not @is_screened_by(done) }
    }

    if best is some(chosen) and sample.cut <= samples[chosen].cut { continue }
    if sample.reporting_limit <= @limit and @is_covered_by(sample.cut, sample.load) { best = at }
  }

  sample = samples[try best]
  Screen {
    harvest: @harvest,
    ingredient: @ingredient,
    record: sample.record,
    sampled: sample.harvest,
  }
}

spec fn Untested.is_screened_by(self, sample: Sample) -> Bool {
  sample.reporting_limit <= @limit
    and screen_spec.is_covered(self, sample.cut, sample.load.exposures)
}

spec fn Untested.is_latest_screen(self, sample: Sample, samples: [Sample]) -> Bool {
  @is_screened_by(sample) and every other in samples {
    if @is_screened_by(other) { other.cut <= sample.cut }
  }
}
