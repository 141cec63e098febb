// What a refusal has to say: which harvest, why, and by which records. Like those in
// acceptance_spec.stet, these definitions are only for claims.
import ./acceptance_spec {
  came_after, counts_in_season, has_no_excess, has_worn_off, meets, missed, season_micrograms,
}
import ./archives { Archive }
import ./blockers { Blocker, Breach }
import ./buyers { Buyer, Condition, Days }
import ./evidence { Day, Evidence, Exposure, Fruit, Grams, Residue }
import ./screen_spec { is_screened, names_screen }
import ./screens { Screen }

// Each broken condition has a blocker, unless a screen meets it, and there are no others.
pub spec fn explains_all(found: [Blocker], lot: [Fruit], buyer: Buyer, archive: Archive) -> Bool {
  opaque

  none_is_missing = every fruit in lot {
    every condition in buyer.conditions {
      meets(fruit, condition, buyer.season_starts)
        or is_screened(fruit, condition, buyer.screen_days, archive)
        or any blocker in found { explains(blocker, fruit, condition, buyer.season_starts) }
    }
  }

  none_is_missing and every blocker in found {
    any fruit in lot {
      any condition in buyer.conditions {
        explains(blocker, fruit, condition, buyer.season_starts)
          and not is_screened(fruit, condition, buyer.screen_days, archive)
      }
    }
  }
}

// Each limit that a screen meets has its screen named, and there are no others.
pub spec fn names_all_screens(
  found: [Screen],
  lot: [Fruit],
  buyer: Buyer,
  archive: Archive,
) -> Bool {
  opaque

  none_is_missing = every fruit in lot {
    every condition in buyer.conditions {
      if is_screened(fruit, condition, buyer.screen_days, archive) {
        any screen in found {
          names_screen(screen, fruit, condition, buyer.screen_days, archive)
        }
      }
    }
  }

  none_is_missing and every screen in found {
    any fruit in lot {
      any condition in buyer.conditions {
        is_screened(fruit, condition, buyer.screen_days, archive)
          and names_screen(screen, fruit, condition, buyer.screen_days, archive)
      }
    }
  }
}

pub spec fn explains(
  blocker: Blocker,
  fruit: Fruit,
  condition: Condition,
  season_starts: [Day],
) -> Bool {
  evidence = fruit.by_ingredient.get(condition.ingredient) else Evidence {}
  breach = blocker.breach
  is_cited = match condition.rule {
    :ban => cites_ban(breach, evidence)
    :waiting_period(days) => cites_waiting_period(breach, evidence, days)
    :season_uses(limit) => cites_uses(breach, evidence, season_starts, fruit.cut, limit)
    :season_grams(limit) => cites_grams(breach, evidence, season_starts, fruit.cut, limit)
    :residue(limit, _) => cites_residue(breach, evidence, limit)
  }

  not meets(fruit, condition, season_starts)
    and blocker.harvest == fruit.harvest
    and blocker.ingredient == condition.ingredient
    and is_cited
}

pub spec fn cites_ban(breach: Breach, evidence: Evidence) -> Bool {
  breach.reason == :banned and breach.exposures == reached(evidence) and breach.results.is_empty()
}

pub spec fn cites_waiting_period(breach: Breach, evidence: Evidence, days: Days) -> Bool {
  fresh = evidence.exposures.filter(
    exposure => not came_after(exposure, exposure.cut)
      and not has_worn_off(exposure, days, exposure.cut)
  )
  breach.reason == :cut_too_soon(days) and breach.exposures == fresh and breach.results.is_empty()
}

pub spec fn cites_uses(
  breach: Breach,
  evidence: Evidence,
  season_starts: [Day],
  cut: Day,
  limit: Size,
) -> Bool {
  breach.reason == :too_many_uses(limit)
    and breach.exposures == in_season(evidence, season_starts, cut)
    and breach.results.is_empty()
}

pub spec fn cites_grams(
  breach: Breach,
  evidence: Evidence,
  season_starts: [Day],
  cut: Day,
  limit: Grams,
) -> Bool {
  breach.reason is :too_many_grams(total, stated)
    and total == season_micrograms(evidence, season_starts, cut)
    and stated == limit
    and breach.exposures == in_season(evidence, season_starts, cut)
    and breach.results.is_empty()
}

// If no test is over the limit, the refusal gives what called for one, and the harvest's own
// tests, which fell short.
pub spec fn cites_residue(breach: Breach, evidence: Evidence, limit: Residue) -> Bool {
  if has_no_excess(evidence, limit) {
    breach.reason == :residue_unproved(limit)
      and breach.exposures == reached(evidence)
      and breach.results == evidence.results.filter(tested => tested.found_in is none)
  } else {
    breach.reason == :too_much_residue(limit)
      and breach.exposures.is_empty()
      and breach.results == evidence.results.filter(tested => tested.found > limit)
  }
}

pub spec fn reached(evidence: Evidence) -> [Exposure] {
  evidence.exposures.filter(exposure => not missed(exposure, exposure.cut))
}

spec fn in_season(evidence: Evidence, season_starts: [Day], cut: Day) -> [Exposure] {
  evidence.exposures.filter(exposure => counts_in_season(exposure, season_starts, cut))
}
