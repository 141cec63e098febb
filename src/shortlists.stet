// Chooses which untested harvests to sample for one limit, so that their tests screen the rest.
import ./screen_spec
import ./screens { Untested }

pub type Shortlist {
  pub readonly listed: List<Untested> = [],
  pub readonly candidates: ProofOnly<List<Untested>> = proof_only([]),
}
  // Clean tests of those that are listed would clear every candidate.
  claim every candidate in @candidates {
    any chosen in @listed {
      identical(chosen, candidate)
        or screen_spec.is_covered(candidate, chosen.cut, chosen.load.exposures)
    }
  }

pub fn Shortlist.new() -> Shortlist { Shortlist {} }

// Candidates have to come by date of cut, and within a day, the preferred ones first.
pub fn Shortlist.add(edit self, take candidate: Untested) {
  claim identical(@candidates, old @candidates + [candidate])

  @candidates = proof_only(@candidates + [candidate])
  if candidate.days_back is some(days) {
    recent = @listed.partition_point(chosen => candidate.cut - chosen.cut > days)
    if @listed[recent..].any(chosen => candidate.is_covered_by(chosen.cut, chosen.load)) { return }
  }

  // If it would screen some of the same day, then it would also screen all that they would.
  prove every chosen in @listed {
    every other in @candidates {
      if chosen.cut == candidate.cut
          and screen_spec.is_covered(chosen, candidate.cut, candidate.load.exposures)
          and screen_spec.is_covered(other, chosen.cut, chosen.load.exposures) {
        screen_spec.is_covered(other, candidate.cut, candidate.load.exposures)
      }
    }
  }

  // So it replaces them.
  var same_day = @listed.split_off(@listed.partition_point(chosen => chosen.cut < candidate.cut))
  same_day.retain(
    chosen => chosen.cut != candidate.cut or not chosen.is_covered_by(candidate.cut, candidate.load)
  )
  @listed.append(same_day)
  @listed.push(candidate)
}
