// Clears one lot after another, without doing a harvest's work again for each lot that it's in.
//
// A year's evidence is too large to hold at once. So what's kept of a harvest is what each buyer
// made of it, and it's traced again only if a lot asks about a day that no earlier one did.
part proofs/inspectors

import ./acceptance_spec { would_accept }
import ./buyers { Buyer }
import ./clearance { Clearance, Plantation }
import ./evidence { Day, Fruit, first_day }
import ./verdicts { Assessment, Verdict, is_earliest }
import ./waiting { NeededTest }

// A harvest whose assessments cite more records than this is kept only while each next lot has it
// too. A year of those could fill the memory, and printing one takes as long as tracing it.
const max_kept_citations = 1000

pub type Inspector {
  plantation: read Plantation,
  cases: Map<Text, Case> = Map(),
  lots_left: Map<Text, Int>,  // for each harvest that has any
  last_lot: Set<Text> = Set(),
}
  claim every harvest, case in @cases { case.harvest == harvest and is_case(case, @plantation) }

// What's been worked out for one harvest. The lists are in the order of the buyers.
type Case {
  harvest: Text,
  alone: [Fruit; 1]?,  // the harvest as a lot by itself, while its evidence is held
  is_unlogged: Bool,
  assessments: List<Assessment>,
  is_bulky: Bool,
  outlooks: List<List<Outlook>>,
}

// The first day from `start` on when a harvest would pass, and the tests that it would need then.
type Outlook { start: Day, day: Day?, tests: List<NeededTest> }

pub fn Inspector.new(plantation: read Plantation) -> Inspector {
  claim identical(result.plantation, plantation)

  var lots_left = Map<Text, Int>()
  for _, lot in plantation.lots {
    for harvest in lot { lots_left.increment(harvest) }
  }

  Inspector { plantation, lots_left }
}

// The lots may come in any order, and more than once.
pub fn Inspector.clear_lot(edit self, id: Str) -> Clearance? {
  claim never panics
  claim identical(@plantation, old @plantation)
  claim result == @plantation.clear_lot(id)

  proof @plantation.clears_by_verdicts(id)
  lot = try @plantation.lots.get(id)
  @move_to(lot)
  unlogged = lot.filter(harvest => @cases[harvest].is_unlogged)
  proof unlogged_is_kept(self, lot)

  var judged = List<Verdict>()
  for buyer in 0..@plantation.buyers.size {
    invariant @has_cases(lot) and are_verdicts_so_far(judged, buyer, lot, @plantation)

    judged.push(@judge(lot, buyer))
  }

  proof verdicts_are_unique(judged, lot, @plantation)
  Clearance(judged, unlogged)
}

// Opens a case for each of the lot's harvests, and drops what isn't worth keeping of the last's.
fn Inspector.move_to(edit self, lot: [Text]) {
  proved require every harvest in lot { @plantation.tracer.has(harvest) }
  claim @has_cases(lot)

  for harvest in replace(edit @last_lot, Set.of(lot)) {
    if @last_lot.has(harvest) { continue }
    if @lots_left.has(harvest) and edit @cases.get(harvest) is some(case) and not case.is_bulky {
      case.alone = none
    } else {
      _ = @cases.swap_remove(harvest)
    }
  }

  for harvest in lot {
    if @lots_left.get(harvest) is some(left) and left > 1 {
      @lots_left[harvest] = left - 1
    } else {
      _ = @lots_left.swap_remove(harvest)
    }

    if not @cases.has(harvest) { @cases[harvest] = Case(harvest, @plantation) }
  }
}

fn Inspector.judge(edit self, lot: [Text], buyer: Size) -> Verdict {
  proved require @has_cases(lot), buyer < @plantation.buyers.size
  claim @has_cases(lot)
  claim verdicts.is_verdict(
    result,
    @plantation.traced(lot),
    @plantation.buyers[buyer],
    @plantation.archive,
  )

  blockers = lot.flat_map(harvest => @cases[harvest].assessments[buyer].blockers)
  screens = lot.flat_map(harvest => @cases[harvest].assessments[buyer].screens)
  proof parts_are_kept(self, lot, buyer)

  earliest = if blockers.is_empty() { none } else { @earliest_day(lot, buyer) }
  wait_until = verdicts.day_to_wait_for(earliest)
  tests_then = if wait_until is some(day) { @needed_tests(lot, buyer, day) } else { [] }
  Verdict { buyer: @plantation.buyers[buyer].name, blockers, screens, wait_until, tests_then }
}

// One harvest's day can run into another's next treatment, so go on until none moves the day.
fn Inspector.earliest_day(edit self, lot: [Text], buyer: Size) -> Day? {
  proved require @has_cases(lot), buyer < @plantation.buyers.size
  claim @has_cases(lot)
  claim is_earliest(result, @plantation.traced(lot), @plantation.buyers[buyer], first_day)

  spec fruits = @plantation.traced(lot)
  spec terms = @plantation.buyers[buyer]
  var day: Day = first_day
  loop {
    invariant every earlier in first_day..day { not would_accept(terms, fruits, earlier) }

    var next = day
    for at, harvest in lot {
      invariant next >= day
        and every earlier in day..next { not would_accept(terms, fruits, earlier) }
      invariant next > day or would_accept(terms, fruits[..at], day)

      next = max(next, try @cases[harvest].outlook(@plantation, buyer, day).day)
    }

    if next == day { return day }
    day = next
  }
}

fn Inspector.needed_tests(edit self, lot: [Text], buyer: Size, day: Day) -> List<NeededTest> {
  proved require @has_cases(lot), buyer < @plantation.buyers.size
  proved require would_accept(@plantation.buyers[buyer], @plantation.traced(lot), day)
  claim @has_cases(lot)
  claim result == tests_of(lot, buyer, day, @plantation)

  var tests = List<NeededTest>()
  for at, harvest in lot {
    invariant tests == tests_of(lot[..at], buyer, day, @plantation)

    outlook = @cases[harvest].outlook(@plantation, buyer, day)
    prove would_accept(@plantation.buyers[buyer], [@plantation.traced(lot)[at]], day)
    prove outlook.day == day
    tests.append(outlook.tests)
  }

  tests
}

fn Case.new(harvest: Str, plantation: Plantation) -> Case {
  proved require plantation.tracer.has(harvest)
  claim result.harvest == harvest and is_case(result, plantation)

  fruit = plantation.tracer.fruit(harvest)
  assessments = plantation.buyers.map(buyer => verdicts.assess(fruit, buyer, plantation.archive))
  Case {
    harvest,
    is_unlogged: fruit.is_unlogged,
    is_bulky: are_bulky(assessments),
    outlooks: List.filled(assessments.size, List<Outlook>()),
    assessments,
    alone: [fruit],
  }
}

fn are_bulky(assessments: [Assessment]) -> Bool {
  var cited = 0
  for assessment in assessments {
    for blocker in assessment.blockers {
      cited += blocker.breach.exposures.size + blocker.breach.results.size
      if cited > max_kept_citations { return true }
    }

    cited += assessment.screens.size
    if cited > max_kept_citations { return true }
  }

  false
}

fn Case.outlook(edit self, plantation: Plantation, buyer: Size, start: Day) -> Outlook {
  proved require is_case(self, plantation), buyer < plantation.buyers.size
  claim @harvest == old @harvest and is_case(self, plantation)
  claim is_outlook(result, plantation.fruit_of(@harvest), plantation.buyers[buyer])
    and result.covers(start)

  if @outlooks[buyer].first_where(kept => kept.covers(start)) is some(kept) { return kept }

  alone = @alone.take() else [plantation.tracer.fruit(@harvest)]
  outlook = Outlook(alone, plantation.buyers[buyer], start)
  @alone = alone
  @outlooks[buyer].push(outlook)
  outlook
}

fn Outlook.new(alone: [Fruit; 1], buyer: Buyer, start: Day) -> Outlook {
  claim result.start == start and is_outlook(result, alone[0], buyer)

  day = waiting.earliest_day(alone, buyer, start)
  tests = if day is some(then) { waiting.needed_tests(alone, buyer, then) } else { [] }
  Outlook { start, day, tests }
}

// It's also the outlook from each later day, up to its own.
fn Outlook.covers(self, start: Day) -> Bool { @start <= start and (@day else start) >= start }
