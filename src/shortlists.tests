import ./buyers { ScreenDays }
import ./evidence { Day, Grams }
import ./loads { Load }
import ./shorthand { treated }

// Each candidate is its day, the grams that it got on that day, and how far back it may be
// screened.
fn chosen(candidates: [(Day, Grams, ScreenDays?)]) -> List<Text> {
  var shortlist = Shortlist()
  for at, (cut, grams, days_back) in candidates {
    load = Load([treated("T", cut, cut, grams)])
    shortlist.add(Untested { harvest: "H{at}", ingredient: "zinc", limit: 1, cut, load, days_back })
  }

  shortlist.listed.map(untested => untested.harvest)
}

test "a candidate is skipped only for one that's listed, and not for one that was skipped" {
  expect chosen([(0, 1, 7), (7, 1, 7), (8, 1, 7), (9, 2, 7), (10, 1, 7)]) == ["H0", "H2", "H3"]
}

test "the first of a day's worst is listed, and an earlier day's stays" {
  expect chosen([(0, 1, 7), (1, 2, 7), (1, 3, 7), (1, 3, 7)]) == ["H0", "H2"]
}

test "a candidate that can have no screen is listed, and may still screen the others" {
  expect chosen([(0, 1, 7), (0, 1, none), (0, 1, none), (1, 1, 7)]) == ["H1", "H2"]
}
