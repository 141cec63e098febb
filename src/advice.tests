// Does what a report says: changes the records as a manager would, and asks again. The answers
// aren't compared with the slow model's.
import ./clearance { Plantation }
import ./evidence { Residue }
import ./model { laid_out }
import ./records
import ./report
import ./wording { sample_reports, sampling_worlds }
import ./worlds { Few, Ingredient, Pick, World, date, horizon }

fn lot_report(supplied: records.Records, lot: Int) -> Text {
  cleared = Plantation(supplied).clear_lot("L{lot}") else panic("the lot is listed")
  report.of_clearance("Title", cleared)
}

// The tests on record are kept, so that what they found still counts.
fn put_off(world: World, day: Int, requests: [Request]) -> records.Records {
  var supplied = world.records()
  for edit harvest in supplied.harvests { harvest.date = max(harvest.date, date(day)) }
  for pick in 0..4 {
    if joins_another_cut(world, pick, day) { leave_findings_behind(edit supplied, world, pick) }
  }

  for index, request in requests {
    clean = records.Reading { found: 0, reporting_limit: request.reporting_limit }
    supplied.lab_tests.push(records.LabTest {
      id: "N{index}",
      harvests: [request.harvest],
      stage: :after_wash,
      results: Map.of_pairs([(request.ingredient, clean)]),
    })
  }

  supplied
}

fn joins_another_cut(world: World, pick: Pick, day: Int) -> Bool {
  (block, cut) = world.harvests[pick]
  cut < day
    and world.harvests.any(
      ((its_block, its_cut)) => its_block == block and its_cut != cut and its_cut <= day
    )
}

// A finding is of the fruit that was cut on the recorded day, and says nothing of another day's.
fn leave_findings_behind(edit supplied: records.Records, world: World, pick: Pick) {
  (block, cut) = world.harvests[pick]
  supplied.harvests.push(records.Harvest { id: "Old{pick}", block: "F{block}", date: date(cut) })
  for index, lab in world.lab_tests {
    if lab.found == 0 { continue }
    for at, sampled in lab.harvests {
      if sampled == pick { supplied.lab_tests[index].harvests[at] = "Old{pick}" }
    }
  }
}

// A test that the manager asks a laboratory for.
type Request { harvest: Text, ingredient: Text, reporting_limit: Residue }

// Just the tests that the report lists under this heading, each as coarse as it allows.
fn requests_under(heading: Str, text: Str) -> List<Request> {
  var requests = List<Request>()
  for line in (text.cut_text(heading).1 else panic("the heading was found")).lines()[1..] {
    if not line.starts_with("    ") { break }
    if line.strip_prefix("    then ") is some(rest) and request_in(rest) is some(request) {
      requests.push(request)
    }
  }

  requests
}

fn request_in(line: Str) -> Request? {
  ["test", harvest, "for", ingredient, .., limit, "mg/kg", "or", "finer"] =
    line.words().list() else return none
  reporting_limit = Residue(limit.to_int() else panic("a world's limits are whole"))
  Request { harvest, ingredient: ingredient.trim_suffix(","), reporting_limit }
}

fn every_request() -> List<Request> {
  worlds.ids("H", [0, 1, 2, 3]).flat_map(harvest => Ingredient.all.map(ingredient => Request {
    harvest,
    ingredient: ingredient.name,
    reporting_limit: 0.000001,
  }))
}

// A refusal that gives a date, and the tests that it lists with that.
type Advice { lot: Int, buyer: Int, day: Int, requests: List<Request> }

fn advice_for(world: World) -> List<Advice> {
  var given = List<Advice>()
  for lot in 0..world.lots.size {
    text = lot_report(world.records(), lot)
    for buyer in 0..world.buyers.size {
      for day in 0..=horizon {
        heading = "refused: B{buyer} (put off cutting until {date(day)}"
        if text.contains(heading) {
          given.push(Advice { lot, buyer, day, requests: requests_under(heading, text) })
        }
      }
    }
  }

  given
}

fn Advice.is_permitted(self, supplied: records.Records) -> Bool {
  lot_report(supplied, @lot).contains("permitted: B{@buyer}")
}

fn Advice.works(self, world: World) -> Bool { @is_permitted(put_off(world, @day, @requests)) }

test "doing as the report says clears the lot, and cutting any earlier doesn't" (
  drawn: World,
  terms: [(Few, Ingredient, Few); 4],
) {
  plain = laid_out(drawn)
  for world in [plain, plain.with_dates(terms), plain.with_later_findings(), plain.with_screens()] {
    for advice in advice_for(world) {
      expect advice.works(world)
      for earlier in 0..advice.day {
        expect not advice.is_permitted(put_off(world, earlier, every_request()))
      }
    }
  }
}

// An earlier date isn't tried. Writing it in the records would age the sprays, and putting off a
// cut doesn't.
test "doing as the report says clears the lot, with sprays from before the bunch existed" (
  drawn: World,
  terms: [(Few, Ingredient, Few); 4],
) {
  plain = laid_out(drawn)
  for world in [plain.with_old_sprays(), plain.with_dates(terms).with_old_sprays()] {
    for advice in advice_for(world) { expect advice.works(world) }
  }
}

test "ordering the listed samples clears each lot that testing every harvest would" (drawn: World) {
  for world in sampling_worlds(drawn) {
    all_tested = Plantation(put_off(world, 0, every_request()))
    for buyer, text in sample_reports(world) {
      sampled = Plantation(put_off(world, 0, text.lines().filter_map(line => request_in(line))))
      for lot in sampled.lot_ids() {
        expect (try sampled.clear_lot(lot)).permitted.has("B{buyer}")
          == (try all_tested.clear_lot(lot)).permitted.has("B{buyer}")
      }
    }
  }
}
