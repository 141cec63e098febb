// Compares the report's text with the slow model, and then does what the text says.
import ./clearance { Plantation }
import ./evidence { Residue }
import ./model { Contact, Model, laid_out }
import ./records
import ./report
import ./worlds { Buyer, Few, Ingredient, LabTest, Pick, Term, World, date, horizon }

// A line, and the lines about records that follow it in any order. Each of those is one of a few
// wordings, since a record that came on several carriers is shown with just one of them.
type Paragraph { heading: Text, records: List<List<Text>> = [] }

fn expect_text(text: Str, expected: [Paragraph], record_indent: Str) {
  var found = List<(Text, List<Text>)>()
  for line in text.lines() {
    if line.strip_prefix(record_indent) is some(record) {
      found[found.size - 1].1.push(record)
    } else {
      found.push((line, []))
    }
  }

  expect found.map(((heading, _)) => heading) == expected.map(paragraph => paragraph.heading)
  for index, (_, lines) in found {
    expect lines.size == expected[index].records.size
    for wordings in expected[index].records { expect lines.any(line => wordings.has(line)) }
  }
}

// A record that reached the fruit directly is shown that way.
fn routes(contacts: [Contact]) -> List<List<Text>> {
  Set.of(contacts.map(contact => contact.record)).keys().map(record => {
    all = contacts.filter(contact => contact.record == record)
    direct = all.filter(contact => not contact.is_from_water)
    (if direct.is_empty() { all } else { direct }).map(contact => "{record}: {contact.route}")
  })
}

fn clearance_paragraphs(model: Model, lot: [Pick]) -> List<Paragraph> {
  var permitted = List<Paragraph>(), refused = List<Paragraph>()
  for index, buyer in model.world.buyers {
    var complaints = List<Paragraph>(), screens = List<Paragraph>()
    for pick in Set.of(lot) {
      for (ingredient, term) in Set.of(buyer.terms.sorted_by(((_, term)) => rank(term))) {
        if model.screen(pick, buyer, ingredient, term) is some(at) {
          sampled = model.world.lab_tests[at].harvests[0]
          heading = "    H{pick}, {ingredient.name}: screened by R{at} of H{sampled}"
          screens.push(Paragraph { heading })
        } else if complaint(model, pick, buyer, ingredient, term) is some(found) {
          complaints.push(found)
        }
      }
    }

    if complaints.is_empty() {
      permitted.push(Paragraph { heading: "  permitted: B{index}" })
      permitted.append(screens)
    } else {
      refused.push(Paragraph { heading: "  refused: B{index} ({outlook(model, lot, buyer)})" })
      refused.append(complaints)
      for (pick, ingredient, limit) in model.tests_then(lot, buyer) {
        fineness = "to {limit} mg/kg or finer"
        heading = "    then test H{pick} for {ingredient.name}, after its wash, {fineness}"
        refused.push(Paragraph { heading })
      }
    }
  }

  // A world's washes are all after its cuts.
  has_wash = model.world.log.any(((_, action)) => action is :wash(_, _))
  unlogged = Set.of(lot).keys().filter(pick => has_wash and model.water["H{pick}"].is_empty())
  warnings =
    unlogged.map(pick => Paragraph { heading: "  warning: H{pick} is in no wash in the tank log" })

  [Paragraph { heading: "Title" }] + warnings + permitted + refused
}

table rank(term: Term) -> Int {
  :ban        => 0
  :wait(_)    => 1
  :uses(_)    => 2
  :grams(_)   => 3
  :residue(_) => 4
}

fn outlook(model: Model, lot: [Pick], buyer: Buyer) -> Text {
  day = model.wait_until(lot, buyer) else return "no date to wait for"
  if not model.tests_then(lot, buyer).is_empty() {
    return "put off cutting until {date(day)}, and test as below"
  }

  "put off cutting until {date(day)}"
}

fn complaint(
  model: Model,
  pick: Pick,
  buyer: Buyer,
  ingredient: Ingredient,
  term: Term,
) -> Paragraph? {
  faults = model.faults(pick, buyer, ingredient, term, 0)
  word = try faults.first()
  contacts = model.contacts(pick, ingredient, 0)
  history = model.history(pick, ingredient, 0)
  uses = history.filter(contact => not contact.is_from_water and faults.has(contact.record))
  (reason, records): (Text, List<List<Text>>) = match term {
    :ban => (Text("banned"), routes(contacts))
    :wait(days) => (
      "inside the waiting period of {days} day{if days == 1 { "" } else { "s" }}",
      routes(history.filter(contact => contact.age is some(age) and age < days)),
    )
    :uses(limit) => (
      "{uses.size} use{if uses.size == 1 { "" } else { "s" }} this season, over the limit of {limit}",
      routes(uses),
    )
    :grams(limit) => (
      "{uses.sum(contact => contact.grams)} g/ha this season, over the limit of {limit}",
      routes(uses),
    )
    :residue(limit) if word == "high" => (
      "residue over the limit of {limit} mg/kg",
      faults[1..].map(record => {
        lab = lab_test(model, record)
        ["{record}: found {lab.found} mg/kg{model.found_in(lab, pick)}"]
      }),
    )
    :residue(limit) => (
      "no test proves the limit of {limit} mg/kg",
      routes(contacts) + shortcomings(model, pick, ingredient, limit),
    )
  }

  Paragraph { heading: "    H{pick}, {ingredient.name}: {reason}", records }
}

fn lab_test(model: Model, record: Str) -> LabTest {
  model.world.lab_tests[record[1..].to_int() else panic("an id is a letter and a number")]
}

fn shortcomings(model: Model, pick: Pick, ingredient: Ingredient, limit: Int) -> List<List<Text>> {
  var lines = List<List<Text>>()
  for index, lab in model.world.lab_tests {
    if lab.ingredient != ingredient or not lab.harvests.has(pick) { continue }
    why: Text = if lab.limit + 1 > limit {
      "too coarse, as it can't measure below {lab.limit + 1} mg/kg"
    } else if lab.harvests[0] != lab.harvests[1] {
      "the sample mixed several harvests"
    } else {
      "the sample was taken before the wash"
    }

    lines.push(["R{index}: {why}"])
  }

  lines
}

test "each lot's report says what the model does" (
  drawn: World,
  terms: [(Few, Ingredient, Few); 4],
) {
  world = laid_out(drawn)
  expect_reports(world)
  expect_reports(world.with_dates(terms))
  expect_reports(world.with_split_cuts())
  expect_reports(world.with_later_findings())
  expect_reports(world.with_screens())
  expect_reports(world.with_old_sprays())
  expect_reports(world.with_dates(terms).with_old_sprays())
  expect_reports(world.with_screens().with_old_sprays())
}

fn expect_reports(world: World) {
  plantation = Plantation(world.records())
  model = Model(world)
  for index, lot in world.lots {
    text =
      report.of_clearance("Title", plantation.clear_lot("L{index}") else panic("the lot is listed"))
    expect_text(text, clearance_paragraphs(model, lot), record_indent: "      ")
  }
}

test "each harvest's list of exposures says what the model does" (drawn: World) {
  expect_exposures(laid_out(drawn))
  expect_exposures(laid_out(drawn).with_split_cuts())
  expect_exposures(laid_out(drawn).with_old_sprays())
}

fn expect_exposures(world: World) {
  plantation = Plantation(world.records())
  model = Model(world)
  for pick in 0..4 {
    var expected: List<Paragraph> = [Paragraph { heading: "Title" }]
    for ingredient in Ingredient.all.sorted_by(ingredient => ingredient.name) {
      records = routes(model.contacts(pick, ingredient, 0))
      if not records.is_empty() {
        expected.push(Paragraph { heading: "  {ingredient.name}", records })
      }
    }

    if expected.size == 1 { expected.push(Paragraph { heading: "  nothing on record" }) }
    exposures = plantation.exposures("H{pick}") else panic("the harvest is listed")
    text = report.of_exposures("Title", exposures)
    expect_text(text, expected, record_indent: "    ")
  }
}

type LogDay = Int where 0 <= it <= 10

// The log's entries are put on these days in order, or as soon after as their fruit was cut.
fn with_log_days(world: World, days: [LogDay; 4]) -> records.Records {
  var supplied = world.records(), day = 0
  for index, (_, action) in world.log {
    day = max(day, days.sorted()[min(index, 3)])
    if action is :wash(a, b) {
      day = max(day, max(world.harvests[a].1, world.harvests[b].1))
    }

    supplied.tank_log[index].date = date(day)
  }

  supplied
}

fn expect_warnings(text: Str, harvests: [Pick], supplied: records.Records) {
  washes = supplied.tank_log.filter(entry => entry.event is :wash(_))
  unlogged = Set.of(harvests)
    .keys()
    .filter(
      pick => not washes.any(entry => entry.event is :wash(washed) and washed.has("H{pick}"))
        and washes.any(entry => entry.date >= supplied.harvests[pick].date)
    )

  warnings = unlogged.map(pick => "  warning: H{pick} is in no wash in the tank log\n")
  expect text.starts_with("Title\n{warnings.join("")}")
  expect text.count("warning") == warnings.size
}

test "a report warns of just the harvests that the log leaves out, with a wash since their cut" (
  drawn: World,
  days: [LogDay; 4],
  entries: Few,
) {
  whole = laid_out(drawn)
  for world in [whole, World { ..whole, log: whole.log.first_items(entries) }] {
    supplied = with_log_days(world, days)
    plantation = Plantation(supplied)
    for index, lot in world.lots { expect_warnings(lot_report(supplied, index), lot, supplied) }
    for pick in 0..4 {
      text = report.of_clearance("Title", try plantation.clear_harvest("H{pick}"))
      expect_warnings(text, [pick], supplied)
    }
  }
}

// A random plantation seldom has many untested harvests on one day.
fn sampling_worlds(drawn: World) -> List<World> {
  world = laid_out(drawn)
  untested = World { ..world.with_screens(), lab_tests: [] }
  [
    world,
    world.with_screens(),
    world.with_screens().with_split_cuts(),
    untested,
    untested.with_old_sprays(),
    World { ..world.with_repeated_doses(), lab_tests: [] },
  ]
}

fn sample_reports(world: World) -> List<Text> {
  plantation = Plantation(world.records())
  orders = plantation.samples(plantation.lot_ids()) else panic("the lots are listed")
  orders.map(order => report.of_order(order))
}

test "each buyer's list of samples says what the model does" (drawn: World) {
  for world in sampling_worlds(drawn) {
    model = Model(world)
    texts = sample_reports(world)
    expect texts.size == world.buyers.size
    for index, buyer in world.buyers {
      lines = model.samples(buyer).map(
        ((
          pick,
          ingredient,
          limit,
        )) => "  test H{pick} for {ingredient.name}, after its wash, to {limit} mg/kg or finer\n"
      )
      expect texts[index]
        == "B{index}\n{if lines.is_empty() { "  nothing to test\n" } else { lines.join("") }}"
    }
  }
}

// The rest doesn't use the model. It changes the records as a manager would, and asks again.

fn lot_report(supplied: records.Records, lot: Int) -> Text {
  cleared = Plantation(supplied).clear_lot("L{lot}") else panic("the lot is listed")
  report.of_clearance("Title", cleared)
}

// The tests on record are kept, so that what they found still counts.
fn put_off(world: World, day: Int, orders: [Order]) -> records.Records {
  var supplied = world.records()
  for edit harvest in supplied.harvests { harvest.date = max(harvest.date, date(day)) }
  for pick in 0..4 {
    if joins_another_cut(world, pick, day) { leave_findings_behind(edit supplied, world, pick) }
  }

  for index, order in orders {
    clean = records.Reading { found: 0, reporting_limit: order.reporting_limit }
    supplied.lab_tests.push(records.LabTest {
      id: "N{index}",
      harvests: [order.harvest],
      stage: :after_wash,
      results: Map.of_pairs([(order.ingredient, clean)]),
    })
  }

  supplied
}

fn joins_another_cut(world: World, pick: Pick, day: Int) -> Bool {
  (block, cut) = world.harvests[pick]
  cut < day
    and world.harvests.any(
      ((its_block, its_cut)) => its_block == block and its_cut != cut and its_cut <= day
    )
}

// A finding is of the fruit that was cut on the recorded day, and says nothing of another day's.
fn leave_findings_behind(edit supplied: records.Records, world: World, pick: Pick) {
  (block, cut) = world.harvests[pick]
  supplied.harvests.push(records.Harvest { id: "Old{pick}", block: "F{block}", date: date(cut) })
  for index, lab in world.lab_tests {
    if lab.found == 0 { continue }
    for at, sampled in lab.harvests {
      if sampled == pick { supplied.lab_tests[index].harvests[at] = "Old{pick}" }
    }
  }
}

// A test that the manager asks a laboratory for.
type Order { harvest: Text, ingredient: Text, reporting_limit: Residue }

// Just the tests that the report lists under this advice, each as coarse as it allows.
fn orders_under(advice: Str, text: Str) -> List<Order> {
  var orders = List<Order>()
  for line in (text.cut_text(advice).1 else panic("the advice was found")).lines()[1..] {
    if not line.starts_with("    ") { break }
    if line.strip_prefix("    then ") is some(rest) and order_in(rest) is some(order) {
      orders.push(order)
    }
  }

  orders
}

fn order_in(line: Str) -> Order? {
  ["test", harvest, "for", ingredient, .., limit, "mg/kg", "or", "finer"] =
    line.words().list() else return none
  reporting_limit = Residue(limit.to_int() else panic("a world's limits are whole"))
  Order { harvest, ingredient: ingredient.trim_suffix(","), reporting_limit }
}

fn every_order() -> List<Order> {
  worlds.ids("H", [0, 1, 2, 3]).flat_map(harvest => Ingredient.all.map(ingredient => Order {
    harvest,
    ingredient: ingredient.name,
    reporting_limit: 0.000001,
  }))
}

test "doing as the report says clears the lot, and cutting any earlier doesn't" (
  drawn: World,
  terms: [(Few, Ingredient, Few); 4],
) {
  world = laid_out(drawn)
  expect_sound_advice(world)
  expect_sound_advice(world.with_dates(terms))
  expect_sound_advice(world.with_later_findings())
  expect_sound_advice(world.with_screens())
}

fn expect_sound_advice(world: World) {
  for lot in 0..world.lots.size {
    text = lot_report(world.records(), lot)
    for buyer in 0..world.buyers.size {
      permit = "permitted: B{buyer}"
      for day in 0..=horizon {
        advice = "refused: B{buyer} (put off cutting until {date(day)}"
        if not text.contains(advice) { continue }

        expect lot_report(put_off(world, day, orders_under(advice, text)), lot).contains(permit)
        for earlier in 0..day {
          expect not lot_report(put_off(world, earlier, every_order()), lot).contains(permit)
        }
      }
    }
  }
}

// An earlier date isn't tried. Writing it in the records would age the sprays, and putting off a
// cut doesn't.
test "doing as the report says clears the lot, with sprays from before the bunch existed" (
  drawn: World,
  terms: [(Few, Ingredient, Few); 4],
) {
  plain = laid_out(drawn)
  for world in [plain.with_old_sprays(), plain.with_dates(terms).with_old_sprays()] {
    for lot in 0..world.lots.size {
      text = lot_report(world.records(), lot)
      for buyer in 0..world.buyers.size {
        for day in 0..=horizon {
          advice = "refused: B{buyer} (put off cutting until {date(day)}"
          if not text.contains(advice) { continue }

          later = lot_report(put_off(world, day, orders_under(advice, text)), lot)
          expect later.contains("permitted: B{buyer}")
        }
      }
    }
  }
}

test "ordering the listed samples clears each lot that testing every harvest would" (drawn: World) {
  for world in sampling_worlds(drawn) {
    all_tested = Plantation(put_off(world, 0, every_order()))
    for buyer, text in sample_reports(world) {
      sampled = Plantation(put_off(world, 0, text.lines().filter_map(line => order_in(line))))
      for lot in sampled.lot_ids() {
        expect (try sampled.clear_lot(lot)).permitted.has("B{buyer}")
          == (try all_tested.clear_lot(lot)).permitted.has("B{buyer}")
      }
    }
  }
}
