// Compares the report's text with the slow model.
import ./clearance { Plantation }
import ./model { Contact, Model, laid_out }
import ./report
import ./worlds { Buyer, Few, Ingredient, LabTest, Pick, Term, World, date }

// A line, and the lines about records that follow it in any order. Each of those is one of a few
// wordings, since a record that came on several carriers is shown with just one of them.
type Paragraph { heading: Text, records: List<List<Text>> = [] }

fn expect_text(text: Str, expected: [Paragraph], record_indent: Str) {
  var found = List<(Text, List<Text>)>()
  for line in text.lines() {
    if line.strip_prefix(record_indent) is some(record) {
      found[found.size - 1].1.push(record)
    } else {
      found.push((line, []))
    }
  }

  expect found.map(((heading, _)) => heading) == expected.map(paragraph => paragraph.heading)
  for index, (_, lines) in found {
    expect lines.size == expected[index].records.size
    for wordings in expected[index].records { expect lines.any(line => wordings.has(line)) }
  }
}

// A record that reached the fruit directly is shown that way.
fn routes(contacts: [Contact]) -> List<List<Text>> {
  Set.of(contacts.map(contact => contact.record)).keys().map(record => {
    all = contacts.filter(contact => contact.record == record)
    direct = all.filter(contact => not contact.is_from_water)
    (if direct.is_empty() { all } else { direct }).map(contact => "{record}: {contact.route}")
  })
}

fn clearance_paragraphs(model: Model, lot: [Pick]) -> List<Paragraph> {
  var permitted = List<Paragraph>(), refused = List<Paragraph>()
  for index, buyer in model.world.buyers {
    var complaints = List<Paragraph>(), screens = List<Paragraph>()
    for pick in Set.of(lot) {
      for (ingredient, term) in Set.of(buyer.terms.sorted_by(((_, term)) => rank(term))) {
        if model.screen(pick, buyer, ingredient, term) is some(at) {
          sampled = model.world.lab_tests[at].harvests[0]
          heading = "    H{pick}, {ingredient.name}: screened by R{at} of H{sampled}"
          screens.push(Paragraph { heading })
        } else if complaint(model, pick, buyer, ingredient, term) is some(found) {
          complaints.push(found)
        }
      }
    }

    if complaints.is_empty() {
      permitted.push(Paragraph { heading: "  permitted: B{index}" })
      permitted.append(screens)
    } else {
      refused.push(Paragraph { heading: "  refused: B{index} ({outlook(model, lot, buyer)})" })
      refused.append(complaints)
      for (pick, ingredient, limit) in model.tests_then(lot, buyer) {
        fineness = "to {limit} mg/kg or finer"
        heading = "    then test H{pick} for {ingredient.name}, after its wash, {fineness}"
        refused.push(Paragraph { heading })
      }
    }
  }

  // A world's washes are all after its cuts.
  has_wash = model.world.log.any(((_, action)) => action is :wash(_, _))
  unlogged = Set.of(lot).keys().filter(pick => has_wash and model.water["H{pick}"].is_empty())
  warnings =
    unlogged.map(pick => Paragraph { heading: "  warning: H{pick} is in no wash in the tank log" })

  [Paragraph { heading: "Title" }] + warnings + permitted + refused
}

table rank(term: Term) -> Int {
  :ban        => 0
  :wait(_)    => 1
  :uses(_)    => 2
  :grams(_)   => 3
  :residue(_) => 4
}

fn outlook(model: Model, lot: [Pick], buyer: Buyer) -> Text {
  day = model.wait_until(lot, buyer) else return "no date to wait for"
  if not model.tests_then(lot, buyer).is_empty() {
    return "put off cutting until {date(day)}, and test as below"
  }

  "put off cutting until {date(day)}"
}

fn complaint(
  model: Model,
  pick: Pick,
  buyer: Buyer,
  ingredient: Ingredient,
  term: Term,
) -> Paragraph? {
  faults = model.faults(pick, buyer, ingredient, term, 0)
  word = try faults.first()
  contacts = model.contacts(pick, ingredient, 0)
  history = model.history(pick, ingredient, 0)
  uses = history.filter(contact => not contact.is_from_water and faults.has(contact.record))
  (reason, records): (Text, List<List<Text>>) = match term {
    :ban => (Text("banned"), routes(contacts))
    :wait(days) => (
      "inside the waiting period of {days} day{if days == 1 { "" } else { "s" }}",
      routes(history.filter(contact => contact.age is some(age) and age < days)),
    )
    :uses(limit) => (
      "{uses.size} use{if uses.size == 1 { "" } else { "s" }} this season, over the limit of {limit}",
      routes(uses),
    )
    :grams(limit) => (
      "{uses.sum(contact => contact.grams)} g/ha this season, over the limit of {limit}",
      routes(uses),
    )
    :residue(limit) if word == "high" => (
      "residue over the limit of {limit} mg/kg",
      faults[1..].map(record => {
        lab = lab_test(model, record)
        ["{record}: found {lab.found} mg/kg{model.found_in(lab, pick)}"]
      }),
    )
    :residue(limit) => (
      "no test proves the limit of {limit} mg/kg",
      routes(contacts) + shortcomings(model, pick, ingredient, limit),
    )
  }

  Paragraph { heading: "    H{pick}, {ingredient.name}: {reason}", records }
}

fn lab_test(model: Model, record: Str) -> LabTest {
  model.world.lab_tests[record[1..].to_int() else panic("an id is a letter and a number")]
}

fn shortcomings(model: Model, pick: Pick, ingredient: Ingredient, limit: Int) -> List<List<Text>> {
  var lines = List<List<Text>>()
  for index, lab in model.world.lab_tests {
    if lab.ingredient != ingredient or not lab.harvests.has(pick) { continue }
    why: Text = if lab.limit + 1 > limit {
      "too coarse, as it can't measure below {lab.limit + 1} mg/kg"
    } else if lab.harvests[0] != lab.harvests[1] {
      "the sample mixed several harvests"
    } else {
      "the sample was taken before the wash"
    }

    lines.push(["R{index}: {why}"])
  }

  lines
}

test "each lot's report says what the model does" (
  drawn: World,
  terms: [(Few, Ingredient, Few); 4],
) {
  world = laid_out(drawn)
  expect_reports(world)
  expect_reports(world.with_dates(terms))
  expect_reports(world.with_split_cuts())
  expect_reports(world.with_later_findings())
  expect_reports(world.with_screens())
  expect_reports(world.with_old_sprays())
  expect_reports(world.with_dates(terms).with_old_sprays())
  expect_reports(world.with_screens().with_old_sprays())
}

fn expect_reports(world: World) {
  plantation = Plantation(world.records())
  model = Model(world)
  for index, lot in world.lots {
    text =
      report.of_clearance("Title", plantation.clear_lot("L{index}") else panic("the lot is listed"))
    expect_text(text, clearance_paragraphs(model, lot), record_indent: "      ")
  }
}

test "each harvest's list of exposures says what the model does" (drawn: World) {
  expect_exposures(laid_out(drawn))
  expect_exposures(laid_out(drawn).with_split_cuts())
  expect_exposures(laid_out(drawn).with_old_sprays())
}

fn expect_exposures(world: World) {
  plantation = Plantation(world.records())
  model = Model(world)
  for pick in 0..4 {
    var expected: List<Paragraph> = [Paragraph { heading: "Title" }]
    for ingredient in Ingredient.all.sorted_by(ingredient => ingredient.name) {
      records = routes(model.contacts(pick, ingredient, 0))
      if not records.is_empty() {
        expected.push(Paragraph { heading: "  {ingredient.name}", records })
      }
    }

    if expected.size == 1 { expected.push(Paragraph { heading: "  nothing on record" }) }
    exposures = plantation.exposures("H{pick}") else panic("the harvest is listed")
    text = report.of_exposures("Title", exposures)
    expect_text(text, expected, record_indent: "    ")
  }
}

// A random plantation seldom has many untested harvests on one day.
pub fn sampling_worlds(drawn: World) -> List<World> {
  world = laid_out(drawn)
  untested = World { ..world.with_screens(), lab_tests: [] }
  [
    world,
    world.with_screens(),
    world.with_screens().with_split_cuts(),
    untested,
    untested.with_old_sprays(),
    World { ..world.with_repeated_doses(), lab_tests: [] },
  ]
}

pub fn sample_reports(world: World) -> List<Text> {
  plantation = Plantation(world.records())
  orders = plantation.samples(plantation.lot_ids()) else panic("the lots are listed")
  orders.map(order => report.of_order(order))
}

test "each buyer's list of samples says what the model does" (drawn: World) {
  for world in sampling_worlds(drawn) {
    model = Model(world)
    texts = sample_reports(world)
    expect texts.size == world.buyers.size
    for index, buyer in world.buyers {
      lines = model.samples(buyer).map(
        ((
          pick,
          ingredient,
          limit,
        )) => "  test H{pick} for {ingredient.name}, after its wash, to {limit} mg/kg or finer\n"
      )
      expect texts[index]
        == "B{index}\n{if lines.is_empty() { "  nothing to test\n" } else { lines.join("") }}"
    }
  }
}
