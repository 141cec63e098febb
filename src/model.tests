// Compares the whole library with a slow model that's written from SPEC.md, README.md and NOTES.md.
// It reads a small generated world directly, plays the tank log forward and tries every day in
// turn.
import ./blockers { Reason }
import ./clearance { Clearance, Plantation }
import ./evidence { Residue }
import ./verdicts { Verdict }
import ./waiting { NeededTest }
import ./worlds {
  Block, Buyer, Ingredient, LabTest, Pick, Product, Tank, Term, Treatment, World, date, horizon,
}

fn cells(block: Block) -> List<(Int, Int)> {
  rows: List<Str> = match block.shape {
    :square => ["#"]
    :ell => ["###", "#", "#"]
    :horseshoe => ["#####", "#   #", "#   #"]
    :wide => ["#####", "#####", "#####", "#####", "#####"]
  }

  var filled = List<(Int, Int)>()
  for up, row in rows {
    for across, mark in row.bytes {
      if mark == '#' { filled.push((block.east + across, block.north + up)) }
    }
  }

  filled
}

// The square of the distance in meters between the nearest cells of two blocks.
fn gap_squared(one: Block, other: Block) -> Int {
  var least = Int.max_value()
  other_cells = cells(other)
  for a in cells(one) {
    for b in other_cells {
      across = 10 * max(0, (a.0 - b.0).abs() - 1)
      up = 10 * max(0, (a.1 - b.1).abs() - 1)
      least = min(least, across * across + up * up)
    }
  }

  least
}

fn overlap(one: Block, other: Block) -> Bool {
  (mine, its) = (cells(one), cells(other))
  100 * mine.count(cell => its.has(cell)) > 5 * min(mine.size, its.size)
}

// Starts the blocks close together, and moves each east until it overlaps none before it. Two wide
// ones may still share a cell. The sprays are all recent.
pub fn laid_out(drawn: World) -> World {
  var world = drawn.with_recent_sprays()
  for index in 0..4 {
    world.blocks[index].east %= 8
    while world.blocks[..index].any(earlier => overlap(earlier, world.blocks[index])) {
      world.blocks[index].east += 1
    }
  }

  world
}

// `water` is what `wash` gives.
pub data Model { world: World, gaps: List<List<Int>>, water: Map<Text, Set<Text>> }

pub fn Model.new(world: World) -> Model {
  gaps = world.blocks.map(one => world.blocks.map(other => gap_squared(one, other)))
  Model { world, gaps, water: wash(world) }
}

fn Model.reaches(self, treatment: Treatment, block: Pick) -> Bool {
  reach = treatment.reach.meters
  treatment.blocks.has(block)
    or (reach > 0 and treatment.blocks.any(treated => @gaps[treated][block] <= reach * reach))
}

// For each harvest, which harvests and which additions its water held. They're H0, W0 and so on.
fn wash(world: World) -> Map<Text, Set<Text>> {
  var holds = Map<Text, Set<Text>>()
  for tank in Tank.all { holds[tank.name] = Set() }
  for pick in 0..4 { holds["H{pick}"] = Set() }
  for index, (tank, action) in world.log {
    match action {
      :refill => holds[tank.name] = Set()
      :add(_) => _ = holds[tank.name].add("W{index}")
      :wash(a, b) => {
        var mixed = holds[tank.name].union(holds["H{a}"]).union(holds["H{b}"])
        mixed.extend(["H{a}", "H{b}"])
        for name in ["{tank.name}", "H{a}", "H{b}"] { holds[name] = mixed }
      }
    }
  }

  holds
}

// The harvest whose result in this test counts against this one.
fn Model.sampled_for(self, lab: LabTest, pick: Pick) -> Pick? {
  if lab.harvests.has(pick) { return pick }
  lab.harvests.first_where(
    sampled => @world.harvests[sampled] == @world.harvests[pick] and @is_shared(lab, sampled)
  )
}

// Whether a harvest that's put off until this day joins a cut that the test counts against.
fn Model.joins_finding(self, lab: LabTest, pick: Pick, day: Int) -> Bool {
  (block, cut) = @world.harvests[pick]
  cut < day and lab.harvests.any(sampled => {
    (its_block, its_cut) = @world.harvests[sampled]
    its_block == block and its_cut == day and @is_shared(lab, sampled)
  })
}

// Whether the test found some in this harvest that no additive may explain.
fn Model.is_shared(self, lab: LabTest, sampled: Pick) -> Bool {
  lab.found > 0 and (lab.stage is :before_wash or @additions(sampled, lab.ingredient).is_empty())
}

fn Model.additions(self, pick: Pick, ingredient: Ingredient) -> List<Text> {
  var records = List<Text>()
  for index, (_, action) in @world.log {
    if action is :add(product)
        and product.grams(ingredient) > 0
        and @water["H{pick}"].has("W{index}") {
      records.push("W{index}")
    }
  }

  records
}

// What the report adds to a finding that counts against this harvest.
pub fn Model.found_in(self, lab: LabTest, pick: Pick) -> Text {
  if @sampled_for(lab, pick) is some(sampled) and sampled != pick { " in H{sampled}" } else { "" }
}

pub data Contact {
  record: Text,
  age: Int?,  // the days from the record to the cut, if that's known
  is_from_water: Bool,
  route: Text,  // in the report's words
  grams: Int = 0,
  directness: Int? = none,  // of a treatment: 2 on its own block, 1 by drift and 0 by water
  found: Int = 0,
  is_old: Bool = false,  // more than bunch_days before the recorded cut
}

pub fn Model.contacts(self, pick: Pick, ingredient: Ingredient, not_before: Int) -> List<Contact> {
  @history(pick, ingredient, not_before).filter(contact => not contact.is_old)
}

// What reached the fruit, and what fell on its block before it existed.
pub fn Model.history(self, pick: Pick, ingredient: Ingredient, not_before: Int) -> List<Contact> {
  water = @water["H{pick}"]
  var contacts = List<Contact>()
  for other, (block, cut) in @world.harvests {
    is_from_water = other != pick
    if is_from_water and not water.has("H{other}") { continue }
    carried = if is_from_water { ", in wash water from H{other}" } else { Text("") }
    for index, treatment in @world.treatments {
      is_old = @world.bunch_days is some(days) and treatment.day + days < cut
      if is_old and is_from_water { continue }
      age = max(cut, not_before) - treatment.day
      if age >= 0 and @reaches(treatment, block) and treatment.product.grams(ingredient) > 0 {
        grams = treatment.product.grams(ingredient) * treatment.rate
        amount = if treatment.blocks.has(block) { "{grams} g/ha" } else { Text("drift") }
        route = "{amount} on {date(treatment.day)}{carried}"
        directness = if is_from_water { 0 } else if treatment.blocks.has(block) { 2 } else { 1 }
        contacts.push(Contact {
          record: "T{index}",
          age,
          is_from_water,
          route,
          grams,
          directness,
          is_old,
        })
      }
    }

    for index, lab in @world.lab_tests {
      if lab.ingredient == ingredient and lab.found > 0 and @sampled_for(lab, other) is not none {
        route = "found by a laboratory{@found_in(lab, other)}{carried}"
        contacts.push(Contact {
          record: "R{index}",
          age: none,
          is_from_water,
          route,
          found: lab.found,
        })
      }

      if lab.ingredient == ingredient and @joins_finding(lab, other, not_before) {
        contacts.push(Contact { record: "R{index}", age: none, is_from_water, route: "not shown" })
      }
    }
  }

  for record in @additions(pick, ingredient) {
    contacts.push(Contact { record, age: 0, is_from_water: true, route: "added to the wash water" })
  }

  contacts
}

// The word for how a harvest breaks a term, and then the records. It's empty if the term is met.
pub fn Model.faults(
  self,
  pick: Pick,
  buyer: Buyer,
  ingredient: Ingredient,
  term: Term,
  not_before: Int,
) -> List<Text> {
  contacts = @contacts(pick, ingredient, not_before)
  (block, cut_day) = @world.harvests[pick]
  cut = max(cut_day, not_before)
  season_start = buyer.season_starts.map(start => Int(start)).filter(start => start <= cut).max()
    else Int.min_value()

  var used = List<Text>(), grams = 0
  for index, treatment in @world.treatments {
    strength = treatment.product.grams(ingredient)
    if strength > 0 and treatment.blocks.has(block) and season_start <= treatment.day <= cut {
      used.push("T{index}")
      grams += strength * treatment.rate
    }
  }

  match term {
    :ban => labeled("banned", contacts.map(contact => contact.record))
    :wait(days) => labeled(
      "soon",
      @history(pick, ingredient, not_before)
        .filter(contact => contact.age is some(age) and age < days)
        .map(contact => contact.record),
    )
    :uses(limit) => if used.size > limit { labeled("uses", used) } else { [] }
    :grams(limit) => if grams > limit { labeled("grams", used) } else { [] }
    :residue(limit) => @residue_faults(pick, buyer, ingredient, limit, contacts, not_before)
  }
}

fn Model.residue_faults(
  self,
  pick: Pick,
  buyer: Buyer,
  ingredient: Ingredient,
  limit: Int,
  contacts: [Contact],
  not_before: Int,
) -> List<Text> {
  var all = List<Text>(), high = List<Text>(), is_proved = false
  for index, lab in @world.lab_tests {
    if lab.ingredient != ingredient { continue }
    counts = @sampled_for(lab, pick) is not none or @joins_finding(lab, pick, not_before)
    if counts and lab.found > limit { high.push("R{index}") }
    if not lab.harvests.has(pick) { continue }
    all.push("R{index}")
    covers_wash = lab.stage is :after_wash or not contacts.any(contact => contact.is_from_water)
    if lab.limit + 1 <= limit and lab.harvests[0] == lab.harvests[1] and covers_wash {
      is_proved = true
    }
  }

  if not high.is_empty() { return labeled("high", high) }
  if is_proved or (buyer.testing is :if_exposed and contacts.is_empty()) { return [] }
  [Text("unproved")] + contacts.map(contact => contact.record) + all
}

// The position of the test that's the harvest's screen for this term, if it needs one.
pub fn Model.screen(self, pick: Pick, buyer: Buyer, ingredient: Ingredient, term: Term) -> Int? {
  :residue(limit) = term else return none
  if @faults(pick, buyer, ingredient, term, 0).first() != "unproved" { return none }
  for day in reverse 0..=horizon {
    for index, lab in @world.lab_tests {
      sampled = lab.harvests[0]
      if lab.ingredient == ingredient
          and lab.harvests[1] == sampled
          and lab.stage is :after_wash
          and lab.limit + 1 <= limit
          and @world.harvests[sampled].1 == day
          and @stands_for(sampled, pick, buyer, ingredient, limit) {
        return index
      }
    }
  }

  none
}

// The conditions on a screen, apart from those on the test itself.
pub fn Model.stands_for(
  self,
  sampled: Pick,
  pick: Pick,
  buyer: Buyer,
  ingredient: Ingredient,
  limit: Int,
) -> Bool {
  days = buyer.screen_days else return false
  (first, last) = (@world.harvests[sampled].1, @world.harvests[pick].1)
  (its, mine) = (@contacts(sampled, ingredient, 0), @contacts(pick, ingredient, 0))
  has_excess = @world.lab_tests.any(
    lab => lab.ingredient == ingredient
      and lab.found > limit
      and lab.harvests.any(tested => first <= @world.harvests[tested].1 <= last)
  )

  first <= last <= first + days
    and mine.all(
      contact => contact.directness is none or its.any(other => is_no_less(other, contact))
    )
    and Product.all.all(
      product => product.grams(ingredient) == 0 or @doses(sampled, product) >= @doses(pick, product)
    )
    and @recent_grams(sampled, ingredient) >= @recent_grams(pick, ingredient)
    and not has_excess
    and not mine.any(contact => contact.is_from_water and contact.found > limit)
}

fn is_no_less(one: Contact, other: Contact) -> Bool {
  (some(directness), some(age)) = (one.directness, one.age) else return false
  (some(its_directness), some(its_age)) = (other.directness, other.age) else return false
  one.grams >= other.grams and age <= its_age and directness >= its_directness
}

fn Model.doses(self, pick: Pick, product: Product) -> Int {
  var doses = 0
  for index, (_, action) in @world.log {
    if action == :add(product) and @water["H{pick}"].has("W{index}") { doses += 1 }
  }

  doses
}

fn Model.recent_grams(self, pick: Pick, ingredient: Ingredient) -> Int {
  (block, cut) = @world.harvests[pick]
  @world.treatments
    .filter(treatment => treatment.blocks.has(block) and cut - 27 <= treatment.day <= cut)
    .sum(treatment => treatment.product.grams(ingredient) * treatment.rate)
}

fn labeled(word: Str, ids: [Text]) -> List<Text> {
  if ids.is_empty() { [] } else { ["{word}"] + ids }
}

// Each line is a harvest, an ingredient, and a word or a record from `faults`.
fn Model.lot_faults(self, lot: [Pick], buyer: Buyer, not_before: Int) -> Set<Text> {
  var lines = Set<Text>()
  for pick in lot {
    for (ingredient, term) in buyer.terms {
      if not_before == 0 and @screen(pick, buyer, ingredient, term) is not none { continue }
      faults = @faults(pick, buyer, ingredient, term, not_before)
      for fault in faults {
        _ = lines.add("H{pick} {ingredient.name} {faults[0]} {fault}")
      }
    }
  }

  lines
}

pub fn Model.wait_until(self, lot: [Pick], buyer: Buyer) -> Int? {
  // No test is fine enough for a limit of 0.
  hopeless = Buyer { ..buyer, terms: buyer.terms.filter(((_, term)) => term == :residue(0)) }
  for day in 0..=horizon {
    if @lot_faults(lot, buyer, day).all(line => line.contains("unproved"))
        and @lot_faults(lot, hopeless, day).is_empty() {
      return if day == 0 { none } else { day }
    }
  }

  none
}

// A harvest that waiting changes has to do without the tests on record.
pub fn Model.tests_then(self, lot: [Pick], buyer: Buyer) -> List<(Pick, Ingredient, Int)> {
  day = @wait_until(lot, buyer) else return []
  var tests = List<(Pick, Ingredient, Int)>()
  for pick in lot {
    for (ingredient, term) in buyer.terms {
      :residue(limit) = term else continue
      contacts = @contacts(pick, ingredient, day)
      is_changed =
        @world.harvests[pick].1 < day or contacts.size > @contacts(pick, ingredient, 0).size
      is_needed = if is_changed {
        buyer.testing is :always or not contacts.is_empty()
      } else {
        not @faults(pick, buyer, ingredient, term, 0).is_empty()
      }

      if is_needed { tests.push_unique((pick, ingredient, limit)) }
    }
  }

  tests
}

// The tests that `samples` lists for all of the lots.
pub fn Model.samples(self, buyer: Buyer) -> List<(Pick, Ingredient, Int)> {
  lots = @world.lots.filter(lot => @lacks_only_tests(lot, buyer))
  by_date = [0, 1, 2, 3].map(pick => Pick(pick)).sorted_by(pick => @world.harvests[pick].1)
  var tests = List<(Pick, Ingredient, Int)>()
  for pick in by_date {
    for (ingredient, term) in Set.of(buyer.terms) {
      :residue(limit) = term else continue
      candidates = by_date.filter(
        other => lots.any(lot => lot.has(other)) and @is_refused(other, buyer, ingredient, term)
      )
      is_skipped = candidates.any(other => {
        is_same_day = other != pick and @world.harvests[other].1 == @world.harvests[pick].1
        is_preferred = other < pick or not @stands_for(pick, other, buyer, ingredient, limit)
        @stands_for(other, pick, buyer, ingredient, limit)
          and (tests.has((other, ingredient, limit)) or (is_same_day and is_preferred))
      })

      if candidates.has(pick) and not is_skipped { tests.push((pick, ingredient, limit)) }
    }
  }

  tests
}

fn Model.is_refused(self, pick: Pick, buyer: Buyer, ingredient: Ingredient, term: Term) -> Bool {
  not @faults(pick, buyer, ingredient, term, 0).is_empty()
    and @screen(pick, buyer, ingredient, term) is none
}

fn Model.lacks_only_tests(self, lot: [Pick], buyer: Buyer) -> Bool {
  lot.all(pick => buyer.terms.all(((ingredient, term)) => {
    word = @faults(pick, buyer, ingredient, term, 0).first() else return true
    word == "unproved" and term != :residue(0)
  }))
}

// The rest compares the library's answers with the model's.

table word(reason: Reason) -> Str {
  :banned               => "banned"
  :cut_too_soon(_)      => "soon"
  :too_many_uses(_)     => "uses"
  :too_many_grams(_, _) => "grams"
  :too_much_residue(_)  => "high"
  :residue_unproved(_)  => "unproved"
}

fn cited(verdict: Verdict) -> Set<Text> {
  var lines = Set<Text>()
  for blocker in verdict.blockers {
    breach = blocker.breach
    records = breach.exposures.map(exposure => exposure.record)
      + breach.results.map(tested => tested.record)
    for fault in ["{word(breach.reason)}"] + records {
      _ = lines.add("{blocker.harvest} {blocker.ingredient} {word(breach.reason)} {fault}")
    }
  }

  lines
}

fn expect_agreement(cleared: Clearance, model: Model, lot: [Pick]) {
  var permitted = List<Text>(), refused = List<Text>()
  for index, buyer in model.world.buyers {
    name = "B{index}"
    expected = model.lot_faults(lot, buyer, 0)
    if expected.is_empty() { permitted.push(name) } else { refused.push(name) }

    verdict = cleared.refused.first_where(verdict => verdict.buyer == name) else continue
    wait_until = model.wait_until(lot, buyer)
    expect cited(verdict).keys().sorted() == expected.keys().sorted()
    expect verdict.wait_until.map(day => Int(day)) == wait_until
    expect verdict.tests_then
      == model.tests_then(lot, buyer).map(((pick, ingredient, limit)) => NeededTest {
        harvest: "H{pick}",
        ingredient: ingredient.name,
        limit: Residue(limit),
      })
  }

  expect cleared.permitted == permitted
  expect cleared.refused.map(verdict => verdict.buyer) == refused
}

test "a map is refused exactly when two blocks overlap, and the refusal names such a pair" (
  world: World,
) {
  var pairs = List<(Text, Text)>()
  for index, block in world.blocks {
    for later in index + 1..4 {
      if overlap(block, world.blocks[later]) { pairs.push(("F{index}", "F{later}")) }
    }
  }

  _ = Plantation(world.records()) catch problem {
    expect pairs.any(((one, other)) => "{problem}".contains("\"{one}\" and \"{other}\" overlap"))
    return
  }

  expect pairs.is_empty()
}

test "each lot's and harvest's verdicts, records and days agree with the model" (drawn: World) {
  plain = laid_out(drawn)
  for world in [
    plain,
    plain.with_split_cuts(),
    plain.with_later_findings(),
    plain.with_screens(),
    plain.with_old_sprays(),
    plain.with_screens().with_old_sprays(),
    plain.with_repeated_doses(),
  ] {
    plantation = Plantation(world.records())
    model = Model(world)
    for index, lot in world.lots {
      expect_agreement(try plantation.clear_lot("L{index}"), model, lot)
    }

    for pick in 0..4 {
      expect_agreement(try plantation.clear_harvest("H{pick}"), model, [pick])
    }
  }
}
