// One small farm for all of the tests in this folder. Each adds the records that it's about, and
// runs the real main on them, on a simulated machine.
//
// The JSON is written here and not by the program's own types, so that the tests would notice if
// those changed the format.
import server/scenarios { CommandResult, run_command }
import ../evidence { Residue, Stage }
import ../main
import ../outlines { Coordinate, Distance }
import ../records { Amount }

// Each list holds its items as JSON.
pub data Farm {
  blocks: List<Text> = [],
  products: List<Text> = [],
  treatments: List<Text> = [],
  harvests: List<Text> = [],
  tank_log: List<Text> = [],
  lab_tests: List<Text> = [],
  lots: List<Text> = [],
  buyers: List<Text> = [],
  bunch_days: Int? = none,
}

// The blocks are squares of 100 m in a row. B is 10 m from A, and the rest are too far for drift.
pub fn Farm.new() -> Farm {
  var farm = Farm.unmapped()
  for (id, west) in [("A", 0), ("B", 110), ("C", 1000), ("D", 1200), ("E", 1400)] {
    farm.block(id, square(Coordinate(620_000 + west), 9_640_000))
  }

  farm
}

// The same farm with no blocks, for a test that draws its own.
pub fn Farm.unmapped() -> Farm {
  var farm = Farm {}
  farm.product("Manco 80", "mancozeb", 800)
  farm.product("Manco Flow", "mancozeb", 400)
  farm.product("Clor 48", "chlorpyrifos", 480)
  farm.product("Crown Dip", "imazalil", 500)
  farm.product("Crown Plus", "imazalil", 200)
  farm
}

pub fn square(west: Coordinate, south: Coordinate, side: Coordinate = 100) -> Text {
  (east, north) = (west + side, south + side)
  "[[{west}, {south}], [{east}, {south}], [{east}, {north}], [{west}, {north}]]"
}

pub fn Farm.block(edit self, id: Str, outline: Str) {
  @blocks.push(object([field("id", id), member("outline", outline)]))
}

pub fn Farm.product(edit self, name: Str, ingredient: Str, grams: Int) {
  label = object([member(ingredient, "{grams}")])
  @products.push(object([field("name", name), member("grams_per_unit", label)]))
}

pub fn Farm.spray(
  edit self,
  id: Str,
  date: Str,
  product: Str,
  blocks: [Str],
  units: Amount = 1,
  drift: Distance = 0,
) {
  @treatments.push(object([
    field("id", id),
    field("date", date),
    field("product", product),
    member("blocks", names(blocks)),
    member("units_per_hectare", "{units}"),
    member("drift_meters", "{drift}"),
  ]))
}

pub fn Farm.cut(edit self, id: Str, block: Str, date: Str) {
  @harvests.push(object([field("id", id), field("block", block), field("date", date)]))
}

// The tanks are East and West.
pub fn Farm.wash(edit self, id: Str, date: Str, harvests: [Str], tank: Str = "East") {
  @log(id, date, tank, object([member("wash", names(harvests))]))
}

pub fn Farm.add_to_tank(edit self, id: Str, date: Str, product: Str, tank: Str = "East") {
  @log(id, date, tank, object([field("add", product)]))
}

pub fn Farm.refill(edit self, id: Str, date: Str, tank: Str = "East") {
  @log(id, date, tank, quoted("refill"))
}

fn Farm.log(edit self, id: Str, date: Str, tank: Str, event: Str) {
  @tank_log.push(object([
    field("id", id),
    field("date", date),
    field("tank", tank),
    member("event", event),
  ]))
}

pub fn Farm.lab_test(
  edit self,
  id: Str,
  harvests: [Str],
  stage: Stage,
  found: [(Str, Residue)],
  reporting_limit: Residue = 0.01,
) {
  results = found.map(((ingredient, amount)) => {
    reading = [member("found", "{amount}"), member("reporting_limit", "{reporting_limit}")]
    member(ingredient, object(reading))
  })

  @lab_tests.push(object([
    field("id", id),
    member("harvests", names(harvests)),
    field("stage", if stage is :before_wash { "before_wash" } else { "after_wash" }),
    member("results", object(results)),
  ]))
}

pub fn Farm.pack(edit self, id: Str, harvests: [Str]) {
  @lots.push(object([field("id", id), member("harvests", names(harvests))]))
}

// Each of the terms is written as a manager would write it.
pub fn Farm.buyer(edit self, name: Str, terms: [Text]) {
  @buyers.push(object([field("name", name)] + terms))
}

// Runs a command, such as "lots", on these records.
pub fn Farm.run(self, command: Str, ids: Str = "") -> CommandResult {
  var outcome = CommandResult {}
  scenarios.run(main.main, autostart: false, files: [("farm.json", @json())], () => {
    outcome = run_command("{command} farm.json {ids}".trim())
  })

  outcome
}

// What a command gives if it prints these lines and nothing goes wrong.
pub fn printed(lines: Str) -> CommandResult { CommandResult { stdout: "{lines}\n" } }

pub fn refusal(message: Str) -> CommandResult {
  CommandResult { exit_code: 2, stderr: "clearance: {message}\n" }
}

fn Farm.json(self) -> Text {
  var members: List<Text> = [
    member("ingredients", names(["mancozeb", "chlorpyrifos", "imazalil"])),
    member("products", list(@products)),
    member("blocks", list(@blocks)),
    member("treatments", list(@treatments)),
    member("harvests", list(@harvests)),
    member("tanks", names(["East", "West"])),
    member("tank_log", list(@tank_log)),
    member("lab_tests", list(@lab_tests)),
    member("lots", list(@lots)),
    member("buyers", list(@buyers)),
  ]

  if @bunch_days is some(days) { members.push(member("bunch_days", "{days}")) }
  object(members)
}

fn quoted(text: Str) -> Text { "\"{text}\"" }

fn member(key: Str, json: Str) -> Text { "{quoted(key)}: {json}" }

fn field(key: Str, text: Str) -> Text { member(key, quoted(text)) }

fn object(members: [Text]) -> Text { "\{{members.join(", ")}}" }

fn list(items: [Text]) -> Text { "[{items.join(", ")}]" }

fn names(texts: [Str]) -> Text { list(texts.map(text => quoted(text))) }
