# Banana Market Clearance

This program tells the manager of a banana plantation which buyers may receive each packed lot. Each buyer has its own bans, waiting periods, seasonal limits and residue limits. The program works out what reached the fruit, on its own block, by drift from next door and in shared wash tanks, and compares that and the laboratory's results with those conditions. If a buyer refuses a lot, it shows the records that are in the way, and the earliest date that waiting would help.

It's a Stet library, with a small command that drives it. This page and the reports use a few words of their own:

- A **cut** is the cutting of bunches in the field. A block's cut of one day is all the fruit that was cut there that day. It's recorded as one or more **harvests**, and a **lot** is packed from one or more harvests.
- A **carrier** is a harvest that brings an ingredient into the wash water, which passes it on to the fruit that's washed with or after it.
- A **finding** is a laboratory result that found some of an ingredient.
- A **screen** is a laboratory test of one harvest that a buyer accepts for another, which has no test of its own.

## Clearing lots
Build the command from this folder. That takes about half a minute the first time, and writes tmp/main.

    stet build

Then ask it about a lot in the example's records:

```console
$ tmp/main lots examples/plantation.json L2
Lot L2
  permitted: Valparaíso
  refused: Hamburg (put off cutting until 2027-03-04)
    H2, mancozeb: inside the waiting period of 7 days
      T2: 860 g/ha on 2027-02-25
  refused: Yokohama (put off cutting until 2027-07-01)
    H2, mancozeb: 2060 g/ha this season, over the limit of 2000
      T1: 1200 g/ha on 2027-02-01
      T2: 860 g/ha on 2027-02-25
```

Valparaíso may have this lot. Hamburg won't take it, because the harvest H2 was cut too soon after the treatment T2. The date is for cutting, so holding fruit that's already cut doesn't clear it.

With no ids, the command reports every lot, and `harvests` in place of `lots` judges single harvests. The exit code is 0 for a report, even one with refusals, 2 for a mistake in the arguments or the records, and 3 if output was lost.

To make a build to ship, run `stet release -o out/clearance`. **It takes several minutes,** because it first proves the claims and runs the tests.

### What reached a harvest
`exposures` lists what reached each harvest. Here a neighbor's spray drifted onto H3, which was then its carrier to H4.

```console
$ tmp/main exposures examples/plantation.json H4
Harvest H4
  chlorpyrifos
    T3: drift on 2027-02-10, in wash water from H3
  imazalil
    W5: added to the wash water
  mancozeb
    T1: 1200 g/ha on 2027-02-01
```

### Screens, warnings and what to sample
In the second example, Hamburg wants a test of any fruit that imazalil has reached, and accepts a screen from up to 7 days earlier.

```console
$ tmp/main lots examples/testing.json
Lot L1
  permitted: Hamburg
    H2, imazalil: screened by R1 of H1
  permitted: Yokohama
Lot L2
  permitted: Yokohama
  refused: Hamburg (no date to wait for)
    H3, imazalil: no test proves the limit of 2 mg/kg
      W1: added to the wash water
Lot L3
  warning: H4 is in no wash in the tank log
  permitted: Hamburg
  permitted: Yokohama
```

H2 was cut the day after H1 and washed in the same water, so H1's test is its screen. H3 was cut too late for that. H4 is missing from the tank log. Some fruit really isn't washed, so it's judged as unwashed, but it gets a warning because the log has a wash on or after the day of its cut.

`samples` lists the tests to order for each buyer, for the lots that you name or for all of them. If those tests find nothing, the buyer takes each lot that it refuses only for missing tests.

```console
$ tmp/main samples examples/testing.json
Hamburg
  test H3 for imazalil, after its wash, to 2 mg/kg or finer
Yokohama
  nothing to test
```

## Writing the records
The records are one JSON file, so start from [examples/plantation.json](examples/plantation.json). Every list has to be there, even if it's empty, and every name that a record uses has to be listed. That way a misspelled ban is an error, and never a pass.

| List | What each item has |
|-|-|
| `ingredients` | A name. List all that a product, a laboratory or a buyer mentions. Case is ignored. |
| `products` | `name`, and `grams_per_unit` of each ingredient. A unit is a liter or a kilogram. |
| `blocks` | `id`, and an `outline` of `[east, north]` corners, in order around the block. They're in meters on one grid, such as UTM zone 17 south, to at most 2 decimal places. List neighbors' fields too. |
| `treatments` | `id`, `date`, `product`, `blocks`, `units_per_hectare`, and `drift_meters`, which is how far it may have traveled. |
| `harvests` | `id`, `block`, and the `date` of the cut. |
| `tanks` | A name. |
| `tank_log` | `id`, `date`, `tank`, and an `event`: `"refill"`, `{"add": product}` or `{"wash": [harvests]}`. List them in the order that they happened, across all tanks. |
| `lab_tests` | `id`, the `harvests` sampled, a `stage` (`before_wash` or `after_wash`), and `results`. Each ingredient's result has `reporting_limit` and `found`, in mg/kg, with 0 for none found. |
| `lots` | `id` and `harvests`. |
| `buyers` | `name`, and any of `banned`, `waiting_days`, `season_starts`, `uses_per_season`, `grams_per_hectare_per_season`, `residue_limits` in mg/kg, `testing` and `screen_days`. |

A buyer wants a test or a screen of every harvest for each of its residue limits. With `"testing": "if_exposed"` in place of the default, `"always"`, it wants one only if the ingredient reached the fruit. It accepts screens only if it has `screen_days`, a whole number from 0 up.

Beside the lists, the records may have `bunch_days`, the longest that a bunch hangs before it's cut, so that older sprays aren't held against the fruit. It's a whole number from 60 up, so that weeks aren't taken for days.

## Using the library
Add it to another Stet project with `stet add DIR farm/clearance`, where DIR is this folder. It does no input or output, and [clearance.stet](clearance.stet) lists what it offers. Records can be parsed from JSON, or built from the types in [src/records.stet](src/records.stet).

```stet
import io
import farm/clearance { Plantation }

fn main() {
  plantation = Plantation(clearance.parse(io.read("plantation.json")))
  cleared = plantation.clear_lot("L2") else return
  for buyer in cleared.permitted { Console.print("{buyer} may have it") }
  for verdict in cleared.refused {
    for blocker in verdict.blockers { Console.print("{verdict.buyer} won't take {blocker.harvest}") }
  }
}
```

Run `stet needs src/main.stet --fix` there once, to let that program read its file.

The answer also has the warnings, in `unlogged`, and the `screens` that were used. `plantation.samples` returns an `Order` of tests for each buyer. To clear many lots, make a `var inspector = Inspector(plantation)` and call its `clear_lot`, as the command does. It remembers each harvest from one lot to the next.

## What's proved, and what's tested
The following is proved for any records that the program accepts, from the parsed records to the library's answers for lots, harvests and exposures. The proofs take the map's measurements as given. The files in src/ whose names end in `_spec` define the terms.

- A harvest's exposures and laboratory results are exactly those that the records give it, through any number of tanks. A season's totals count each of the block's treatments once, across all products.
- A buyer is permitted exactly when every harvest in the lot meets all of its written conditions.
- A refusal lists each broken condition and no other, with the right harvest, figures and records.
- A harvest that lacks only a test has a screen exactly when some test meets the six conditions below. One is named, and no other was cut later.
- A date is the first on which the lot would pass, if all goes as the date assumes (see below), and it comes with exactly the tests that are needed then. If a refusal has no date, then none would do, or only a test is missing.
- A harvest has a warning exactly when it's in no wash, and the log has one on or after the day of its cut.
- An `Inspector` gives the same answer as `Plantation.clear_lot`, whichever lots it cleared before.
- Records are never accepted if they name a block, harvest, product or ingredient that isn't listed, if the map spans over 300 km or has a block under 1 m both ways, or if two blocks measure as overlapping.
- Clearing a lot or a harvest never crashes, unless memory runs out.

In case those definitions are wrong, src/harms.stet and src/record_harms.stet also prove what must never happen, in words of their own. For example, no buyer gets fruit that was cut inside its waiting period for a spray on its block, or whose block went over its seasonal limit, and no retest or screen outweighs a harvest's result over the limit.

These are only tested:
- Measuring the map, and so which blocks are near enough for drift, and which overlap.
- Reading the JSON, accepting good records, and refusing other mistakes in them, such as a repeated id, a tangled outline or a tank log that's out of order.
- What `samples` lists, and that the lots pass once those tests come back clean.
- Which screen is named of those that were cut on one day, and that each warning comes once, in the lot's order.
- The report's text, the order of its lines, and the command.

The tests compare the library and the report's text with a slow model, on small generated plantations. They also change the records as a report advises, and expect the lot to pass. The scripts in test/ run large plantations, and the examples on this page. To check it all, run `stet prove --thorough` and then `stet test --thorough --scripts`, which take a few minutes each.

## Finer rules and limits
[NOTES.md](NOTES.md) has the rules that must always hold, and the smallest details.

### The records
Nothing can tell whether the records are complete or true. A treatment or a wash that nobody wrote down blocks nothing, and only a harvest that's in no wash at all can get a warning. A mistyped year can hide a spray, by putting it after the cut, or more than `bunch_days` before. If one ingredient is listed under two names, such as "chlorpyrifos" and "clorpirifós", a ban on one doesn't cover the other.

### The map
The records are refused if the map spans more than 300 km either way, as when one block is given as `[north, east]`, or if a block spans less than 1 m both ways, as one in degrees does. A block that's misplaced by less goes unnoticed. An outline that crosses or touches itself is refused too, so leave out any holes.

No two blocks may share more than 5% of the smaller one's area, even if nothing was cut or sprayed on them. Blocks that share less count as touching, and a spray on one reaches the other only as drift. For a spray on the whole farm, name every block in the treatment. If a field lies inside another, divide the outer one into blocks that go around it, and name all of those in its treatments, with the inner field too if it was sprayed.

A block can't be redrawn, because its old and new outlines overlap even if their records are years apart. You have to rewrite its history, or start a new file.

### Old sprays
A treatment more than `bunch_days` before a harvest's recorded cut didn't reach that fruit. With 84, a spray on January 1 reaches the cut of March 26, and not that of March 27. Such a spray isn't an exposure, breaks no ban, calls for no test and doesn't go into the wash water. For a spray that came in the water, the days run to the carrier's cut.

An old spray still counts toward its block's seasonal limits, and a waiting period that's longer than `bunch_days` runs in full on the blocks that were sprayed or drifted on. Tank additives and findings count however old they are. Without `bunch_days`, so does every spray.

### Laboratory results
A finding also counts against every other harvest from the same block and day. The exception is a sample from after the wash, if a tank additive with that ingredient had reached the sampled harvest.

A buyer accepts any ingredient that it sets no condition on, and there's no default limit. So a finding of any size passes a buyer that has no ban or residue limit for it, even one that has a waiting period for it.

Tests have no date, and one marked `after_wash` is taken to follow the harvest's last wash. So an old test still clears fruit that was dipped in an additive afterward.

### Screens
Another harvest's test is a screen for a residue limit if all of these hold:

1. The sample was of one harvest, taken after the wash, and tested finely enough.
2. That harvest was cut the same day, or at most `screen_days` earlier.
3. Each way that a treatment with that ingredient reached the untested harvest is matched by one that reached the sample, with at least as many grams per hectare, no more days before the cut, and a route at least as direct. Its own block is most direct, then drift, then wash water.
4. Each additive product with that ingredient reached the sample at least as many times.
5. The sample's block got at least as much of that ingredient in the 28 days that end with its cut as the other's did in its own last 28.
6. No result for that ingredient is over the buyer's limit in any harvest cut from the sample's day through the untested harvest's, or came to the untested harvest in wash water.

Older sprays, drift and carriers' sprays aren't added up, so a sample that got one of them can screen fruit that got many.

No test is fine enough for a limit of 0, so `samples` leaves out a lot that needs one. It can then say "nothing to test" though the lots are refused, so check with `lots`.

### Dates
A date is the first on which the lot would pass if none of its fruit, or of the fruit that shared its water, had been cut earlier. It allows for every treatment on record, including later ones, and for any finding in a block's cut of that day. It assumes that the fruit is washed as before, and that any tests listed with it come back clean. It takes no account of screens. Putting off a cut doesn't undo a spray, so a lot that's refused for a ban has no date.

A date doesn't say whose cut to put off. It may be meant for a carrier, and so be earlier than the lot's own cut, and a mixed lot may get no date where putting off just one harvest would work. A date can also be later than a bunch can hang, as when it's the start of the next season.

Writing the new dates into the records can give another answer. A later cut can leave a spray outside `bunch_days`, and so pass sooner. Two of a block's cuts that are moved to one day share their findings, which can refuse a lot that waited as told.

### Size and speed
A year of 200 blocks, 10,400 harvests and 10 buyers takes a few seconds for each command, or about 10 with weekly screens. `lots` takes about as long when that year is packed as 41,600 pallets, but can take 40 seconds and 600 MB if many of those are refused. A map of 200 blocks with 800 corners each loads in a few seconds at most.

Long runs of shared water are slow. That year has 30 harvests to each filling of the tank, and with 200, a report on every lot takes about a minute. If the water goes back the whole year, each late harvest takes over a second and about 590 MB.

A report can be too large to read, because each missing test lists every spray behind it. If most of such a year's screens fail, `lots` prints about 5 GB, so name the lots that you need.
