# Banana Market Clearance

A library, with a small command, that decides which buyers may receive a plantation's bananas. It works out what each harvest was exposed to, on its own block, by drift and in shared wash tanks, and compares that and the laboratory's results with each buyer's conditions. For each lot it gives the permitted buyers, the records that block the others, and the earliest date that waiting would help. It also says which harvests to sample.

## The command

    stet release -o out/clearance
    out/clearance lots examples/plantation.json L2

```text
Lot L2
  permitted: Valparaíso
  refused: Hamburg (put off cutting until 2027-03-04)
    H2, mancozeb: inside the waiting period of 7 days
      T2: 860 g/ha on 2027-02-25
  refused: Yokohama (put off cutting until 2027-07-01)
    H2, mancozeb: 2060 g/ha this season, over the limit of 2000
      T1: 1200 g/ha on 2027-02-01
      T2: 860 g/ha on 2027-02-25
```

`harvests` in place of `lots` gives the same for single harvests, and `exposures` lists what reached each one. `samples` says which tests to order (see below). With no ids, they report everything. The exit code is 0 for a report, even one with refusals, 2 for a mistake in the arguments or the records, and 3 if output was lost.

**The date is for cutting.** Holding fruit that's already cut doesn't clear it. The date is the first on which the lot would pass if none of its fruit, or of the fruit that shared its water, had been cut earlier. It allows for every treatment on record, including later ones, and for any finding in a block's cut of that day. It assumes that the fruit is washed with the same fruit and additives as before. If the buyer would then need laboratory tests too, the report lists each one's harvest, ingredient and limit.

**A harvest that's missing from the tank log gets a warning.** Some fruit really isn't washed, so it's judged as unwashed. But if the log has any wash on or after the day of its cut, `lots` and `harvests` say so straight under the heading:

```text
Lot L1
  warning: H2 is in no wash in the tank log
```

There's no warning if the log has no washes, or if its last wash was before the day of the cut, whatever refills or additives came later. Nor is there one for a harvest that's in some wash, even if another of its washes was left out.

## The records
Start from [examples/plantation.json](examples/plantation.json). Every list has to be there, even if it's empty, and every name that a record uses has to be listed. So a misspelled ban is an error, and never a pass.

| List | Each item |
|-|-|
| `ingredients` | A name. List all that a product, a laboratory or a buyer mentions, each by one name. Case is ignored, but if both "chlorpyrifos" and "clorpirifós" are listed, a ban on one doesn't cover the other. |
| `products` | `name`, and `grams_per_unit` of each ingredient. A unit is a liter or a kilogram. |
| `blocks` | `id`, and an `outline` of `[east, north]` corners in meters on one grid, such as UTM zone 17 south, to at most 2 decimal places. Give them in order around the block. An outline that crosses or touches itself is refused, so leave out any holes. So are blocks that overlap or are on the wrong grid (see below). List neighbors' fields too. |
| `treatments` | `id`, `date`, `product`, `blocks`, `units_per_hectare`, and `drift_meters`, which is how far it may have traveled. |
| `harvests` | `id`, `block` and `date`. |
| `tanks` | A name. |
| `tank_log` | `id`, `date`, `tank`, and an `event`: `"refill"`, `{"add": product}` or `{"wash": [harvests]}`. List them in the order that they happened, across all tanks. |
| `lab_tests` | `id`, the `harvests` sampled, a `stage` (`before_wash` or `after_wash`), and `results`. Each ingredient's has `reporting_limit` and `found`, in mg/kg, with 0 for none found. |
| `lots` | `id` and `harvests`. |
| `buyers` | `name`, and any of `banned`, `waiting_days`, `season_starts`, `uses_per_season`, `grams_per_hectare_per_season`, `residue_limits` in mg/kg, `testing` (`always`, the default, or `if_exposed`), and `screen_days`. |

**Sprays from before the bunch existed.** Beside the lists, the records may have `bunch_days`, the longest that a bunch hangs before it's cut, as in `"bunch_days": 84`. It's a whole number from 60 up, so that weeks aren't taken for days. A treatment more than that many days before a harvest's recorded cut didn't reach the fruit, on its own block or by drift. With 84, a spray on January 1 reaches the cut of March 26, and not that of March 27. Without `bunch_days`, no treatment is too old.
- Such a treatment isn't one of the harvest's exposures. It breaks no ban, doesn't make an `if_exposed` buyer ask for a test, and needn't be matched on a screen's sample.
- That harvest doesn't bring it into the wash water. For a treatment that came in the water, the days run to the carrier's cut.
- It still counts toward its block's seasonal limits. A waiting period that's longer than `bunch_days` also runs in full, on the blocks that were sprayed or drifted on.
- Putting off a cut doesn't undo a spray, so a lot that's refused for a ban has no date to wait for.
- Tank additives and laboratory findings count however old they are.

**The map has to be on one grid, in meters.** The records are refused if the map's corners span more than 300 km, east to west or north to south, as when one block is given as `[north, east]`. They're also refused if any block spans less than 1 m both ways, as one in degrees does. Smaller shifts go unnoticed: a block that's misplaced within those 300 km is taken to be where it's drawn, and its drift is measured from there.

**Blocks may not overlap.** The records are refused if any two blocks share more than 5% of the smaller one's area, even if nothing was cut or sprayed on them. Neighboring surveys overlap by slivers, so blocks that share less count as touching, and a spray on one reaches the other only as drift.
- For a spray on the whole farm, name every block in the treatment's `blocks`. Don't list a block for the farm.
- For a field that lies inside another, cut the outer one into two or more blocks that go around it, and name all of those in each of the outer one's treatments. Name the inner field too, if it was sprayed with them.

**A finding counts against the whole day's cut.** What a laboratory finds in one harvest also counts against every other with the same block and date, and is shown as `R1: found by a laboratory in H1` or `R1: found 0.3 mg/kg in H1`. The exception is a sample from after the wash, if a tank additive with that ingredient had reached the sampled harvest. A result proves a limit for another harvest only as its screen.

[NOTES.md](NOTES.md) has the finer rules.

## Screens
A buyer that accepts routine samples has `screen_days`, a whole number from 0 up. A harvest that lacks a test for one of its residue limits then meets that limit through another harvest's test, its screen, if all of these hold:

1. The sample was of one harvest, taken after the wash, and tested finely enough.
2. That harvest was cut the same day, or at most `screen_days` earlier.
3. Each way that a treatment with that ingredient reached the untested harvest is matched by one that reached the sampled harvest: at least as many grams per hectare, no more days before the cut, and a route at least as direct. Its own block is most direct, then drift, then wash water. Drift and water count at the treatment's full rate. By water, the days run to the carrier's cut. One treatment may match several.
4. Each additive product with that ingredient that reached the untested harvest reached the sampled one at least as many times. Each entry in the tank log counts once, however many routes it took.
5. The sampled harvest's block got at least as many grams per hectare of that ingredient in total, across products. For each harvest, that counts the treatments that name its block, from 27 days before its own cut through that day.
6. No result of any kind for that ingredient is over the buyer's limit in any harvest cut from the sample's day through the untested harvest's, and no result over the limit reached the untested harvest in wash water. Findings within the limit never stop a screen.

Older sprays, drift and carriers' sprays aren't added up. They're only matched one at a time, so a sample with one of them can screen fruit that got many.

`lots` and `harvests` show the evidence. If several screens would do, it's the one cut latest, and then the first in `lab_tests`.

```text
Lot L2
  permitted: Hamburg
    H2, imazalil: screened by R1 of H1
```

A screen excuses nothing but a missing test. A refusal leaves out the limits that a screen meets, but its date, and the tests listed with that, take no account of screens.

## What to sample
`samples FILE [ID...]` takes lots, or all of them if none is named, and lists the tests to order for each buyer.

```text
Hamburg
  test H1 for imazalil, after its wash, to 0.01 mg/kg or finer
Yokohama
  nothing to test
```

If those tests find nothing, the buyer takes each of the lots that it refuses only for missing tests. That leaves out a lot that needs a test for a limit of 0, since none is fine enough.

The candidates are those lots' harvests that lack a test and have no screen. They're taken by date of cut, and one is skipped if a clean test of one that's already listed, or of another that was cut that day, would be its screen. Of those that would screen each other, the first in `harvests` is listed. The lines are by date of cut, then in the order of `harvests`, then of the buyer's limits.

## The library
Add it to another Stet project with `stet add DIR farm/clearance`, where DIR is this folder. [clearance.stet](clearance.stet) lists what it offers. It does no input or output. Records can be parsed from JSON, or built from the types in [src/records.stet](src/records.stet).

```stet
import io
import farm/clearance { Plantation }

fn main() {
  plantation = Plantation(clearance.parse(io.read("plantation.json")))
  cleared = plantation.clear_lot("L2") else return
  for buyer in cleared.permitted { Console.print("{buyer} may have it") }
  for verdict in cleared.refused {
    for blocker in verdict.blockers { Console.print("{verdict.buyer} won't take {blocker.harvest}") }
  }
}
```

To clear many lots, make a `var inspector = Inspector(plantation)` and call its `clear_lot`, as the command does. It gives the same answers, and remembers each harvest from one lot to the next.

A `Clearance` lists the harvests that have a warning in `unlogged`. It has the `screens` of each permitted buyer that needed any, by its name, and a refused buyer's are in its `Verdict`. `plantation.samples(plantation.lot_ids())` returns an `Order` for each buyer, with its `tests`. An `Exposure` that's marked `is_before_bunch` is only ever cited for a waiting period or a seasonal limit.

## What's proved, and what's tested
These are proved for any records that `Plantation` accepts. The proofs run from the parsed records to the answers of `clear_lot`, `clear_harvest` and `exposures`. Measuring the map, for drift and for overlaps, is only tested.

| What's proved | Defined in src/ |
|-|-|
| Each of a buyer's written terms becomes a condition, and nothing else does. Each product has just the ingredients on its label. | terms.stet, catalog.stet |
| Records are never accepted if the map spans more than 300 km either way, a block spans less than 1 m both ways, or two blocks measure as overlapping by more than 5%. | clearance.stet, map_spec.stet |
| A harvest's exposures are exactly those that the records give it: by treatment, by drift, by a laboratory's finding, and in wash water through any number of tanks. A treatment counts if it came at most `bunch_days` before the cut of the fruit that it fell on. A harvest's laboratory results are exactly its own and the findings in the rest of its day's cut, except those that a tank additive may explain. | tracing_spec.stet, field_spec.stet, tank_spec.stet |
| A season's uses and grams are those of the block's treatments, across all products and whatever `bunch_days` is, with none dropped or counted twice. | tracing_spec.stet |
| A lot is judged by every harvest that its record names, and by no other. A buyer is permitted exactly when each of those meets all of its bans, waiting periods, seasonal limits and residue limits. A residue limit is met by its own test or by a screen, or with no test if the buyer is `if_exposed` and nothing exposed the fruit. | clearance.stet, acceptance_spec.stet |
| A harvest that lacks only a test has a screen exactly when some test on record meets the six conditions above. Each limit that needed one has a screen named, and no other screen was cut later. | screen_spec.stet, refusal_spec.stet |
| A lot's or a harvest's `unlogged` has exactly those of its harvests that are in no wash, where the log has a wash on or after the day of the cut. | tank_spec.stet, clearance.stet |
| A refusal lists each broken condition that no screen meets, and no others, with the right harvest, reason, figures and records. | refusal_spec.stet |
| A date is the first on which the lot would pass, given clean results in the tests that it needs then. The verdict lists exactly those tests. If a refusal has no date, then none would do, or only a test is missing. See below for what a date assumes. | verdicts.stet, acceptance_spec.stet |
| An `Inspector` gives just the answer that `Plantation.clear_lot` does, whichever lots it cleared before. | inspectors.stet |
| No block, harvest, product or ingredient that a record names is missing from its list. Clearing a lot or a harvest never crashes, unless memory runs out. | clearance.stet, tracing.stet, inspectors.stet |

**What a date assumes.** The proofs about dates put off all of a lot's fruit, and all that shared its water, and wash it as before. They don't cover editing the dates in the records, which can give another answer:
- Putting off only some of the harvests may work where no date is given.
- A later recorded cut can leave a spray outside `bunch_days`, and so pass sooner than the report said.
- Two of a block's cuts that are moved to one day share their findings, which can refuse a lot that waited as told.

Two more files prove what must never happen, in words of their own, in case the definitions above are wrong.

src/record_harms.stet starts from the records. It follows wash water through one tank only, and its sprays are those within `bunch_days` of the cut, unless it says otherwise.
- No buyer gets fruit that a spray or an additive that it bans has reached.
- No buyer gets fruit that was cut inside its waiting period for a spray, or whose block went over its seasonal limit. Older sprays on the block count for both.
- No older spray is listed as an exposure.
- No buyer gets fruit from a day's cut in which a laboratory found what it bans, or more than its limit, however old the spray. This leaves out samples from after the wash, if any additive on record has that ingredient.
- A buyer with a limit for an ingredient doesn't get an untested harvest whose spray or drift of it was heavier, fresher or more direct than each on the harvests sampled within `screen_days`.
- No lot is permitted on a screen whose sample got fewer doses of an additive with that ingredient than the fruit did, or less of it on its block in its last 28 days. This one follows the water through any number of tanks, by the definition in tank_spec.stet.
- A buyer that always wants tests doesn't get an untested harvest after a result over its limit, in fruit that came before it in the water, or that was cut from the last sample's day through its own.

src/harms.stet starts from a harvest's exposures and results.
- A mixed lot is permitted exactly when each of its harvests would be.
- Coarse tests, its own or another harvest's, never clear fruit that needs a test.
- No retest or screen outweighs a harvest's result over the limit.
- If a lot is refused for anything but a missing test, screens leave that reason and the date as they are.
- A refusal cites some record, unless what's wrong is a missing test.
- A lot that waits as told, and gets clean results in the listed tests, is permitted, if all else goes as the date assumes.

These are only tested:
- The distance between two outlines, and so which blocks are near enough for drift.
- The area that two outlines share, and so which blocks overlap. It's worked out in floating point.
- Reading the JSON, accepting good records, and refusing other mistakes in them, such as a `bunch_days` under 60, a repeated id, an outline that crosses itself, an unlisted tank or a tank log that's out of order.
- That each warning is given once, in the lot's order.
- Which screen is named, of those that were cut on the same day.
- What `samples` lists, and that the lots pass once those tests come back clean. Just one step of it is proved, in shortlists.stet: each candidate is listed, or would be screened by one that is.
- The report's text, the order of its lines, and the command, including its lists of ids.

The tests compare the whole library and the report's text with a slow model, on generated plantations of four blocks, four harvests, three lots and four buyers. They also change the records as the report advises, or add the tests that `samples` lists, and expect the lot to pass. A script runs a year of 200 blocks, 10,400 harvests and 10 buyers, which takes a few seconds for each command, with or without `bunch_days`. `lots` takes about as long when it's packed as 41,600 lots of five harvests. Another gives such a year weekly screens for 6 ingredients, and takes about 10 seconds for each command. Others load 200 blocks of 800 corners each, which takes under a second, or a few seconds if they're long, slanting strips. Drift that varies takes about as long as the largest alone.

**Long runs of shared water are slow.** The work for a harvest grows with the number of harvests that its water goes back to, times the treatments and findings on their blocks. That year has 30 harvests to each filling of the tank. With 200, a report on every lot takes about a minute. If the water goes back the whole year, each late harvest of a lot takes about 590 MB and over a second, and a report on every lot is impractical. If any buyer has `screen_days`, each sampled harvest is also traced as the records are loaded.

**Lots that share harvests take longer if many are refused.** `lots` traces a harvest again when another harvest in its lot has to wait until a new day, or when its refusals cite over 1,000 records and the lot just before didn't have it. Those 41,600 lots take about 15 seconds if one buyer has them all wait, and half a minute if each mixes harvests from all over the year. If they're listed in no order, the refusals that are kept for later lots can take some 600 MB.

Nothing can tell whether the records are complete. A treatment or a wash that nobody wrote down blocks nothing, and only a harvest that's in no wash at all can get a warning.
