# Banana Market Clearance

A library, with a small command, that decides which buyers may receive a plantation's bananas. It works out what each harvest was exposed to, on its own block, by drift and in shared wash tanks, and compares that and the laboratory's results with each buyer's conditions. For each lot it gives the permitted buyers, the records that block the others, and the earliest date that waiting would help.

## The command

    stet release -o out/clearance
    out/clearance lots examples/plantation.json L2

```text
Lot L2
  permitted: Valparaíso
  refused: Hamburg (put off cutting until 2027-03-04)
    H2, mancozeb: inside the waiting period of 7 days
      T2: 860 g/ha on 2027-02-25
  refused: Yokohama (put off cutting until 2027-07-01)
    H2, mancozeb: 2060 g/ha this season, over the limit of 2000
      T1: 1200 g/ha on 2027-02-01
      T2: 860 g/ha on 2027-02-25
```

`harvests` in place of `lots` gives the same for single harvests, and `exposures` lists what reached each one. With no ids, they report everything. The exit code is 0 for a report, even one with refusals, 2 for a mistake in the arguments or the records, and 3 if output was lost.

**The date is for cutting.** Holding fruit that's already cut doesn't clear it. The date is the first on which the lot would pass if none of its fruit, or of the fruit that shared its water, had been cut earlier. It allows for every treatment on record, including later ones. If the buyer would then need a laboratory test too, the report adds "and test that fruit".

## The records
Start from [examples/plantation.json](examples/plantation.json). Every list has to be there, even if it's empty, and every name that a record uses has to be listed. So a misspelled ban is an error, and never a pass.

| List | Each item |
|-|-|
| `ingredients` | A name. List all that a product, a laboratory or a buyer mentions. Case is ignored. |
| `products` | `name`, and `grams_per_unit` of each ingredient. A unit is a liter or a kilogram. |
| `blocks` | `id`, and an `outline` of `[east, north]` corners in meters, such as UTM, to at most 2 decimal places. List neighbors' fields too. |
| `treatments` | `id`, `date`, `product`, `blocks`, `units_per_hectare`, and `drift_meters`, which is how far it may have traveled. |
| `harvests` | `id`, `block` and `date`. |
| `tanks` | A name. |
| `tank_log` | `id`, `date`, `tank`, and an `event`: `"refill"`, `{"add": product}` or `{"wash": [harvests]}`. List them in the order that they happened, across all tanks. |
| `lab_tests` | `id`, the `harvests` sampled, a `stage` (`before_wash` or `after_wash`), and `results`. Each ingredient's has `reporting_limit` and `found`, in mg/kg, with 0 for none found. |
| `lots` | `id` and `harvests`. |
| `buyers` | `name`, and any of `banned`, `waiting_days`, `season_starts`, `uses_per_season`, `grams_per_hectare_per_season`, `residue_limits` in mg/kg, and `testing` (`always`, the default, or `if_exposed`). |

[NOTES.md](NOTES.md) has the finer rules, and the questions that the brief leaves open.

## The library
[src/clearance.stet](src/clearance.stet) is the entry point. It does no input or output. Records can be parsed from JSON, or built from the types in [src/records.stet](src/records.stet).

```stet
import io
import ./clearance { Plantation }
import ./records

fn main() {
  plantation = Plantation(records.parse(io.read("examples/plantation.json")))
  cleared = plantation.clear_lot("L2") else return
  for buyer in cleared.permitted { Console.print("{buyer} may have it") }
  for verdict in cleared.refused {
    for blocker in verdict.blockers { Console.print("{verdict.buyer} won't take {blocker.harvest}") }
  }
}
```

## What's proved, and what's tested
These are proved, given the exposures and laboratory results that were found for each harvest. The conditions are defined in src/acceptance.stet, and src/harms.stet says what must never happen.
- A buyer is permitted exactly when every harvest in the lot meets all of that buyer's bans, waiting periods, seasonal limits and residue limits.
- A mixed lot is permitted exactly when each of its harvests would be by itself.
- Fruit that needs a test is never cleared by tests that are too coarse for the limit, and no retest outweighs a result over the limit.
- If a date is given, the lot would pass on it, apart from missing tests, and on no earlier date. If a refusal has no date, then none would do, or only a test is missing.

Finding the exposures is only tested. That covers distances between blocks, drift, wash water, and gathering an ingredient's uses from different products. Reading the records and buyers' terms, looking up a lot's harvests, which records a refusal cites, and the report's text are also only tested. The whole library is compared with a slow model on generated plantations, and a year of 200 blocks, 10,400 harvests and 10 buyers takes about 3 seconds.

Nothing can tell whether the records are complete. A treatment or a wash that nobody wrote down blocks nothing.
