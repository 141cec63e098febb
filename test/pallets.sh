#!/bin/sh
# Packs 20 weeks of 200 blocks in several ways, each with every harvest in 20 lots. However they're
# mixed and listed, and whatever is refused, `lots` mustn't do a harvest's work again for each one.
set -eu
. "$(dirname "$0")/helpers.sh"

python3 - <<'PYTHON'
import random
from farms import BLOCKS, groups, lots, plantation, treatment, write

# The rows of blocks are sprayed on two days by turns, so their fruit has different days to wait
# for. The water is changed twice a week, and has I10 added.
def spray(week, block):
    return treatment(week, block, f"P{week % 10}", units=1, drift=0, weekday=block // 20 % 2)

records = plantation(weeks=20, ingredients=500, products=11, spray=spray,
                     cut_weekday=lambda block: 5, washes_per_filling=100, additive="P10")
records["lab_tests"] = [{"id": f"R{week}", "harvests": [f"H{week}-0"], "stage": "after_wash",
                         "results": {"I10": {"found": 0, "reporting_limit": 0.01}}}
                        for week in range(20)]

# Most buyers take everything on a screen. One refuses everything for want of a test, and one has
# a fifth of the fruit wait.
buyers = [{"name": f"Buyer {n}", "banned": records["ingredients"][11:],
           "residue_limits": {"I10": 1}, "screen_days": 7} for n in range(8)]
buyers.append({"name": "Strict", "residue_limits": {"I10": 1}})
buyers.append({"name": "Patient", "waiting_days": {"I0": 7, "I5": 7}})

chance = random.Random(1)
weeks = [[f"H{week}-{block}" for block in BLOCKS] for week in range(20)]
repeated = [lot for ids in weeks for lot in groups(ids, 5) for _ in range(20)]
mixed = [lot for ids in weeks for _ in range(20) for lot in groups(chance.sample(ids, 200), 5)]
shuffled = chance.sample(mixed, len(mixed))
for name, packed in [("repeated", repeated), ("mixed", mixed), ("shuffled", shuffled)]:
    write(name + ".json", dict(records, lots=lots(packed), buyers=buyers))
PYTHON

seconds=$(seconds_for harvests repeated.json)
for packing in repeated mixed shuffled; do
  expect_within $((5 * seconds)) lots $packing.json
  expect_count $((16000 * 8)) 'permitted: Buyer'
  expect_count $((20 * 199 * 20 * 8)) 'screened by R'
  expect_count 16000 'refused: Strict (no date to wait for)'
  expect_count $((4 * 800)) 'refused: Patient (put off cutting until'
done
