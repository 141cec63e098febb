#!/bin/sh
# Runs a year with weekly screens: 200 blocks, 10,400 treatments and harvests, 30 harvests to each
# filling of the tank, 5,200 mixed lots, and 10 buyers that each limit 6 ingredients.
set -eu
. "$(dirname "$0")/helpers.sh"

python3 - <<'PYTHON'
from farms import lots_of_two, plantation, treatment, write

# Five ingredients are sprayed in turn, most heavily on B7, and the sixth is added to the tank.
def spray(week, block):
    units = 9 if block == 7 else 1 + (block + week) % 7
    return treatment(week, block, f"P{week % 5}", units, drift=30)

year = plantation(weeks=52, ingredients=6, products=6, spray=spray,
                  cut_weekday=lambda block: 3 + block // 70, washes_per_filling=30, additive="P5")

# B7 is sampled every week but the last.
results = {name: {"found": 0.02, "reporting_limit": 0.01} for name in year["ingredients"]}
lab_tests = [{"id": f"R{week}", "harvests": [f"H{week}-7"], "stage": "after_wash",
              "results": results} for week in range(51)]
buyers = [{"name": f"Buyer {n}", "screen_days": 2 + n % 5,
           "residue_limits": {name: 1 + n for name in year["ingredients"]}} for n in range(10)]

write("year.json", dict(year, lab_tests=lab_tests, lots=lots_of_two(year), buyers=buyers))
PYTHON

"$PROGRAM" lots year.json > out
expect_count $((51 * 100 * 10)) 'permitted: '
expect_count $((51 * 199 * 6 * 10)) 'screened by R'
expect_count $((100 * 10)) 'refused: '

"$PROGRAM" samples year.json > out
expect_count $((6 * 10)) '^  test '
expect_count $((5 * 10)) '^  test H51-7 for'
expect_count 10 '^  test H51-0 for I5'  # Every harvest got the same additive, so it's the first.
