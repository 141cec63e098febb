#!/bin/sh
# Runs a year of a large plantation through each command: 200 blocks of 4 ha, 10,400 treatments,
# 10,400 harvests, 30 harvests to each filling of the tank, 5,200 mixed lots and 10 buyers.
set -eu
. "$(dirname "$0")/helpers.sh"

python3 - <<'PYTHON'
from farms import date, lots_of_two, plantation, treatment, write

def spray(week, block):
    return treatment(week, block, f"P{week % 10}", units=1.5, drift=30)

year = plantation(weeks=52, ingredients=500, products=10, spray=spray,
                  cut_weekday=lambda block: 5, washes_per_filling=30)
ingredients = year["ingredients"]

# Fruit is cut 5 days after each spraying, so only the last buyer's waiting period is too long. It's
# for I0, which is sprayed in 6 of the weeks.
buyers = [{"name": f"Buyer {n}", "banned": ingredients[10:],
           "waiting_days": {name: 5 for name in ingredients[:10]},
           "season_starts": [date(0), date(182)],
           "uses_per_season": {name: 3 for name in ingredients[:10]}} for n in range(10)]
buyers[-1]["waiting_days"]["I0"] = 6

write("year.json", dict(year, lots=lots_of_two(year), buyers=buyers))
PYTHON

"$PROGRAM" lots year.json > out
expect_count 51400 'permitted: '
expect_count 600 'refused: Buyer 9 (put off cutting until'
expect_count 100 'until 2027-01-07'

seconds=$(seconds_for harvests year.json)
expect_count 102800 'permitted: '

# Now it's packed as 41,600 pallets of five harvests, so each harvest is in 20 lots.
python3 - <<'PYTHON'
from farms import read, write

lots = [{"id": f"L{week}-{n}", "harvests": [f"H{week}-{n // 20 * 5 + at}" for at in range(5)]}
        for week in range(52) for n in range(800)]
write("pallets.json", dict(read("year.json"), lots=lots))
PYTHON

expect_within $((3 * seconds)) lots pallets.json
expect_count $((41600 * 10 - 6 * 800)) 'permitted: '
expect_count $((6 * 800)) 'refused: Buyer 9 (put off cutting until'
expect_count 800 'until 2027-01-07'

# The last harvest followed 19 others in its water, and drift takes in the row of blocks below.
"$PROGRAM" exposures year.json H51-199 > out
expect_count $((52 * 40)) '^    T'

# Now a banned ingredient is found in each harvest of the first 190 blocks. Each lot is another
# harvest from the same cut, which wasn't sampled or washed.
python3 - <<'PYTHON'
from farms import read, write

year = read("year.json")
sampled = [harvest for harvest in year["harvests"] if int(harvest["block"][1:]) < 190]
year["lab_tests"] = [{"id": "R" + harvest["id"], "harvests": [harvest["id"]], "stage": "after_wash",
                      "results": {"I10": {"found": 0.1, "reporting_limit": 0.01}}}
                     for harvest in sampled]
twins = [dict(harvest, id="Twin" + harvest["id"]) for harvest in year["harvests"]]
year["harvests"] += twins
year["lots"] = [{"id": "L" + twin["id"], "harvests": [twin["id"]]} for twin in twins]
write("tested.json", year)
PYTHON

"$PROGRAM" lots tested.json > out
expect_count $((52 * 190 * 10)) 'found by a laboratory in H'
expect_count $((52 * 10 * 10 - 6 * 10)) 'permitted: '

# Now the buyers ban I0, and a bunch hangs for 12 weeks. I0 is sprayed in the first week alone, so
# it reaches the first 12 weeks' cuts.
python3 - <<'PYTHON'
from farms import read, write

year = read("year.json")
for treatment in year["treatments"][200:]:
    if treatment["product"] == "P0":
        treatment["product"] = "P1"
year["buyers"] = [{"name": f"Buyer {n}", "banned": ["I0"]} for n in range(10)]
write("bunches.json", dict(year, bunch_days=84))
PYTHON

"$PROGRAM" lots bunches.json > out
expect_count $((12 * 100 * 10)) 'refused: '
expect_count $((40 * 100 * 10)) 'permitted: '

"$PROGRAM" exposures bunches.json H51-199 > out
expect_count $((12 * 40)) '^    T'
