#!/bin/sh
# Runs a year of a large plantation through each command: 200 blocks of 4 ha, 10,400 treatments,
# 10,400 harvests, 30 harvests to each filling of the tank, 5,200 mixed lots and 10 buyers.
set -eu
. "$(dirname "$0")/timing.sh"

python3 - > year.json <<'PYTHON'
import datetime, json

def date(day):
    return str(datetime.date(2027, 1, 1) + datetime.timedelta(day))

def outline(block):
    east, north = 620000 + block % 20 * 210, 9640000 + block // 20 * 210
    return [[east, north], [east + 200, north], [east + 200, north + 200], [east, north + 200]]

ingredients = [f"I{n}" for n in range(500)]
treatments, harvests, log = [], [], []
for week in range(52):
    for block in range(200):
        name, day = f"{week}-{block}", date(week * 7 + 5)
        treatments.append({"id": "T" + name, "date": date(week * 7), "product": f"P{week % 10}",
                           "blocks": [f"B{block}"], "units_per_hectare": 1.5, "drift_meters": 30})
        harvests.append({"id": "H" + name, "block": f"B{block}", "date": day})
        if block % 30 == 0:
            log.append({"id": "F" + name, "date": day, "tank": "Main", "event": "refill"})
        log.append({"id": "W" + name, "date": day, "tank": "Main", "event": {"wash": ["H" + name]}})

# Fruit is cut 5 days after each spraying, so only the last buyer's waiting period is too long. It's
# for I0, which is sprayed in 6 of the weeks.
buyers = [{"name": f"Buyer {n}", "banned": ingredients[10:],
           "waiting_days": {name: 5 for name in ingredients[:10]},
           "season_starts": [date(0), date(182)],
           "uses_per_season": {name: 3 for name in ingredients[:10]}} for n in range(10)]
buyers[-1]["waiting_days"]["I0"] = 6

print(json.dumps({
    "ingredients": ingredients,
    "products": [{"name": f"P{n}", "grams_per_unit": {f"I{n}": 500}} for n in range(10)],
    "blocks": [{"id": f"B{block}", "outline": outline(block)} for block in range(200)],
    "treatments": treatments, "harvests": harvests, "tanks": ["Main"], "tank_log": log,
    "lab_tests": [], "buyers": buyers,
    "lots": [{"id": f"L{n}", "harvests": [harvest["id"] for harvest in harvests[2 * n:2 * n + 2]]}
             for n in range(5200)],
}))
PYTHON

expect_count() {
  count=$(grep -c -- "$2" out || true)
  [ "$count" = "$1" ] || { echo "expected $1 lines with '$2', but got $count"; exit 1; }
}

"$PROGRAM" lots year.json > out
expect_count 51400 'permitted: '
expect_count 600 'refused: Buyer 9 (put off cutting until'
expect_count 100 'until 2027-01-07'

seconds=$(seconds_for harvests year.json)
expect_count 102800 'permitted: '

# Now it's packed as 41,600 pallets of five harvests, so each harvest is in 20 lots.
python3 - > pallets.json <<'PYTHON'
import json

lots = [{"id": f"L{week}-{n}", "harvests": [f"H{week}-{n // 20 * 5 + at}" for at in range(5)]}
        for week in range(52) for n in range(800)]
print(json.dumps(dict(json.load(open("year.json")), lots=lots)))
PYTHON

expect_within $((3 * seconds)) lots pallets.json
expect_count $((41600 * 10 - 6 * 800)) 'permitted: '
expect_count $((6 * 800)) 'refused: Buyer 9 (put off cutting until'
expect_count 800 'until 2027-01-07'

# The last harvest followed 19 others in its water, and drift takes in the row of blocks below.
"$PROGRAM" exposures year.json H51-199 > out
expect_count $((52 * 40)) '^    T'

# Now a banned ingredient is found in each harvest of the first 190 blocks. Each lot is another
# harvest from the same cut, which wasn't sampled or washed.
python3 - > tested.json <<'PYTHON'
import json

year = json.load(open("year.json"))
sampled = [harvest for harvest in year["harvests"] if int(harvest["block"][1:]) < 190]
year["lab_tests"] = [{"id": "R" + harvest["id"], "harvests": [harvest["id"]], "stage": "after_wash",
                      "results": {"I10": {"found": 0.1, "reporting_limit": 0.01}}}
                     for harvest in sampled]
twins = [dict(harvest, id="Twin" + harvest["id"]) for harvest in year["harvests"]]
year["harvests"] += twins
year["lots"] = [{"id": "L" + twin["id"], "harvests": [twin["id"]]} for twin in twins]
print(json.dumps(year))
PYTHON

"$PROGRAM" lots tested.json > out
expect_count $((52 * 190 * 10)) 'found by a laboratory in H'
expect_count $((52 * 10 * 10 - 6 * 10)) 'permitted: '

# Now the buyers ban I0, and a bunch hangs for 12 weeks. I0 is sprayed in the first week alone, so
# it reaches the first 12 weeks' cuts.
python3 - > bunches.json <<'PYTHON'
import json

year = json.load(open("year.json"))
for treatment in year["treatments"][200:]:
    if treatment["product"] == "P0":
        treatment["product"] = "P1"
year["buyers"] = [{"name": f"Buyer {n}", "banned": ["I0"]} for n in range(10)]
print(json.dumps(dict(year, bunch_days=84)))
PYTHON

"$PROGRAM" lots bunches.json > out
expect_count $((12 * 100 * 10)) 'refused: '
expect_count $((40 * 100 * 10)) 'permitted: '

"$PROGRAM" exposures bunches.json H51-199 > out
expect_count $((12 * 40)) '^    T'
