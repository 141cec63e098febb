#!/bin/sh
# Runs a year with weekly screens: 200 blocks, 10,400 treatments and harvests, 30 harvests to each
# filling of the tank, 5,200 mixed lots, and 10 buyers that each limit 6 ingredients.
set -eu

python3 - > year.json <<'PYTHON'
import datetime, json

def date(day):
    return str(datetime.date(2027, 1, 1) + datetime.timedelta(day))

def outline(block):
    east, north = 620000 + block % 20 * 210, 9640000 + block // 20 * 210
    return [[east, north], [east + 200, north], [east + 200, north + 200], [east, north + 200]]

# Five ingredients are sprayed in turn, most heavily on B7, and the sixth is added to the tank.
ingredients = [f"I{n}" for n in range(6)]
treatments, harvests, log = [], [], []
for week in range(52):
    for block in range(200):
        name, day = f"{week}-{block}", date(week * 7 + 3 + block // 70)
        treatments.append({"id": "T" + name, "date": date(week * 7), "product": f"P{week % 5}",
                           "blocks": [f"B{block}"], "drift_meters": 30,
                           "units_per_hectare": 9 if block == 7 else 1 + (block + week) % 7})
        harvests.append({"id": "H" + name, "block": f"B{block}", "date": day})
        if block % 30 == 0:
            log.append({"id": "F" + name, "date": day, "tank": "Main", "event": "refill"})
            log.append({"id": "A" + name, "date": day, "tank": "Main", "event": {"add": "P5"}})
        log.append({"id": "W" + name, "date": day, "tank": "Main", "event": {"wash": ["H" + name]}})

# B7 is sampled every week but the last.
results = {name: {"found": 0.02, "reporting_limit": 0.01} for name in ingredients}
print(json.dumps({
    "ingredients": ingredients,
    "products": [{"name": f"P{n}", "grams_per_unit": {f"I{n}": 500}} for n in range(6)],
    "blocks": [{"id": f"B{block}", "outline": outline(block)} for block in range(200)],
    "treatments": treatments, "harvests": harvests, "tanks": ["Main"], "tank_log": log,
    "lab_tests": [{"id": f"R{week}", "harvests": [f"H{week}-7"], "stage": "after_wash",
                   "results": results} for week in range(51)],
    "lots": [{"id": f"L{n}", "harvests": [harvest["id"] for harvest in harvests[2 * n:2 * n + 2]]}
             for n in range(5200)],
    "buyers": [{"name": f"Buyer {n}", "screen_days": 2 + n % 5,
                "residue_limits": {name: 1 + n for name in ingredients}} for n in range(10)],
}))
PYTHON

expect_count() {
  count=$(grep -c -- "$2" out || true)
  [ "$count" = "$1" ] || { echo "expected $1 lines with '$2', but got $count"; exit 1; }
}

"$PROGRAM" lots year.json > out
expect_count $((51 * 100 * 10)) 'permitted: '
expect_count $((51 * 199 * 6 * 10)) 'screened by R'
expect_count $((100 * 10)) 'refused: '

"$PROGRAM" samples year.json > out
expect_count $((6 * 10)) '^  test '
expect_count $((5 * 10)) '^  test H51-7 for'
expect_count 10 '^  test H51-0 for I5'  # Every harvest got the same additive, so it's the first.
