#!/bin/sh
# Packs 20 weeks of 200 blocks in several ways, each with every harvest in 20 lots. However they're
# mixed and listed, and whatever is refused, `lots` mustn't do a harvest's work again for each one.
set -eu
. "$(dirname "$0")/timing.sh"

python3 - <<'PYTHON'
import datetime, json, random

def date(day):
    return str(datetime.date(2027, 1, 1) + datetime.timedelta(day))

def outline(block):
    east, north = 620000 + block % 20 * 210, 9640000 + block // 20 * 210
    return [[east, north], [east + 200, north], [east + 200, north + 200], [east, north + 200]]

# The rows of blocks are sprayed on two days by turns, so their fruit has different days to wait
# for. The water is changed twice a week, and has I10 added.
ingredients = [f"I{n}" for n in range(500)]
treatments, harvests, log = [], [], []
for week in range(20):
    for block in range(200):
        name, day = f"{week}-{block}", date(week * 7 + 5)
        treatments.append({"id": "T" + name, "date": date(week * 7 + block // 20 % 2),
                           "product": f"P{week % 10}", "blocks": [f"B{block}"],
                           "units_per_hectare": 1, "drift_meters": 0})
        harvests.append({"id": "H" + name, "block": f"B{block}", "date": day})
        if block % 100 == 0:
            log.append({"id": "F" + name, "date": day, "tank": "Main", "event": "refill"})
            log.append({"id": "A" + name, "date": day, "tank": "Main", "event": {"add": "P10"}})
        log.append({"id": "W" + name, "date": day, "tank": "Main", "event": {"wash": ["H" + name]}})

# Most buyers take everything on a screen. One refuses everything for want of a test, and one has
# a fifth of the fruit wait.
buyers = [{"name": f"Buyer {n}", "banned": ingredients[11:], "residue_limits": {"I10": 1},
           "screen_days": 7} for n in range(8)]
buyers.append({"name": "Strict", "residue_limits": {"I10": 1}})
buyers.append({"name": "Patient", "waiting_days": {"I0": 7, "I5": 7}})

records = {
    "ingredients": ingredients,
    "products": [{"name": f"P{n}", "grams_per_unit": {f"I{n}": 500}} for n in range(11)],
    "blocks": [{"id": f"B{block}", "outline": outline(block)} for block in range(200)],
    "treatments": treatments, "harvests": harvests, "tanks": ["Main"], "tank_log": log,
    "lab_tests": [{"id": f"R{week}", "harvests": [f"H{week}-0"], "stage": "after_wash",
                   "results": {"I10": {"found": 0, "reporting_limit": 0.01}}} for week in range(20)],
    "buyers": buyers,
}

def write(name, packed):
    lots = [{"id": f"L{n}", "harvests": ids} for n, ids in enumerate(packed)]
    json.dump(dict(records, lots=lots), open(name + ".json", "w"))

def fives(ids):
    return [ids[at:at + 5] for at in range(0, len(ids), 5)]

chance = random.Random(1)
weeks = [[f"H{week}-{block}" for block in range(200)] for week in range(20)]
repeated = [lot for ids in weeks for lot in fives(ids) for _ in range(20)]
mixed = [lot for ids in weeks for _ in range(20) for lot in fives(chance.sample(ids, 200))]
write("repeated", repeated)
write("mixed", mixed)
write("shuffled", chance.sample(mixed, len(mixed)))
PYTHON

expect_count() {
  count=$(grep -c -- "$2" out || true)
  [ "$count" = "$1" ] || { echo "expected $1 lines with '$2', but got $count"; exit 1; }
}

seconds=$(seconds_for harvests repeated.json)
for packing in repeated mixed shuffled; do
  expect_within $((5 * seconds)) lots $packing.json
  expect_count $((16000 * 8)) 'permitted: Buyer'
  expect_count $((20 * 199 * 20 * 8)) 'screened by R'
  expect_count 16000 'refused: Strict (no date to wait for)'
  expect_count $((4 * 800)) 'refused: Patient (put off cutting until'
done
