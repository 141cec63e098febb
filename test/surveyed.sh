#!/bin/sh
# Runs a year of treatments on 200 blocks that were surveyed on foot, with a corner at every meter.
# The map is turned by the angle of a 3-4-5 triangle, and drift varies with each day's wind.
set -eu

python3 - > surveyed.json <<'PYTHON'
import datetime, json

def date(day):
    return str(datetime.date(2027, 1, 1) + datetime.timedelta(day))

def outline(block):
    west, south = block % 20 * 210, block // 20 * 210
    steps = range(200)
    walk = ([(step, 0) for step in steps] + [(200, step) for step in steps]
            + [(200 - step, 200) for step in steps] + [(0, 200 - step) for step in steps])
    meters = [(west + x, south + y) for x, y in walk]
    return [[(3100000 + 4 * x - 3 * y) / 5, (48200000 + 3 * x + 4 * y) / 5] for x, y in meters]

print(json.dumps({
    "ingredients": ["zinc"],
    "products": [{"name": "Plain", "grams_per_unit": {"zinc": 500}}],
    "blocks": [{"id": f"B{block}", "outline": outline(block)} for block in range(200)],
    "treatments": [{"id": f"T{week}-{block}", "date": date(week * 7), "product": "Plain",
                    "blocks": [f"B{block}"], "units_per_hectare": 1, "drift_meters": week + 1}
                   for week in range(52) for block in range(200)],
    "harvests": [{"id": "H1", "block": "B21", "date": date(364)}],
    "tanks": [], "tank_log": [], "lab_tests": [], "lots": [], "buyers": [],
}))
PYTHON

timeout 60 "$PROGRAM" exposures surveyed.json > out || { echo "it failed, or took a minute"; exit 1; }

# Four neighbors are 10 m away, and the four at its corners are just over 14 m away.
count=$(grep -c 'drift on' out || true)
[ "$count" = $((4 * 43 + 4 * 38)) ] || { echo "got $count drifts"; exit 1; }
