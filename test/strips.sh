#!/bin/sh
# Sprays 200 bordering, slanting strips of 800 corners each week for a year. Drift that varies has
# to take about as long to load as the largest drift alone.
set -eu
. "$(dirname "$0")/timing.sh"

# Takes the strips' length, and an expression for drift_meters in terms of the week and the block.
write_records() {
  python3 - "$@" > strips.json <<'PYTHON'
import datetime, json, sys

length, drift = int(sys.argv[1]), eval("lambda week, block: " + sys.argv[2])

def date(day):
    return str(datetime.date(2027, 1, 1) + datetime.timedelta(day))

def outline(block):
    steps = range(200)
    walk = ([(step, 0) for step in steps] + [(200, step) for step in steps]
            + [(200 - step, 200) for step in steps] + [(0, 200 - step) for step in steps])
    meters = [(block * 25 + x * 25 / 200, y * length / 200) for x, y in walk]
    return [[round(620000 + (4 * x - 3 * y) / 5, 2), round(9640000 + (3 * x + 4 * y) / 5, 2)]
            for x, y in meters]

print(json.dumps({
    "ingredients": ["zinc"],
    "products": [{"name": "Plain", "grams_per_unit": {"zinc": 500}}],
    "blocks": [{"id": f"B{block}", "outline": outline(block)} for block in range(200)],
    "treatments": [{"id": f"T{week}-{block}", "date": date(week * 7), "product": "Plain",
                    "blocks": [f"B{block}"], "units_per_hectare": 1,
                    "drift_meters": drift(week, block)}
                   for week in range(52) for block in range(200)],
    "harvests": [{"id": "H1", "block": "B100", "date": date(364)}],
    "tanks": [], "tank_log": [], "lab_tests": [], "lots": [], "buyers": [],
}))
PYTHON
}

# Takes the strips' length, the largest drift, one that varies, and the drifts that reach H1 then.
expect_as_quick() {
  write_records "$1" "$2"
  seconds=$(seconds_for exposures strips.json)
  write_records "$1" "$3"
  expect_within $((2 * seconds + 1)) exposures strips.json
  count=$(grep -c 'drift on' out || true)
  [ "$count" = "$4" ] || { echo "expected $4 drifts with $3, but got $count"; exit 1; }
}

# On each side, the nearest strips are 0, 25 and 50 m away.
expect_as_quick 1600 52 'week + 1' $((2 * (52 + 28 + 3)))
expect_as_quick 8000 52 'week + 1' $((2 * (52 + 28 + 3)))

# It doesn't matter which drift comes first, whether any two are the same, or how far they go.
expect_as_quick 1600 52 '52 - week' $((2 * (52 + 28 + 3)))
expect_as_quick 1600 104 '(week * 23 % 52 * 200 + block + 1) / 100' 270
expect_as_quick 1600 300 '300 if week == 26 else week + 1' 188
expect_as_quick 1600 519 '10 * week + 9' 1144
