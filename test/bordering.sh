#!/bin/sh
# Loads 200 blocks of 800 corners that share their borders. They're laid out as squares, and then as
# long strips, most of whose upright bounds overlap. Both maps are turned by the angle of a 3-4-5
# triangle.
set -eu

# Takes the blocks in each row, their width and height, and how far the last one is moved back.
write_map() {
  python3 - "$@" > map.json <<'PYTHON'
import json, sys

per_row, width, height, moved = map(int, sys.argv[1:])

def outline(block):
    west, south = block % per_row * width - (moved if block == 199 else 0), block // per_row * height
    steps = range(200)
    walk = ([(step, 0) for step in steps] + [(200, step) for step in steps]
            + [(200 - step, 200) for step in steps] + [(0, 200 - step) for step in steps])
    meters = [(west + x * width / 200, south + y * height / 200) for x, y in walk]
    return [[round(620000 + (4 * x - 3 * y) / 5, 2), round(9640000 + (3 * x + 4 * y) / 5, 2)]
            for x, y in meters]

print(json.dumps({
    "ingredients": [], "products": [], "treatments": [],
    "blocks": [{"id": f"B{block}", "outline": outline(block)} for block in range(200)],
    "harvests": [], "tanks": [], "tank_log": [], "lab_tests": [], "lots": [], "buyers": [],
}))
PYTHON
}

expect_exit() {
  code=0
  timeout 30 "$PROGRAM" lots map.json 2> err || code=$?
  [ "$code" = "$1" ] || { echo "expected exit code $1, but got $code: $(cat err)"; exit 1; }
}

write_map 20 200 200 9
expect_exit 0

write_map 200 25 8000 1
expect_exit 0

write_map 20 200 200 11
expect_exit 2
grep -qF '"B198" and "B199" overlap' err || { echo "got: $(cat err)"; exit 1; }
