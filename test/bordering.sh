#!/bin/sh
# Loads 200 blocks of 800 corners that share their borders. They're laid out as squares, and then as
# long strips, most of whose upright bounds overlap. Both maps are turned by the angle of a 3-4-5
# triangle.
set -eu
. "$(dirname "$0")/helpers.sh"

# Takes the blocks in each row, their width and height, and how far the last one is moved back.
write_map() {
  python3 - "$@" <<'PYTHON'
import sys
from farms import bare_map, surveyed, write

per_row, width, height, moved = map(int, sys.argv[1:])

def outline(block):
    west = block % per_row * width - (moved if block == 199 else 0)
    return surveyed(west, block // per_row * height, width, height)

write("map.json", bare_map(outline))
PYTHON
}

write_map 20 200 200 9
expect_exit 0 timeout 30 "$PROGRAM" lots map.json

write_map 200 25 8000 1
expect_exit 0 timeout 30 "$PROGRAM" lots map.json

write_map 20 200 200 11
expect_exit 2 timeout 30 "$PROGRAM" lots map.json
expect_text err '"B198" and "B199" overlap'
