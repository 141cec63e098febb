#!/bin/sh
# Runs a year of treatments on 200 blocks that were surveyed on foot, with a corner at every meter.
# The map is turned by the angle of a 3-4-5 triangle, and drift varies with each day's wind.
set -eu
. "$(dirname "$0")/helpers.sh"

python3 - <<'PYTHON'
from farms import grid_corner, sprayed_map, surveyed, write

write("surveyed.json", sprayed_map(outline=lambda block: surveyed(*grid_corner(block), 200, 200),
                                   drift=lambda week, block: week + 1, harvested=21))
PYTHON

expect_exit 0 timeout 60 "$PROGRAM" exposures surveyed.json

# Four neighbors are 10 m away, and the four at its corners are just over 14 m away.
expect_count $((4 * 43 + 4 * 38)) 'drift on'
