#!/bin/sh
# Sprays 200 bordering, slanting strips of 800 corners each week for a year. Drift that varies has
# to take about as long to load as the largest drift alone.
set -eu
. "$(dirname "$0")/helpers.sh"

# Takes the strips' length, and the name of one of the winds below. It writes varying.json with that
# wind, and steady.json with its largest drift every week.
write_records() {
  python3 - "$@" <<'PYTHON'
import sys
from farms import BLOCKS, sprayed_map, surveyed, write

# Each gives a treatment's drift_meters.
WINDS = {
    "rising": lambda week, block: week + 1,
    "falling": lambda week, block: 52 - week,
    "scattered": lambda week, block: (week * 23 % 52 * 200 + block + 1) / 100,
    "one_gale": lambda week, block: 300 if week == 26 else week + 1,
    "far": lambda week, block: 10 * week + 9,
}

length, wind = int(sys.argv[1]), WINDS[sys.argv[2]]
largest = max(wind(week, block) for week in range(52) for block in BLOCKS)

def outline(block):
    return surveyed(block * 25, 0, 25, length)

write("varying.json", sprayed_map(outline, wind, harvested=100))
write("steady.json", sprayed_map(outline, lambda week, block: largest, harvested=100))
PYTHON
}

# Takes the strips' length, a wind, and how many sprays drift onto H1 in it.
expect_as_quick() {
  write_records "$1" "$2"
  seconds=$(seconds_for exposures steady.json)
  expect_within $((2 * seconds + 1)) exposures varying.json
  expect_count "$3" 'drift on'
}

# On each side of H1's strip, the others are 0, 25, 50, 75 m away and so on. Each of the numbers
# that are added up below is the weeks in which one strip's spray drifts that far.
expect_as_quick 1600 rising $((2 * (52 + 28 + 3)))
expect_as_quick 8000 rising $((2 * (52 + 28 + 3)))

# It doesn't matter which drift comes first.
expect_as_quick 1600 falling $((2 * (52 + 28 + 3)))

# Nor whether any two are the same. Here each strip drifts 0, 2, 4 m and so on up to 102 m, plus at
# most 1 m if it's west of H1 or just over if it's east, which is a week more at 25 and 75 m.
expect_as_quick 1600 scattered $(((52 + 39 + 27 + 14 + 2) + (52 + 40 + 27 + 15 + 2)))

# Nor how far they go. The gale also reaches the strip at 50 m, and the ten from 75 to 300 m.
expect_as_quick 1600 one_gale $((2 * (52 + 28 + (3 + 1) + 10)))

# Here the strips at 0, 50, 100 m and so on are each reached in five weeks fewer than the last, and
# so are those at 25, 75, 125 m and so on.
at_fifties=$((52 + 47 + 42 + 37 + 32 + 27 + 22 + 17 + 12 + 7 + 2))
between=$((50 + 45 + 40 + 35 + 30 + 25 + 20 + 15 + 10 + 5))
expect_as_quick 1600 far $((2 * (at_fifties + between)))
