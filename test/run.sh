#!/bin/sh
# Tests the output and exit codes of the built program, $PROGRAM. It runs in an empty folder.
set -eu
. "$(dirname "$0")/helpers.sh"
examples=$(dirname "$0")/../examples

expect_exit 0 "$PROGRAM" lots "$examples/plantation.json"
diff "$examples/lots.txt" out

expect_exit 2 "$PROGRAM" lots missing
expect_text err 'no such file or folder'

expect_exit 0 "$PROGRAM" --help
expect_text out usage

if [ -w /dev/full ]; then
  expect_exit 3 sh -c '"$0" lots "$1" > /dev/full' "$PROGRAM" "$examples/plantation.json"
  expect_text err 'the output is incomplete'
  expect_exit 3 sh -c '"$0" samples "$1" > /dev/full' "$PROGRAM" "$examples/plantation.json"
fi
