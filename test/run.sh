#!/bin/sh
# Tests the output and exit codes of the built program, $PROGRAM. It runs in an empty folder.
set -eu
. "$(dirname "$0")/helpers.sh"

expect_text() {
  grep -qF -- "$2" "$1" || { echo "expected '$2' in $1, but got: $(cat "$1")"; exit 1; }
}

example="$(dirname "$0")/../examples/cocoa.card"
expect_exit 0 "$PROGRAM" "$example"
expect_text out 'Uses 6 blocks in 5 of 8 sectors. Total time for 59 taps: 1,778 ms.'

# Each of the four stations writes fields of its own, so three sectors are too few.
sed 's/^card 8 /card 3 /' "$example" > small.card
expect_exit 1 "$PROGRAM" small.card
expect_text err 'paid_grams paid_francs: no sector is free'
test ! -s out

expect_exit 2 "$PROGRAM" --effort 0 "$example"

if [ -w /dev/full ]; then
  expect_exit 3 sh -c '"$0" "$1" > /dev/full' "$PROGRAM" "$example"
fi

# A warning changes neither the map nor the exit code, even if it can't be written.
sed '/^field phone/s/ read cashier / read cashier grader /' "$example" > shut_out.card
expect_exit 0 "$PROGRAM" shut_out.card
expect_text err 'cardmap: warning: another field in the sector denies grader: read phone'
mv out map
if [ -w /dev/full ]; then
  expect_exit 0 sh -c '"$0" shut_out.card 2> /dev/full' "$PROGRAM"
  cmp out map
fi

expect_exit 2 "$PROGRAM" missing
expect_text err 'no such file or folder'

expect_exit 0 "$PROGRAM" --help
expect_text out usage
