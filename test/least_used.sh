#!/bin/sh
# Holds the fields that are left off a large card against a choice that's known to work.
set -eu
. "$(dirname "$0")/helpers.sh"

# Prints a design for $1 sectors of 3 blocks, with $2 stations that each write their own sectors.
# It cuts 120 bits of each block into fields that are used 20 times or more. For every two of those
# it adds a spare field that's used $3 times, so leaving out all the spare ones gives a layout.
design() {
  awk -v sectors="$1" -v stations="$2" -v spare_taps="$3" -v state=1 "$awk_random"'
    function add_field(name, bits, station, taps) {
      fields[++n] = "field " name " " bits " bits write s" station
      if (taps) fields[n] = fields[n] "\ntransaction t" n " at s" station " taps " taps " write " name
    }
    BEGIN {
      print "card", sectors, "sectors 3 blocks 16 bytes"
      for (s = 0; s < stations; s++) print "station s" s
      for (b = 0; b < 3 * sectors; b++) {
        for (left = 120; left > 0; left -= bits) {
          bits = 8 + below(41)
          if (bits > left) bits = left
          add_field("f" n + 1, bits, int(b / 3) % stations, 20 + below(400))
          if (n % 3 == 2) add_field("spare" n + 1, 8 + below(41), below(stations), spare_taps)
        }
      }
      print_shuffled(fields, n)
    }'
}

# Takes the arguments of `design`.
expect_only_spares() {
  design "$@" > crowded.card
  expect_exit 1 "$PROGRAM" crowded.card
  test ! -s out
  test "$(tail -n 1 err)" = 'No layout exists for this design.'
  if grep '^  f' err; then echo "design $*: these fields needn't be left out"; exit 1; fi
}

for spare_taps in 0 1; do
  expect_only_spares 16 4 "$spare_taps"
  expect_only_spares 16 16 "$spare_taps"
done

expect_only_spares 100 4 1
