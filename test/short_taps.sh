#!/bin/sh
# Holds the total tap time on large cards against the best that's possible.
set -eu
. "$(dirname "$0")/helpers.sh"

# Repeats a design's stations and transactions at each of $1 depots. The best layout stays the same.
at_depots() {
  awk -v depots="$1" '
    $1 == "#" { print "#", $2 * depots; next }
    $1 == "card" || NF == 0 { print; next }
    $1 == "field" {
      readers = writers = ""
      for (d = 0; d < depots; d++) { readers = readers " " $6 "_" d; writers = writers " " $8 "_" d }
      print $1, $2, $3, $4, "read" readers, "write" writers
      next
    }
    {
      name = $2; station = $4
      for (d = 0; d < depots; d++) {
        $2 = name "_" d
        if ($1 == "transaction") $4 = station "_" d
        print
      }
    }'
}

# Expects $4 cards of $1 sectors, at effort $2, to take at most $3 percent over their best times.
# They're used at $5 depots, or else at one.
expect_short_taps() {
  for seed in $(seq "$4"); do
    planted_design "$1" "$seed" '1 2 7 50 400' | at_depots "${5:-1}" > planted.card
    "$PROGRAM" --effort "$2" planted.card > map
    expect_within map planted.card "$3" "expect_short_taps $*, seed $seed"
  done
}

expect_short_taps 8 10 0 3
expect_short_taps 16 10 0 3
expect_short_taps 40 10 1 2
expect_short_taps 100 10 3 1

# The default effort has to do, whether a design has many fields or many stations.
expect_short_taps 256 10 10 1
expect_short_taps 16 10 10 2 200
expect_short_taps 40 10 10 2 50

# slow/search.sh runs these too.
if [ -n "${SLOW:-}" ]; then
  expect_short_taps 160 10 10 1
  expect_short_taps 256 30 5 1
fi
