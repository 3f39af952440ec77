#!/bin/sh
# Holds the total tap time on large cards against the best that's possible.
set -eu

# Prints a design for $1 sectors of 3 blocks, from the seed $2, and ends it with its best time.
# It cuts 120 bits of each block into fields, and declares them all in a random order. One
# transaction updates each block, which takes at least 6 + 3 + 8 ms, and one reads each sector's 360
# bits, which takes at least 6 + 3 * 3 ms. The layout that the fields were cut from meets both.
design() {
  awk -v sectors="$1" -v state="$2" '
    # This gives the same numbers in every awk, which rand() does not.
    function below(n) { state = state * 48271 % 2147483647; return state % n }
    function add_transaction(station, uses, ms,  taps) {
      taps = frequencies[1 + below(5)]
      transactions = transactions "transaction t" (++count) " at s" station " taps " taps uses "\n"
      best += taps * ms
    }
    BEGIN {
      split("1 2 7 50 400", frequencies)
      print "card", sectors, "sectors 3 blocks 16 bytes"
      for (s = 0; s < 4; s++) print "station s" s
      for (s = 0; s < sectors; s++) {
        in_sector = ""
        for (b = 0; b < 3; b++) {
          in_block = ""
          for (left = 120; left > 0; left -= bits) {
            bits = 8 + below(41)
            if (bits > left) bits = left
            n++
            fields[n] = "field f" n " " bits " bits read s" (s + 1) % 4 " write s" s % 4
            in_block = in_block " f" n
          }
          add_transaction(s % 4, " read" in_block " write" in_block, 17)
          in_sector = in_sector in_block
        }
        add_transaction((s + 1) % 4, " read" in_sector, 15)
      }
      for (; n > 0; n--) { pick = 1 + below(n); print fields[pick]; fields[pick] = fields[n] }
      print transactions "# " best
    }'
}

# Repeats a design's stations and transactions at each of $1 depots. The best layout stays the same.
at_depots() {
  awk -v depots="$1" '
    $1 == "#" { print "#", $2 * depots; next }
    $1 == "card" || NF == 0 { print; next }
    $1 == "field" {
      readers = writers = ""
      for (d = 0; d < depots; d++) { readers = readers " " $6 "_" d; writers = writers " " $8 "_" d }
      print $1, $2, $3, $4, "read" readers, "write" writers
      next
    }
    {
      name = $2; station = $4
      for (d = 0; d < depots; d++) {
        $2 = name "_" d
        if ($1 == "transaction") $4 = station "_" d
        print
      }
    }'
}

# Expects $4 cards of $1 sectors, at effort $2, to take at most $3 percent over their best times.
# They're used at $5 depots, or else at one.
expect_within() {
  for seed in $(seq "$4"); do
    design "$1" "$seed" | at_depots "${5:-1}" > planted.card
    "$PROGRAM" --effort "$2" planted.card > map
    best=$(sed -n '$s/# //p' planted.card)
    total=$(sed -n '$s/.*: \(.*\) ms\./\1/p' map | tr -d ,)
    if [ "$best" -le "$total" ] && [ "$total" -le "$((best + best * $3 / 100))" ]; then continue; fi
    echo "expect_within $*, seed $seed: $total ms isn't within $3% of the best, $best ms"
    exit 1
  done
}

expect_within 8 10 0 3
expect_within 16 10 0 3
expect_within 40 10 1 2
expect_within 100 10 3 1

# The default effort has to do, whether a design has many fields or many stations.
expect_within 256 10 10 1
expect_within 16 10 10 2 200
expect_within 40 10 10 2 50

# slow/search.sh runs these too.
if [ -n "${SLOW:-}" ]; then
  expect_within 160 10 10 1
  expect_within 256 30 5 1
fi
