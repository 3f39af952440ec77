#!/bin/sh
# Lays out large cards around an issued map, and holds the tap time against the best that's possible.
set -eu
. "$(dirname "$0")/helpers.sh"

# Prints a planted design for $1 sectors, and writes $2 percent of its fields to issued.map.
design() {
  planted_design "$1" 1 "$(seq 400 | tr '\n' ' ')" "$2"
}

# Prints a design that ends with its best time, and writes its first $1 sectors to issued.map. Their
# blocks each have a field of 9 to 12 bytes. Each of $2 taps updates four new fields of 2 to 4 bytes,
# and there's a free block for each tap.
design_with_gaps() {
  awk -v sectors="$1" -v taps="$2" -v state=1 "$awk_random"'
    BEGIN {
      print "card", sectors + int((taps + 2) / 3), "sectors 3 blocks 16 bytes\nstation s0"
      print "Card map" > "issued.map"
      for (s = 0; s < sectors; s++) {
        print "sector", s, "read: s0 write: s0" > "issued.map"
        for (b = 0; b < 3; b++) {
          bits = 8 * (9 + below(4))
          print "field f" (++n), bits, "bits write s0"
          print "block " s "." b, "bits 0-" (bits - 1), "f" n > "issued.map"
        }
      }
      for (t = 0; t < taps; t++) {
        used = ""
        for (i = 0; i < 4; i++) {
          print "field f" (++n), 2 + below(3), "bytes write s0"
          used = used " f" n
        }
        count = 1 + below(400)
        print "transaction t" t, "at s0 taps", count, "read" used, "write" used
        best += 17 * count
      }
      print "#", best
    }'
}

# Prints each field of a map with its block and its first and last bits.
slots() {
  awk '
    NF == 0 { exit }
    $1 == "block" { block = $2 }
    $1 == "block" || $1 ~ /^bits?$/ {
      count = split($(NF - 1), range, "-")
      print $NF, block, range[1], range[count]
    }' "$1" | sort
}

# Takes a design's function and its arguments, and then how many percent over its best time the card
# may be.
expect_kept() {
  "$1" "$2" "$3" > season.card
  "$PROGRAM" --keep issued.map season.card > map
  slots issued.map > kept
  slots map | comm -23 kept - > moved
  test -s kept
  test ! -s moved
  expect_within map season.card "$4" "$1 $2 $3"
}

expect_kept design_with_gaps 16 12 0
expect_kept design_with_gaps 256 30 0
expect_kept design 16 20 0
expect_kept design 16 90 0
expect_kept design 256 50 3
expect_kept design 1000 95 3

# The output serves as the next map, even from a pipe.
cat map | "$PROGRAM" --keep /dev/stdin season.card > next
grep -qx '  none' next
slots map > kept
slots next | cmp - kept

# A map that's cut short is refused, with both numbers of fields.
head -n 5000 map > cut.map
expect_exit 2 "$PROGRAM" --keep cut.map season.card
test ! -s out
count=$(grep -c '^field' season.card)
listed=$(count_fields cut.map)
test "$(cat err)" = "cardmap: cut.map: line 2: expected $count fields, but the map lists $listed"

# On a card with half of the sectors, each field of the other half is a problem.
sed 's/^card 1000 /card 500 /' season.card > half.card
expect_exit 1 "$PROGRAM" --keep map half.card
test ! -s out
test "$(grep -c '^  f' err)" = "$(awk '$2 >= 500' kept | wc -l | tr -d ' ')"
test "$(tail -n 1 err)" = 'No layout keeps this map.'
