#!/bin/sh
# Lays out large cards around an issued map, and holds the tap time against the best that's possible.
set -eu

# Prints a design for $1 sectors of 3 blocks, and ends it with its best time. It cuts 120 bits of
# each block into fields, as short_taps.sh does, and writes $2 percent of them to issued.map in the
# blocks that they were cut from. So the best layout keeps the map.
design() {
  awk -v sectors="$1" -v percent="$2" -v state=1 '
    # This gives the same numbers in every awk, which rand() does not.
    function below(n) { state = state * 48271 % 2147483647; return state % n }
    function add_transaction(station, uses, ms,  taps) {
      taps = 1 + below(400)
      transactions = transactions "transaction t" (++count) " at s" station " taps " taps uses "\n"
      best += taps * ms
    }
    BEGIN {
      print "card", sectors, "sectors 3 blocks 16 bytes"
      for (s = 0; s < 4; s++) print "station s" s
      print "Card map" > "issued.map"
      for (s = 0; s < sectors; s++) {
        print "sector", s, "read: s0 write: s0" > "issued.map"
        in_sector = ""
        for (b = 0; b < 3; b++) {
          in_block = ""
          kept_bits = 0
          for (left = 120; left > 0; left -= bits) {
            bits = 8 + below(41)
            if (bits > left) bits = left
            n++
            fields[n] = "field f" n " " bits " bits read s" (s + 1) % 4 " write s" s % 4
            in_block = in_block " f" n
            if (below(100) >= percent) continue
            range = kept_bits "-" (kept_bits + bits - 1)
            print (kept_bits ? "" : "block " s "." b), "bits", range, "f" n > "issued.map"
            kept_bits += bits
          }
          add_transaction(s % 4, " read" in_block " write" in_block, 17)
          in_sector = in_sector in_block
        }
        add_transaction((s + 1) % 4, " read" in_sector, 15)
      }
      for (; n > 0; n--) { pick = 1 + below(n); print fields[pick]; fields[pick] = fields[n] }
      print transactions "# " best
    }'
}

# Prints a design like that for $1 kept sectors, whose blocks each have a field of 9 to 12 bytes. Each
# of $2 taps updates four new fields of 2 to 4 bytes, and there's a free block for each tap.
design_with_gaps() {
  awk -v sectors="$1" -v taps="$2" -v state=1 '
    function below(n) { state = state * 48271 % 2147483647; return state % n }
    BEGIN {
      print "card", sectors + int((taps + 2) / 3), "sectors 3 blocks 16 bytes\nstation s0"
      print "Card map" > "issued.map"
      for (s = 0; s < sectors; s++) {
        print "sector", s, "read: s0 write: s0" > "issued.map"
        for (b = 0; b < 3; b++) {
          bits = 8 * (9 + below(4))
          print "field f" (++n), bits, "bits write s0"
          print "block " s "." b, "bits 0-" (bits - 1), "f" n > "issued.map"
        }
      }
      for (t = 0; t < taps; t++) {
        used = ""
        for (i = 0; i < 4; i++) {
          print "field f" (++n), 2 + below(3), "bytes write s0"
          used = used " f" n
        }
        count = 1 + below(400)
        print "transaction t" t, "at s0 taps", count, "read" used, "write" used
        best += 17 * count
      }
      print "#", best
    }'
}

# Prints each field of a map with its block and its first and last bits.
slots() {
  awk '
    NF == 0 { exit }
    $1 == "block" { block = $2 }
    $1 == "block" || $1 ~ /^bits?$/ {
      count = split($(NF - 1), range, "-")
      print $NF, block, range[1], range[count]
    }' "$1" | sort
}

# Takes a design's function and its arguments, and then how many percent over its best time the card
# may be.
expect_within() {
  "$1" "$2" "$3" > season.card
  "$PROGRAM" --keep issued.map season.card > map
  slots issued.map > kept
  slots map | comm -23 kept - > moved
  test -s kept
  test ! -s moved

  best=$(sed -n '$s/# //p' season.card)
  total=$(sed -n '$s/.*: \(.*\) ms\./\1/p' map | tr -d ,)
  if [ "$total" -lt "$best" ] || [ "$total" -gt "$((best + best * $4 / 100))" ]; then
    echo "expect_within $*: $total ms isn't within $4% of the best, $best ms"
    exit 1
  fi
}

expect_within design_with_gaps 16 12 0
expect_within design_with_gaps 256 30 0
expect_within design 16 20 0
expect_within design 16 90 0
expect_within design 256 50 3
expect_within design 1000 95 3

# The output serves as the next map, even from a pipe.
cat map | "$PROGRAM" --keep /dev/stdin season.card > next
grep -qx '  none' next
slots map > kept
slots next | cmp - kept

# A map that's cut short is refused, with both numbers of fields.
head -n 5000 map > cut.map
code=0
"$PROGRAM" --keep cut.map season.card > next 2> problems || code=$?
test "$code" = 2
test ! -s next
count=$(grep -c '^field' season.card)
listed=$(grep -cE ' bits? [0-9]' cut.map)
test "$(cat problems)" = "cardmap: cut.map: line 2: expected $count fields, but the map lists $listed"

# On a card with half of the sectors, each field of the other half is a problem.
sed 's/^card 1000 /card 500 /' season.card > half.card
code=0
"$PROGRAM" --keep map half.card > next 2> problems || code=$?
test "$code" = 1
test ! -s next
test "$(grep -c '^  f' problems)" = "$(awk '$2 >= 500' kept | wc -l | tr -d ' ')"
test "$(tail -n 1 problems)" = 'No layout keeps this map.'
