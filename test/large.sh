#!/bin/sh
# Lays out crowded cards that are far larger than a member card needs to be.
set -eu
. "$(dirname "$0")/helpers.sh"

# Prints a design for a card with $1 sectors of 4 blocks. It's made by cutting 120 bits of each block
# into 4 fields, so it's known to have a layout. Each station writes its own sectors.
design() {
  awk -v sectors="$1" 'BEGIN {
    print "card", sectors, "sectors 4 blocks 16 bytes"
    for (s = 0; s < 8; s++) print "station s" s
    for (b = 0; b < 4 * sectors; b++) {
      owner = int(b / 4) % 8
      bits[0] = 1 + b % 13; bits[1] = 20 + b * 7 % 23; bits[2] = 32
      bits[3] = 120 - bits[0] - bits[1] - bits[2]
      for (i = 0; i < 4; i++) {
        print "field f" b "_" i, bits[i], "bits read s" (owner + 1) % 8, "write s" owner
      }
      print "together f" b "_0 f" b "_2"
      if (b % 4 == 3) {
        print "transaction w" b, "at s" owner, "taps", 1 + b * 37 % 500,
          "read f" b - 1 "_1 write f" b "_0 f" b "_2 f" b - 2 "_3"
        print "transaction r" b, "at s" (owner + 1) % 8, "taps", 1 + b % 9, "read f" b "_1 f" b - 3 "_0"
      }
    }
  }'
}

for sectors in 40 256; do
  design "$sectors" > large.card
  "$PROGRAM" large.card > map
  test "$(count_fields map)" = "$((16 * sectors))"

  # In the layout that the fields were cut from, a w transaction opens a sector, reads 3 blocks and
  # writes 2, in 31 ms. An r transaction opens a sector and reads 2 blocks, in 12 ms.
  known=$(awk '/^transaction/ { ms += $6 * ($2 ~ /^w/ ? 31 : 12) } END { print ms }' large.card)
  test "$(total_ms map)" -le "$known"
done

# The search runs on several threads, and still gives the same map each time.
"$PROGRAM" large.card | cmp - map

# With half of the sectors there's no layout. The fields that aren't named fill the card at least
# as well as half of the known layout would.
sed 's/^card 256 /card 128 /' large.card > half.card
expect_exit 1 "$PROGRAM" half.card
test ! -s out
placed_bits=$(awk '
  NR == FNR { sub(/:.*/, ""); for (i = 1; i <= NF; i++) named[$i] = 1; next }
  $1 == "field" && !($2 in named) { bits += $3 }
  END { print bits }' err half.card)
blocks=$((128 * 4))
test "$placed_bits" -ge "$((120 * blocks))"
test "$placed_bits" -le "$((128 * blocks))"

# An auditor may read every field, but has no transaction. With --grant-unused every sector lets it
# read, and only the lines about grants differ.
sed -e '1a\
station audit' -e '/^field/s/ read / read audit /' large.card > audit.card
"$PROGRAM" audit.card > narrow
"$PROGRAM" --grant-unused audit.card > wide
test "$(grep -c '^  sector .* audit ' narrow)" = 0
test "$(grep -c '^  sector [0-9]*  read: audit ' wide)" = "$(grep -c '^  sector ' narrow)"
for name in narrow wide; do
  sed -e '/not granted/d' -e '/^  sector /s/  read:.*//' "$name" > "$name.rest"
done
cmp narrow.rest wide.rest
