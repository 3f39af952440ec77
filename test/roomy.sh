#!/bin/sh
# A card with room to spare has to get a layout, even if most of its fields are kept for later.
set -eu
. "$(dirname "$0")/helpers.sh"

# Prints a design for $1 sectors of $2 blocks, from the seed $5. It cuts $3 of each block's 128 bits
# into fields of up to $4 bits, so it's known to have a layout. Each sector has a station that
# writes one of its fields, and may have another that reads one. No transaction uses the rest.
# Other stations may read a field at random, and the fields are declared in a random order.
design() {
  awk -v sectors="$1" -v blocks="$2" -v filled="$3" -v widest="$4" -v state="$5" "$awk_random"'
    function add_transaction(station, action,  field) {
      field = " f" (n - below(n - first))
      transactions = transactions "transaction t" (++count) " at s" station " taps 1 " action field "\n"
    }
    BEGIN {
      print "card", sectors, "sectors", blocks, "blocks 16 bytes"
      for (s = 0; s < sectors; s++) print "station s" s
      for (s = 0; s < sectors; s++) {
        first = n
        visitor = below(2) ? s : below(sectors)
        for (b = 0; b < blocks; b++) {
          for (left = filled; left > 0; left -= bits) {
            bits = 1 + below(widest)
            if (bits > left) bits = left
            readers = ""
            for (other = 0; other < sectors; other++) {
              if (other == visitor || below(5) < 2) readers = readers " s" other
            }
            n++
            fields[n] = "field f" n " " bits " bits read" readers " write s" s
          }
        }
        add_transaction(s, "write")
        if (visitor != s) add_transaction(visitor, "read")
      }
      print_shuffled(fields, n)
      print transactions
    }'
}

# Takes the effort, and then the arguments of `design`.
expect_layout() {
  effort=$1
  shift
  design "$@" > roomy.card
  "$PROGRAM" --effort "$effort" roomy.card > map 2> err ||
    { cat err; echo "design $*: no layout"; exit 1; }
  test "$(count_fields map)" = "$(grep -c '^field' roomy.card)"
}

expect_layout 10 16 15 64 8 1

# The least effort makes these quick, and no easier. slow/search.sh runs more seeds.
for seed in ${SEEDS:-1}; do
  for card in '4 15' '16 3' '16 15' '40 3'; do
    for fields in '32 4' '64 8' '100 8' '100 48'; do expect_layout 1 $card $fields "$seed"; done
  done
  expect_layout 1 256 3 100 48 "$seed"
done
