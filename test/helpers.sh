# What the scripts in this folder share. It has no #! line, so it isn't run as a test.

# Runs a command, saves what it prints in the files out and err, and checks its exit code.
expect_exit() {
  expected_code=$1
  shift
  code=0
  "$@" > out 2> err || code=$?
  if [ "$code" != "$expected_code" ]; then
    echo "$*: expected exit code $expected_code, but got $code: $(cat err)"
    exit 1
  fi
}

# Prints how many fields the map in the file $1 lists.
count_fields() {
  grep -cE ' bits? [0-9]' "$1"
}

# Prints the total time, in ms, from the output in the file $1.
total_ms() {
  sed -n '$s/.*: \(.*\) ms\./\1/p' "$1" | tr -d ,
}

# Expects the output in the file $1 to take at most $3 percent over the best time, which ends the
# design in the file $2. $4 names the case.
expect_within() {
  total=$(total_ms "$1")
  best=$(sed -n '$s/# //p' "$2")
  if [ "$best" -le "$total" ] && [ "$total" -le "$((best + best * $3 / 100))" ]; then return; fi
  echo "$4: $total ms isn't within $3% of the best, $best ms"
  exit 1
}

# This goes before an awk program that draws random numbers, whose seed is in `state`. It gives the
# same numbers in every awk, which rand() doesn't.
awk_random='
  function below(n) { state = state * 48271 % 2147483647; return state % n }
  function print_shuffled(lines, n,  pick) {
    for (; n > 0; n--) { pick = 1 + below(n); print lines[pick]; lines[pick] = lines[n] }
  }'

# Prints a design for $1 sectors of 3 blocks, from the seed $2, and ends it with its best time.
# It cuts 120 bits of each block into fields, and declares them all in a random order. One
# transaction updates each block, which takes at least 6 + 3 + 8 ms, and one reads each sector's 360
# bits, which takes at least 6 + 3 * 3 ms. The layout that the fields were cut from meets both.
#
# Each transaction's taps are one of the numbers in $3. If $4 is given, that percent of the fields
# are written to issued.map, in the blocks that they were cut from. So the best layout keeps the map.
planted_design() {
  awk -v sectors="$1" -v state="$2" -v tap_counts="$3" -v kept_percent="${4:-0}" "$awk_random"'
    function add_transaction(station, uses, ms,  taps) {
      taps = choices[1 + below(choice_count)]
      transactions = transactions "transaction t" (++count) " at s" station " taps " taps uses "\n"
      best += taps * ms
    }
    function add_to_map(line) { if (kept_percent) print line > "issued.map" }
    BEGIN {
      choice_count = split(tap_counts, choices)
      print "card", sectors, "sectors 3 blocks 16 bytes"
      for (s = 0; s < 4; s++) print "station s" s
      add_to_map("Card map")
      for (s = 0; s < sectors; s++) {
        add_to_map("sector " s " read: s0 write: s0")
        in_sector = ""
        for (b = 0; b < 3; b++) {
          in_block = ""
          kept_bits = 0
          for (left = 120; left > 0; left -= bits) {
            bits = 8 + below(41)
            if (bits > left) bits = left
            n++
            fields[n] = "field f" n " " bits " bits read s" (s + 1) % 4 " write s" s % 4
            in_block = in_block " f" n
            if (!kept_percent || below(100) >= kept_percent) continue
            range = kept_bits "-" (kept_bits + bits - 1)
            add_to_map((kept_bits ? "" : "block " s "." b) " bits " range " f" n)
            kept_bits += bits
          }
          add_transaction(s % 4, " read" in_block " write" in_block, 17)
          in_sector = in_sector in_block
        }
        add_transaction((s + 1) % 4, " read" in_sector, 15)
      }
      print_shuffled(fields, n)
      print transactions "# " best
    }'
}
