# Reviews

## 2027-01-09, at 4fad9fd
**No bug was found.**

### What was tried
- 38,000 generated designs of 3 to 9 fields, against a separate model that tries every layout. Each
  ran with and without `--grant-unused`, 40% with a hand-written MAP, and 15,000 at `--effort 1`.
  They had ties, `taps` from 0 to 4,294,967,295, and names such as `sector`, `bits` and `-`. The
  bits, grants, `grant`, `add` and `not granted` lines, times and unplaced fields all agreed.
- 1,200 designs cut from a known layout of 3 to 16 sectors, some with `--keep` and some with spare
  fields. No known layout was missed or was quicker, and only unused fields were left out. On 60
  designs with more stations than sectors, the least used were named.
- MAP through a link and a pipe, with CR LF, in UTF-16, cut short, doubled, and with the largest bit
  number. Repeated and misspelled options, a 5,000-letter name and a closed standard output.
- The 24 given cases pass. Without the option, 300 designs print what they did at 3617ad1.
- 20 large designs, of up to 20,000 fields or 30,000 transactions. 18 took under 10 seconds. The
  other two ran over README.md's 20 seconds, but no member card is like them: 1,000 stations on 1,000
  sectors took 55 s, and 3,000 stations with 6,000 fields took 31 s and 4.6 GB.

### For the owner to decide
Each of these could hurt a user. README.md or NOTES.md allows all but the repeated option in 3, on
which they're silent.

1. **`--grant-unused` can leave a permission out for good, on a card that's almost empty.** This is
   the open question in NOTES.md.

       card 8 sectors 3 blocks 16 bytes
       station scale
       station auditor
       field grams 3 bytes read auditor write scale
       field day 2 bytes write scale
       transaction weigh at scale taps 40 write grams

   Both fields go in sector 0, and the auditor gets nothing. The exit code is 0, and the only sign is
   a `not granted` line. Next season, add `transaction audit at auditor taps 1 read grams`, and
   `--keep` says `No layout keeps this map.` So a new grant can't mend those cards, unless the auditor
   may read `day` too. Likewise, two unused fields with different writers share a sector that's
   granted to `(nobody)`. Should the option warn or fail here, or be allowed to move fields?

2. **A new field can take a grant away from issued cards, though sectors are free.** Issue that design
   without `day`, so that the auditor is granted `grams`. Then add `day`, and run with
   `--grant-unused --keep`. It joins sector 0, the auditor loses `grams`, and 7 sectors stay empty. No
   tap is any shorter for it. Should new fields stay out of a sector whose grants they'd narrow?

3. **If MAP lacks some of the issued fields, they're taken as new and may move,** with exit code 0.
   The only sign is that they're on `add` lines, and following those would overwrite members' data.
   - Cut short: keep the first 10 lines of examples/cocoa.card's map, and pass that to `--keep` with
     the same design. `sack_count` moves from bits 72-81 to 32-41, which hold `last_grams`.
   - A blank line between two sectors drops every sector after it.
   - With two seasons in one file, as `>>` leaves them, only the older counts. In a trial, a third
     season's new field took the bits of one from the second.
   - `--keep season2.map --keep season1.map` ignores the first, with the same result.

   Should a second `Card map`, a `sector` line after the blank line, or a second `--keep` be refused?
   Should printed maps have a last line, so that a cut can be noticed?

4. **Forgetting `--grant-unused` in a later season takes the grants back,** as the ticket asks. The
   `grant` line gives only the new access, so it doesn't show that a station lost any. Should it?
