# Reviews

## 2027-01-09, second review, at cd26036
**One bug was found.** It makes taps slower, and loses no data.

### Bug: with `--keep`, new fields are scattered over kept blocks when a free block would be quicker
NOTES.md says that with `--keep` the search doesn't miss the best answer on a design of up to six
fields, and the ticket for `--keep` asked for that. It does miss it. This is season1.card:

    card 8 sectors 3 blocks 16 bytes
    station office
    field member 9 bytes write office
    field name 10 bytes write office
    field phone 12 bytes write office

season2.card is the same, and then:

    field loan 4 bytes write office
    field rate 2 bytes write office
    field due 2 bytes write office
    transaction lend at office taps 40 read loan rate due write loan rate due

Run `tmp/main season1.card > season1.map`, and then `tmp/main --keep season1.map season2.card`.
- **The right answer** has the three new fields in block 1.0. `lend` then takes one open, one read
  and one write, which is 17 ms, and 680 ms in all. `--effort 100` prints that.
- **The program** puts `rate` and `due` in block 0.1, and `loan` in block 0.2. `lend` takes 28 ms, and
  1,120 ms in all. The exit code is 0.

**With more kept blocks it's worse, and no effort mends it.** Make season1.card
`card 16 sectors 3 blocks 16 bytes`, `station office`, and twelve lines `field old1 12 bytes write
office`, for `old1` to `old12`. For season2.card, add `loan`, `rate`, `due` and `paid`, each
`4 bytes write office`, and:

    transaction lend at office taps 40 read loan rate due paid write loan rate due paid

- **The right answer** has all four in block 4.0, for 17 ms and 680 ms in all. The program prints
  that, around the same MAP, if `together loan rate due paid` is added.
- **The program** puts them in four blocks of two sectors, and leaves 12 sectors empty. `lend` takes
  56 ms and four writes, and 2,240 ms in all. The time is the same at `--effort` 100, 1000, 10000 and
  65535.

NOTES.md allows a miss on 16 fields, but here the only tap takes 3.3 times as long as it needs to,
and once those cards are issued, `--keep` holds the fields there for good.

On six fields the miss is rare: about 1 in 10,000 random designs with a MAP, even at `--effort 1`.
On larger cards of the second example's shape it's the rule. With 6, 12 or 24 kept fields of 9 to 12
bytes, and four new ones of 2 to 4 bytes, 29 of 30 designs missed the 17 ms, and 28 still did at
`--effort 1000`.

### What was tried
- 300,000 designs of six fields, mostly at `--effort 1`, against a separate model that tries every
  layout. They had tight blocks, up to about 40 transactions, repeated ones, and huge or equal `taps`.
  Only designs with a MAP missed the best. No layout was missed, and the least used fields were always
  the ones named. 5,600 designs of nine fields, at the default effort, all got the best answer.
- 2,000 runs of up to five seasons, with 15 to about 60 fields, lines reordered each season, and
  `--grant-unused` on and off. One simulated card was updated by the `grant` and `add` lines alone, and
  given every tap. No data was lost, no step was refused, and no denied access was granted.
- examples/cocoa.card with 228 sets of new fields. Each new tap took the least time.
- Empty paths, folders, `--keep -`, the design and MAP swapped or both on standard input, a full disk,
  a design with no fields, the largest card, odd numbers, and odd bytes in names and comments.
- 14 large designs, with chains of 4,000 `together` lines, 7,000 one-bit fields, or 200 transactions
  that each write all of 200 fields. 12 took under 10 seconds. The other two didn't fit their cards,
  and took 22 s and 29 s, a little over README.md's 20.

### For the owner to decide
These are besides the four in the review below.

1. **A larger `card` line is taken on trust.** MAP doesn't record the card's size. Issue
   examples/cocoa.card, change it to `card 16 sectors 3 blocks 32 bytes`, and add
   `field photo 14 bytes read cashier write office` and
   `transaction snap at office taps 1 write name photo`. `--keep` exits with 0, and under "Changes to
   issued cards" adds `photo` at bits 128-239 of a block that has 128 bits on those cards. Should a
   map record its card, so that this can be refused?

2. **Using a permission that a field always had can leave the map impossible to keep.** This is the
   first question below, but it needs no `--grant-unused`, and it's common. In 1,000 of the runs above,
   later seasons added fields and transactions, and never changed a permission. 829 ended in
   `No layout keeps this map.`, because fields `have to share` a sector. In the other 1,000, every
   permission had a transaction with `taps 0`, and none ended that way. Should fields with different
   permissions get different sectors while some are free?

## 2027-01-09, at 4fad9fd
**No bug was found.**

### What was tried
- 38,000 generated designs of 3 to 9 fields, against a separate model that tries every layout. Each
  ran with and without `--grant-unused`, 40% with a hand-written MAP, and 15,000 at `--effort 1`.
  They had ties, `taps` from 0 to 4,294,967,295, and names such as `sector`, `bits` and `-`. The
  bits, grants, `grant`, `add` and `not granted` lines, times and unplaced fields all agreed.
- 1,200 designs cut from a known layout of 3 to 16 sectors, some with `--keep` and some with spare
  fields. No known layout was missed or was quicker, and only unused fields were left out. On 60
  designs with more stations than sectors, the least used were named.
- MAP through a link and a pipe, with CR LF, in UTF-16, cut short, doubled, and with the largest bit
  number. Repeated and misspelled options, a 5,000-letter name and a closed standard output.
- The 24 given cases pass. Without the option, 300 designs print what they did at 3617ad1.
- 20 large designs, of up to 20,000 fields or 30,000 transactions. 18 took under 10 seconds. The
  other two ran over README.md's 20 seconds, but no member card is like them: 1,000 stations on 1,000
  sectors took 55 s, and 3,000 stations with 6,000 fields took 31 s and 4.6 GB.

### For the owner to decide
Each of these could hurt a user. README.md or NOTES.md allows all but the repeated option in 3, on
which they're silent.

1. **`--grant-unused` can leave a permission out for good, on a card that's almost empty.** This is
   the open question in NOTES.md.

       card 8 sectors 3 blocks 16 bytes
       station scale
       station auditor
       field grams 3 bytes read auditor write scale
       field day 2 bytes write scale
       transaction weigh at scale taps 40 write grams

   Both fields go in sector 0, and the auditor gets nothing. The exit code is 0, and the only sign is
   a `not granted` line. Next season, add `transaction audit at auditor taps 1 read grams`, and
   `--keep` says `No layout keeps this map.` So a new grant can't mend those cards, unless the auditor
   may read `day` too. Likewise, two unused fields with different writers share a sector that's
   granted to `(nobody)`. Should the option warn or fail here, or be allowed to move fields?

2. **A new field can take a grant away from issued cards, though sectors are free.** Issue that design
   without `day`, so that the auditor is granted `grams`. Then add `day`, and run with
   `--grant-unused --keep`. It joins sector 0, the auditor loses `grams`, and 7 sectors stay empty. No
   tap is any shorter for it. Should new fields stay out of a sector whose grants they'd narrow?

3. **If MAP lacks some of the issued fields, they're taken as new and may move,** with exit code 0.
   The only sign is that they're on `add` lines, and following those would overwrite members' data.
   - Cut short: keep the first 10 lines of examples/cocoa.card's map, and pass that to `--keep` with
     the same design. `sack_count` moves from bits 72-81 to 32-41, which hold `last_grams`.
   - A blank line between two sectors drops every sector after it.
   - With two seasons in one file, as `>>` leaves them, only the older counts. In a trial, a third
     season's new field took the bits of one from the second.
   - `--keep season2.map --keep season1.map` ignores the first, with the same result.

   Should a second `Card map`, a `sector` line after the blank line, or a second `--keep` be refused?
   Should printed maps have a last line, so that a cut can be noticed?

4. **Forgetting `--grant-unused` in a later season takes the grants back,** as the ticket asks. The
   `grant` line gives only the new access, so it doesn't show that a station lost any. Should it?
