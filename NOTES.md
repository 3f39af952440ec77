# Notes

## Open questions
None.

## Rules that must always hold
1. No station can read or change a field that it was denied, whatever shares its sector.
2. Fields that must change together are in one block, so a tap that ends early changes all of them
   or none.
3. Every field has bits of its own, inside one block that the card really has.
4. Every station can do its transactions, and its list has every block that they need, and no step
   that they don't.
5. Writing one field never wipes out another in the same block.
6. If no layout is found, I'm told which fields couldn't be placed, and I get no map. The fields
   that aren't named do fit, a `together` group is named whole, and each reason is true.
7. I'm never told that no layout exists for a design that has one.
8. With `--keep`, a printed map has every field of MAP at exactly the bits that it had, and no other
   field on them. Rules 1 to 7 hold too.
9. I'm never told that no layout keeps the map when one does, by the rules for placing new fields.
10. `--grant-unused` changes grants alone. Every field is at the same bits, every tap has the same
    steps and time, and a design that fails does so in the same way. Rules 1 to 9 hold too.
11. A MAP with a `card` line is never used with another number of fields, or for a larger card.
12. Maps that were printed with no `card` line still serve as MAP.

## Other rules
- When not all of the fields fit, those whose uses add up to the least are named, and among such
  choices the fewest bits. A field's use is the sum of `taps` over the transactions that read or
  write it, each counted once, and each field of a group adds its own. A field that's too wide or
  whose permissions clash is always named. The search may miss the least, but not on a design of up
  to six fields.
- After the named fields, the last line is `No layout exists for this design.` if a field or a group
  is too wide for a block, a group's permissions clash, or the fields have more bits than the card.
  In every other case it's `A layout may still exist. A higher --effort searches longer.`
- Leave to write includes leave to read, since a station has to read a block to keep the rest of it.
- A sector grants only what transactions use, even those with `taps 0`. With `--grant-unused`, it
  grants each station the reading and the writing that all of its fields allow, retired ones included.
- A permission that another field in its sector denies is never granted, and no field moves for an
  unused permission. Each station gets a warning for such reading and then one for such writing, with
  stations and fields in the design's order.
- Warnings come after the map, and only if all of it was written. They change neither standard output
  nor the exit code.
- Only `together` lines bind fields, and no field spans blocks.
- Opening a sector takes 6 ms, reading a block 3 ms and writing one 8 ms. A sector stays open for the
  rest of the tap.
- A transaction may write only some of a `together` line's fields, as a correction does.
- Without `--keep`, a changed design may move any field.
- The default effort is held to seconds, however large the card.
- `together` lines that have a field in common put all of their fields in one block.
- A transaction that uses a field that its station is denied is a mistake in the input (exit 2).
- A line ends with LF or CR LF. Any other line break inside a line, such as a lone CR, is a mistake
  in the input, even in a comment.
- Names are made of ASCII letters, digits, `_` and `-`, and can't be `read` or `write`. Case matters.
- A design's numbers are at most 4,294,967,295, and only `taps` may be 0. `--effort` is from 1 to
  65,535.
- In a new block, fields of whole bytes come first, so that each starts on a byte. Bits count from 0.
- Blocks are written in the order that the transaction names their fields. A block with several of
  them goes where its last is named, so the field that's named last is never written early.
- Sectors that aren't on the map are unused, and grant nothing.

With `--keep MAP`:
- The map is the lines from `Card map` to the next blank line, or the end. They end as a design's
  do, and have no comments. Sectors, blocks and fields may come in any order, but a block
  is under its own sector. One bit is `bit 5` or `bits 5-5`. A number of 2^56 or more, which is far
  outside any card, is a line in another form.
- The `card` line is optional, comes only just under `Card map`, and may have singular or plural
  words. It's printed with the design's card and its number of fields, singular words for 1, and no
  commas. So after a season on a smaller card, the new map is for that smaller card.
- A larger card is refused as a mistake on MAP's `card` line. Like every mistake in MAP, that comes
  before any reason that MAP can't be kept.
- A MAP that can't be read, has no card map, has a line in another form, gives a sector, block or
  field twice, or has fields that overlap is a mistake in the input (exit 2).
- `--keep` is refused a second time even for the same file. Other options may be repeated, and the
  last counts.
- In a kept block, new fields follow the last kept bit: first those that aren't whole bytes, then
  the whole bytes, from the next start of a byte, each kind in the design's order. Unused bits before
  the last kept bit stay unused, and don't count as room.
- New sectors and blocks take the lowest unused numbers, in the order of their first fields. A sector
  that MAP gives no block is unused.
- Grants come from today's design and this run's `--grant-unused`, which a map doesn't remember. A
  sector of the new map gets a `grant` line if it isn't on MAP, or its readers or writers aren't the
  stations that MAP lists, which needn't be in the design.
- A new field may join a sector and so take away an unused grant, even with `--grant-unused`.
- Warnings of lost access follow those of denied permissions. Sectors come in order, `read` before
  `write`, and names in ASCII order. A sector that has no `grant` line gets none, even if MAP lists it
  with stations and no block.
- MAP can't be kept (exit 1) if a kept field is missing, has another size or is outside the card, a
  group has kept fields in different blocks, new fields that are tied to kept ones have no room in
  their block, or those fields would give a station denied access by sharing their sector. Every
  problem gets a line, and denied access gets one for each sector, station and action.
- If other new fields don't fit, only new fields are named. The last line is chosen as without
  `--keep`, so MAP's unused bits never make it `No layout exists for this design.`
- The search may miss the best answer, but not on a design of up to six fields.
