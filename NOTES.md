# Notes

## Open questions
None.

## Rules that must always hold
These hold with any options.

1. No station can read or change a field that it was denied, whatever shares its sector.
2. Fields that must change together are in one block, so a tap that ends early changes all of them
   or none.
3. Every field has bits of its own, inside one block that the card really has.
4. Every station can do its transactions, and its list has every block that they need, and no step
   that they don't.
5. Writing one field never wipes out another in the same block.
6. If no layout is found, I'm told which fields couldn't be placed, and I get no map. The fields
   that aren't named do fit, a `together` group is named whole, and each reason is true.
7. I'm never told that no layout exists, or that none keeps MAP, when there is one that follows the
   rules for placing fields.
8. With `--keep`, a printed map has every field of MAP at exactly the bits that it had.
9. A MAP needs no `card` line, but one that has it is never used with another number of fields, or
   for a larger card.
10. `--grant-unused` changes grants alone. Every field is at the same bits, every tap has the same
    steps and time, and a design that fails does so in the same way.

## Other rules
The input:
- A line of a design or a map ends with LF or CR LF. Any other line break inside a line, such as a
  lone CR, is a mistake in the input, even in a comment.
- Names are made of ASCII letters, digits, `_` and `-`, and can't be `read` or `write`. Case matters.
- A design's numbers are at most 4,294,967,295, and only `taps` may be 0. `--effort` is from 1 to
  65,535.
- A transaction that uses a field that its station is denied is a mistake in the input.
- A transaction may write only some of a `together` line's fields, as a correction does.
- `--keep` is refused a second time even for the same file. Of any other option, the last counts.

The layout:
- Only `together` lines bind fields. Those that have a field in common put all of their fields in
  one block.
- In a new block, fields of whole bytes come first, so that each starts on a byte. Bits count from 0.
- Sectors that aren't on the map are unused, and grant nothing.
- No field moves for the sake of a permission that no transaction uses.
- In choosing the fields to leave out, a transaction counts once for a field that it both reads and
  writes, and each field of a group adds its own use.
- On a design of up to six fields, the search misses neither the best layout nor the least used
  fields to leave out.
- The default effort is held to seconds, however large the card.

Reading MAP:
- A map has no comments. Sectors, blocks and fields may come in any order, but a block is under its
  own sector. One bit is `bit 5` or `bits 5-5`. A number of 2^56 or more, which is far outside any
  card, is a line in another form.
- The `card` line comes only just under `Card map`, and may have singular or plural words. It's
  printed with singular words for 1, and no commas.
- A MAP that can't be read, has no card map, has a line in another form, gives a sector, block or
  field twice, or has fields that overlap is a mistake in the input.
- A larger card is refused as a mistake on MAP's `card` line. Like every mistake in MAP, that comes
  before any reason that MAP can't be kept.

Keeping MAP:
- In a kept block, the new fields of each kind are in the design's order.
- New sectors and blocks are numbered in the order of their first fields. A sector that MAP gives no
  block is unused.
- A sector of the new map gets a `grant` line if it isn't on MAP, or its readers or writers aren't the
  stations that MAP lists, which needn't be in the design.
- If MAP can't be kept because of denied access, there's a line for each sector, station and action.

Warnings:
- Warnings come after the map, and only if all of it was written.
- Those of denied permissions come first. Each station gets one for reading and then one for writing,
  with stations and fields in the design's order.
- Those of lost access have sectors in order, `read` before `write`, and names in ASCII order. A
  sector that has no `grant` line gets none, even if MAP lists it with stations and no block.
