# Notes

## Open questions
None.

## Rules that must always hold
1. No station can read or change a field that it was denied, whatever shares its sector.
2. Fields that must change together are in one block, so a tap that ends early changes all of them
   or none.
3. Every field has bits of its own, inside one block that the card really has.
4. Every station can do its transactions, and its list has every block that they need, and no step
   that they don't.
5. Writing one field never wipes out another in the same block.
6. If no layout is found, I'm told which fields couldn't be placed, and I get no map. The fields
   that aren't named do fit, a `together` group is named whole, and each reason is true.
7. I'm never told that no layout exists for a design that has one.

## Other rules
- When not all of the fields fit, those whose uses add up to the least are named, and among such
  choices the fewest bits. A field's use is the sum of `taps` over the transactions that read or
  write it, each counted once, and each field of a group adds its own. A field that's too wide or
  whose permissions clash is always named. The search may miss the least, but not on a design of up
  to six fields.
- After the named fields, the last line is `No layout exists for this design.` if a field or a group
  is too wide for a block, a group's permissions clash, or the fields have more bits than the card.
  In every other case it's `A layout may still exist. A higher --effort searches longer.`
- Leave to write includes leave to read, since a station has to read a block to keep the rest of it.
- A permission that no transaction uses needn't be granted. A transaction with `taps 0` keeps it.
- Only `together` lines bind fields, and no field spans blocks.
- Opening a sector takes 6 ms, reading a block 3 ms and writing one 8 ms. A sector stays open for the
  rest of the tap.
- A transaction may write only some of a `together` line's fields, as a correction does.
- A changed design may move any field.
- The default effort is held to seconds, however large the card.
- `together` lines that have a field in common put all of their fields in one block.
- A transaction that uses a field that its station is denied is a mistake in the input (exit 2).
- A line ends with LF or CR LF. Any other line break inside a line, such as a lone CR, is a mistake
  in the input, even in a comment.
- Names are made of ASCII letters, digits, `_` and `-`, and can't be `read` or `write`. Case matters.
- A number is at most 4,294,967,295, and only `taps` may be 0. `--effort` is from 1 to 65,535.
- In a block, fields of whole bytes come first, so that each starts on a byte. Bits count from 0.
- Blocks are written in the order that the transaction names their fields. A block with several of
  them goes where its last is named, so the field that's named last is never written early.
- Sectors that aren't on the map are unused, and grant nothing.
