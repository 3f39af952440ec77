# Notes

## Open questions
SPEC.md is a brief, so these were decided here. The owner may want them otherwise.

- **Can a station write what it may not read?** Not here: leave to write includes leave to read.
  The card writes whole blocks, so a station has to read a block to keep the rest of it.
- **Is a permission granted if no transaction uses it?** Not always. A sector grants only what
  transactions need, which lets more fields share it. To keep a right for later, give the station a
  transaction with `taps 0`.
- **Which fields must change together?** Those on a `together` line. Fields that one transaction
  merely happens to write may be in different blocks.
- **May a field span blocks?** No, since a tap that ended early would leave half of it changed. A
  field that's wider than a block is reported as one that couldn't be placed.
- **What does a tap cost?** The card is invented, and so are its times: 6 ms to open a sector, 3 ms
  to read a block and 8 ms to write one. A sector stays open for the rest of the tap.
- **Should "no sector is free" warn that a layout may still exist?** It doesn't here, though it and
  "no block has room" are only true of the fullest card that was found. Of 8 test cards that could be
  filled to the last bit, all got such a message, and `--effort 100` then laid out 5. The message
  could suggest that.
- **Which fields should be named when not all of them fit?** Those with the fewest bits, whatever the
  taps need. So a 4-byte member number that every tap reads can be named, and a 16-byte spare field
  kept. The alternative is to name unused and rarely used fields first.
- **May a transaction write only some of a `together` line's fields?** Yes, without a warning. So a
  transaction that writes `sacks` and forgets `grams` is accepted. It could be refused instead.
- **Must a changed design keep the map of cards that were issued?** Not here. Adding one field can
  renumber the sectors, and there's no way to pin a field to its place.
- **How long may the search take?** At the default effort it's held to seconds. So the taps are 7%
  over the best on a test card of 256 sectors, and three times the best on one of 1,000, with no
  warning. It could run for minutes on such a card instead.

## Rules that must always hold
1. No station can read or change a field that it was denied, whatever shares its sector.
2. Fields that must change together are in one block, so a tap that ends early changes all of them
   or none.
3. Every field has bits of its own, inside one block that the card really has.
4. Every station can do its transactions, and its list has every block that they need, and no step
   that they don't.
5. Writing one field never wipes out another in the same block.
6. If no layout is found, I'm told which fields couldn't be placed, and I get no map. The fields
   that aren't named do fit, a `together` group is named whole, and each reason is true.

## Other rules
- `together` lines that have a field in common put all of their fields in one block.
- A transaction that uses a field that its station is denied is a mistake in the input (exit 2).
- A line ends with LF or CR LF. Any other line break inside a line, such as a lone CR, is a mistake
  in the input, even in a comment.
- Names are made of ASCII letters, digits, `_` and `-`, and can't be `read` or `write`. Case matters.
- A number is at most 4,294,967,295, and only `taps` may be 0. `--effort` is from 1 to 65,535.
- In a block, fields of whole bytes come first, so that each starts on a byte. Bits count from 0.
- Blocks are written in the order that the transaction names their fields. A block with several of
  them goes where its last is named, so the field that's named last is never written early.
- Sectors that aren't on the map are unused, and grant nothing.
