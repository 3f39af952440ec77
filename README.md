# cardmap

A cocoa buyer gives each farmer a member card, whose small memory records membership, sack weights
and grading results. The farmer taps it at stations, such as the office and the scale. Each of those
may see or change only some of the card's fields.

cardmap decides where on the card each field goes. You give it a design, which lists the fields, the
stations and what each station does in a tap. It prints a card map and each station's read and write
list. No station gets access to a field that it was denied, fields that must change together are
written together, and common taps are kept short. "What's proved" says how sure each of those is.

## The card
The card is invented. It's divided into sectors, and each sector into small blocks. It grants reading
and writing by sector, and writes one whole block at a time. A tap may end between two writes.
Opening a sector takes 6 ms, and it stays open for the rest of the tap. Reading a block takes 3 ms,
and writing one takes 8 ms.

## Laying out a card
This design is in examples/season1.card, and examples/cocoa.card has a larger one.

    card 4 sectors 2 blocks 8 bytes   # blocks in each sector, and bytes in each block
    station office
    station scale

    field member 4 bytes read scale write office
    field sacks 10 bits write scale
    field grams 3 bytes write scale
    field day 2 bytes write scale
    together sacks grams

    transaction enroll at office taps 1 write member
    transaction weigh at scale taps 40 read member sacks grams write sacks grams

- `card` comes first, and a name is declared before it's used. `#` starts a comment.
- `field` lists the stations that may read it and those that may write it. A writer may read too,
  and every other station is denied. Either list can be left out.
- `together` names fields that must change together, so they share a block.
- `transaction` lists the fields that a station reads and writes in one tap. `taps` is how often it
  happens, compared with the others.

Build the command, and run it on that design:

    stet build
    tmp/main examples/season1.card

It prints:

    Card map
      card 4 sectors 2 blocks 8 bytes  4 fields
      sector 0  read: office scale  write: office
        block 0.0  bits 0-31  member
      sector 1  read: scale  write: scale
        block 1.0  bits 0-23   grams
                   bits 24-39  day
                   bits 40-49  sacks

    Station office
      enroll: 1 tap of 14 ms
        open   sector 0
        write  block 0.0  member

    Station scale
      weigh: 40 taps of 26 ms
        open   sector 0
        open   sector 1
        read   block 0.0  member
        read   block 1.0  grams sacks (to keep day)
        write  block 1.0  grams sacks

    Uses 2 blocks in 2 of 4 sectors. Total time for 41 taps: 1,054 ms.

`block 1.0` is the first block of sector 1. A station opens its sectors, reads, and then writes, in
the order shown. `(to keep day)` means that it has to write `day` back as it was. A sector grants
only the access that transactions need, and a station's list ends with any permissions that the map
leaves out.

With no file, or `-`, the command reads standard input. It has three options:
- `--keep MAP` leaves the fields of issued cards where they are (see "A second season").
- `--grant-unused` also grants permissions that no transaction uses yet (see "Granting ahead").
- `--effort N` sets how long it searches (see "The search").

It exits with 0 for a layout, 1 if none was found or MAP can't be kept, 2 for a mistake in the input,
MAP or the options, and 3 if the output couldn't be written.

## When the fields don't fit
If no layout is found, there's no map, and standard error names the fields that were left out. With
`card 1 sector 2 blocks 8 bytes`, the same design gives:

    cardmap: no layout was found. Couldn't place 1 field:
      member: no sector is free, and sharing one would give a station denied access
    A layout may still exist. A higher --effort searches longer.

It names the fields whose uses add up to the least, and among such choices the fewest bits. A field's
use is the sum of `taps` over the transactions that read or write it. Fields that are too wide for a
block, or whose permissions clash, are always named. This is a search too, so on a large design it
may miss the least.

The last line is `No layout exists for this design.` instead if a field or a group is too wide for a
block, a group's permissions clash, or the fields have more bits than the card.

## A second season
Save what's printed when you issue the cards:

    tmp/main examples/season1.card > season1.map

The next year brings a grader, who reads a new `village` and writes a new `grade`, and sacks are no
longer counted. Their data is still on the cards, so to retire `sacks`, leave it declared with its
permissions, and take it out of every transaction. This is examples/season2.card:

    card 4 sectors 2 blocks 8 bytes
    station office
    station scale
    station grader

    field member 4 bytes read scale grader write office
    field village 2 bytes read scale grader write office
    field sacks 10 bits write scale   # retired
    field grams 3 bytes write scale
    field day 2 bytes write scale
    field grade 2 bits write grader

    transaction enroll at office taps 1 write member village
    transaction weigh at scale taps 40 read member grams write grams
    transaction judge at grader taps 12 read member village write grade

Lay it out around the issued cards, and save the output in a new file:

    tmp/main --keep season1.map examples/season2.card > season2.map

Now season2.map holds:

    Card map
      card 4 sectors 2 blocks 8 bytes  6 fields
      sector 0  read: office scale grader  write: office
        block 0.0  bits 0-31   member
                   bits 32-47  village
      sector 1  read: scale  write: scale
        block 1.0  bits 0-23   grams
                   bits 24-39  day
                   bits 40-49  sacks
      sector 2  read: grader  write: grader
        block 2.0  bits 0-1  grade

    Changes to issued cards
      grant  sector 0  read: office scale grader  write: office
      grant  sector 2  read: grader  write: grader
      add    block 0.0  village
      add    block 2.0  grade

    Station office
      enroll: 1 tap of 14 ms
        open   sector 0
        write  block 0.0  member village

    Station scale
      weigh: 40 taps of 26 ms
        open   sector 0
        open   sector 1
        read   block 0.0  member
        read   block 1.0  grams (to keep day sacks)
        write  block 1.0  grams

    Station grader
      judge: 12 taps of 23 ms
        open   sector 0
        open   sector 2
        read   block 0.0  member village
        write  block 2.0  grade

    Uses 3 blocks in 3 of 4 sectors. Total time for 53 taps: 1,330 ms.

Every field of season1.map has the same sector, block and bits. To bring an issued card up to date,
set the access on each `grant` line, and give the fields on each `add` line their first values. If
there's nothing to do, the one line is `none`. Give every station its new list, since an old one
doesn't keep the fields that were added to a block. The year after, pass `--keep season2.map`.

In a kept block, new fields follow the last kept bit: first those that aren't whole bytes, and then
the whole bytes, from the next start of a byte. Gaps before that bit aren't used. New sectors and
blocks take the lowest unused numbers. Grants come from today's design and options, so they may
shrink as well as grow.

The map in MAP is the lines from `Card map` to the next blank line. You can write them by hand in the
same form, with any spacing, skipped numbers or unused bits, and with or without the `card` line.

The command exits with 2 and prints no map if:
- MAP lists another number of fields than its `card` line says, as when it's cut short.
- The map goes on after a blank line, so that the next line starts with the word `card`, `sector`,
  `block`, `bit` or `bits`.
- MAP has a second `Card map` line, as when two seasons are saved in one file.
- `--keep` is given twice.
- Any of the design's three card numbers is greater than on MAP's `card` line. A smaller card is
  allowed, and the new map then gives that one.

**A MAP with no `card` line can't be checked for a cut or for its card's size.** Older versions
printed none, and a cut just after `Card map` leaves none. With such a MAP, check that the `add` lines
name only fields that really are new, and that the design's card is no larger than the issued ones.

If MAP can't be kept there's no map, and standard error has a line for each problem. Deleting `sacks`
from season2.card gives:

    cardmap: the design doesn't suit the issued cards. Found 1 problem:
      sacks: is on the issued cards but not in the design. A retired field stays declared, with its permissions and no transaction
    No layout keeps this map.

The other problems are:
- A kept field has another size, or lies outside the design's card.
- A `together` group has kept fields in different blocks.
- New fields that are tied to kept ones have no room in their block.
- Kept fields, with any new ones tied to them, would give a station denied access by sharing their
  sector.

If other new fields don't fit, the command fails as it does without `--keep`, but names only new
fields.

## Granting ahead
Say that an auditor may read the weights, but has no transaction this season. Copy
examples/season1.card to audited.card, add `station auditor`, and put `read auditor` before
`write scale` for `sacks`, `grams` and `day`. The cards would go out without that access, and all come
back when audits begin. To grant it now, run:

    tmp/main --grant-unused audited.card > audited.map

The weights' sector is then:

      sector 1  read: scale auditor  write: scale

A sector grants the reading and writing that its fields allow, even to a station with no
transactions, and even for a retired field. Only grants change: the fields' bits, the steps, the
times and any failure are the same as without the option.

**Pass `--grant-unused` again in each later season.** A map doesn't remember it, so a run with
`--keep` alone narrows the grants again, lists that on its `grant` lines, and warns of it.

The card grants by sector, so **a permission is still left out if another field in the sector denies
it.** If the auditor may read `sacks` and `grams` but not `day`, it gets none of them, and its list
ends with:

      allowed but unused, so not granted: read sacks grams

A field that joins the sector in a later season can take an unused grant away for the same reason.

## Warnings
Warnings go to standard error whenever a map is printed, and change neither the map nor the exit code.
Read them before you issue or update cards.

    cardmap: warning: another field in the sector denies auditor: read sacks grams

No grant can give that permission, so once a transaction uses it, no layout keeps the map. To make
sure of a permission, use it now in a transaction with `taps 0`, which may move fields that aren't
kept, or leave the design with no layout.

    cardmap: warning: sector 1 loses read: auditor office

With `--keep`, that sector's `grant` line drops stations that MAP lists. Perhaps you forgot
`--grant-unused`, or a new field has joined the sector.

## The search
The command looks for the least total time over all taps, and then for the fewest sectors and blocks.
It's a local search, so it may miss the best layout, or miss a layout altogether, most likely on a
card that's almost full. `--effort 100` searches ten times as long as the default. The same design
and effort always give the same map, but a changed design or a new version of this command may move
any field. So save the map of cards that you've issued, and pass it to `--keep`.

A card with 200 fields takes a second or two, and thousands of fields or transactions can take 5 to
30 seconds. Very many stations cost more: a design with 1,000 stations on 1,000 sectors took 55
seconds, and one with 3,000 stations and 6,000 fields took 4.6 GB of memory. A design that doesn't fit
takes longest, since it's searched twice for a layout, and once more for the fields to leave out.

On generated cards that are 94% full, and whose best layout is known, the total time came to:

| Sectors | Fields, about | Effort | Over the best |
|-:|-:|-:|-:|
| 8, 16 or 40 | 120, 240 or 600 | 10, the default | 0% |
| 100 | 1,500 | 10 | 1% |
| 256 | 3,800 | 10 | 6 to 7% |
| 256 | 3,800 | 30 | 2% |
| 1,000 | 15,000 | 10 | 210% |

So raise the effort for a design with thousands of fields or transactions.

## What's proved
The proofs hold with any options. They cover what happens after the options, the design and MAP have
been read, and before the answer is turned into text. They don't rule out a panic, which stops the
command with an error.

**A map is checked on every run,** and it's proved that one that breaks these rules is never printed.
If the search proposed one, the command would panic.
- No station can read or write a field that it was denied.
- Fields that must change together are in one block.
- Every field is inside one block that the card has, and no two overlap.
- Each station is granted the access that its transactions need.
- With `--keep`, every field of MAP is at exactly the bits that it had, and a new field in a kept
  block comes after the last kept bit.

The rules about access are true of the new map. An issued card has its old access until you apply the
`grant` lines, which are only tested.

**Each station's list is proved** to do its transaction, and no more:
- It reads and writes the blocks of the fields that the transaction names. It also reads a block that
  it writes only in part, so that the rest can be kept.
- It opens just the sectors that it uses, and takes no step twice.
- It writes blocks in the order of the `write` list, each at the last of its fields there. So that
  list's last field is changed only by the last write.
- The card allows each step, and no step opens a sector with a field that the station may not read,
  or writes a block with one that it may not write.

**A failure is checked on every run too,** in the same way, and it's proved that the command then
prints no map and exits with 1.
- When fields are named as unplaced, there's at least one, none is named twice, and none is kept.
  Fields that must change together are named on one line, with no others.
- The other fields all fit on the best card that the search found, which isn't printed. It splits no
  group, needs no denied access, and has the kept fields sharing blocks and sectors as on MAP. A kept
  block's room is what follows its last kept bit.
- Each size and reason is true. "No sector is free" and "no block has room" are only true of that
  card, and a layout may still exist.
- `No layout exists for this design.` is never chosen for a design that has a layout, and such a
  design's fields are never called too wide or clashing.
- `No layout keeps this map.` means that no layout meets the rules for a map above, which don't let a
  new field use a gap between kept ones. Only the first problem that's listed is checked.

**`--grant-unused` is proved** to widen the grants just if you give it, to keep the rules for a map,
and to change no field's bits and no transaction's steps. A station can then read a sector just if all
of its fields allow that, and likewise for writing.

**A MAP with a `card` line is proved** never to be used with another number of fields or for a larger
card, so every field is at bits that the line's card has. Otherwise the proofs take MAP on trust.

## What's only tested
- **Reading the design and MAP,** including finding the `card` line and reading its numbers. Generated
  designs and printed maps have to read back as they were meant. A printed map with a cut after any
  line past the heading, a line lost, a blank added or a second season has to be refused or give every
  field. Hand-written maps, mistakes and a second `--keep` have examples.
- **The printed text.** A simulated station does just what each step says, and the card is checked
  after each one. The map, its grants, the `not granted` lines, the times, the totals and the lines
  that name unplaced fields are compared with the design.
- **That a layout is found and is quick, and that the least used fields are named if it isn't.** The
  search is compared with trying every choice on designs of up to six fields, and for three or four
  new fields among up to 16 kept ones. It's compared with a known layout on cards of up to 256
  sectors, or 1,000 with `--keep`.
- **That a field that's too wide, or a clash, is always given as that,** and so is called final.
- **That a sector grants no more than its transactions need** without `--grant-unused`. With it, that
  the printed map shows the wider grants, and that the search and any failure are the same.
- **The rest of `--keep`:** the `grant` and `add` lines, the order of new fields in a block, the
  numbers of new sectors and blocks, and that every problem with MAP is found and rightly worded.
- **The warnings,** which have to name exactly the permissions that a later season couldn't use, and
  the access that issued cards lose.

`stet prove` runs the proofs, and `stet test --scripts` runs the tests. slow/search.sh has the cases
that take too long for those.
