// A slow, plain version that tries every way to put fields in blocks, and designs to try it on. It
// shares only the types of a design and an issued map with the real code.
import random
import ./design { Access, Card, Design, Field, FieldId, Transaction }
import ./issued { IssuedMap, Slot }
import ./layout { Address, Place }

// Calls `visit` with each legal way to give every field a block. Blocks are numbered across the
// card.
pub fn each_legal(design: Design, visit: fn([Int]), map: IssuedMap = IssuedMap {}) {
  block_count = Int(design.card.sectors) * design.card.blocks_per_sector

  // A kept field has just one block to try.
  var blocks = List.filled(design.fields.size, 0), free = List<FieldId>()
  for id, field in design.fields {
    if map.slots.get(field.name)?.place.address is some(address) {
      blocks[id] = address.sector * design.card.blocks_per_sector + address.block
      if blocks[id] >= block_count { return }
    } else {
      free.push(id)
    }
  }

  for code in 0..block_count.pow(free.size) {
    for digit, id in free { blocks[id] = code / block_count.pow(digit) % block_count }
    if is_legal(design, blocks) and keeps(design, map, blocks) { visit(blocks) }
  }
}

fn is_legal(design: Design, blocks: [Int]) -> Bool {
  if design.groups.any(group => group.any(id => blocks[id] != blocks[group[0]])) { return false }
  for block in blocks {
    var bits = 0
    for id, field in design.fields {
      if blocks[id] == block { bits += field.bits }
    }

    if bits > 8 * design.card.block_bytes { return false }
  }

  // A station that uses a field can do the same to every other field in that sector.
  sectors = blocks.map(block => block / design.card.blocks_per_sector)
  for transaction in design.transactions {
    for id, field in design.fields {
      reads_sector = transaction.reads.any(used => sectors[used] == sectors[id])
      writes_sector = transaction.writes.any(used => sectors[used] == sectors[id])
      if reads_sector and not field.allowed.readers.has(transaction.station) { return false }
      if writes_sector and not field.allowed.writers.has(transaction.station) { return false }
    }
  }

  true
}

fn keeps(design: Design, map: IssuedMap, blocks: [Int]) -> Bool {
  for name, slot in map.slots {
    id = design.fields.find_where(field => field.name == name) else return false
    per_sector = design.card.blocks_per_sector
    address = Address { sector: blocks[id] / per_sector, block: blocks[id] % per_sector }
    if address != slot.place.address or design.fields[id].bits != slot.bits { return false }
  }

  for id, first_bit in first_bits(design, map, blocks) {
    if first_bit + design.fields[id].bits > 8 * design.card.block_bytes { return false }
  }

  true
}

// Returns the bit that each field starts at, if they're in these blocks.
pub fn first_bits(design: Design, map: IssuedMap, blocks: [Int]) -> List<Int> {
  var firsts = List.filled(blocks.size, 0)
  for block in Set.of(blocks) {
    var next = 0, odd = List<FieldId>(), whole = List<FieldId>()
    for id, field in design.fields {
      if blocks[id] != block { continue }
      if map.slots.get(field.name) is some(slot) {
        firsts[id] = slot.place.first_bit
        next = max(next, slot.place.first_bit + slot.bits)
      } else if field.bits % 8 == 0 {
        whole.push(id)
      } else {
        odd.push(id)
      }
    }

    for id in if next > 0 { odd + whole } else { whole + odd } {
      firsts[id] = if whole.has(id) { next.round_up(8) } else { next }
      next = firsts[id] + design.fields[id].bits
    }
  }

  firsts
}

// Returns the design that's left if only these fields go on the card.
pub fn keep_only(design: Design, kept: [FieldId]) -> Design {
  Design {
    ..design,
    fields: kept.map(id => design.fields[id]),
    groups: design.groups.map(group => group.filter_map(id => kept.find(id))),
    transactions: design.transactions.map(transaction => Transaction {
      ..transaction,
      reads: transaction.reads.filter_map(id => kept.find(id)),
      writes: transaction.writes.filter_map(id => kept.find(id)),
    }),
  }
}

pub fn has_layout(design: Design, map: IssuedMap = IssuedMap {}) -> Bool {
  var found = false
  each_legal(design, _ => { found = true }, map)
  found
}

// Returns true if the map's fields, and those that are tied to them, have a layout that keeps it.
pub fn can_keep(design: Design, map: IssuedMap) -> Bool {
  bound = List.filled_by(design.fields.size, id => FieldId(id)).filter(id => {
    tied_to(design, id).any(other => map.slots.has(design.fields[other].name))
  })

  has_layout(keep_only(design, bound), map)
}

// Returns true if a group can't go in a block by itself, or the fields have more bits than the
// card.
pub fn is_hopeless(design: Design) -> Bool {
  card = design.card
  one_block = Card { ..card, sectors: 1, blocks_per_sector: 1 }
  for id in 0..design.fields.size {
    if not has_layout(Design { ..keep_only(design, tied_to(design, id)), card: one_block }) {
      return true
    }
  }

  card_bits = 8 * card.block_bytes * card.blocks_per_sector * card.sectors
  design.fields.sum(field => field.bits) > card_bits
}

// Returns the sum of these fields' uses, and then of their bits.
pub fn loss(design: Design, left_out: [FieldId]) -> (Int, Int) {
  var uses = 0
  for id in left_out {
    for transaction in design.transactions {
      if transaction.reads.has(id) or transaction.writes.has(id) { uses += transaction.taps }
    }
  }

  (uses, left_out.sum(id => design.fields[id].bits))
}

// Returns the least loss that lets the rest go on the card, with each group whole or not at all.
pub fn least_loss(design: Design, map: IssuedMap = IssuedMap {}) -> (Int, Int) {
  ids = List.filled_by(design.fields.size, id => FieldId(id))
  var least = loss(design, ids)
  for choice in 0..1 << ids.size {
    kept = ids.filter(id => (choice >> id) % 2 == 1)
    lost = loss(design, ids.filter(id => not kept.has(id)))
    is_whole = design.groups.all(group => group.all(id => kept.has(id) == kept.has(group[0])))
    if lost < least and is_whole and has_layout(keep_only(design, kept), map) { least = lost }
  }

  least
}

// Returns the fields that `together` lines tie to this one, including itself, in order.
pub fn tied_to(design: Design, id: FieldId) -> List<FieldId> {
  var tied = Set.of([id])
  for _ in design.groups {
    for group in design.groups {
      if group.any(member => tied.has(member)) { tied.extend(group) }
    }
  }

  tied.keys().sorted()
}

// Returns the time that all the taps take, and how many sectors and blocks are used.
pub fn cost(design: Design, blocks: [Int]) -> (Int, Int, Int) {
  sectors = blocks.map(block => block / design.card.blocks_per_sector)
  var ms = 0
  for transaction in design.transactions {
    opened = Set.of((transaction.reads + transaction.writes).map(id => sectors[id]))
    written = Set.of(transaction.writes.map(id => blocks[id]))
    var fetched = Set.of(transaction.reads.map(id => blocks[id]))
    for id, block in blocks {
      if written.has(block) and not transaction.writes.has(id) { fetched.add(block) }
    }

    ms += transaction.taps * (6 * opened.size + 3 * fetched.size + 8 * written.size)
  }

  (ms, Set.of(sectors).size, Set.of(blocks).size)
}

// Returns a design that's small enough to try in every way, and is often too tight to lay out.
pub fn small_design(seed: u64) -> Design {
  var rng = random.new(seed)
  (sectors, blocks_per_sector) = [(1, 3), (2, 1), (2, 2), (2, 2), (3, 1), (4, 1)][rng.below(6)]
  var made = Design {
    card: Card { sectors, blocks_per_sector, block_bytes: 2 },
    stations: ["a", "b", "c"],
  }

  everyone: List<Size> = [0, 1, 2]
  for id in 0..rng.between(2, 6) {
    writers = everyone.filter(_ => rng.chance(0.7))
    readers = everyone.filter(station => writers.has(station) or rng.chance(0.7))
    allowed = Access { readers: Set.of(readers), writers: Set.of(writers) }
    made.fields.push(Field { name: "f{id}", bits: rng.between(1, 12), allowed })
  }

  ids = List.filled_by(made.fields.size, id => FieldId(id))
  for _ in 0..rng.below(3) {
    if rng.chance(0.5) { made.groups.push(rng.sample(ids, 2)) }
  }

  for number in 0..rng.between(1, 5) {
    station = rng.below(3)
    reads = ids.filter(id => made.fields[id].allowed.readers.has(station) and rng.chance(0.4))
    writes = ids.filter(id => made.fields[id].allowed.writers.has(station) and rng.chance(0.4))
    taps = u32([0, 1, 2, 7, 50, 1000][rng.below(6)])
    made.transactions.push(Transaction { name: "t{number}", station, taps, reads, writes })
  }

  made
}

// Returns a map with some of the design's fields, in any blocks and with gaps between them. Now and
// then a field has another name or size, or is off the card.
pub fn small_map(design: Design, seed: u64) -> IssuedMap {
  var rng = random.stream(seed, 2), map = IssuedMap {}, ends = Map<Address, Int>()
  card = design.card
  for field in rng.sample(design.fields, rng.between(1, min(design.fields.size, 3))) {
    sector = rng.below(card.sectors) + Int(rng.chance(0.02))
    address = Address { sector, block: rng.below(card.blocks_per_sector) + Int(rng.chance(0.02)) }
    first_bit = (ends.get(address) else 0) + if rng.chance(0.4) { rng.below(6) } else { 0 }
    bits = field.bits + Int(rng.chance(0.02))
    if first_bit + bits > 8 * card.block_bytes and rng.chance(0.9) { continue }
    name = if rng.chance(0.02) { "old_{field.name}" } else { field.name }
    map.slots[name] = Slot { place: Place { address, first_bit }, bits }
    ends[address] = first_bit + bits
  }

  map
}

// Returns a design and its map for cards on which most blocks are kept, each with a few bytes to
// spare. Three or four fields are new, and the taps use those and sometimes a kept one.
pub fn second_season(seed: u64) -> (Design, IssuedMap) {
  var rng = random.new(seed), map = IssuedMap {}
  (sectors, blocks_per_sector) = [(12, 1), (7, 2), (5, 3), (4, 4)][rng.below(4)]
  var made = Design { card: Card { sectors, blocks_per_sector, block_bytes: 16 }, stations: ["a"] }
  allowed = Access { readers: Set.of([0]), writers: Set.of([0]) }
  for block in 0..sectors * blocks_per_sector {
    if block > 0 and rng.chance(0.1) { continue }
    (name, bits) = ("old{block}", 8 * rng.between(8, 13))
    address = Address { sector: block / blocks_per_sector, block: block % blocks_per_sector }
    map.slots[name] = Slot { place: Place { address, first_bit: 0 }, bits }
    made.fields.push(Field { name, bits, allowed })
  }

  new_ids = List.filled_by(rng.between(3, 4), at => FieldId(map.slots.size + at))
  for id in new_ids {
    made.fields.push(Field { name: "new{id}", bits: 8 * rng.between(2, 5), allowed })
  }

  for number in 0..rng.between(1, 3) {
    var ids = new_ids.filter(_ => rng.chance(0.8))
    if rng.chance(0.4) { ids.push(rng.below(map.slots.size)) }
    (reads, writes) = (ids.filter(_ => rng.chance(0.6)), ids.filter(_ => rng.chance(0.7)))
    taps = u32([1, 2, 7, 50, 1000][rng.below(5)])
    made.transactions.push(Transaction { name: "t{number}", station: 0, taps, reads, writes })
  }

  (made, map)
}
