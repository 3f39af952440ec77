// The steps that a station takes for one transaction, and how long they take.
import ./design { Design, FieldId, Transaction }
import ./layout { Address, Layout, is_sound }

pub const open_ms = 6
pub const read_ms = 3
pub const write_ms = 8

// A station opens the sectors, then reads, and then writes, since what it writes may depend on
// anything that it read.
pub data Tap { opens: List<Size>, reads: List<Address>, writes: List<Address> }

pub fn Tap.ms(self) -> Int {
  open_ms * @opens.size + read_ms * @reads.size + write_ms * @writes.size
}

pub fn Tap.plan(layout: Layout, transaction: Transaction) -> Tap {
  // The lists have every block that the transaction needs, and it writes no other.
  claim every id in transaction.reads { result.reads.has(layout.address(id)) }
  claim every id in transaction.writes { result.writes.has(layout.address(id)) }
  claim every address in result.writes {
    any id in transaction.writes { layout.address(id) == address }
  }

  // A write never wipes out a field that shares the block, because the block is read first.
  claim every id, place in layout.places {
    if result.writes.has(place.address) {
      transaction.writes.has(id) or result.reads.has(place.address)
    }
  }

  // Every sector that it uses is open.
  claim every address in result.reads { result.opens.has(address.sector) }
  claim every address in result.writes { result.opens.has(address.sector) }

  // It reads and opens nothing that it doesn't need, and takes no step twice.
  claim every address in result.reads { needs_reading(layout, transaction, address) }
  claim every sector in result.opens {
    any id in transaction.reads + transaction.writes { layout.address(id).sector == sector }
  }

  claim result.opens.all_distinct(sector => sector)
  claim result.reads.all_distinct(address => address)
  claim result.writes.all_distinct(address => address)

  // Blocks are written in the order of the last field that's named in each.
  claim is_in_order(layout, transaction.writes, result.writes)

  // A tap that ends before its last write hasn't changed the field that's named last.
  claim if transaction.writes.last() is some(mark) {
    every step, address in result.writes {
      (address == layout.address(mark)) == (step == result.writes.size - 1)
    }
  }

  writes = blocks_of(layout, transaction.writes)
  var reads = blocks_of(layout, transaction.reads)
  for id, place in layout.places {
    if writes.has(place.address) and not transaction.writes.has(id) {
      reads.push_unique(place.address)
    }
  }

  Tap { opens: sectors_of(reads + writes), reads, writes }
}

pub proof fn steps_are_allowed(design: Design, layout: Layout, transaction: Transaction) {
  require is_sound(design, layout), design.transactions.has(transaction)

  spec station = transaction.station

  // The card refuses none of a station's steps.
  claim if Tap.plan(layout, transaction) returns tap {
    (every sector in tap.opens { layout.grants[sector].readers.has(station) })
      and (every address in tap.reads { layout.grants[address.sector].readers.has(station) })
      and every address in tap.writes { layout.grants[address.sector].writers.has(station) }
  }

  // No station is told to open a sector or write a block that holds a field which it's denied.
  claim if Tap.plan(layout, transaction) returns tap {
    every id, field in design.fields {
      (field.allowed.readers.has(station) or not tap.opens.has(layout.places[id].address.sector))
        and (field.allowed.writers.has(station) or not tap.writes.has(layout.places[id].address))
    }
  }
}

// A tap's steps, and so its time, don't depend on what's granted.
pub proof fn grants_change_no_step(a: Layout, b: Layout, transaction: Transaction) {
  require a.places == b.places

  claim Tap.plan(a, transaction) == Tap.plan(b, transaction)
}

// The block holds a field that the transaction reads, or it's written and holds one to be kept.
spec fn needs_reading(layout: Layout, transaction: Transaction, address: Address) -> Bool {
  is_read = any id in transaction.reads { is_in_block(layout, id, address) }
  is_written = any id in transaction.writes { is_in_block(layout, id, address) }
  has_other = any id, place in layout.places {
    place.address == address and not transaction.writes.has(id)
  }

  is_read or (is_written and has_other)
}

spec fn is_in_order(layout: Layout, ids: [FieldId], blocks: [Address]) -> Bool {
  every later in 0..blocks.size {
    every earlier in 0..later {
      last_named(layout, ids, blocks[earlier]) < last_named(layout, ids, blocks[later])
    }
  }
}

// The position in `ids` of the last field that's in this block.
spec fn last_named(layout: Layout, ids: [FieldId], address: Address) -> Int {
  ids.find_last_where(id => is_in_block(layout, id, address)) else -1
}

spec fn is_in_block(layout: Layout, id: FieldId, address: Address) -> Bool {
  id < layout.places.size and layout.places[id].address == address
}

// Lists each block where the last of its fields is named. So a field that's named last, such as a
// mark that the transaction is complete, is never written before the others.
fn blocks_of(layout: Layout, ids: [FieldId]) -> List<Address> {
  claim every id in ids {
    any address in result { is_in_block(layout, id, address) }
  }

  claim every address in result {
    any id in ids { is_in_block(layout, id, address) }
  }

  claim is_in_order(layout, ids, result)

  var blocks = List<Address>()
  for at, id in reverse ids {
    invariant every done in at..ids.size {
      ids[done] < layout.places.size and blocks.has(layout.places[ids[done]].address)
    }

    invariant every address in blocks { last_named(layout, ids, address) >= at }
    invariant every later in 0..blocks.size {
      every earlier in 0..later {
        last_named(layout, ids, blocks[earlier]) > last_named(layout, ids, blocks[later])
      }
    }

    blocks.push_unique(layout.address(id))
  }

  blocks.reversed()
}

fn sectors_of(blocks: [Address]) -> List<Size> {
  claim every address in blocks { result.has(address.sector) }
  claim every sector in result {
    any address in blocks { address.sector == sector }
  }

  claim result.all_distinct(sector => sector)

  var sectors = List<Size>()
  for address in blocks { sectors.push_unique(address.sector) }
  sectors
}
