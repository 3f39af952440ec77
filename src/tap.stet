// The steps that a station takes for one transaction, and how long they take.
import ./design { FieldId, Transaction }
import ./layout { Address, Layout }

pub const open_ms = 6
pub const read_ms = 3
pub const write_ms = 8

// A station opens the sectors, then reads, and then writes, since what it writes may depend on
// anything that it read.
pub data Tap { opens: List<Size>, reads: List<Address>, writes: List<Address> }

pub fn Tap.ms(self) -> Int {
  open_ms * @opens.size + read_ms * @reads.size + write_ms * @writes.size
}

pub fn Tap.plan(layout: Layout, transaction: Transaction) -> Tap {
  // The lists have every block that the transaction needs, and it writes no other.
  claim every id in transaction.reads { result.reads.has(layout.address(id)) }
  claim every id in transaction.writes { result.writes.has(layout.address(id)) }
  claim every address in result.writes {
    any id in transaction.writes { layout.address(id) == address }
  }

  // A write never wipes out a field that shares the block, because the block is read first.
  claim every id, place in layout.places {
    if result.writes.has(place.address) {
      transaction.writes.has(id) or result.reads.has(place.address)
    }
  }

  // Every sector that it uses is open.
  claim every address in result.reads { result.opens.has(address.sector) }
  claim every address in result.writes { result.opens.has(address.sector) }

  writes = blocks_of(layout, transaction.writes)
  var reads = blocks_of(layout, transaction.reads)
  for id, place in layout.places {
    if writes.has(place.address) and not transaction.writes.has(id) {
      reads.push_unique(place.address)
    }
  }

  Tap { opens: sectors_of(reads + writes), reads, writes }
}

// Lists each block where the last of its fields is named. So a field that's named last, such as a
// mark that the transaction is complete, is never written before the others.
fn blocks_of(layout: Layout, ids: [FieldId]) -> List<Address> {
  var blocks = List<Address>()
  for id in reverse ids { blocks.push_unique(layout.address(id)) }
  blocks.reversed()
}

fn sectors_of(blocks: [Address]) -> List<Size> {
  var sectors = List<Size>()
  for address in blocks { sectors.push_unique(address.sector) }
  sectors
}
