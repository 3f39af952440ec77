// A card that's being filled with bundles, and a running total of the time that its taps take.
// Sectors and blocks are only added as they're used, so the card's size doesn't affect the time or
// the memory.
import ./bundles { Bundle, BundleId, Terms }
import ./design { Card }
import ./layout { Address }
import ./tap { open_ms, read_ms, write_ms }

// How many of a block's bundles one transaction uses, writes and replaces.
type Tally { used: i32 = 0, written: i32 = 0, replaced: i32 = 0 }

pub type Block {
  pub readonly members: List<BundleId> = [],
  used_bits: Int = 0,
  // This has an item for each transaction.
  tallies: List<Tally>,
  // The taps that replace the whole block, and so needn't read it.
  blind_taps: Int = 0,
}

pub type Sector {
  pub readonly blocks: List<Block> = [],
  pub readonly terms: Terms = Terms.none(),
  has_stale_terms: Bool = false,
  bundle_count: Int = 0,
  // How many of the sector's bundles each transaction uses.
  used: List<i32>,
}

// If the card has room for them, the last sector is empty, and so is each sector's last block.
pub type Packing {
  pub readonly card: Card,
  pub readonly bundles: [Bundle],
  pub readonly transaction_count: Size,
  pub readonly sectors: List<Sector> = [],
  // Where each bundle is, if it's on the card.
  pub readonly homes: List<Address?>,
  pub readonly total_ms: Int = 0,
  pub readonly sectors_used: Int = 0,
  pub readonly blocks_used: Int = 0,
}

// Each bundle has to fit in an empty card, and the kept ones have to fit where they are. Those are
// put down here, in sectors and blocks that are numbered from 0 whatever the issued cards call
// them.
pub fn Packing.new(card: Card, bundles: [Bundle], transaction_count: Size) -> Packing {
  var packed = Packing { card, bundles, transaction_count, homes: List.filled(bundles.size, none) }
  packed.reach(Address { sector: 0, block: 0 })
  kept = packed.left_out().filter(id => not bundles[id].is_movable())
  for sector, ids in kept.group_by(id => bundles[id].kept_at?.sector).values() {
    for block, id in ids { packed.put(id, Address { sector, block }) }
  }

  packed
}

// Adds sectors and blocks up to this address, if the card has it.
fn Packing.reach(edit self, address: Address) {
  if address.sector >= @card.sectors or address.block >= @card.blocks_per_sector { return }
  while @sectors.size <= address.sector {
    @sectors.push(Sector { used: List.filled(@transaction_count, i32(0)) })
  }

  edit blocks = @sectors[address.sector].blocks
  while blocks.size <= address.block {
    blocks.push(Block { tallies: List.filled(@transaction_count, Tally {}) })
  }
}

// Calls `visit` with each block that could take the bundle, and the bits that it would have left.
// Empty sectors are all alike, as are the empty blocks of one sector, so it only visits the first.
pub inline fn Packing.each_spot(self, id: BundleId, visit: fn(Address, Int)) {
  bundle = @bundles[id]
  room = @card.block_bits() - bundle.bits
  var saw_empty_sector = false
  for sector_number, sector in @sectors {
    if sector.bundle_count == 0 and replace(edit saw_empty_sector, true) { continue }
    if not sector.terms.can_share(bundle.terms) { continue }
    var saw_empty_block = false
    for block_number, block in sector.blocks {
      if block.used_bits > room { continue }
      if block.members.is_empty() and replace(edit saw_empty_block, true) { continue }
      visit(Address { sector: sector_number, block: block_number }, room - block.used_bits)
    }
  }
}

// Returns how much the total time would grow if the bundle were put here.
pub fn Packing.added_ms(self, id: BundleId, address: Address) -> Int {
  sector = @sectors[address.sector]
  block = sector.blocks[address.block]

  // The taps that replaced the whole block have to read it now, unless they replace this too.
  var opens = 0, reads = block.blind_taps, writes = 0
  for use in @bundles[id].uses {
    taps = Int(use.taps)
    tally = block.tallies[use.transaction]
    opens += taps * Int(sector.used[use.transaction] == 0)
    reads += taps
      * (Int(tally.used == 0) - Int(use.replaces & (tally.replaced == block.members.size)))
    writes += taps * Int(use.writes & (tally.written == 0))
  }

  open_ms * opens + read_ms * reads + write_ms * writes
}

pub fn Packing.put(edit self, id: BundleId, address: Address) {
  require @homes[id] is none

  @reach(Address { ..address, block: address.block + 1 })
  @reach(Address { sector: address.sector + 1, block: 0 })
  @total_ms += @added_ms(id, address)
  @homes[id] = address

  edit sector = @sectors[address.sector]
  sector.terms.add(@bundles[id].terms)
  edit members = sector.blocks[address.block].members
  @sectors_used += Int(sector.bundle_count == 0)
  @blocks_used += Int(members.is_empty())
  members.push(id)
  @recount(id, address, 1)
}

// Takes these bundles off the card, if they're on it.
pub fn Packing.take_out(edit self, ids: [BundleId]) {
  for id in ids {
    address = @homes[id].take() else continue
    edit sector = @sectors[address.sector]
    sector.has_stale_terms = true
    edit members = sector.blocks[address.block].members
    _ = members.swap_remove(members.find(id) else panic("a bundle is in its home"))
    @sectors_used -= Int(sector.bundle_count == 1)
    @blocks_used -= Int(members.is_empty())
    @recount(id, address, -1)
    @total_ms -= @added_ms(id, address)
  }

  // One bundle's terms can't be subtracted, so a sector's are added up again from what's left.
  for edit sector in @sectors {
    if not replace(edit sector.has_stale_terms, false) { continue }
    sector.terms.clear()
    for block in sector.blocks {
      for id in block.members { sector.terms.add(@bundles[id].terms) }
    }
  }
}

// Goes back to the homes that this packing had earlier.
pub fn Packing.restore(edit self, homes: [Address?]) {
  @take_out(List.filled_by(homes.size, id => BundleId(id)))
  for id, home in homes {
    if home is some(address) { @put(id, address) }
  }
}

// Updates the counts after a bundle has joined a block's members or left them.
fn Packing.recount(edit self, id: BundleId, address: Address, change: i32) {
  edit sector = @sectors[address.sector]
  sector.bundle_count += change
  for use in @bundles[id].uses { sector.used[use.transaction] += change }

  edit block = sector.blocks[address.block]
  block.used_bits += Int(change) * @bundles[id].bits
  for use in @bundles[id].uses {
    edit tally = block.tallies[use.transaction]
    tally.used += change
    if use.writes { tally.written += change }
    if use.replaces { tally.replaced += change }
  }

  // A transaction that replaces the whole block is among the uses of any one member.
  block.blind_taps = 0
  member = block.members.first() else return
  for use in @bundles[member].uses {
    if block.tallies[use.transaction].replaced == block.members.size {
      block.blind_taps += use.taps
    }
  }
}

// Less is better: first the time, then the sectors that are used, and then the blocks.
pub fn Packing.cost(self) -> (Int, Int, Int) { (@total_ms, @sectors_used, @blocks_used) }

// Returns a score that's higher when the free bits are gathered in a few blocks.
pub fn Packing.tightness(self) -> F64 {
  @sectors.sum(sector => sector.blocks.sum(block => F64(block.used_bits).powi(2)))
}

// Returns the bundles that the search may move.
pub fn Packing.movable(self) -> List<BundleId> {
  List.filled_by(@bundles.size, id => BundleId(id)).filter(id => @bundles[id].is_movable())
}

pub fn Packing.left_out_bits(self) -> Int { @left_out().sum(id => @bundles[id].bits) }

pub fn Packing.left_out(self) -> List<BundleId> {
  List.filled_by(@homes.size, id => BundleId(id)).filter(id => @homes[id] is none)
}
