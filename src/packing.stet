// A card that's being filled with bundles. Sectors and blocks are only added as they're used, so
// the card's size doesn't affect the time or the memory.
import ./bundles { Bundle, BundleId, Terms }
import ./design { Card }
import ./layout { Address }

pub data Block { members: List<BundleId> = [], used_bits: Int = 0 }

pub data Sector {
  blocks: List<Block> = [],
  bundle_count: Int = 0,
  terms: Terms = Terms.none(),
  has_stale_terms: Bool = false,
}

pub type Packing {
  pub readonly card: Card,
  pub readonly bundles: [Bundle],
  pub readonly sectors: List<Sector> = [],
  // Where each bundle is, if it's on the card.
  pub readonly homes: List<Address?>,
}

// Each bundle has to fit in an empty card.
pub fn Packing.new(card: Card, bundles: [Bundle]) -> Packing {
  Packing { card, bundles, homes: List.filled(bundles.size, none) }
}

// Calls `visit` with each block that could take the bundle, and the bits that it would have left.
// Empty sectors are all alike, as are the empty blocks of one sector, so it only visits the first.
pub inline fn Packing.each_spot(self, id: BundleId, visit: fn(Address, Int)) {
  bundle = @bundles[id]
  room = @card.block_bits() - bundle.bits
  var empty_sector = @sectors.size
  for sector_number, sector in @sectors {
    if sector.bundle_count == 0 {
      empty_sector = min(empty_sector, sector_number)
    } else if sector.terms.can_share(bundle.terms) {
      var empty_block = sector.blocks.size
      for block_number, block in sector.blocks {
        if block.members.is_empty() {
          empty_block = min(empty_block, block_number)
        } else if block.used_bits <= room {
          visit(Address { sector: sector_number, block: block_number }, room - block.used_bits)
        }
      }

      if empty_block < @card.blocks_per_sector {
        visit(Address { sector: sector_number, block: empty_block }, room)
      }
    }
  }

  if empty_sector < @card.sectors { visit(Address { sector: empty_sector, block: 0 }, room) }
}

pub fn Packing.put(edit self, id: BundleId, address: Address) {
  require @homes[id] is none

  bundle = @bundles[id]
  while @sectors.size <= address.sector { @sectors.push(Sector {}) }
  edit sector = @sectors[address.sector]
  sector.bundle_count += 1
  sector.terms.add(bundle.terms)

  while sector.blocks.size <= address.block { sector.blocks.push(Block {}) }
  edit block = sector.blocks[address.block]
  block.members.push(id)
  block.used_bits += bundle.bits
  @homes[id] = address
}

// Takes these bundles off the card, if they're on it.
pub fn Packing.take_out(edit self, ids: [BundleId]) {
  for id in ids {
    address = @homes[id].take() else continue
    edit sector = @sectors[address.sector]
    sector.bundle_count -= 1
    sector.has_stale_terms = true

    edit block = sector.blocks[address.block]
    _ = block.members.swap_remove(block.members.find(id) else panic("a bundle is in its home"))
    block.used_bits -= @bundles[id].bits
  }

  // One bundle's terms can't be subtracted, so a sector's are added up again from what's left.
  for edit sector in @sectors {
    if not replace(edit sector.has_stale_terms, false) { continue }
    sector.terms.clear()
    for block in sector.blocks {
      for id in block.members { sector.terms.add(@bundles[id].terms) }
    }
  }
}

// Returns a score that's higher when the free bits are gathered in a few blocks.
pub fn Packing.tightness(self) -> F64 {
  @sectors.sum(sector => sector.blocks.sum(block => F64(block.used_bits).powi(2)))
}

pub fn Packing.left_out(self) -> List<BundleId> {
  List.filled_by(@homes.size, id => BundleId(id)).filter(id => @homes[id] is none)
}
