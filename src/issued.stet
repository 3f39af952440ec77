// The map of the cards that are already issued. It goes by names, since its fields and stations
// needn't be in today's design.
import ./design { Card, Design, FieldId }
import ./layout { Address, Place }

// The bits that a field has on the issued cards.
pub data Slot { place: Place, bits: Size }

pub fn Slot.end_bit(self) -> Int { @place.first_bit + @bits }

pub fn Slot.is_on(self, card: Card) -> Bool {
  @place.address.sector < card.sectors
    and @place.address.block < card.blocks_per_sector
    and @end_bit() <= card.block_bits()
}

pub data Grant { readers: Set<Text>, writers: Set<Text> }

// An empty map keeps nothing, as when no cards have been issued.
pub data IssuedMap { slots: Map<Text, Slot> = Map(), grants: Map<Size, Grant> = Map() }

// The design's fields that are on the issued cards. Its other fields are new.
pub type KeptFields = Map<FieldId, Slot>

pub fn IssuedMap.kept_fields(self, design: Design) -> KeptFields {
  var kept = Map<FieldId, Slot>()
  for id, field in design.fields {
    if @slots.get(field.name) is some(slot) { kept[id] = slot }
  }

  kept
}

// Returns the bit after the last one that's kept in this block, which is where new fields start.
pub fn IssuedMap.end_of(self, address: Address) -> Int {
  var end = 0
  for _, slot in @slots {
    if slot.place.address == address { end = max(end, slot.end_bit()) }
  }

  end
}
