// The map of the cards that are already issued. It goes by names, since its fields and stations
// needn't be in today's design.
import ./layout { Place }

// The bits that a field has on the issued cards.
pub data Slot { place: Place, bits: Size }

pub fn Slot.end_bit(self) -> Int { @place.first_bit + @bits }

pub data Grant { readers: Set<Text>, writers: Set<Text> }

// An empty map keeps nothing, as when no cards have been issued.
pub data IssuedMap { slots: Map<Text, Slot> = Map(), grants: Map<Size, Grant> = Map() }
