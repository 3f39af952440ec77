// The map of the cards that are already issued. It goes by names, since its fields and stations
// needn't be in today's design.
import ./design { Access, Card, Design, FieldId }
import ./layout { Address, Layout, Place, is_sound }

// The bits that a field has on the issued cards.
pub data Slot { place: Place, bits: Size }

pub fn Slot.end_bit(self) -> Int { @place.first_bit + @bits }

pub fn Slot.is_on(self, card: Card) -> Bool {
  @place.address.sector < card.sectors
    and @place.address.block < card.blocks_per_sector
    and @end_bit() <= card.block_bits()
}

pub data Grant { readers: Set<Text>, writers: Set<Text> }

pub fn Grant.of(design: Design, access: Access) -> Grant {
  Grant {
    readers: Set.of(access.readers.map(id => design.stations[id])),
    writers: Set.of(access.writers.map(id => design.stations[id])),
  }
}

// What a map says of itself under its heading: the card that it's for, and how many fields it has.
pub data CardLine { card: Card, field_count: Size, line_number: Int }

// Without `--keep` there's none, which isn't the same as an empty one. A MAP that lists no fields
// still has cards to bring up to date, so the changes to them are printed.
pub data IssuedMap {
  // Older maps have none, and one that's written by hand needn't.
  card_line: CardLine? = none,
  slots: Map<Text, Slot> = Map(),
  grants: Map<Size, Grant> = Map(),
}

// The design's fields that are on the issued cards. Its other fields are new.
pub type KeptFields = Map<FieldId, Slot>

pub fn IssuedMap.kept_fields(self, design: Design) -> KeptFields {
  claim every id, field in design.fields { result.get(id) == @slots.get(field.name) }

  var kept = Map<FieldId, Slot>()
  for id, field in design.fields {
    invariant every done in 0..id { kept.get(done) == @slots.get(design.fields[done].name) }
    invariant every other, _ in kept { other < id }

    if @slots.get(field.name) is some(slot) { kept[id] = slot }
  }

  kept
}

// Returns the bit after the last one that's kept in this block, which is where new fields start.
pub fn IssuedMap.end_of(self, address: Address) -> Int {
  claim every _, slot in @slots {
    slot.place.address != address or slot.place.first_bit + slot.bits <= result
  }

  claim result == 0 or any _, slot in @slots {
    slot.place.address == address and slot.place.first_bit + slot.bits == result
  }

  var end = 0
  for _, slot in @slots {
    if slot.place.address == address { end = max(end, slot.end_bit()) }
  }

  end
}

// Every field of the map is at exactly the bits that it had. Every other field is in another block,
// or after the last kept bit of its own.
pub spec fn keeps(design: Design, issued: IssuedMap, layout: Layout) -> Bool {
  layout.places.size == design.fields.size
    and (every name, _ in issued.slots {
      any field in design.fields { field.name == name }
    })
    and every id, field in design.fields {
      if issued.slots.get(field.name) is some(slot) {
        layout.places[id] == slot.place and field.bits == slot.bits
      } else {
        follows_kept_bits(issued, layout.places[id])
      }
    }
}

spec fn follows_kept_bits(issued: IssuedMap, place: Place) -> Bool {
  every _, slot in issued.slots {
    slot.place.address != place.address or slot.place.first_bit + slot.bits <= place.first_bit
  }
}

// The map has the number of fields that its card line says, and the card is no larger than there.
pub spec fn suits_card_line(card: Card, issued: IssuedMap) -> Bool {
  if issued.card_line is some(line) {
    issued.slots.size == line.field_count
      and card.sectors <= line.card.sectors
      and card.blocks_per_sector <= line.card.blocks_per_sector
      and card.block_bytes <= line.card.block_bytes
  }
}

// Every field is at bits that the issued cards have, if the map says what card they are.
pub spec fn is_on_issued_cards(design: Design, issued: IssuedMap, layout: Layout) -> Bool {
  if issued.card_line is some(line) {
    every id, place in layout.places {
      place.address.sector < line.card.sectors
        and place.address.block < line.card.blocks_per_sector
        and place.first_bit + design.fields[id].bits <= 8 * line.card.block_bytes
    }
  }
}

// An issued card is never misread: each of its bits belongs to the field that it did, and no other.
pub proof fn no_bit_changes_hands(
  design: Design,
  issued: IssuedMap,
  layout: Layout,
  name: Text,
  bit: Int,
) {
  require is_sound(design, layout), keeps(design, issued, layout), issued.slots.has(name)

  spec slot = issued.slots[name]
  claim if slot.place.first_bit <= bit < slot.place.first_bit + slot.bits {
    every id, place in layout.places {
      (design.fields[id].name == name)
        == (place.address == slot.place.address
          and place.first_bit <= bit < place.first_bit + design.fields[id].bits)
    }
  }
}

pub fn IssuedMap.is_kept_by(self, design: Design, layout: Layout) -> Bool {
  claim if result { keeps(design, self, layout) }

  if layout.places.size != design.fields.size { return false }
  for id, field in design.fields {
    place = layout.places[id]
    if @slots.get(field.name) is some(slot) {
      if place != slot.place or field.bits != slot.bits { return false }
    } else if place.first_bit < @end_of(place.address) {
      return false
    }
  }

  names = Set.of(design.fields.map(field => field.name))
  @slots.all((name, _) => names.has(name))
}
