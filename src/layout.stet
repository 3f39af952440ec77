// A finished layout, the rules that it has to follow, and the check that it does. The search only
// proposes a layout, so a slip there can't reach a card.
import ./design { Access, Card, Design, FieldId, StationId }

// A block's number counts from the start of its sector.
pub data Address { sector: Size, block: Size }

pub data Place { address: Address, first_bit: Size }

pub data Layout {
  // Where each field is.
  places: List<Place>,
  // Who may use each sector, by its number. The card's other sectors are unused, and nobody may use
  // them.
  grants: Map<Size, Access>,
}

pub fn Layout.address(self, id: FieldId) -> Address { @places[id].address }

pub fn Layout.grant(self, id: FieldId) -> read Access { @grants[@address(id).sector] }

// Grants each station all that it may do to every field in a sector. What only some of the fields
// allow is left out, since the card would grant it for the others too.
pub fn Layout.grant_unused(edit self, design: Design) {
  proved require is_sound(design, self)

  // Nothing moves, no station gets denied access, and none loses the access that it needs.
  claim @places == old @places
  claim is_sound(design, self)
  claim withholds_only_denied(design, self)

  var widest = Map<Size, Access>()
  for id, field in design.fields {
    invariant every sector, _ in widest { @grants.has(sector) }
    invariant every done in 0..id {
      widest.get(@places[done].address.sector) is some(access)
        and design.fields[done].allowed.readers.has_all(access.readers)
        and design.fields[done].allowed.writers.has_all(access.writers)
    }

    invariant every sector, access in widest {
      every station: StationId {
        (access.readers.has(station) or denies_reading(design, self, sector, station))
          and (access.writers.has(station) or denies_writing(design, self, sector, station))
      }
    }

    edit grant = widest.get_or_insert(@address(id).sector, field.allowed)
    grant.readers = grant.readers.intersection(field.allowed.readers)
    grant.writers = grant.writers.intersection(field.allowed.writers)
  }

  @grants = widest
}

pub spec fn is_sound(design: Design, layout: Layout) -> Bool {
  fits_card(design, layout)
    and has_no_overlap(design, layout)
    and leaks_nothing(design, layout)
    and keeps_groups_whole(design, layout)
    and allows_transactions(design, layout)
}

// Every field is inside one block that the card has.
spec fn fits_card(design: Design, layout: Layout) -> Bool {
  layout.places.size == design.fields.size
    and (every sector, _ in layout.grants { sector < design.card.sectors })
    and every id, place in layout.places {
      layout.grants.has(place.address.sector)
        and place.address.block < design.card.blocks_per_sector
        and place.first_bit + design.fields[id].bits <= 8 * design.card.block_bytes
    }
}

// No bit belongs to two fields.
pub spec fn has_no_overlap(design: Design, layout: Layout) -> Bool {
  every a in 0..design.fields.size {
    every b in 0..a {
      if layout.places[a].address == layout.places[b].address {
        layout.places[a].first_bit + design.fields[a].bits <= layout.places[b].first_bit
          or layout.places[b].first_bit + design.fields[b].bits <= layout.places[a].first_bit
      }
    }
  }
}

spec fn is_placed(layout: Layout, id: FieldId) -> Bool { id < layout.places.size }

// What the card lets a station do to a field, which depends only on the field's sector.
spec fn can_read(layout: Layout, station: StationId, id: FieldId) -> Bool {
  is_placed(layout, id) and layout.grants[layout.places[id].address.sector].readers.has(station)
}

spec fn can_write(layout: Layout, station: StationId, id: FieldId) -> Bool {
  is_placed(layout, id) and layout.grants[layout.places[id].address.sector].writers.has(station)
}

// No station can read or write a field that it was denied.
spec fn leaks_nothing(design: Design, layout: Layout) -> Bool {
  every id, field in design.fields {
    every station: StationId {
      (field.allowed.readers.has(station) or not can_read(layout, station, id))
        and (field.allowed.writers.has(station) or not can_write(layout, station, id))
    }
  }
}

// A station is only kept from reading or writing a field if that's denied for one in its sector.
spec fn withholds_only_denied(design: Design, layout: Layout) -> Bool {
  every id, place in layout.places {
    sector = place.address.sector
    every station: StationId {
      (can_read(layout, station, id) or denies_reading(design, layout, sector, station))
        and (can_write(layout, station, id) or denies_writing(design, layout, sector, station))
    }
  }
}

// The sector holds a field that the station may not read.
spec fn denies_reading(design: Design, layout: Layout, sector: Size, station: StationId) -> Bool {
  any id, field in design.fields {
    layout.places[id].address.sector == sector and not field.allowed.readers.has(station)
  }
}

spec fn denies_writing(design: Design, layout: Layout, sector: Size, station: StationId) -> Bool {
  any id, field in design.fields {
    layout.places[id].address.sector == sector and not field.allowed.writers.has(station)
  }
}

// Any two fields that must change together are in the same block.
pub spec fn keeps_groups_whole(design: Design, layout: Layout) -> Bool {
  every group in design.groups {
    every a in group {
      every b in group {
        is_placed(layout, a)
          and is_placed(layout, b)
          and layout.places[a].address == layout.places[b].address
      }
    }
  }
}

// The card lets each station do its transactions. To write a field, it has to be able to read the
// block too.
spec fn allows_transactions(design: Design, layout: Layout) -> Bool {
  every transaction in design.transactions {
    (every id in transaction.reads { can_read(layout, transaction.station, id) })
      and every id in transaction.writes {
        can_read(layout, transaction.station, id) and can_write(layout, transaction.station, id)
      }
  }
}

pub fn Layout.passes_check(self, design: Design) -> Bool {
  claim if result { is_sound(design, self) }

  @check_bounds(design)
    and @check_overlaps(design)
    and @check_denials(design)
    and @check_groups(design)
    and @check_transactions(design)
}

fn Layout.end_bit(self, design: Design, id: FieldId) -> Int {
  @places[id].first_bit + design.fields[id].bits
}

fn Layout.check_bounds(self, design: Design) -> Bool {
  claim if result { fits_card(design, self) }

  card = design.card
  if @places.size != design.fields.size { return false }
  if @grants.any((sector, _) => sector >= card.sectors) { return false }
  for id, place in @places {
    if not @grants.has(place.address.sector) { return false }
    if place.address.block >= card.blocks_per_sector { return false }
    if @end_bit(design, id) > card.block_bits() { return false }
  }

  true
}

fn Layout.check_overlaps(self, design: Design) -> Bool {
  require @places.size == design.fields.size
  claim if result { has_no_overlap(design, self) }

  for a, place in @places {
    for b, other in @places[..a] {
      if place.address != other.address { continue }
      if place.first_bit < @end_bit(design, b) and other.first_bit < @end_bit(design, a) {
        return false
      }
    }
  }

  true
}

fn Layout.check_denials(self, design: Design) -> Bool {
  claim if result { leaks_nothing(design, self) }

  for id, field in design.fields {
    if not field.allowed.readers.has_all(@grant(id).readers) { return false }
    if not field.allowed.writers.has_all(@grant(id).writers) { return false }
  }

  true
}

fn Layout.check_groups(self, design: Design) -> Bool {
  claim if result { keeps_groups_whole(design, self) }

  design.groups.all(group => group.all(id => @address(id) == @address(group[0])))
}

fn Layout.check_transactions(self, design: Design) -> Bool {
  claim if result { allows_transactions(design, self) }

  design.transactions.all(transaction => {
    station = transaction.station
    transaction.reads.all(id => @grant(id).readers.has(station)) and transaction.writes.all(id => {
      @grant(id).readers.has(station) and @grant(id).writers.has(station)
    })
  })
}
