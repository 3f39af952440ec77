// The answer when no layout is found, the rules that it has to follow, and the check that it does.
import ./bundles { Clash }
import ./design { Access, Design, FieldId, StationId, Transaction }

pub type Obstacle =
  // No layout can get around these two.
  | wider_than_block
  | clash(Clash)
  // These two describe the fullest card that the search found.
  | no_sector_to_share
  | no_room

pub data Unplaced { fields: List<FieldId>, bits: Size, obstacle: Obstacle }

// The fields in each block of a sector, leaving out its empty blocks.
pub data UsedSector { blocks: List<List<FieldId>> }

pub data NoLayout {
  unplaced: List<Unplaced>,
  // The fullest card that the search found, which shows that the other fields do fit.
  sectors: List<UsedSector>,
}

pub spec fn is_truthful(design: Design, failure: NoLayout) -> Bool {
  lists_each_field_once(design, parts(failure))
    and splits_no_group(design, parts(failure))
    and others_fit(design, failure.sectors)
}

// The fields of each block, and of each entry that's left out.
spec fn parts(failure: NoLayout) -> [[FieldId]] {
  failure.sectors.flat_map(sector => sector.blocks) + failure.unplaced.map(entry => entry.fields)
}

// Every field is either named or on the card, and never both.
spec fn lists_each_field_once(design: Design, lists: [[FieldId]]) -> Bool {
  listed = lists.flat_map(ids => ids)
  (every id in listed { id < design.fields.size })
    and every id in 0..design.fields.size { listed.count(other => other == id) == 1 }
}

// Fields that must change together are named together, or else share a block.
spec fn splits_no_group(design: Design, lists: [[FieldId]]) -> Bool {
  every group in design.groups {
    every ids in lists {
      (every id in group { ids.has(id) }) or every id in group { not ids.has(id) }
    }
  }
}

// The fields that aren't named fit on the card, with no station given denied access.
spec fn others_fit(design: Design, sectors: [UsedSector]) -> Bool {
  sectors.size <= design.card.sectors and every sector in sectors {
    sector.blocks.size <= design.card.blocks_per_sector
      and (every block in sector.blocks { width(design, block) <= 8 * design.card.block_bytes })
      and exposes_nothing(design, contents(sector), contents(sector))
  }
}

spec fn contents(sector: UsedSector) -> [FieldId] { sector.blocks.flat_map(ids => ids) }

spec fn width(design: Design, ids: [FieldId]) -> Int {
  ids.sum(id => if id < design.fields.size { design.fields[id].bits } else { 0 })
}

// Whatever a transaction does to one of `used`, its station may do to all of `neighbors`.
spec fn exposes_nothing(design: Design, used: [FieldId], neighbors: [FieldId]) -> Bool {
  every id in neighbors {
    id < design.fields.size and every station: StationId {
      (design.fields[id].allowed.readers.has(station) or not must_read(design, station, used))
        and (design.fields[id].allowed.writers.has(station)
          or not must_write(design, station, used))
    }
  }
}

spec fn must_read(design: Design, station: StationId, ids: [FieldId]) -> Bool {
  any transaction in design.transactions {
    transaction.station == station
      and (transaction.reads.any(id => ids.has(id)) or transaction.writes.any(id => ids.has(id)))
  }
}

spec fn must_write(design: Design, station: StationId, ids: [FieldId]) -> Bool {
  any transaction in design.transactions {
    transaction.station == station and transaction.writes.any(id => ids.has(id))
  }
}

pub fn NoLayout.passes_check(self, design: Design) -> Bool {
  claim if result { is_truthful(design, self) }

  lists = @sectors.flat_map(sector => sector.blocks) + @unplaced.map(entry => entry.fields)
  check_listed_once(design, lists) and check_groups(design, lists) and check_fit(design, @sectors)
}

fn check_listed_once(design: Design, lists: [List<FieldId>]) -> Bool {
  claim if result { lists_each_field_once(design, lists) }

  listed = lists.flat_map(ids => ids)
  for id in 0..design.fields.size {
    if listed.count(other => other == id) != 1 { return false }
  }

  listed.all(id => id < design.fields.size)
}

fn check_groups(design: Design, lists: [List<FieldId>]) -> Bool {
  claim if result { splits_no_group(design, lists) }

  design.groups.all(group => {
    lists.all(ids => not group.any(id => ids.has(id)) or group.all(id => ids.has(id)))
  })
}

fn check_fit(design: Design, sectors: [UsedSector]) -> Bool {
  claim if result { others_fit(design, sectors) }

  for sector in sectors {
    if sector.blocks.size > design.card.blocks_per_sector { return false }
    for block in sector.blocks {
      if total_bits(design, block) > design.card.block_bits() { return false }
    }

    ids = sector.blocks.flat_map(block => block)
    if not all_allow(design, ids, needed_access(design, ids)) { return false }
  }

  sectors.size <= design.card.sectors
}

fn total_bits(design: Design, ids: [FieldId]) -> Int {
  claim result == width(design, ids)

  ids.sum(id => design.fields[id].bits)
}

// Returns what a sector has to grant if it holds these fields.
fn needed_access(design: Design, ids: [FieldId]) -> Access {
  claim every station: StationId {
    result.readers.has(station) == must_read(design, station, ids)
  }

  claim every station: StationId {
    result.writers.has(station) == must_write(design, station, ids)
  }

  var access = Access {}
  for transaction in design.transactions {
    writes = transaction.writes.any(id => ids.has(id))
    if writes { access.writers.add(transaction.station) }
    if writes or transaction.reads.any(id => ids.has(id)) {
      access.readers.add(transaction.station)
    }
  }

  access
}

fn all_allow(design: Design, ids: [FieldId], access: Access) -> Bool {
  ids.all(id => {
    allowed = design.fields[id].allowed
    allowed.readers.has_all(access.readers) and allowed.writers.has_all(access.writers)
  })
}
