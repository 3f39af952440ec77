// The rules that the answer has to follow when no layout is found, and what follows from them.
part of failure

pub spec fn is_truthful(design: Design, failure: NoLayout) -> Bool {
  lists_each_field_once(design, parts(failure))
    and splits_no_group(design, parts(failure))
    and leaves_kept_alone(failure)
    and others_fit(design, failure.kept, failure.sectors)
    and every entry in failure.unplaced { is_explained(design, failure, entry) }
}

// The fields of each block, and of each entry that's left out.
spec fn parts(failure: NoLayout) -> [[FieldId]] {
  failure.sectors.flat_map(sector => sector.blocks) + failure.unplaced.map(entry => entry.fields)
}

// Every field is either named or on the card, and never both.
spec fn lists_each_field_once(design: Design, lists: [[FieldId]]) -> Bool {
  listed = lists.flat_map(ids => ids)
  (every id in listed { id < design.fields.size })
    and every id in 0..design.fields.size { listed.count_of(id) == 1 }
}

// Fields that must change together are named together, or else share a block.
spec fn splits_no_group(design: Design, lists: [[FieldId]]) -> Bool {
  every group in design.groups {
    every ids in lists {
      (every id in group { ids.has(id) }) or every id in group { not ids.has(id) }
    }
  }
}

// No kept field is named, and on the card they share blocks and sectors just as they were issued.
spec fn leaves_kept_alone(failure: NoLayout) -> Bool {
  kept = failure.kept
  blocks = failure.sectors.flat_map(sector => sector.blocks)
  (every entry in failure.unplaced {
    every id in entry.fields { not kept.has(id) }
  })
    and is_grouped(blocks.map(ids => ids.filter_map(id => kept.get(id)?.place.address)))
    and is_grouped(failure.sectors.map(sector => {
      contents(sector).filter_map(id => kept.get(id)?.place.address.sector)
    }))
}

// Two items are in the same list just if they're equal.
spec fn is_grouped<T: Exact>(lists: [[T]]) -> Bool {
  every a, first_list in lists {
    every first in first_list {
      every b, second_list in lists {
        every second in second_list { (first == second) == (a == b) }
      }
    }
  }
}

// The fields that aren't named fit on the card, with no station given denied access.
spec fn others_fit(design: Design, kept: KeptFields, sectors: [UsedSector]) -> Bool {
  sectors.size <= design.card.sectors and every sector in sectors {
    sector.blocks.size <= design.card.blocks_per_sector
      and (every block in sector.blocks {
        bits_taken(design, kept, block) <= 8 * design.card.block_bytes
      })
      and exposes_nothing(design, contents(sector), contents(sector))
  }
}

// The entry's fields do have to go together, and its size and its reason are true.
spec fn is_explained(design: Design, failure: NoLayout, entry: Unplaced) -> Bool {
  are_tied(design, entry.fields)
    and entry.bits == width(design, entry.fields)
    and is_in_the_way(design, failure.kept, failure.sectors, entry)
}

spec fn are_tied(design: Design, ids: [FieldId]) -> Bool {
  ids.size > 0 and every id in ids { is_tied(design, id, ids[0]) }
}

spec fn is_in_the_way(
  design: Design,
  kept: KeptFields,
  sectors: [UsedSector],
  entry: Unplaced,
) -> Bool {
  ids = entry.fields
  match entry.obstacle {
    :wider_than_block => entry.bits > 8 * design.card.block_bytes
    :clash(clash) => {
      ids.has(clash.needed_for) and ids.has(clash.denied_for) and is_real(design, clash)
    }
    :no_sector_to_share => {
      sectors.size == design.card.sectors
        and every sector in sectors { not may_join(design, ids, sector) }
    }
    :no_room => {
      sectors.size == design.card.sectors
        and (any sector in sectors { may_join(design, ids, sector) })
        and every sector in sectors {
          is_too_full(design, kept, sector, entry.bits) or not may_join(design, ids, sector)
        }
    }
  }
}

spec fn may_join(design: Design, ids: [FieldId], sector: UsedSector) -> Bool {
  opaque
  exposes_nothing(design, ids, contents(sector)) and exposes_nothing(design, contents(sector), ids)
}

spec fn is_too_full(design: Design, kept: KeptFields, sector: UsedSector, bits: Int) -> Bool {
  sector.blocks.size == design.card.blocks_per_sector and every block in sector.blocks {
    bits_taken(design, kept, block) + bits > 8 * design.card.block_bytes
  }
}

spec fn contents(sector: UsedSector) -> [FieldId] { sector.blocks.flat_map(ids => ids) }

// A block's new fields follow its last kept bit, so any gaps before that are taken too.
spec fn bits_taken(design: Design, kept: KeptFields, ids: [FieldId]) -> Int {
  kept_end(kept, ids) + width(design, ids.filter(id => not kept.has(id)))
}

spec fn kept_end(kept: KeptFields, ids: [FieldId]) -> Int {
  last = ids.last() else return 0
  end = if kept.get(last) is some(slot) { slot.place.first_bit + slot.bits } else { 0 }
  max(kept_end(kept, ids[..ids.size - 1]), end)
}

// Whatever a transaction does to one of `used`, its station may do to all of `neighbors`.
spec fn exposes_nothing(design: Design, used: [FieldId], neighbors: [FieldId]) -> Bool {
  every id in neighbors {
    id < design.fields.size and every station: StationId {
      (design.fields[id].allowed.readers.has(station) or not must_read(design, station, used))
        and (design.fields[id].allowed.writers.has(station)
          or not must_write(design, station, used))
    }
  }
}

pub spec fn has_no_layout(design: Design) -> Bool {
  every layout: Layout { not is_sound(design, layout) }
}

// Nobody is told that fields are too wide for a block, or that they clash, if the design has a
// layout after all.
pub proof fn no_false_alarm(design: Design, failure: NoLayout, entry: Unplaced, layout: Layout) {
  require is_truthful(design, failure), failure.unplaced.has(entry), is_sound(design, layout)
  claim entry.obstacle is :no_sector_to_share | :no_room

  prove is_explained(design, failure, entry)
  prove parts(failure).has(entry.fields)

  part_is_distinct(design, parts(failure), entry.fields)
  prove every id in entry.fields {
    layout.places[id].address == layout.places[entry.fields[0]].address
  }

  block_holds_its_fields(design, layout, entry.fields, 0, 8 * design.card.block_bytes)
}

proof fn part_is_distinct(design: Design, lists: [[FieldId]], ids: [FieldId]) {
  require lists_each_field_once(design, lists), lists.has(ids)
  claim every id in ids { id < design.fields.size and ids.count_of(id) == 1 }

  prove every id in ids { id < design.fields.size and ids.count_of(id) == 1 } by {
    part_counts_no_more(lists, ids, id)
  }
}

proof fn part_counts_no_more(lists: [[FieldId]], ids: [FieldId], id: FieldId) {
  require lists.has(ids)
  claim ids.count_of(id) <= lists.flat_map(list => list).count_of(id)

  if lists[lists.size - 1] != ids { part_counts_no_more(lists[..lists.size - 1], ids, id) }
}
