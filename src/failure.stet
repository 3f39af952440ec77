// The answer when no layout is found, the rules that it has to follow, and the check that it does.
import ./bundles { Clash }
import ./checks/needs { check_clash, is_needed, is_real, must_read, must_write, needed_access }
import ./checks/ties { is_tied, ties_lead_to }
import ./checks/width {
  block_holds_its_fields, card_holds_every_field, sector_bits, total_bits, width,
}
import ./design { Access, Design, FieldId, StationId }
import ./issued { KeptFields }
import ./layout { Layout, is_sound }

pub type Obstacle =
  // No layout can get around these two.
  | wider_than_block
  | clash(Clash)
  // These two describe the best card that the search found.
  | no_sector_to_share
  | no_room

pub data Unplaced { fields: List<FieldId>, bits: Size, obstacle: Obstacle }

// The fields in each block of a sector, leaving out its empty blocks.
pub data UsedSector { blocks: List<List<FieldId>> }

pub data NoLayout {
  unplaced: List<Unplaced>,
  // The best card that the search found, which shows that the other fields do fit.
  sectors: List<UsedSector>,
  // The fields that weren't free to move.
  kept: KeptFields = Map(),
}

pub spec fn is_truthful(design: Design, failure: NoLayout) -> Bool {
  lists_each_field_once(design, parts(failure))
    and splits_no_group(design, parts(failure))
    and leaves_kept_alone(failure)
    and others_fit(design, failure.kept, failure.sectors)
    and every entry in failure.unplaced { is_explained(design, failure, entry) }
}

// The fields of each block, and of each entry that's left out.
spec fn parts(failure: NoLayout) -> [[FieldId]] {
  failure.sectors.flat_map(sector => sector.blocks) + failure.unplaced.map(entry => entry.fields)
}

// Every field is either named or on the card, and never both.
spec fn lists_each_field_once(design: Design, lists: [[FieldId]]) -> Bool {
  listed = lists.flat_map(ids => ids)
  (every id in listed { id < design.fields.size })
    and every id in 0..design.fields.size { listed.count_of(id) == 1 }
}

// Fields that must change together are named together, or else share a block.
spec fn splits_no_group(design: Design, lists: [[FieldId]]) -> Bool {
  every group in design.groups {
    every ids in lists {
      (every id in group { ids.has(id) }) or every id in group { not ids.has(id) }
    }
  }
}

// No kept field is named, and on the card they share blocks and sectors just as they were issued.
spec fn leaves_kept_alone(failure: NoLayout) -> Bool {
  kept = failure.kept
  blocks = failure.sectors.flat_map(sector => sector.blocks)
  (every entry in failure.unplaced {
    every id in entry.fields { not kept.has(id) }
  })
    and is_grouped(blocks.map(ids => ids.filter_map(id => kept.get(id)?.place.address)))
    and is_grouped(failure.sectors.map(sector => {
      contents(sector).filter_map(id => kept.get(id)?.place.address.sector)
    }))
}

// Two items are in the same list just if they're equal.
spec fn is_grouped<T: Exact>(lists: [[T]]) -> Bool {
  every a, first_list in lists {
    every first in first_list {
      every b, second_list in lists {
        every second in second_list { (first == second) == (a == b) }
      }
    }
  }
}

// The fields that aren't named fit on the card, with no station given denied access.
spec fn others_fit(design: Design, kept: KeptFields, sectors: [UsedSector]) -> Bool {
  sectors.size <= design.card.sectors and every sector in sectors {
    sector.blocks.size <= design.card.blocks_per_sector
      and (every block in sector.blocks {
        bits_taken(design, kept, block) <= 8 * design.card.block_bytes
      })
      and exposes_nothing(design, contents(sector), contents(sector))
  }
}

// The entry's fields do have to go together, and its size and its reason are true.
spec fn is_explained(design: Design, failure: NoLayout, entry: Unplaced) -> Bool {
  are_tied(design, entry.fields)
    and entry.bits == width(design, entry.fields)
    and is_in_the_way(design, failure.kept, failure.sectors, entry)
}

spec fn are_tied(design: Design, ids: [FieldId]) -> Bool {
  ids.size > 0 and every id in ids { is_tied(design, id, ids[0]) }
}

spec fn is_in_the_way(
  design: Design,
  kept: KeptFields,
  sectors: [UsedSector],
  entry: Unplaced,
) -> Bool {
  ids = entry.fields
  match entry.obstacle {
    :wider_than_block => entry.bits > 8 * design.card.block_bytes
    :clash(clash) => {
      ids.has(clash.needed_for) and ids.has(clash.denied_for) and is_real(design, clash)
    }
    :no_sector_to_share => {
      sectors.size == design.card.sectors
        and every sector in sectors { not may_join(design, ids, sector) }
    }
    :no_room => {
      sectors.size == design.card.sectors
        and (any sector in sectors { may_join(design, ids, sector) })
        and every sector in sectors {
          is_too_full(design, kept, sector, entry.bits) or not may_join(design, ids, sector)
        }
    }
  }
}

spec fn may_join(design: Design, ids: [FieldId], sector: UsedSector) -> Bool {
  opaque
  exposes_nothing(design, ids, contents(sector)) and exposes_nothing(design, contents(sector), ids)
}

spec fn is_too_full(design: Design, kept: KeptFields, sector: UsedSector, bits: Int) -> Bool {
  sector.blocks.size == design.card.blocks_per_sector and every block in sector.blocks {
    bits_taken(design, kept, block) + bits > 8 * design.card.block_bytes
  }
}

spec fn contents(sector: UsedSector) -> [FieldId] { sector.blocks.flat_map(ids => ids) }

// A block's new fields follow its last kept bit, so any gaps before that are taken too.
spec fn bits_taken(design: Design, kept: KeptFields, ids: [FieldId]) -> Int {
  kept_end(kept, ids) + width(design, ids.filter(id => not kept.has(id)))
}

spec fn kept_end(kept: KeptFields, ids: [FieldId]) -> Int {
  last = ids.last() else return 0
  end = if kept.get(last) is some(slot) { slot.place.first_bit + slot.bits } else { 0 }
  max(kept_end(kept, ids[..ids.size - 1]), end)
}

// Whatever a transaction does to one of `used`, its station may do to all of `neighbors`.
spec fn exposes_nothing(design: Design, used: [FieldId], neighbors: [FieldId]) -> Bool {
  every id in neighbors {
    id < design.fields.size and every station: StationId {
      (design.fields[id].allowed.readers.has(station) or not must_read(design, station, used))
        and (design.fields[id].allowed.writers.has(station)
          or not must_write(design, station, used))
    }
  }
}

pub spec fn has_no_layout(design: Design) -> Bool {
  every layout: Layout { not is_sound(design, layout) }
}

// Nobody is told that fields are too wide for a block, or that they clash, if the design has a
// layout after all.
pub proof fn no_false_alarm(design: Design, failure: NoLayout, entry: Unplaced, layout: Layout) {
  require is_truthful(design, failure), failure.unplaced.has(entry), is_sound(design, layout)
  claim entry.obstacle is :no_sector_to_share | :no_room

  prove is_explained(design, failure, entry)
  prove parts(failure).has(entry.fields)

  part_is_distinct(design, parts(failure), entry.fields)
  prove every id in entry.fields {
    layout.places[id].address == layout.places[entry.fields[0]].address
  }

  block_holds_its_fields(design, layout, entry.fields, 0, 8 * design.card.block_bytes)
}

proof fn part_is_distinct(design: Design, lists: [[FieldId]], ids: [FieldId]) {
  require lists_each_field_once(design, lists), lists.has(ids)
  claim every id in ids { id < design.fields.size and ids.count_of(id) == 1 }

  prove every id in ids { id < design.fields.size and ids.count_of(id) == 1 } by {
    part_counts_no_more(lists, ids, id)
  }
}

proof fn part_counts_no_more(lists: [[FieldId]], ids: [FieldId], id: FieldId) {
  require lists.has(ids)
  claim ids.count_of(id) <= lists.flat_map(list => list).count_of(id)

  if lists[lists.size - 1] != ids { part_counts_no_more(lists[..lists.size - 1], ids, id) }
}

// Returns true if the design is known to have no layout, so that a longer search would be no use.
pub fn NoLayout.is_final(self, design: Design) -> Bool {
  proved require is_truthful(design, self)
  claim if result { has_no_layout(design) }
  claim result
    == ((any entry in @unplaced { entry.obstacle is :wider_than_block | :clash(_) })
      or design.fields.sum(field => field.bits)
        > design.card.sectors * design.card.blocks_per_sector * 8 * design.card.block_bytes)

  prove every layout: Layout {
    if is_sound(design, layout) {
      design.fields.sum(field => field.bits) <= design.card.sectors * sector_bits(design)
    }
  } by {
    if is_sound(design, layout) { card_holds_every_field(design, layout) }
  }

  prove every layout: Layout {
    every entry in @unplaced {
      if is_sound(design, layout) { entry.obstacle is :no_sector_to_share | :no_room }
    }
  } by {
    if is_sound(design, layout) { no_false_alarm(design, self, entry, layout) }
  }

  @unplaced.any(entry => entry.obstacle is :wider_than_block | :clash(_))
    or design.fields.sum(field => field.bits) > design.card.bits()
}

pub fn NoLayout.passes_check(self, design: Design) -> Bool {
  claim if result { is_truthful(design, self) }

  lists = @sectors.flat_map(sector => sector.blocks) + @unplaced.map(entry => entry.fields)
  check_listed_once(design, lists)
    and check_groups(design, lists)
    and @check_kept()
    and check_fit(design, @kept, @sectors)
    and @check_reasons(design)
}

fn check_listed_once(design: Design, lists: [List<FieldId>]) -> Bool {
  claim if result { lists_each_field_once(design, lists) }

  listed = lists.flat_map(ids => ids)
  for id in 0..design.fields.size {
    if listed.count(other => other == id) != 1 { return false }
  }

  listed.all(id => id < design.fields.size)
}

fn check_groups(design: Design, lists: [List<FieldId>]) -> Bool {
  claim if result { splits_no_group(design, lists) }

  design.groups.all(group => {
    lists.all(ids => not group.any(id => ids.has(id)) or group.all(id => ids.has(id)))
  })
}

fn NoLayout.check_kept(self) -> Bool {
  claim if result { leaves_kept_alone(self) }

  blocks = @sectors.flat_map(sector => sector.blocks)
  @unplaced.all(entry => entry.fields.all(id => not @kept.has(id)))
    and check_grouped(blocks.map(ids => ids.filter_map(id => @kept.get(id)?.place.address)))
    and check_grouped(@sectors.map(sector => {
      sector.fields().filter_map(id => @kept.get(id)?.place.address.sector)
    }))
}

fn check_grouped<T: Equal>(lists: [List<T>]) -> Bool {
  claim if result { is_grouped(lists) }

  for a, list in lists {
    first = list.first() else continue
    for b, other in lists {
      if not other.all(item => (item == first) == (a == b)) { return false }
    }
  }

  true
}

fn check_fit(design: Design, kept: KeptFields, sectors: [UsedSector]) -> Bool {
  claim if result { others_fit(design, kept, sectors) }

  for sector in sectors {
    if sector.blocks.size > design.card.blocks_per_sector { return false }
    for block in sector.blocks {
      if occupied_bits(design, kept, block) > design.card.block_bits() { return false }
    }

    ids = sector.fields()
    if not all_allow(design, ids, needed_access(design, ids)) { return false }
  }

  sectors.size <= design.card.sectors
}

fn NoLayout.check_reasons(self, design: Design) -> Bool {
  claim if result {
    every entry in @unplaced { is_explained(design, self, entry) }
  }

  grants = @sectors.map(sector => needed_access(design, sector.fields()))
  for entry in @unplaced {
    if not check_tied(design, entry.fields) { return false }
    if entry.bits != total_bits(design, entry.fields) { return false }
    if not check_obstacle(design, @kept, @sectors, grants, entry) { return false }
  }

  true
}

fn check_tied(design: Design, ids: [FieldId]) -> Bool {
  claim if result { are_tied(design, ids) }

  first = ids.first() else return false
  ties_lead_to(design, [first], ids)
}

fn check_obstacle(
  design: Design,
  kept: KeptFields,
  sectors: [UsedSector],
  grants: [Access],
  entry: Unplaced,
) -> Bool {
  proved require grants.size == sectors.size
    and every number, sector in sectors { is_needed(design, contents(sector), grants[number]) }
  claim if result { is_in_the_way(design, kept, sectors, entry) }

  ids = entry.fields
  match entry.obstacle {
    :wider_than_block => entry.bits > design.card.block_bits()
    :clash(clash) => {
      ids.has(clash.needed_for) and ids.has(clash.denied_for) and check_clash(design, clash)
    }
    :no_sector_to_share | :no_room => {
      needed = needed_access(design, ids)
      var could_share = false
      for number, sector in sectors {
        invariant could_share == any seen in sectors[..number] { may_join(design, ids, seen) }

        if sector.admits(design, grants[number], ids, needed) {
          if sector.has_room(design, kept, entry.bits) { return false }
          could_share = true
        }
      }

      sectors.size == design.card.sectors and could_share == (entry.obstacle is :no_room)
    }
  }
}

fn UsedSector.fields(self) -> List<FieldId> { @blocks.flat_map(ids => ids) }

// `granted` is the access that the sector's own fields need, and `needed` is what the new ones do.
fn UsedSector.admits(
  self,
  design: Design,
  granted: Access,
  ids: [FieldId],
  needed: Access,
) -> Bool {
  proved require is_needed(design, contents(self), granted) and is_needed(design, ids, needed)
  claim result == may_join(design, ids, self)

  all_allow(design, ids, granted) and all_allow(design, @fields(), needed)
}

fn UsedSector.has_room(self, design: Design, kept: KeptFields, bits: Size) -> Bool {
  claim result or is_too_full(design, kept, self, bits)

  @blocks.size != design.card.blocks_per_sector
    or @blocks.any(block => occupied_bits(design, kept, block) + bits <= design.card.block_bits())
}

fn occupied_bits(design: Design, kept: KeptFields, ids: [FieldId]) -> Int {
  claim result == bits_taken(design, kept, ids)

  var end = 0, new_bits = 0
  for id in ids {
    if kept.get(id) is some(slot) {
      end = max(end, slot.end_bit())
    } else {
      new_bits += design.fields[id].bits
    }
  }

  end + new_bits
}

fn all_allow(design: Design, ids: [FieldId], access: Access) -> Bool {
  ids.all(id => {
    allowed = design.fields[id].allowed
    allowed.readers.has_all(access.readers) and allowed.writers.has_all(access.writers)
  })
}
