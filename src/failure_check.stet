// The check that the answer follows its rules, which is made before any field is named.
part of failure

pub fn NoLayout.passes_check(self, design: Design) -> Bool {
  claim if result { is_truthful(design, self) }

  lists = @sectors.flat_map(sector => sector.blocks) + @unplaced.map(entry => entry.fields)
  check_listed_once(design, lists)
    and check_groups(design, lists)
    and @check_kept()
    and check_fit(design, @kept, @sectors)
    and @check_reasons(design)
}

fn check_listed_once(design: Design, lists: [List<FieldId>]) -> Bool {
  claim if result { lists_each_field_once(design, lists) }

  listed = lists.flat_map(ids => ids)
  for id in 0..design.fields.size {
    if listed.count(other => other == id) != 1 { return false }
  }

  listed.all(id => id < design.fields.size)
}

fn check_groups(design: Design, lists: [List<FieldId>]) -> Bool {
  claim if result { splits_no_group(design, lists) }

  design.groups.all(group => {
    lists.all(ids => not group.any(id => ids.has(id)) or group.all(id => ids.has(id)))
  })
}

fn NoLayout.check_kept(self) -> Bool {
  claim if result { leaves_kept_alone(self) }

  blocks = @sectors.flat_map(sector => sector.blocks)
  @unplaced.all(entry => entry.fields.all(id => not @kept.has(id)))
    and check_grouped(blocks.map(ids => ids.filter_map(id => @kept.get(id)?.place.address)))
    and check_grouped(@sectors.map(sector => {
      sector.fields().filter_map(id => @kept.get(id)?.place.address.sector)
    }))
}

fn check_grouped<T: Equal>(lists: [List<T>]) -> Bool {
  claim if result { is_grouped(lists) }

  for a, list in lists {
    first = list.first() else continue
    for b, other in lists {
      if not other.all(item => (item == first) == (a == b)) { return false }
    }
  }

  true
}

fn check_fit(design: Design, kept: KeptFields, sectors: [UsedSector]) -> Bool {
  claim if result { others_fit(design, kept, sectors) }

  for sector in sectors {
    if sector.blocks.size > design.card.blocks_per_sector { return false }
    for block in sector.blocks {
      if occupied_bits(design, kept, block) > design.card.block_bits() { return false }
    }

    ids = sector.fields()
    if not all_allow(design, ids, needed_access(design, ids)) { return false }
  }

  sectors.size <= design.card.sectors
}

fn NoLayout.check_reasons(self, design: Design) -> Bool {
  claim if result {
    every entry in @unplaced { is_explained(design, self, entry) }
  }

  grants = @sectors.map(sector => needed_access(design, sector.fields()))
  for entry in @unplaced {
    if not check_tied(design, entry.fields) { return false }
    if entry.bits != total_bits(design, entry.fields) { return false }
    if not check_obstacle(design, @kept, @sectors, grants, entry) { return false }
  }

  true
}

fn check_tied(design: Design, ids: [FieldId]) -> Bool {
  claim if result { are_tied(design, ids) }

  first = ids.first() else return false
  ties_lead_to(design, [first], ids)
}

fn check_obstacle(
  design: Design,
  kept: KeptFields,
  sectors: [UsedSector],
  grants: [Access],
  entry: Unplaced,
) -> Bool {
  proved require grants.size == sectors.size
    and every number, sector in sectors { is_needed(design, contents(sector), grants[number]) }
  claim if result { is_in_the_way(design, kept, sectors, entry) }

  ids = entry.fields
  match entry.obstacle {
    :wider_than_block => entry.bits > design.card.block_bits()
    :clash(clash) => {
      ids.has(clash.needed_for) and ids.has(clash.denied_for) and check_clash(design, clash)
    }
    :no_sector_to_share | :no_room => {
      needed = needed_access(design, ids)
      var could_share = false
      for number, sector in sectors {
        invariant could_share == any seen in sectors[..number] { may_join(design, ids, seen) }

        if sector.admits(design, grants[number], ids, needed) {
          if sector.has_room(design, kept, entry.bits) { return false }
          could_share = true
        }
      }

      sectors.size == design.card.sectors and could_share == (entry.obstacle is :no_room)
    }
  }
}

fn UsedSector.fields(self) -> List<FieldId> { @blocks.flat_map(ids => ids) }

// `granted` is the access that the sector's own fields need, and `needed` is what the new ones do.
fn UsedSector.admits(
  self,
  design: Design,
  granted: Access,
  ids: [FieldId],
  needed: Access,
) -> Bool {
  proved require is_needed(design, contents(self), granted) and is_needed(design, ids, needed)
  claim result == may_join(design, ids, self)

  all_allow(design, ids, granted) and all_allow(design, @fields(), needed)
}

fn UsedSector.has_room(self, design: Design, kept: KeptFields, bits: Size) -> Bool {
  claim result or is_too_full(design, kept, self, bits)

  @blocks.size != design.card.blocks_per_sector
    or @blocks.any(block => occupied_bits(design, kept, block) + bits <= design.card.block_bits())
}

fn occupied_bits(design: Design, kept: KeptFields, ids: [FieldId]) -> Int {
  claim result == bits_taken(design, kept, ids)

  var end = 0, new_bits = 0
  for id in ids {
    if kept.get(id) is some(slot) {
      end = max(end, slot.end_bit())
    } else {
      new_bits += design.fields[id].bits
    }
  }

  end + new_bits
}

fn all_allow(design: Design, ids: [FieldId], access: Access) -> Bool {
  ids.all(id => {
    allowed = design.fields[id].allowed
    allowed.readers.has_all(access.readers) and allowed.writers.has_all(access.writers)
  })
}
