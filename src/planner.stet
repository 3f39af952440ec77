// Turns a design into a checked layout, or says which fields couldn't be placed and why.
import ./bundles { Bundle, bundle_fields }
import ./design { Access, Design, FieldId }
import ./failure { NoLayout, Obstacle, Unplaced, UsedSector, is_truthful }
import ./issued { IssuedMap, KeptFields, keeps }
import ./layout { Address, Layout, Place, is_sound }
import ./packing { Packing }
import ./search

// The design has to have no conflict with the issued map, if there is one.
pub fn lay_out(design: Design, effort: search.Effort, issued: IssuedMap?) -> Layout {
  claim if succeeds { is_sound(design, result) }
  claim if succeeds and issued is some(map) { keeps(design, map, result) }
  claim if fails answer {
    not answer.unplaced.is_empty() and is_truthful(design, answer)
  }

  claim if fails answer {
    every id, field in design.fields { answer.kept.get(id) == issued?.slots.get(field.name) }
  }

  kept: KeptFields = issued?.kept_fields(design) else Map()
  var unplaced = List<Unplaced>(), placeable = List<Bundle>()
  for bundle in bundle_fields(design, kept) {
    if own_obstacle(design, bundle) is some(obstacle) {
      unplaced.push(Unplaced { fields: bundle.fields, bits: bundle.bits, obstacle })
    } else {
      placeable.push(bundle)
    }
  }

  packed = search.pack(design, placeable, effort)
  for id in packed.left_out() {
    bundle = placeable[id]
    obstacle = obstacle_on_card(packed, bundle)
    unplaced.push(Unplaced { fields: bundle.fields, bits: bundle.bits, obstacle })
  }

  if not unplaced.is_empty() {
    answer = NoLayout {
      unplaced: unplaced.sorted_by(each => each.fields[0]),
      sectors: used_sectors(packed).values(),
      kept,
    }

    if not answer.passes_check(design) { panic("the list of unplaced fields breaks a rule") }
    fail answer
  }

  proposed = arrange(design, kept, packed)
  if not proposed.passes_check(design) { panic("the search proposed a layout that breaks a rule") }
  if issued is some(map) and not map.is_kept_by(design, proposed) {
    panic("the proposed layout doesn't keep the map")
  }

  proposed
}

// Says why a bundle wouldn't fit even on an empty card.
fn own_obstacle(design: Design, bundle: Bundle) -> Obstacle? {
  if bundle.bits > design.card.block_bits() { return :wider_than_block }
  :clash(try bundle.clash(design))
}

fn obstacle_on_card(packed: Packing, bundle: Bundle) -> Obstacle {
  could_share = packed.sectors.any(sector => sector.terms.can_share(bundle.terms))
  if could_share { :no_room } else { :no_sector_to_share }
}

// Returns the sectors that hold a field, by their numbers in the packing. They and their blocks are
// in the order of their first fields.
fn used_sectors(packed: Packing) -> Map<Size, UsedSector> {
  var blocks = Map<Address, List<FieldId>>()
  for id, home in packed.homes {
    address = home else continue
    blocks.get_or_insert(address, []).extend(packed.bundles[id].fields)
  }

  var sectors = Map<Size, UsedSector>()
  for address, ids in blocks {
    sectors.get_or_insert(address.sector, UsedSector { blocks: [] }).blocks.push(ids)
  }

  sectors
}

// Gives each field its bits. New sectors and blocks take the lowest numbers that aren't kept, in
// the order of their first fields.
fn arrange(design: Design, kept: KeptFields, packed: Packing) -> Layout {
  var places = List<Place?>.filled(design.fields.size, none), grants = Map<Size, Access>()
  var sector_numbers = FreeNumbers {
    taken: Set.of(kept.map((_, slot) => slot.place.address.sector)),
  }

  for packed_sector, used in used_sectors(packed) {
    last_slots =
      used.blocks.map(ids => ids.filter_map(id => kept.get(id)).max_by(slot => slot.end_bit()))
    addresses = last_slots.filter_map(slot => slot?.place.address)
    sector = addresses.first()?.sector else sector_numbers.take_lowest()
    grants[sector] = packed.sectors[packed_sector].terms.grant()

    var block_numbers = FreeNumbers { taken: Set.of(addresses.map(address => address.block)) }
    for index, ids in used.blocks {
      block = last_slots[index]?.place.address.block else block_numbers.take_lowest()
      new_ids = ids.filter(id => not kept.has(id))
      for id, first_bit in first_bits(design, new_ids, last_slots[index]?.end_bit() else 0) {
        places[id] = Place { address: Address { sector, block }, first_bit }
      }
    }
  }

  for id, slot in kept { places[id] = slot.place }
  Layout { places: places.map(place => place else panic("every field is on the card")), grants }
}

// Lines up a block's new fields from `start`, so that each field of whole bytes starts on a byte.
// In a new block those go first. After kept fields they go last, and as a block ends on a byte too,
// the bits that are skipped never cost a field its room.
fn first_bits(design: Design, ids: [FieldId], start: Size) -> Map<FieldId, Size> {
  var firsts = Map<FieldId, Size>(), next = start
  for id in ids.sorted_by(id => ((design.fields[id].bits % 8 == 0) == (start > 0), id)) {
    bits = design.fields[id].bits
    if bits % 8 == 0 { next = next.round_up(8) }
    firsts[id] = next
    next += bits
  }

  firsts
}

type FreeNumbers { taken: Set<Size>, lowest: Size = 0 }

fn FreeNumbers.take_lowest(edit self) -> Size {
  while not @taken.add(@lowest) { @lowest += 1 }
  @lowest
}
