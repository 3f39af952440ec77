// Turns a design into a checked layout, or says which fields couldn't be placed and why.
import ./bundles { Bundle, bundle_fields }
import ./design { Access, Design, FieldId }
import ./failure { NoLayout, Obstacle, Unplaced, UsedSector, is_truthful }
import ./layout { Address, Layout, Place, is_sound }
import ./packing { Packing }
import ./search

pub fn lay_out(design: Design, effort: search.Effort) -> Layout {
  claim if succeeds { is_sound(design, result) }
  claim if fails answer {
    not answer.unplaced.is_empty() and is_truthful(design, answer)
  }

  var unplaced = List<Unplaced>(), movable = List<Bundle>()
  for bundle in bundle_fields(design) {
    if own_obstacle(design, bundle) is some(obstacle) {
      unplaced.push(Unplaced { fields: bundle.fields, bits: bundle.bits, obstacle })
    } else {
      movable.push(bundle)
    }
  }

  packed = search.pack(design, movable, effort)
  for id in packed.left_out() {
    bundle = movable[id]
    obstacle = obstacle_on_card(packed, bundle)
    unplaced.push(Unplaced { fields: bundle.fields, bits: bundle.bits, obstacle })
  }

  if not unplaced.is_empty() {
    answer = NoLayout {
      unplaced: unplaced.sorted_by(each => each.fields[0]),
      sectors: used_sectors(packed).values(),
    }

    if not answer.passes_check(design) { panic("the list of unplaced fields breaks a rule") }
    fail answer
  }

  proposed = arrange(design, packed)
  if not proposed.passes_check(design) { panic("the search proposed a layout that breaks a rule") }
  proposed
}

// Says why a bundle wouldn't fit even on an empty card.
fn own_obstacle(design: Design, bundle: Bundle) -> Obstacle? {
  if bundle.bits > design.card.block_bits() { return :wider_than_block }
  :clash(try bundle.clash(design))
}

fn obstacle_on_card(packed: Packing, bundle: Bundle) -> Obstacle {
  could_share = packed.sectors.any(sector => sector.terms.can_share(bundle.terms))
  if could_share { :no_room } else { :no_sector_to_share }
}

// Returns the sectors that hold a field, by their numbers in the packing. They and their blocks are
// in the order of their first fields.
fn used_sectors(packed: Packing) -> Map<Size, UsedSector> {
  var blocks = Map<Address, List<FieldId>>()
  for id, home in packed.homes {
    address = home else continue
    blocks.get_or_insert(address, []).extend(packed.bundles[id].fields)
  }

  var sectors = Map<Size, UsedSector>()
  for address, ids in blocks {
    sectors.get_or_insert(address.sector, UsedSector { blocks: [] }).blocks.push(ids)
  }

  sectors
}

// Gives each field its bits. Sectors and blocks are numbered in the order of their first fields,
// with no gaps.
fn arrange(design: Design, packed: Packing) -> Layout {
  var places = List<Place?>.filled(design.fields.size, none)
  var grants = Map<Size, Access>()
  for packed_sector, used in used_sectors(packed) {
    sector = grants.size
    grants[sector] = packed.sectors[packed_sector].terms.grant()
    for block, ids in used.blocks {
      // Fields of whole bytes go first, so that each of them starts on a byte.
      var first_bit: Size = 0
      for id in ids.sorted_by(id => (design.fields[id].bits % 8 != 0, id)) {
        places[id] = Place { address: Address { sector, block }, first_bit }
        first_bit += design.fields[id].bits
      }
    }
  }

  Layout { places: places.map(place => place else panic("every field is on the card")), grants }
}
