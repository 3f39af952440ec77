// Turns a design into a checked layout, or says which fields couldn't be placed and why.
import ./bundles { Bundle, Clash, bundle_fields }
import ./design { Design, FieldId }
import ./layout { Address, Layout, Place, is_sound }
import ./packing { Packing }
import ./search

pub type Obstacle =
  // No layout can get around these two.
  | wider_than_block
  | clash(Clash)
  // These two describe the fullest card that the search found.
  | no_sector_to_share
  | no_room

pub data Unplaced { fields: List<FieldId>, bits: Size, obstacle: Obstacle }

pub data NoLayout { unplaced: List<Unplaced> }

pub fn lay_out(design: Design, effort: search.Effort) -> Layout {
  claim if succeeds { is_sound(design, result) }

  var unplaced = List<Unplaced>(), movable = List<Bundle>()
  for bundle in bundle_fields(design) {
    if own_obstacle(design, bundle) is some(obstacle) {
      unplaced.push(Unplaced { fields: bundle.fields, bits: bundle.bits, obstacle })
    } else {
      movable.push(bundle)
    }
  }

  packed = search.pack(design, movable, effort)
  for id in packed.left_out() {
    bundle = movable[id]
    obstacle = obstacle_on_card(packed, bundle)
    unplaced.push(Unplaced { fields: bundle.fields, bits: bundle.bits, obstacle })
  }

  if not unplaced.is_empty() {
    fail NoLayout { unplaced: unplaced.sorted_by(each => each.fields[0]) }
  }

  proposed = arrange(design, packed)
  if not proposed.passes_check(design) { panic("the search proposed a layout that breaks a rule") }
  proposed
}

// Says why a bundle wouldn't fit even on an empty card.
fn own_obstacle(design: Design, bundle: Bundle) -> Obstacle? {
  if bundle.bits > design.card.block_bits() { return :wider_than_block }
  :clash(try bundle.clash(design))
}

fn obstacle_on_card(packed: Packing, bundle: Bundle) -> Obstacle {
  could_share = packed.sectors.any(sector => sector.terms.can_share(bundle.terms))
  if could_share { :no_room } else { :no_sector_to_share }
}

// Gives each field its bits. Sectors and blocks are numbered in the order of their first fields,
// with no gaps.
fn arrange(design: Design, packed: Packing) -> Layout {
  var sectors = Map<Size, Map<Size, List<FieldId>>>()
  for id, home in packed.homes {
    address = home else panic("every bundle is on the card")
    edit blocks = sectors.get_or_insert(address.sector, Map())
    blocks.get_or_insert(address.block, []).extend(packed.bundles[id].fields)
  }

  var places = List<Place?>.filled(design.fields.size, none)
  for sector, blocks in sectors.values() {
    for block, ids in blocks.values() {
      // Fields of whole bytes go first, so that each of them starts on a byte.
      var first_bit: Size = 0
      for id in ids.sorted_by(id => (design.fields[id].bits % 8 != 0, id)) {
        places[id] = Place { address: Address { sector, block }, first_bit }
        first_bit += design.fields[id].bits
      }
    }
  }

  Layout {
    places: places.map(place => place else panic("every field is in a bundle")),
    grants: sectors.keys().map(number => packed.sectors[number].terms.grant()),
  }
}
