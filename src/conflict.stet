// Finds what keeps today's design from being laid out around an issued map. That takes no search,
// since a kept field decides the block of every field that's tied to it.
import ./bundles { Clash, Right, Terms, bundle_fields, field_terms }
import ./design { Design, FieldId }
import ./issued { IssuedMap, KeptFields }
import ./layout { Address }

pub type Conflict =
  | missing(name: Text)
  | resized(FieldId)
  | off_card(name: Text)
  // Fields that must change together, of which the kept ones are in several blocks.
  | split(List<FieldId>)
  | overflow(Overflow)
  | exposure(Exposure)

// New fields that are tied to kept ones, and are wider than the bits after that block's last.
pub data Overflow { address: Address, new_fields: List<FieldId>, tied_to: List<FieldId> }

// A right that a sector has to grant for some of its fields, and that's denied for others.
pub data Exposure {
  sector: Size,
  right: Right,
  needed_for: List<FieldId>,
  denied_for: List<FieldId>,
}

pub fn find(design: Design, issued: IssuedMap) -> List<Conflict> {
  var conflicts = field_conflicts(design, issued)
  kept = issued.kept_fields(design)

  // The fields that have to be in each kept sector, and the new ones that have to be in each block.
  var sectors = Map<Size, Set<FieldId>>(), additions = Map<Address, Overflow>()
  for bundle in bundle_fields(design) {
    new_fields = bundle.fields.filter(id => not kept.has(id))
    by_block = bundle.fields.filter(id => kept.has(id)).group_by(id => kept[id].place.address)
    if by_block.size > 1 { conflicts.push(:split(bundle.fields)) }
    for address, ids in by_block {
      sectors.get_or_insert(address.sector, Set()).extend(ids)
      sectors[address.sector].extend(new_fields)
      if new_fields.is_empty() { continue }
      edit addition =
        additions.get_or_insert(address, Overflow { address, new_fields: [], tied_to: [] })
      addition.new_fields.extend(new_fields)
      addition.tied_to.extend(ids)
    }
  }

  for address, addition in additions {
    bits = addition.new_fields.sum(id => design.fields[id].bits)
    if issued.end_of(address) + bits > design.card.block_bits() {
      conflicts.push(:overflow(addition))
    }
  }

  terms = field_terms(design)
  for sector, ids in sectors {
    conflicts.append(exposures(terms, sector, ids.keys().sorted()))
  }

  conflicts
}

fn field_conflicts(design: Design, issued: IssuedMap) -> List<Conflict> {
  var ids = Map<Text, FieldId>(), conflicts = List<Conflict>()
  for id, field in design.fields { ids[field.name] = id }
  for name, slot in issued.slots {
    if ids.get(name) is some(id) {
      if design.fields[id].bits != slot.bits { conflicts.push(:resized(id)) }
    } else {
      conflicts.push(:missing(name))
    }

    if not slot.is_on(design.card) { conflicts.push(:off_card(name)) }
  }

  conflicts
}

fn exposures(terms: [Terms], sector: Size, ids: [FieldId]) -> List<Conflict> {
  var shared = Terms.none()
  for id in ids { shared.add(terms[id]) }
  shared.clashing_rights().map(right => Conflict.exposure(Exposure {
    sector,
    right,
    needed_for: ids.filter(id => terms[id].needs(right)),
    denied_for: ids.filter(id => terms[id].denies(right)),
  }))
}
