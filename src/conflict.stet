// Finds what keeps today's design from being laid out around an issued map. That takes no search,
// since a kept field decides the block of every field that's tied to it.
import ./bundles { Clash, Right, Terms, bundle_fields, field_terms }
import ./checks/needs { check_clash }
import ./checks/ties { ties_lead_to }
import ./checks/width { block_holds_its_fields, total_bits }
import ./design { Design, FieldId }
import ./issued { IssuedMap, keeps }
import ./layout { Address, Layout, is_sound }

pub type Conflict =
  | missing(name: Text)
  | resized(FieldId)
  | off_card(name: Text)
  // Fields that must change together, of which the kept ones are in several blocks.
  | split(List<FieldId>)
  | overflow(Overflow)
  | exposure(Exposure)

// New fields that are tied to kept ones, and are wider than the bits after that block's last.
pub data Overflow { address: Address, new_fields: List<FieldId>, tied_to: List<FieldId> }

// A right that a sector has to grant for some of its fields, and that's denied for others.
pub data Exposure {
  sector: Size,
  right: Right,
  needed_for: List<FieldId>,
  denied_for: List<FieldId>,
}

pub spec fn cannot_be_kept(design: Design, issued: IssuedMap) -> Bool {
  every layout: Layout { not is_allowed(design, issued, layout) }
}

spec fn is_allowed(design: Design, issued: IssuedMap, layout: Layout) -> Bool {
  is_sound(design, layout) and keeps(design, issued, layout)
}

pub fn find(design: Design, issued: IssuedMap) -> List<Conflict> {
  claim result.is_empty() or cannot_be_kept(design, issued)

  // One real conflict rules out every layout, and checking them all would be slow on a large card.
  conflicts = propose(design, issued)
  if conflicts.first() is some(first) and not first.passes_check(design, issued) {
    panic("a conflict with the map isn't real")
  }

  conflicts
}

fn propose(design: Design, issued: IssuedMap) -> List<Conflict> {
  var conflicts = field_conflicts(design, issued)
  kept = issued.kept_fields(design)

  // The fields that have to be in each kept sector, and the new ones that have to be in each block.
  var sectors = Map<Size, Set<FieldId>>(), additions = Map<Address, Overflow>()
  for bundle in bundle_fields(design) {
    new_fields = bundle.fields.filter(id => not kept.has(id))
    by_block = bundle.fields.filter(id => kept.has(id)).group_by(id => kept[id].place.address)
    if by_block.size > 1 { conflicts.push(:split(bundle.fields)) }
    for address, ids in by_block {
      sectors.get_or_insert(address.sector, Set()).extend(ids)
      sectors[address.sector].extend(new_fields)
      if new_fields.is_empty() { continue }
      edit addition =
        additions.get_or_insert(address, Overflow { address, new_fields: [], tied_to: [] })
      addition.new_fields.extend(new_fields)
      addition.tied_to.extend(ids)
    }
  }

  for address, addition in additions {
    bits = addition.new_fields.sum(id => design.fields[id].bits)
    if issued.end_of(address) + bits > design.card.block_bits() {
      conflicts.push(:overflow(addition))
    }
  }

  terms = field_terms(design)
  for sector, ids in sectors {
    conflicts.append(exposures(terms, sector, ids.keys().sorted()))
  }

  conflicts
}

fn field_conflicts(design: Design, issued: IssuedMap) -> List<Conflict> {
  var ids = Map<Text, FieldId>(), conflicts = List<Conflict>()
  for id, field in design.fields { ids[field.name] = id }
  for name, slot in issued.slots {
    if ids.get(name) is some(id) {
      if design.fields[id].bits != slot.bits { conflicts.push(:resized(id)) }
    } else {
      conflicts.push(:missing(name))
    }

    if not slot.is_on(design.card) { conflicts.push(:off_card(name)) }
  }

  conflicts
}

fn exposures(terms: [Terms], sector: Size, ids: [FieldId]) -> List<Conflict> {
  var shared = Terms.none()
  for id in ids { shared.add(terms[id]) }
  shared.clashing_rights().map(right => Conflict.exposure(Exposure {
    sector,
    right,
    needed_for: ids.filter(id => terms[id].needs(right)),
    denied_for: ids.filter(id => terms[id].denies(right)),
  }))
}

fn Conflict.passes_check(self, design: Design, issued: IssuedMap) -> Bool {
  claim if result { cannot_be_kept(design, issued) }

  match self {
    :missing(name) => issued.slots.has(name) and not design.fields.any(field => field.name == name)
    :resized(id) => {
      issued.slots.get(design.fields[id].name) is some(slot) and slot.bits != design.fields[id].bits
    }
    :off_card(name) => issued.slots.get(name) is some(slot) and not slot.is_on(design.card)
    :split(ids) => check_split(design, issued, ids)
    :overflow(overflow) => overflow.passes_check(design, issued)
    :exposure(exposure) => exposure.passes_check(design, issued)
  }
}

fn check_split(design: Design, issued: IssuedMap, ids: [FieldId]) -> Bool {
  claim if result { cannot_be_kept(design, issued) }

  slots = ids.filter_map(id => issued.slots.get(design.fields[id].name))
  address = slots.first()?.place.address else return false
  check_confined(design, issued, ids, address.sector, address.block)
    and slots.any(slot => slot.place.address != address)
}

fn Overflow.passes_check(self, design: Design, issued: IssuedMap) -> Bool {
  claim if result { cannot_be_kept(design, issued) }

  if not check_confined(design, issued, @new_fields, @address.sector, @address.block) {
    return false
  }

  for id in @new_fields {
    if issued.slots.has(design.fields[id].name) { return false }
    if @new_fields.count(other => other == id) != 1 { return false }
  }

  start = issued.end_of(@address)
  bits = total_bits(design, @new_fields)
  if @new_fields.is_empty() or start + bits <= design.card.block_bits() { return false }

  prove every layout: Layout { not is_allowed(design, issued, layout) } by {
    if is_allowed(design, issued, layout) {
      block_holds_its_fields(design, layout, @new_fields, start, 8 * design.card.block_bytes)
    }
  }

  true
}

fn Exposure.passes_check(self, design: Design, issued: IssuedMap) -> Bool {
  claim if result { cannot_be_kept(design, issued) }

  clash = Clash { right: @right, needed_for: @needed_for[0], denied_for: @denied_for[0] }
  check_confined(design, issued, [clash.needed_for, clash.denied_for], @sector, none)
    and check_clash(design, clash)
}

// Checks that each of these fields is kept in a sector, or in one block of it, or else is tied to
// one that is.
fn check_confined(
  design: Design,
  issued: IssuedMap,
  ids: [FieldId],
  sector: Size,
  block: Size?,
) -> Bool {
  claim if result {
    every id in ids { is_confined(design, issued, id, sector, block) }
  }

  var kept = List<FieldId>()
  for id, field in design.fields {
    invariant every found in kept { is_confined(design, issued, found, sector, block) }

    address = issued.slots.get(field.name)?.place.address else continue
    if address.sector == sector and (block is none or block == address.block) { kept.push(id) }
  }

  ties_lead_to(design, kept, ids)
}

spec fn is_confined(
  design: Design,
  issued: IssuedMap,
  id: FieldId,
  sector: Size,
  block: Size?,
) -> Bool {
  every layout: Layout {
    if is_allowed(design, issued, layout) {
      id < layout.places.size
        and layout.places[id].address.sector == sector
        and (block is none or block == layout.places[id].address.block)
    }
  }
}
