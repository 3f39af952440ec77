// Ties the fields that must change together into bundles, which are what the search moves, and
// works out the access that each bundle needs.
import bitset { BitSet }
import graph
import ./design { Access, Design, FieldId, StationId }
import ./issued { KeptFields }
import ./layout { Address }

pub type BundleId = Size

pub type Action = read | write

pub data Right { station: StationId, action: Action }

pub fn Right.is_in(self, access: Access) -> Bool {
  match @action {
    :read => access.readers.has(@station)
    :write => access.writers.has(@station)
  }
}

// Returns the right's number in a BitSet.
fn Right.bit(self) -> Size { 2 * @station + Int(@action) }

fn Right.of_bit(bit: Size) -> Right { Right { station: bit / 2, action: Action.all[bit % 2] } }

// What some fields ask of their sector. It has to grant every right that a transaction needs for
// one of them, and no right that's denied for one of them.
pub type Terms { needed: BitSet = BitSet.new(), denied: BitSet = BitSet.new() }

pub fn Terms.none() -> Terms { Terms {} }

pub fn Terms.add(edit self, other: Terms) {
  @needed.add_all(other.needed)
  @denied.add_all(other.denied)
}

pub fn Terms.clear(edit self) {
  @needed.clear()
  @denied.clear()
}

pub fn Terms.can_share(self, other: Terms) -> Bool {
  not @needed.has_any(other.denied) and not other.needed.has_any(@denied)
}

pub fn Terms.needs(self, right: Right) -> Bool { @needed.has(right.bit()) }

pub fn Terms.denies(self, right: Right) -> Bool { @denied.has(right.bit()) }

// Returns the rights that are both needed and denied. No sector can meet terms that have any.
pub fn Terms.clashing_rights(self) -> List<Right> {
  @needed.iter().filter(bit => @denied.has(bit)).map(bit => Right.of_bit(bit))
}

// Returns a key that's the same for terms that deny the same rights.
pub fn Terms.denials(self) -> List<u64> { copy @denied.key() }

pub fn Terms.needed_count(self) -> Size { @needed.count() }

// Returns the least access that meets the terms.
pub fn Terms.grant(self) -> Access {
  var access = Access {}
  for bit in @needed.iter() {
    right = Right.of_bit(bit)
    match right.action {
      :read => access.readers.add(right.station)
      :write => access.writers.add(right.station)
    }
  }

  access
}

// What one transaction does to a bundle.
pub data Use {
  transaction: Size,
  taps: u32,
  // Whether it writes any of the fields.
  writes: Bool,
  // Whether it writes all of them and reads none, so that their old values don't matter.
  replaces: Bool,
}

pub data Bundle {
  fields: List<FieldId> = [],
  // With kept fields, this includes the gaps before them, which no other field may use.
  bits: Size = 0,
  // The block that it has on the issued cards, if it has a kept field.
  kept_at: Address? = none,
  terms: Terms = Terms {},
  uses: List<Use> = [],
  // The sum, over its fields, of the taps that read or write each one.
  usage: Int = 0,
}

pub fn Bundle.is_movable(self) -> Bool { @kept_at is none }

pub fn Bundle.usage_per_bit(self) -> F64 { F64(@usage) / F64(@bits) }

// A right that's needed for one field and denied for another, so that they can't share a sector.
pub data Clash { right: Right, needed_for: FieldId, denied_for: FieldId }

// Returns the bundles in the order of their first fields. Groups that have a field in common end up
// in one bundle, and so do the kept fields of one block.
pub fn bundle_fields(design: Design, kept: KeptFields = Map()) -> List<Bundle> {
  var ties = graph.UnionFind.new()
  for group in design.groups + kept.keys().group_by(id => kept[id].place.address).values() {
    for id in group { _ = ties.union(group[0], id) }
  }

  var by_root = Map<Size, Bundle>()
  for id, terms in field_terms(design) {
    edit bundle = by_root.get_or_insert(ties.find(id), Bundle {})
    bundle.fields.push(id)
    bundle.terms.add(terms)
    if kept.get(id) is some(slot) {
      bundle.kept_at = slot.place.address
    } else {
      bundle.bits += design.fields[id].bits
    }
  }

  for _, edit bundle in by_root {
    bundle.bits += bundle.fields.filter_map(id => kept.get(id)?.end_bit()).max() else 0
  }

  for number, transaction in design.transactions {
    for id in Set.of(transaction.reads + transaction.writes) {
      by_root[ties.find(id)].usage += transaction.taps
    }

    read_roots = Set.of(transaction.reads.map(id => ties.find(id)))
    var write_counts = Map<Size, Int>()
    for id in transaction.writes { write_counts.increment(ties.find(id)) }
    for root in Set.of(write_counts.keys()).union(read_roots) {
      edit bundle = by_root.get(root) else panic("every field is in a bundle")
      written = write_counts.get(root) else 0
      replaces = written == bundle.fields.size and not read_roots.has(root)
      bundle.uses.push(Use {
        transaction: number,
        taps: transaction.taps,
        writes: written > 0,
        replaces,
      })
    }
  }

  by_root.values()
}

// Says why a bundle's own fields can't share a sector, if they can't.
pub fn Bundle.clash(self, design: Design) -> Clash? {
  bit = try @terms.needed.iter().first_where(needed => @terms.denied.has(needed))
  terms = field_terms(design)
  Clash {
    right: Right.of_bit(bit),
    needed_for: @fields.first_where(id => terms[id].needed.has(bit)) else panic("a field needs it"),
    denied_for: @fields.first_where(id => terms[id].denied.has(bit))
      else panic("a field denies it"),
  }
}

// Returns what each field asks of its sector.
pub fn field_terms(design: Design) -> List<Terms> {
  var terms = design.fields.map(field => {
    Terms { denied: rights_in(field.allowed).complement(2 * design.stations.size) }
  })

  for transaction in design.transactions {
    station = transaction.station
    for id in transaction.reads + transaction.writes {
      terms[id].needed.add(Right { station, action: :read }.bit())
    }

    for id in transaction.writes {
      terms[id].needed.add(Right { station, action: :write }.bit())
    }
  }

  terms
}

fn rights_in(access: Access) -> BitSet {
  var rights = BitSet.new()
  for station in access.readers { rights.add(Right { station, action: :read }.bit()) }
  for station in access.writers { rights.add(Right { station, action: :write }.bit()) }
  rights
}
