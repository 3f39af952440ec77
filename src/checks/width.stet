// How wide some fields are together, for the checks of a failure and of a conflict. The lemmas lead
// from "no two fields overlap" to "their widths add up to no more than a block", and from there to
// a sector and the whole card.
import /src/design { Design, FieldId }
import /src/layout { Layout, has_no_overlap, is_sound }

pub spec fn width(design: Design, ids: [FieldId]) -> Int {
  ids.sum(id => if id < design.fields.size { design.fields[id].bits } else { 0 })
}

pub fn total_bits(design: Design, ids: [FieldId]) -> Int {
  claim result == width(design, ids)

  ids.sum(id => design.fields[id].bits)
}

// The field that ends last leaves only the bits before it to the others.
pub proof fn block_holds_its_fields(
  design: Design,
  layout: Layout,
  ids: [FieldId],
  start: Int,
  limit: Int,
) {
  require start <= limit, layout.places.size == design.fields.size, has_no_overlap(design, layout)
  require every id in ids { id < design.fields.size and ids.count_of(id) == 1 }

  require every a in ids {
    every b in ids { layout.places[a].address == layout.places[b].address }
  }

  require every id in ids {
    design.fields[id].bits == 0
      or start <= layout.places[id].first_bit <= limit - design.fields[id].bits
  }

  claim width(design, ids) <= limit - start
  decreases ids.size

  if ids.find_where(id => design.fields[id].bits == 0) is some(empty) {
    block_holds_its_fields(design, layout, ids.without(empty), start, limit)
  } else if ids.find_max_by(id => layout.places[id].first_bit) is some(last) {
    block_holds_its_fields(
      design,
      layout,
      ids.without(last),
      start,
      layout.places[ids[last]].first_bit,
    )
  }
}

pub spec fn sector_bits(design: Design) -> Int {
  design.card.blocks_per_sector * (8 * design.card.block_bytes)
}

spec fn are_distinct(design: Design, ids: [FieldId]) -> Bool {
  every id in ids { id < design.fields.size and ids.count_of(id) == 1 }
}

// These fields are all in the first `blocks` blocks of one sector.
proof fn blocks_hold_their_fields(
  design: Design,
  layout: Layout,
  ids: [FieldId],
  sector: Int,
  blocks: Int,
) {
  require is_sound(design, layout), are_distinct(design, ids), blocks >= 0
  require every id in ids {
    layout.places[id].address.sector == sector and layout.places[id].address.block < blocks
  }

  claim width(design, ids) <= blocks * (8 * design.card.block_bytes)
  decreases blocks

  if blocks > 0 {
    last = ids.filter(id => layout.places.get(id)?.address.block == blocks - 1)
    rest = ids.filter(id => not (layout.places.get(id)?.address.block == blocks - 1))
    prove width(design, ids) == width(design, last) + width(design, rest)
    block_holds_its_fields(design, layout, last, 0, 8 * design.card.block_bytes)
    blocks_hold_their_fields(design, layout, rest, sector, blocks - 1)
  }
}

// These fields are all in the card's first `sectors` sectors.
proof fn sectors_hold_their_fields(design: Design, layout: Layout, ids: [FieldId], sectors: Int) {
  require is_sound(design, layout), are_distinct(design, ids), sectors >= 0
  require every id in ids { layout.places[id].address.sector < sectors }
  claim width(design, ids) <= sectors * sector_bits(design)
  decreases sectors

  if sectors > 0 {
    last = ids.filter(id => layout.places.get(id)?.address.sector == sectors - 1)
    rest = ids.filter(id => not (layout.places.get(id)?.address.sector == sectors - 1))
    prove width(design, ids) == width(design, last) + width(design, rest)
    blocks_hold_their_fields(design, layout, last, sectors - 1, design.card.blocks_per_sector)
    sectors_hold_their_fields(design, layout, rest, sectors - 1)
  }
}

spec fn first_ids(design: Design, count: Size) -> [FieldId] {
  require count <= design.fields.size
  claim every id in result { id < count and result.count_of(id) == 1 }
  claim width(design, result) == design.fields[..count].sum(field => field.bits)
  decreases count

  if count == 0 { [] } else { first_ids(design, count - 1) + [FieldId(count - 1)] }
}

pub proof fn card_holds_every_field(design: Design, layout: Layout) {
  require is_sound(design, layout)
  claim design.fields.sum(field => field.bits) <= design.card.sectors * sector_bits(design)

  ids = first_ids(design, design.fields.size)
  sectors_hold_their_fields(design, layout, ids, design.card.sectors)
}
