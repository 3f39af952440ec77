// Lemmas that lead from "no two fields overlap" to "their widths add up to no more than a block".
part of failure

proof fn part_is_distinct(design: Design, lists: [[FieldId]], ids: [FieldId]) {
  require lists_each_field_once(design, lists), lists.has(ids)
  claim every id in ids { id < design.fields.size and ids.count_of(id) == 1 }

  prove every id in ids { id < design.fields.size and ids.count_of(id) == 1 } by {
    part_counts_no_more(lists, ids, id)
  }
}

proof fn part_counts_no_more(lists: [[FieldId]], ids: [FieldId], id: FieldId) {
  require lists.has(ids)
  claim ids.count_of(id) <= lists.flat_map(list => list).count_of(id)

  if lists[lists.size - 1] != ids { part_counts_no_more(lists[..lists.size - 1], ids, id) }
}

// The field that ends last leaves only the bits before it to the others.
proof fn block_holds_its_fields(design: Design, layout: Layout, ids: [FieldId], limit: Int) {
  require limit >= 0, layout.places.size == design.fields.size, has_no_overlap(design, layout)
  require every id in ids { id < design.fields.size and ids.count_of(id) == 1 }

  require every a in ids {
    every b in ids { layout.places[a].address == layout.places[b].address }
  }

  require every id in ids {
    design.fields[id].bits == 0 or layout.places[id].first_bit + design.fields[id].bits <= limit
  }

  claim width(design, ids) <= limit
  decreases ids.size

  if ids.find_where(id => design.fields[id].bits == 0) is some(empty) {
    block_holds_its_fields(design, layout, ids.without(empty), limit)
  } else if ids.find_max_by(id => layout.places[id].first_bit) is some(last) {
    block_holds_its_fields(design, layout, ids.without(last), layout.places[ids[last]].first_bit)
  }
}
