// The text that says why MAP can't be kept.
import ./conflict { Conflict, Exposure, Overflow, cannot_be_kept }
import ./design { Design }
import ./issued { IssuedMap }
import ./wording { bit_range, block_name, describe_clash, field_names }

pub fn of_conflicts(design: Design, issued: IssuedMap, conflicts: [Conflict]) -> Text {
  // Nobody is told that no layout keeps the map when one does.
  proved require not conflicts.is_empty() and cannot_be_kept(design, issued)

  var text =
    "the design doesn't suit the issued cards. Found {conflicts.size.with_noun("problem")}:"
  for conflict in conflicts { text.add("\n  {conflict_line(design, issued, conflict)}") }
  "{text}\nNo layout keeps this map."
}

fn conflict_line(design: Design, issued: IssuedMap, conflict: Conflict) -> Text {
  match conflict {
    :missing(name) => {
      "{name}: is on the issued cards but not in the design."
        + " A retired field stays declared, with its permissions and no transaction"
    }
    :resized(id) => {
      field = design.fields[id]
      issued_bits = Int(issued.slots[field.name].bits).with_noun("bit")
      "{field.name}: has {issued_bits} on the issued cards, but {Int(field.bits).with_commas()} in the design"
    }
    :off_card(name) => {
      slot = issued.slots[name]
      bits = bit_range(slot.place.first_bit, slot.bits)
      "{name}: lies outside the design's card, at {bits} of {block_name(slot.place.address)}"
    }
    :split(ids) => {
      places = ids.filter_map(id => {
        name = design.fields[id].name
        issued.slots.get(name).map(slot => "{name} in {block_name(slot.place.address)}")
      })

      "{field_names(design, ids)}: must change together, but the issued cards have {places.join(", ")}"
    }
    :overflow(overflow) => overflow_line(design, issued, overflow)
    :exposure(exposure) => exposure_line(design, exposure)
  }
}

fn overflow_line(design: Design, issued: IssuedMap, overflow: Overflow) -> Text {
  bits = overflow.new_fields.sum(id => design.fields[id].bits)
  "{field_names(design, overflow.new_fields.sorted())}:"
    + " must change together with {field_names(design, overflow.tied_to.sorted())},"
    + " but {block_name(overflow.address)} has no room for {bits.with_noun("more bit")}"
    + " after bit {issued.end_of(overflow.address) - 1}"
}

fn exposure_line(design: Design, exposure: Exposure) -> Text {
  ids = (exposure.needed_for + exposure.denied_for).sorted()
  why = describe_clash(design, exposure.right, exposure.needed_for, exposure.denied_for)
  "{field_names(design, ids)}: have to share sector {exposure.sector}, but {why}"
}
