// The phrases that the map and the messages have in common.
import ./bundles { Right }
import ./design { Design, FieldId }
import ./layout { Address }

pub fn block_name(address: Address) -> Text { "block {address.sector}.{address.block}" }

pub fn bit_range(first: Int, count: Int) -> Text {
  if count == 1 { "bit {first}" } else { "bits {first}-{first + count - 1}" }
}

pub fn field_names(design: Design, ids: [FieldId]) -> Text {
  ids.map(id => design.fields[id].name).join(" ")
}

// Says why these fields can't share a sector.
pub fn describe_clash(
  design: Design,
  right: Right,
  needed_for: [FieldId],
  denied_for: [FieldId],
) -> Text {
  action = right.action.name
  "{design.stations[right.station]} has to {action} {field_names(design, needed_for)}"
    + " and may not {action} {field_names(design, denied_for)}"
}
