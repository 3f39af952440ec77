// The text that names the fields which couldn't be placed, and says why.
import ./design { Design }
import ./failure { NoLayout, Unplaced, has_no_layout, is_truthful }
import ./wording { describe_clash, field_names }

pub fn of_failure(design: Design, failure: NoLayout) -> Text {
  // No list is printed that's empty or breaks a rule.
  proved require not failure.unplaced.is_empty() and is_truthful(design, failure)

  count = failure.unplaced.sum(unplaced => unplaced.fields.size)
  var text = "no layout was found. Couldn't place {count.with_noun("field")}:"
  for unplaced in failure.unplaced {
    text.add("\n  {field_names(design, unplaced.fields)}: {reason(design, unplaced)}")
  }

  "{text}\n{verdict(design, failure)}"
}

fn verdict(design: Design, failure: NoLayout) -> Str {
  proved require is_truthful(design, failure)

  // Nobody is told that no layout exists for a design that has one.
  claim result == "A layout may still exist. A higher --effort searches longer."
    or has_no_layout(design)

  if failure.is_final(design) { return "No layout exists for this design." }
  "A layout may still exist. A higher --effort searches longer."
}

fn reason(design: Design, unplaced: Unplaced) -> Text {
  bits = Int(unplaced.bits).with_noun("bit")
  size = if unplaced.fields.size > 1 { "{bits} that must change together" } else { bits }
  match unplaced.obstacle {
    :wider_than_block => "{size} can't fit in a block of {design.card.block_bits().with_commas()}"
    :clash(clash) => {
      why = describe_clash(design, clash.right, [clash.needed_for], [clash.denied_for])
      "must change together, but {why}"
    }
    :no_sector_to_share => "no sector is free, and sharing one would give a station denied access"
    :no_room => "no block with the right access has room left for {size}"
  }
}
