// Which fields `together` lines tie, for the checks of a failure and of a conflict. It shares
// nothing with `bundle_fields`, which those checks judge.
import /src/design { Design, FieldId }
import /src/layout { Layout, keeps_groups_whole }

// The two fields can't be put in different blocks without splitting a group.
pub spec fn is_tied(design: Design, a: FieldId, b: FieldId) -> Bool {
  every layout: Layout {
    if keeps_groups_whole(design, layout) {
      layout.places.get(a)?.address == layout.places.get(b)?.address
    }
  }
}

// Follows the `together` lines from the fields in `starts`, until they've led to all of `ids`.
pub fn ties_lead_to(design: Design, starts: [FieldId], ids: [FieldId]) -> Bool {
  claim if result {
    every id in ids {
      any start in starts { is_tied(design, id, start) }
    }
  }

  var reached = Set.of(starts)
  while not ids.all(id => reached.has(id)) {
    invariant every id in reached {
      any start in starts { is_tied(design, id, start) }
    }

    old_size = reached.size
    for group in design.groups {
      if group.any(id => reached.has(id)) { reached.extend(group) }
    }

    if reached.size == old_size { return false }
  }

  true
}
