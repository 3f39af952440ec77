import ./bundles { bundle_fields }
import ./parse { parse }

test "the first packing keeps like permissions together when mixing them would spoil the sectors" {
  // No transaction uses a1 or b1, so they could share a sector, but then nothing else could use it.
  tricky = parse("""
    card 2 sectors 1 block 2 bytes
    station a
    station b
    field a1 1 byte write a
    field b1 1 byte write b
    field a2 1 byte write a
    field b2 1 byte write b
    transaction ta at a taps 1 write a2
    transaction tb at b taps 1 write b2
    """)
  expect first_packing(tricky, bundle_fields(tricky)).left_out().is_empty()
}

test "the packing for a second try gives sectors to the fields that need rights, before the rest" {
  // The spare fields are the widest, and could share a sector that neither station could then use.
  tricky = parse("""
    card 2 sectors 1 block 4 bytes
    station a
    station b
    field a_spare 2 bytes read b write a
    field a_used 1 byte write a
    field b_spare 2 bytes read a write b
    field b_used 1 byte write b
    transaction ta at a taps 1 write a_used
    transaction tb at b taps 1 write b_used
    """)
  expect not first_packing(tricky, bundle_fields(tricky)).left_out().is_empty()
  expect neediest_first(tricky, bundle_fields(tricky)).left_out().is_empty()
}

// On a small design the searches all end alike, so this needs a larger one.
test "of the searches that run side by side, the one that loses the least wins" {
  var rng = random.new(each(0..3))
  fields = List.filled_by(40, id => {
    "field f{id} {rng.between(100, 500)} bits read desk\n"
      + "transaction t{id} at desk taps {rng.below(100)} read f{id}\n"
  })

  crowded = parse("card 2 sectors 4 blocks 100 bytes\nstation desk\n{fields.join("")}")
  movable = bundle_fields(crowded)
  start = first_packing(crowded, movable)
  priority = each(Priority.all)
  losses = List.filled_by(attempts, attempt => {
    fitted = fit(start, priority, random.stream(1, attempt), move_budget(start, :tight_fit, 1))
    priority.loss(movable, fitted.left_out())
  })

  expect priority.loss(movable, search_from(start, priority, 1).left_out()) == losses.min()
}
