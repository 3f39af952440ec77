import ./bundles { bundle_fields }
import ./parse { parse }

test "the first packing keeps like permissions together when mixing them would spoil the sectors" {
  // No transaction uses a1 or b1, so they could share a sector, but then nothing else could use it.
  tricky = parse("""
    card 2 sectors 1 block 2 bytes
    station a
    station b
    field a1 1 byte write a
    field b1 1 byte write b
    field a2 1 byte write a
    field b2 1 byte write b
    transaction ta at a taps 1 write a2
    transaction tb at b taps 1 write b2
    """)
  expect first_packing(tricky, bundle_fields(tricky)).left_out().is_empty()
}

// On a small design the searches all end alike, so this needs a larger one.
test "of the searches that run side by side, the one that leaves out the fewest bits wins" {
  var rng = random.new(each(0..3))
  fields = List.filled_by(40, id => "field f{id} {rng.between(100, 500)} bits\n").join("")
  crowded = parse("card 2 sectors 4 blocks 100 bytes\n{fields}")
  movable = bundle_fields(crowded)
  start = first_packing(crowded, movable)
  left_out = List.filled_by(attempts, attempt => {
    fit(start, random.stream(1, attempt), move_budget(movable, 1)).left_out_bits()
  })

  expect pack(crowded, movable, 1).left_out_bits() == left_out.min()
}
