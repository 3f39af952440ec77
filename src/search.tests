import ./bundles { bundle_fields }
import ./parse { parse }

test "the first packing keeps like permissions together when mixing them would spoil the sectors" {
  // No transaction uses a1 or b1, so they could share a sector, but then nothing else could use it.
  tricky = parse("""
    card 2 sectors 1 block 2 bytes
    station a
    station b
    field a1 1 byte write a
    field b1 1 byte write b
    field a2 1 byte write a
    field b2 1 byte write b
    transaction ta at a taps 1 write a2
    transaction tb at b taps 1 write b2
    """)
  expect first_packing(tricky, bundle_fields(tricky)).left_out().is_empty()
}
