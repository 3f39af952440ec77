import random
import ./bundles { bundle_fields }
import ./model

test "the running totals agree with the model after any moves" (seed: u64) {
  small = model.small_design(seed)
  movable = bundle_fields(small).filter(bundle => bundle.bits <= small.card.block_bits())
  if movable.is_empty() { return }
  var packed = Packing(small.card, movable, small.transactions.size), rng = random.new(seed)
  for _ in 0..40 {
    id = rng.below(movable.size)
    packed.take_out([id])
    var spots = List<Address>()
    packed.each_spot(id, (address, _) => spots.push(address))
    if rng.choice(spots) is some(address) and rng.chance(0.8) { packed.put(id, address) }

    if movable.sum(bundle => bundle.fields.size) < small.fields.size { continue }
    if not packed.left_out().is_empty() { continue }
    var blocks = List.filled(small.fields.size, 0)
    for index, home in packed.homes {
      address = home else panic("nothing is left out")
      for field in movable[index].fields {
        blocks[field] = address.sector * small.card.blocks_per_sector + address.block
      }
    }

    expect packed.cost() == model.cost(small, blocks)
  }

  packed.take_out(List.filled_by(movable.size, id => BundleId(id)))
  expect packed.cost() == (0, 0, 0)
}
