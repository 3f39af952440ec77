// Chooses a block for each bundle.
import ./bundles { Bundle, BundleId }
import ./design { Card }
import ./layout { Address }
import ./packing { Packing }

// Any bundle that's left out has no spot in the packing that's returned.
pub fn pack(card: Card, bundles: [Bundle]) -> Packing {
  var packed = Packing.new(card, bundles)
  for id in packed.left_out().sorted_by(id => -bundles[id].bits) {
    if tightest_spot(packed, id) is some(address) { packed.put(id, address) }
  }

  packed
}

fn tightest_spot(packed: Packing, id: BundleId) -> Address? {
  var best: Address? = none, least_spare = Int.max_value()
  packed.each_spot(id, (address, spare_bits) => {
    if spare_bits < least_spare { (best, least_spare) = (address, spare_bits) }
  })

  best
}
