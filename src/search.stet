// Chooses a block for each bundle. The problem includes both bin packing and graph coloring, so
// this is a local search, which may miss a layout. Its seed is fixed and it counts moves and not
// time, so a design gets the same answer on every run.
import random
import ./bundles { Bundle, BundleId }
import ./design { Design }
import ./layout { Address }
import ./packing { Packing }
import ./shuffle { Shuffle }

// The time that the search may take is proportional to this.
pub type Effort = u16 where it >= 1

pub const default_effort = 10

// Any bundle that's left out has no spot in the packing that's returned.
pub fn pack(design: Design, bundles: [Bundle], effort: Effort) -> Packing {
  var start = Packing(design.card, bundles, design.transactions.size)
  fill_gaps(edit start)
  fit(start, random.new(0), move_budget(bundles.size, effort))
}

// Returns how many times a search may move a bundle. More bundles need more moves, but each move
// then takes longer, so the second limit holds the time about level.
fn move_budget(bundle_count: Size, effort: Effort) -> Int {
  if bundle_count == 0 { return 0 }
  Int(effort) * min(1000 * bundle_count, 30_000_000 / bundle_count)
}

// Adds each bundle that's left out and has a spot, largest first, where it fits most tightly.
fn fill_gaps(edit packed: Packing) {
  for id in packed.left_out().sorted_by(id => -packed.bundles[id].bits) {
    var best: Address? = none, least_spare = Int.max_value()
    packed.each_spot(id, (address, spare_bits) => {
      if spare_bits < least_spare { (best, least_spare) = (address, spare_bits) }
    })

    if best is some(address) { packed.put(id, address) }
  }
}

// Looks for a way to get every bundle on the card, or else as many bits as it can.
fn fit(take start: Packing, rng: random.Rng, budget: Int) -> Packing {
  bundles = start.bundles
  var best = start, waiting = start.left_out(), still_waiting = List<BundleId>()
  var fewest_bits = waiting.sum(id => bundles[id].bits)

  // A bundle grows more urgent while it waits, until it pushes out others that are easier to place.
  var urgency = bundles.map(bundle => F64(bundle.bits))
  var step = Shuffle(start, rng), moves = 0
  while not waiting.is_empty() and moves < budget {
    old_tightness = step.packed.tightness()
    step.lift(waiting)
    moves += step.lifted.size
    for index in 0..step.lifted.size { _ = step.put_down(step.lifted[index]) }

    still_waiting.clear()
    for id in waiting {
      if not step.is_lifted[id] { still_waiting.push(id) }
    }

    for id in step.lifted {
      if step.packed.homes[id] is none { still_waiting.push(id) }
    }

    bits = still_waiting.sum(id => bundles[id].bits)
    if bits < fewest_bits { (best, fewest_bits) = (step.packed, bits) }
    (before, after) = (waiting.sum(id => urgency[id]), still_waiting.sum(id => urgency[id]))
    if after < before or (after == before and step.packed.tightness() >= old_tightness) {
      swap(edit waiting, edit still_waiting)
    } else {
      step.undo()
    }

    for id in waiting { urgency[id] += 0.02 * F64(bundles[id].bits) }
  }

  fill_gaps(edit best)
  best
}
