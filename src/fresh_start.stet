// Helps the search for short taps out of the gaps in kept blocks, which can never be emptied. The
// best spot for one bundle is often a gap that the rest of its transaction can't follow it into. So
// some steps start afresh, by putting their first bundle somewhere else, whatever that costs.
import ./layout { Address }
import ./packing { Packing }
import ./shuffle { Shuffle }

pub type FreshStart { chance: F64 }

// It's wasted on a crowded card, so the searches range from never starting afresh to often.
pub fn FreshStart.new(packed: Packing, attempt: Int) -> FreshStart {
  has_kept = packed.bundles.any(bundle => not bundle.is_movable())
  FreshStart { chance: if has_kept { 0.2 * F64(attempt) } else { 0.0 } }
}

// Now and then, puts the step's first bundle in the roomiest spot, or else in any spot.
pub fn FreshStart.maybe_put_first(self, edit step: Shuffle) {
  // Each number that's drawn shifts all the later ones, so none is drawn if there's no chance.
  if @chance == 0.0 or not step.rng.chance(@chance) { return }
  id = step.lifted.first() else return
  wants_room = step.rng.chance(0.5)
  var best: Address? = none, highest = 0.0
  step.packed.each_spot(id, (address, spare_bits) => {
    // A tie goes to the later spot, which is more often in an empty sector.
    score = if wants_room { F64(spare_bits) } else { step.rng.float() }
    if score >= highest { (best, highest) = (address, score) }
  })

  if best is some(address) { step.put_at(id, address) }
}
