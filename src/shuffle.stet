// One step of the search: some bundles are lifted off the card and put down again, and the change
// is then kept or undone.
import random
import ./bundles { BundleId }
import ./layout { Address }
import ./packing { Packing }

// Most steps lift no more than this from one block or sector, since small steps are cheap.
const handful = 8

// How often a spot is passed over. Without this, some layouts could never be reached.
const skip_chance = 0.05

pub type Shuffle {
  pub readonly packed: Packing,
  pub rng: random.Rng,
  // The bundles of this step, and where each of them was before it.
  pub readonly lifted: List<BundleId> = [],
  old_homes: List<Address?> = [],
  pub readonly is_lifted: List<Bool>,
  candidates: List<BundleId> = [],
  // The bundles that may be lifted, since they aren't kept.
  movable: List<BundleId>,
  // The bundles that each transaction uses.
  used_by: List<List<BundleId>>,
}

pub fn Shuffle.new(take packed: Packing, take rng: random.Rng) -> Shuffle {
  is_lifted = List.filled(packed.bundles.size, false)
  var used_by = List.filled(packed.transaction_count, List<BundleId>())
  for id, bundle in packed.bundles {
    for use in bundle.uses { used_by[use.transaction].push(id) }
  }

  movable = packed.movable()
  Shuffle { packed, rng, is_lifted, movable, used_by }
}

// Starts a step with a few bundles and their neighbors, and some of those that are waiting for a
// place. They're listed in the order to put them down in.
pub fn Shuffle.lift(edit self, waiting: [BundleId]) {
  for id in @lifted { @is_lifted[id] = false }
  @lifted.clear()
  @candidates.extend(waiting)
  @choose_from_candidates()
  for _ in 0..@rng.between(1, 3) {
    @add_neighbors(@movable[@rng.below(@movable.size)])
    @choose_from_candidates()
  }

  @rng.shuffle(edit @lifted)
  if @rng.chance(0.5) { @lifted.sort_by(id => -@packed.bundles[id].bits) }

  @old_homes.clear()
  for id in @lifted { @old_homes.push(@packed.homes[id]) }
  @packed.take_out(@lifted)
}

type Reach = bundle | block | sector | transaction

fn Shuffle.add_neighbors(edit self, id: BundleId) {
  address = @packed.homes[id] else return
  blocks = @packed.sectors[address.sector].blocks
  match Reach.all[@rng.below(Reach.all.size)] {
    :bundle => @candidates.push(id)
    :block => @candidates.extend(blocks[address.block].members)
    :sector => for block in blocks { @candidates.extend(block.members) }
    :transaction => {
      shared = @rng.choice(@packed.bundles[id].uses) else return
      @candidates.extend(@used_by[shared.transaction])
    }
  }
}

fn Shuffle.choose_from_candidates(edit self) {
  bundles = @packed.bundles
  if @movable.size < bundles.size { @candidates.retain(id => bundles[id].is_movable()) }
  count = if @rng.chance(0.2) { @candidates.size } else { min(@candidates.size, handful) }
  for _ in 0..count {
    id = @candidates.swap_remove(@rng.below(@candidates.size))
    if not replace(edit @is_lifted[id], true) { @lifted.push(id) }
  }

  @candidates.clear()
}

pub type Aim = tight_fit | short_taps

// Puts a lifted bundle in the best spot, apart from a few that are skipped at random. Returns false
// if it has no spot.
pub fn Shuffle.put_down(edit self, id: BundleId, aim: Aim) -> Bool {
  var best: Address? = none, least = (Int.max_value(), 0)
  @packed.each_spot(id, (address, spare_bits) => {
    price = (if aim is :short_taps { @packed.added_ms(id, address) } else { 0 }, spare_bits)
    if price < least and not @rng.chance(skip_chance) {
      (best, least) = (address, price)
    } else if best is none {
      best = address
    }
  })

  @packed.put(id, best else return false)
  true
}

pub fn Shuffle.put_at(edit self, id: BundleId, address: Address) { @packed.put(id, address) }

// Puts down every lifted bundle that's still off the card, and returns false as soon as one has no
// spot.
pub fn Shuffle.put_all_down(edit self, aim: Aim) -> Bool {
  for index in 0..@lifted.size {
    id = @lifted[index]
    if @packed.homes[id] is none and not @put_down(id, aim) { return false }
  }

  true
}

pub fn Shuffle.restore(edit self, homes: [Address?]) { @packed.restore(homes) }

pub fn Shuffle.undo(edit self) {
  @packed.take_out(@lifted)
  for index, id in @lifted {
    if @old_homes[index] is some(address) { @packed.put(id, address) }
  }
}
