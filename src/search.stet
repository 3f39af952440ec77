// Chooses a block for each bundle. The problem includes both bin packing and graph coloring, so
// this is a local search, which may miss a layout. Its seed is fixed and it counts moves and not
// time, so a design gets the same answer on every run.
import parallel
import random
import ./bundles { Bundle, BundleId }
import ./design { Design }
import ./fresh_start { FreshStart }
import ./layout { Address }
import ./packing { Packing }
import ./shuffle { Aim, Shuffle }

// The time that the search may take is proportional to this.
pub type Effort = Int where 1 <= it <= 65_535

pub const default_effort = 10

// Separate searches, which run side by side. It's fixed so that the cores don't affect the answer.
const attempts = 4

// The share of its weight that a bundle gains in urgency for each step that it waits for a spot.
const urgency_growth = 0.02

// What a search tries to keep on the card. Going by bits is the better way to find a layout, since
// large bundles are the hard ones to place. Going by usage leaves out what matters least.
type Priority = bits | usage

// Returns what it costs to leave these bundles out. Less is better.
fn Priority.loss(self, bundles: [Bundle], ids: [BundleId]) -> (Int, Int) {
  usage = if self is :usage { ids.sum(id => bundles[id].usage) } else { 0 }
  (usage, ids.sum(id => bundles[id].bits))
}

// Returns each bundle's loss as one number, in which a single tap outweighs all the bits.
fn Priority.weights(self, bundles: [Bundle]) -> List<F64> {
  per_tap = if self is :usage { F64(bundles.sum(bundle => bundle.bits)) } else { 0.0 }
  bundles.map(bundle => per_tap * F64(bundle.usage) + F64(bundle.bits))
}

fn Priority.best_of(self, take packings: List<Packing>) -> Packing {
  packings.min_by(packed => (@loss(packed.bundles, packed.left_out()), packed.cost()))
    else panic("there's a packing")
}

// Searches for a layout from one quick packing, and then from another. Each search first fits every
// bundle on the card, and then shortens the taps. Any bundle that's left out has no spot in the
// packing that's returned.
pub fn pack(design: Design, bundles: [Bundle], effort: Effort) -> Packing {
  packed = search_from(first_packing(design, bundles), :bits, effort)
  if packed.left_out().is_empty() { return packed }
  retried = search_from(neediest_first(design, bundles), :bits, effort)
  if retried.left_out().is_empty() { return retried }

  // No layout was found, so all that's left is to choose the bundles to do without.
  start = Priority.usage.best_of([packed, retried, most_used_first(design, bundles)])
  search_from(start, :usage, effort)
}

fn search_from(take start: Packing, priority: Priority, effort: Effort) -> Packing {
  results = parallel.filled_by(attempts, attempt => {
    fitted = fit(start, priority, random.stream(1, attempt), move_budget(start, :tight_fit, effort))
    if not fitted.left_out().is_empty() { return fitted }
    budget = move_budget(fitted, :short_taps, effort)
    shorten(fitted, random.stream(2, attempt), budget, FreshStart(fitted, attempt))
  })

  priority.best_of(results)
}

// Returns how many times a search may move a bundle. More bundles need more moves, but a larger
// design makes each move slower, so the second limit holds the time about level.
fn move_budget(start: Packing, aim: Aim, effort: Effort) -> Int {
  movable_count = start.movable().size
  if movable_count == 0 { return 0 }
  effort * min(1000 * movable_count, 300_000_000 / move_cost(start, aim))
}

// Estimates the work of one move, in looks at a block. The weights come from timing it.
fn move_cost(packed: Packing, aim: Aim) -> Int {
  // Some steps lift a transaction's bundles, so one that most transactions use is moved far more
  // often than the average would suggest.
  counts = packed.movable().map(id => 1 + packed.bundles[id].uses.size)
  uses = max(counts.sum() / counts.size, counts.sum(count => count * count) / counts.sum() / 8)
  choosing_a_spot = packed.blocks_used * if aim is :short_taps { uses } else { 1 }
  recounting = 64 + 8 * uses

  // The terms of the sector that it leaves are added up again, but only once for a whole step.
  redoing_terms = packed.bundles.size / packed.sectors_used / 8
  choosing_a_spot + recounting + redoing_terms
}

// Packs the card in two quick ways, and returns the fuller. Mixing any bundles that can share saves
// sectors when there are many different permissions, but it can also spoil a sector for the rest.
fn first_packing(design: Design, bundles: [Bundle]) -> Packing {
  var mixed = Packing(design.card, bundles, design.transactions.size), grouped = copy mixed
  fill_gaps(edit mixed)
  if mixed.left_out_bits() == 0 { return mixed }

  for _, alike in grouped.left_out().group_by(id => bundles[id].terms.denials()) {
    add_largest_first(edit grouped, alike, first_sector: grouped.sectors_used)
  }

  fill_gaps(edit grouped)
  if grouped.left_out_bits() < mixed.left_out_bits() { grouped } else { mixed }
}

// Bundles that need few rights can share with almost anything. If they go first they fill sectors
// that nothing else can join, and small steps seldom empty a large sector again. Here they go last.
fn neediest_first(design: Design, bundles: [Bundle]) -> Packing {
  pack_by_rank(design, bundles, bundle => F64(bundle.terms.needed_count()))
}

// Gives the card's room to the bundles that have the most usage for each of their bits.
fn most_used_first(design: Design, bundles: [Bundle]) -> Packing {
  pack_by_rank(design, bundles, bundle => bundle.usage_per_bit())
}

// Packs the bundles from the highest rank to the lowest, and within a rank the largest first.
fn pack_by_rank(design: Design, bundles: [Bundle], rank: fn(Bundle) -> F64) -> Packing {
  var packed = Packing(design.card, bundles, design.transactions.size)
  ids = packed.left_out().sorted_by(id => -rank(bundles[id]))
  for alike in ids.chunks_by(id => rank(bundles[id])) {
    add_largest_first(edit packed, alike, first_sector: 0)
  }

  packed
}

fn fill_gaps(edit packed: Packing) {
  add_largest_first(edit packed, packed.left_out(), first_sector: 0)
}

// Puts each of these bundles where it fits most tightly, if it fits in `first_sector` or after it.
fn add_largest_first(edit packed: Packing, ids: [BundleId], first_sector: Int) {
  for id in ids.sorted_by(id => -packed.bundles[id].bits) {
    var best: Address? = none, least_spare = Int.max_value()
    packed.each_spot(id, (address, spare_bits) => {
      if address.sector >= first_sector and spare_bits < least_spare {
        (best, least_spare) = (address, spare_bits)
      }
    })

    if best is some(address) { packed.put(id, address) }
  }
}

// Looks for a way to get every bundle on the card, or else to lose as little as it can.
fn fit(take start: Packing, priority: Priority, rng: random.Rng, budget: Int) -> Packing {
  bundles = start.bundles
  var best = start, waiting = start.left_out(), still_waiting = List<BundleId>()
  var least = priority.loss(bundles, waiting)
  weights = priority.weights(bundles)

  // A bundle grows more urgent while it waits, until it pushes out others that are easier to place.
  var urgency = copy weights
  var step = Shuffle(start, rng), moves = 0, order = List<BundleId>()
  while not waiting.is_empty() and moves < budget {
    old_tightness = step.packed.tightness()
    step.lift(waiting)
    moves += step.lifted.size
    order.clear()
    order.extend(step.lifted)
    if priority is :usage {
      // Those that go first get the room. The order has to vary, but unused ones can always wait.
      if step.rng.chance(0.5) { order.sort_by(id => -urgency[id] / F64(bundles[id].bits)) }
      order.sort_by(id => bundles[id].usage == 0)
    }

    for id in order { _ = step.put_down(id, :tight_fit) }

    still_waiting.clear()
    for id in waiting {
      if not step.is_lifted[id] { still_waiting.push(id) }
    }

    for id in step.lifted {
      if step.packed.homes[id] is none { still_waiting.push(id) }
    }

    loss = priority.loss(bundles, still_waiting)
    if loss < least { (best, least) = (step.packed, loss) }
    (before, after) = (waiting.sum(id => urgency[id]), still_waiting.sum(id => urgency[id]))
    if after < before or (after == before and step.packed.tightness() >= old_tightness) {
      swap(edit waiting, edit still_waiting)
    } else {
      step.undo()
    }

    for id in waiting { urgency[id] += urgency_growth * weights[id] }
  }

  fill_gaps(edit best)
  best
}

// Makes the taps shorter while keeping every bundle on the card, by simulated annealing.
fn shorten(take start: Packing, rng: random.Rng, budget: Int, fresh_start: FreshStart) -> Packing {
  // At first a step may add time to the most common tap, and at the end not even to the rarest.
  taps = start.bundles.flat_map(bundle => bundle.uses.map(use => use.taps)).filter(n => n > 0)
  hottest = 3.0 * F64(taps.max() else 1)
  coldest = 0.3 * F64(taps.min() else 1)

  var best = start.homes, least = start.cost()
  var step = Shuffle(start, rng), moves = 0
  while moves < budget {
    temperature = hottest * (coldest / hottest).pow(F64(moves) / F64(budget))
    old_ms = step.packed.total_ms
    step.lift([])
    moves += step.lifted.size + 1

    // On a crowded card, the quickest spots often leave the last bundle without one.
    aim: Aim = if step.rng.chance(0.1) { :tight_fit } else { :short_taps }
    allowed_ms = -temperature * (1.0 - step.rng.float()).ln()
    fresh_start.maybe_put_first(edit step)
    if not step.put_all_down(aim) or F64(step.packed.total_ms - old_ms) > allowed_ms {
      step.undo()
    } else if step.packed.cost() < least {
      (best, least) = (step.packed.homes, step.packed.cost())
    }
  }

  step.restore(best)
  step.packed
}
