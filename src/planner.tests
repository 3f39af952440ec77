import random
import ./model
import ./parse { map_of, parse }
import ./tap { Tap }

fn plan(text: Str) -> Layout { lay_out(parse(text), search.default_effort, none) }

fn obstacles(text: Str) -> List<(List<FieldId>, Obstacle)> {
  _ = plan(text) catch NoLayout(e) { return e.unplaced.map(each => (each.fields, each.obstacle)) }
  []
}

const two_owners = """
  station scale
  station lab
  field weight 4 bits read lab write scale
  field grade 4 bits read scale write lab
  transaction weigh at scale taps 1 write weight
  transaction judge at lab taps 1 write grade
  """

test "fields with different writers get different sectors, however much room there is" {
  planned = plan("card 2 sectors 4 blocks 16 bytes\n{two_owners}")
  expect planned.places.map(place => place.address.sector) == [0, 1]
  expect planned.grants.map((_, grant) => grant.writers.keys()) == [[0], [1]]
  expect obstacles("card 1 sector 4 blocks 16 bytes\n{two_owners}") is [(_, :no_sector_to_share)]
}

test "fields that must change together but can't share a sector are both named" {
  expect obstacles("card 2 sectors 4 blocks 16 bytes\n{two_owners}\ntogether weight grade")
    is [([0, 1], :clash(_))]
}

test "a block can be filled to its last bit, and no further" {
  card = "card 1 sector 1 block 2 bytes\nfield a 9 bits\n"
  expect obstacles("{card}field b 7 bits").is_empty()
  expect obstacles("{card}field b 8 bits") == [([1], :no_room)]
  expect obstacles("{card}field b 17 bits") == [([1], :wider_than_block)]
  expect obstacles("{card}field b 8 bits\ntogether a b") == [([0, 1], :wider_than_block)]
}

test "a field of whole bytes starts on a byte" {
  planned = plan("card 1 sector 1 block 4 bytes\nfield a 3 bits\nfield b 2 bytes\nfield c 5 bits")
  expect planned.places.map(place => place.first_bit) == [16, 0, 19]
}

test "a card may be huge, or have no fields" {
  huge = "card 4294967295 sectors 4294967295 blocks 4294967295 bytes\n"
  expect plan(huge) == Layout { places: [], grants: Map() }
  expect plan("{huge}field a 4294967295 bytes\nfield b 4294967295 bytes").places.size == 2
}

test "finds a layout that largest-first packing misses" {
  fields = List.filled_by(6, id => "field f{id} {[5, 4, 4, 3, 2, 2][id]} bytes\n").join("")
  expect obstacles("card 1 sector 2 blocks 10 bytes\n{fields}").is_empty()
}

test "among fields that are used alike, it leaves out as few bits as it can" {
  fields = "field a 5 bits\nfield b 4 bits\nfield c 4 bits"
  expect obstacles("card 1 sector 1 block 1 byte\n{fields}") == [([0], :no_room)]
}

test "fills every bit of a card whose blocks were cut up at random" {
  var rng = random.new(each(0..5)), sizes = List<Int>()
  for _ in 0..8 {
    var left = 128
    while left > 0 {
      bits = min(left, rng.between(4, 60))
      sizes.push(bits)
      left -= bits
    }
  }

  fields = List.filled_by(sizes.size, id => "field f{id} {sizes[id]} bits\n").join("")
  expect obstacles("card 4 sectors 2 blocks 16 bytes\n{fields}").is_empty()
}

test "the more common tap gets its fields in one block" {
  (weigh, pay, partner) = each((100, 1, 1), (1, 100, 2))
  planned = plan("""
    card 1 sector 2 blocks 2 bytes
    station desk
    field member 1 byte read desk
    field weight 1 byte read desk
    field owed 1 byte read desk
    transaction weigh at desk taps {weigh} read member weight
    transaction pay at desk taps {pay} read member owed
    """)
  expect planned.address(0) == planned.address(partner)
}

// Returns each field's sector, block and first bit.
fn places_keeping(design: Str, map: Str) -> List<(Size, Size, Size)> {
  issued = map_of("Card map\n{map}")
  lay_out(parse(design), search.default_effort, issued).places
    .map(place => { (place.address.sector, place.address.block, place.first_bit) })
}

test "new fields follow the last kept bit, with whole bytes last and on a byte" {
  design = """
    card 1 sector 1 block 8 bytes
    field a 1 byte
    field b 3 bits
    field kept 2 bits
    field c 2 bytes
    field d 4 bits
    """
  places = places_keeping(design, "sector 0 read: x write: x\nblock 0.0 bits 16-17 kept")
  expect places.map(place => place.2) == [32, 18, 16, 40, 21]
}

test "new sectors and blocks take the lowest unused numbers, on a card of any size" {
  design = """
    card 4294967295 sectors 4294967295 blocks 1 byte
    station a
    station b
    station c
    field a1 1 byte write a
    field b1 1 byte write b
    field a2 1 byte write a
    field c1 1 byte write c
    field a3 1 byte write a
    field far 1 bit
    transaction ta at a taps 1 write a1 a2 a3
    transaction tb at b taps 1 write b1
    transaction tc at c taps 1 write c1
    """
  map = """
    sector 0 read: a write: a
    sector 1 read: a write: a
      block 1.1 bits 0-7 a2
    sector 4294967294 read: a write: a
      block 4294967294.4294967294 bit 7 far
    """
  expect places_keeping(design, map)
    == [(1, 0, 0), (0, 0, 0), (1, 1, 0), (2, 0, 0), (1, 2, 0), (4294967294, 4294967294, 7)]
}

// Lays out a design, and expects the best layout that trying every way finds. If there's none, it
// returns the fields that are named.
fn expect_best(design: Design, issued: IssuedMap?) -> List<FieldId>? {
  map = issued else IssuedMap {}  // The model only asks which fields are kept.
  var costs = List<(Int, Int, Int)>()
  model.each_legal(design, blocks => costs.push(model.cost(design, blocks)), map)
  planned = lay_out(design, search.default_effort, issued) catch failure {
    expect costs.is_empty() and not failure.unplaced.is_empty()
    return failure.unplaced.flat_map(entry => entry.fields)
  }

  // The model numbers blocks across the card.
  blocks = planned.places.map(place => {
    place.address.sector * design.card.blocks_per_sector + place.address.block
  })

  cost = model.cost(design, blocks)
  expect cost == costs.min()
  expect planned.places.map(place => Int(place.first_bit)) == model.first_bits(design, map, blocks)

  // The stations' lists take the time that the search counted on.
  expect design.transactions.sum(each => each.taps * Tap.plan(planned, each).ms()) == cost.0
  none
}

test "a small design gets the best layout that trying every way finds, if it has one" (seed: u64) {
  _ = expect_best(model.small_design(seed), none)
}

test "around a kept map, a small design gets the best answer that trying every way finds" (
  seed: u64,
) {
  small = model.small_design(seed)
  map = model.small_map(small, seed)
  if not model.can_keep(small, map) { return }
  named = expect_best(small, map) else return
  others = List.filled_by(small.fields.size, id => FieldId(id)).filter(id => not named.has(id))
  expect model.has_layout(model.keep_only(small, others), map)
  expect model.loss(small, named) == model.least_loss(small, map)
}

test "among many kept blocks, new fields get the best layout that trying every way finds" (
  seed: u64,
) {
  set_time_limit(120s)
  (season, map) = model.second_season(seed)
  _ = expect_best(season, map)
}
