import ./parse { parse }

fn plan(text: Str) -> Layout { lay_out(parse(text)) }

fn obstacles(text: Str) -> List<(List<FieldId>, Obstacle)> {
  _ = plan(text) catch NoLayout(e) { return e.unplaced.map(each => (each.fields, each.obstacle)) }
  []
}

const two_owners = """
  station scale
  station lab
  field weight 4 bits read lab write scale
  field grade 4 bits read scale write lab
  transaction weigh at scale taps 1 write weight
  transaction judge at lab taps 1 write grade
  """

test "fields with different writers get different sectors, however much room there is" {
  planned = plan("card 2 sectors 4 blocks 16 bytes\n{two_owners}")
  expect planned.places.map(place => place.address.sector) == [0, 1]
  expect planned.grants.map(grant => grant.writers.keys()) == [[0], [1]]
  expect obstacles("card 1 sector 4 blocks 16 bytes\n{two_owners}") is [(_, :no_sector_to_share)]
}

test "fields that must change together but can't share a sector are both named" {
  expect obstacles("card 2 sectors 4 blocks 16 bytes\n{two_owners}\ntogether weight grade")
    is [([0, 1], :clash(_))]
}

test "a block can be filled to its last bit, and no further" {
  card = "card 1 sector 1 block 2 bytes\nfield a 9 bits\n"
  expect obstacles("{card}field b 7 bits").is_empty()
  expect obstacles("{card}field b 8 bits") == [([1], :no_room)]
  expect obstacles("{card}field b 17 bits") == [([1], :wider_than_block)]
  expect obstacles("{card}field b 8 bits\ntogether a b") == [([0, 1], :wider_than_block)]
}

test "a field of whole bytes starts on a byte" {
  planned = plan("card 1 sector 1 block 4 bytes\nfield a 3 bits\nfield b 2 bytes\nfield c 5 bits")
  expect planned.places.map(place => place.first_bit) == [16, 0, 19]
}

test "a card may be huge, or have no fields" {
  huge = "card 4294967295 sectors 4294967295 blocks 4294967295 bytes\n"
  expect plan(huge) == Layout { places: [], grants: [] }
  expect plan("{huge}field a 4294967295 bytes\nfield b 4294967295 bytes").places.size == 2
}
