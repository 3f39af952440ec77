import ./parse { map_of, parse }

type Fault = moved_bit | moved_block | resized | renamed | on_kept_bits | in_gap

test "the check refuses a layout that doesn't keep the map" {
  var design = parse("card 1 sector 2 blocks 2 bytes\nfield old 4 bits\nfield new 2 bits")
  map = map_of("Card map\nsector 0 read: a write: a\nblock 0.0 bits 4-7 old")
  address = Address { sector: 0, block: 0 }
  var layout = Layout {
    places: [Place { address, first_bit: 4 }, Place { address, first_bit: 8 }],
    grants: Map(),
  }

  expect map.is_kept_by(design, layout)
  match each(Fault.all) {
    :moved_bit => layout.places[0].first_bit = 3
    :moved_block => layout.places[0].address.block = 1
    :resized => design.fields[0].bits = 3
    :renamed => (design.fields[0].name, layout.places[0].first_bit) = ("other", 10)
    :on_kept_bits => layout.places[1].first_bit = 7
    :in_gap => layout.places[1].first_bit = 0
  }

  expect not map.is_kept_by(design, layout)
}
