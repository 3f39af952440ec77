import ./parse { parse }

const sample = parse("""
  card 2 sectors 2 blocks 2 bytes
  station office
  station scale
  field member 16 bits read scale write office
  field sacks 4 bits read office write scale
  field weight 10 bits read office write scale
  together sacks weight
  transaction weigh at scale taps 1 read member write sacks weight
  """)

fn place(sector: Size, block: Size, first_bit: Size) -> Place {
  Place { address: Address { sector, block }, first_bit }
}

fn good_layout() -> Layout {
  Layout {
    places: [place(0, 0, 0), place(1, 1, 2), place(1, 1, 6)],
    grants: Map.of_pairs([
      (0, Access { readers: Set.of([1]) }),
      (1, Access { readers: Set.of([1]), writers: Set.of([1]) }),
    ]),
  }
}

expect good_layout().passes_check(sample)

test "a layout may skip sectors" {
  var layout = good_layout(), larger = copy sample
  larger.card.sectors = 4_000_000_001
  layout.places[0] = place(4_000_000_000, 0, 0)
  layout.grants[4_000_000_000] = layout.grants.swap_remove(0) else panic("it has a sector 0")
  expect layout.passes_check(larger)
}

type Fault =
  | missing_field
  | extra_sector
  | missing_sector
  | block_past_sector
  | bit_past_block
  | overlap
  | split_group
  | shares_writers
  | unknown_reader
  | cannot_read
  | cannot_write

test "the check refuses each kind of wrong layout" {
  var layout = good_layout()
  match each(Fault.all) {
    :missing_field => layout.places.truncate(2)
    :extra_sector => layout.grants[2] = Access {}
    :missing_sector => _ = layout.grants.swap_remove(0)
    :block_past_sector => layout.places[0] = place(0, 2, 0)
    :bit_past_block => layout.places[2] = place(1, 1, 7)
    :overlap => layout.places[2] = place(1, 1, 5)
    :split_group => layout.places[2] = place(1, 0, 6)
    :shares_writers => layout.places[0] = place(1, 0, 0)
    :unknown_reader => layout.grants[0].readers.add(2)
    :cannot_read => layout.grants[0].readers.clear()
    :cannot_write => layout.grants[1].writers.clear()
  }

  expect not layout.passes_check(sample)
}
