import ./model
import ./parse { map_of, parse }

const sample = """
  card 2 sectors 2 blocks 2 bytes
  station scale
  station lab
  field sacks 4 bits read lab write scale
  field grams 6 bits write scale
  field day 8 bits write scale
  field tare 2 bits write scale
  field crop 2 bits write scale
  transaction weigh at scale taps 1 write sacks grams day

  """

const sample_map = """
  Card map
    sector 1  read: scale  write: scale
      block 1.0  bits 0-3   sacks
                 bits 7-12  grams
      block 1.1  bits 0-7   day
  """

fn conflicts_of(design: Str, map: Str = sample_map) -> List<Conflict> {
  find(parse(design), map_of(map))
}

expect conflicts_of(sample).is_empty()
expect conflicts_of(sample, "{sample_map}\nbit 8 old") == [:missing("old")]
expect conflicts_of(sample.replace("day 8", each("day 7", "day 9"))) == [:resized(2)]
expect conflicts_of(sample, sample_map.replace("0-7", "8-15")).is_empty()
expect conflicts_of(sample, sample_map.replace("0-7", "9-16")) == [:off_card("day")]
expect conflicts_of(sample.replace("2 blocks", "1 block")) == [:off_card("day")]
expect conflicts_of(sample.replace("2 sectors", "1 sector")).size == 3

test "a new field can tie two kept blocks together" {
  expect conflicts_of("{sample}together sacks tare\ntogether tare day") == [:split([0, 2, 3])]
}

test "tied fields share the bits after the last kept one, and can't use a gap" {
  expect conflicts_of("{sample}together grams tare").is_empty()
  expect conflicts_of("{sample}together grams tare\ntogether sacks crop")
    is [:overflow(Overflow { new_fields: [4, 3], tied_to: [0, 1], .. })]
}

test "a new transaction can't use a sector whose other fields are denied to its station" {
  expect conflicts_of("{sample}together day tare\ntransaction test at lab taps 0 read sacks") == [
    :exposure(Exposure {
      sector: 1,
      right: Right { station: 1, action: :read },
      needed_for: [0],
      denied_for: [1, 2, 3],
    }),
  ]
}

test "there's a conflict just if the kept fields and those tied to them have no layout" (
  seed: u64,
) {
  small = model.small_design(seed)
  map = model.small_map(small, seed)
  conflicts = find(small, map)
  expect conflicts.is_empty() == model.can_keep(small, map)
  expect conflicts.all(conflict => conflict.passes_check(small, map))
}
