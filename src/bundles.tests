import ./parse { parse }

fn design_with(lines: Str) -> Design {
  parse("card 1 sector 1 block 1 byte\nstation scale\nstation lab\n{lines}")
}

test "groups that have a field in common make one bundle" {
  bundles = bundle_fields(design_with("""
    field a 1 bit
    field b 2 bits
    field c 4 bits
    field d 8 bits
    together d c
    together a d
    """))
  expect bundles.map(bundle => bundle.fields) == [[0, 2, 3], [1]]
  expect bundles.map(bundle => bundle.bits) == [13, 2]
}

test "each field adds its own use, and a transaction that reads and writes it counts once" {
  bundles = bundle_fields(design_with("""
    field a 1 bit write scale
    field b 1 bit write scale
    field c 1 bit write scale
    field d 1 bit write scale
    together a b
    transaction weigh at scale taps 100 read a write a b
    transaction look at scale taps 3 read b c
    transaction later at scale taps 0 write c d
    """))
  expect bundles.map(bundle => bundle.usage) == [203, 3, 0]
}

const sample = """
  field weight 1 bit read lab write scale
  field sacks 1 bit write scale
  field grade 1 bit read scale write lab
  transaction weigh at scale taps 1 write weight sacks
  """

test "a permission that no transaction uses isn't granted, and doesn't keep fields apart" {
  bundles = bundle_fields(design_with(sample))
  expect bundles[0].terms.grant() == Access { readers: Set.of([0]), writers: Set.of([0]) }
  expect bundles[0].terms.can_share(bundles[1].terms)
}

test "fields can't share a sector if a right that one needs is denied for the other" {
  bundles = bundle_fields(design_with("{sample}\ntransaction look at lab taps 0 read weight"))
  (a, b) = each((0, 1), (1, 0), (0, 2), (2, 0))
  expect not bundles[a].terms.can_share(bundles[b].terms)
}

test "a clash inside a bundle names the right and the two fields" {
  tied = design_with("{sample}\ntogether sacks grade")
  bundles = bundle_fields(tied)
  expect bundles[0].clash(tied) is none
  expect bundles[1].clash(tied)
    == Clash { right: Right { station: 0, action: :write }, needed_for: 1, denied_for: 2 }
}

test "stations past the 64th are kept apart too" {
  stations = List.filled_by(100, i => "station s{i}\n").join("")
  bundles = bundle_fields(
    design_with(
      stations + """
        field a 1 bit write s99
        field b 1 bit read s99 write s35 s67
        transaction t at s99 taps 1 write a
        """
    )
  )
  expect not bundles[0].terms.can_share(bundles[1].terms)
}
