import ./layout { Place }

const first = Address { sector: 0, block: 0 }
const second = Address { sector: 0, block: 1 }
const far = Address { sector: 1, block: 0 }

// Fields 0 and 1 share a block, and fields 2 and 3 each have their own.
fn tap_for(reads: [FieldId], writes: [FieldId]) -> Tap {
  places = [first, first, second, far].map(address => Place { address, first_bit: 0 })
  transaction = Transaction { name: "t", station: 0, taps: 1, reads, writes }
  Tap.plan(Layout { places, grants: Map() }, transaction)
}

test "each sector is opened once, and each block is read once" {
  tap = tap_for([0, 1, 2, 3], [])
  expect tap == Tap { opens: [0, 1], reads: [first, second, far], writes: [] }
  expect tap.ms() == 21
}

test "a block is read first if the write has to keep part of it" {
  expect tap_for([], [0]) == Tap { opens: [0], reads: [first], writes: [first] }
  expect tap_for([], [0]).ms() == 17
}

test "a block that's replaced whole isn't read" {
  expect tap_for([], [0, 1]) == Tap { opens: [0], reads: [], writes: [first] }
}

test "the field that's named last is written last" {
  expect tap_for([], [0, 3, 1]).writes == [far, first]
  expect tap_for([], [0, 1, 3]).writes == [first, far]
}
