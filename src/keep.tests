// Where `--keep` puts new fields, and the changes that it lists.
import random
import server/scenarios { CommandResult, run_command }
import ./command {
  cocoa, cocoa_map, failure_with, may_still_exist, no_layout_exists, old_cocoa_map, run_keeping,
  with_tool,
}

const weighed_map = """
  Card map
    sector 0  read: scale  write: scale
      block 0.0  bits 0-23   grams
                 bits 24-33  sacks

  """

test "two new fields join the cocoa example, and nothing moves" with scenarios {
  input = cocoa
    .replace(
      "field expires",
      "field village 2 bytes read scale grader cashier write office\nfield expires",
    )
    .replace(
      "field season_grams",
      "field scale_id 1 byte read grader cashier write scale\nfield season_grams",
    )
    .replace("is_organic expires", "is_organic village expires")
    .replace("member_id expires", "member_id village expires")
    .replace("last_grams last_weighed", "last_grams scale_id last_weighed")
  changes = "  add    block 0.0  village\n  add    block 2.0  scale_id\n"
  with_tool(() => {
    expected = cocoa_map()
      .replace("14 fields", "16 fields")
      .replace(
        "bit 48      is_organic\n",
        "bit 48      is_organic\n               bits 56-71  village\n",
      )
      .replace("72-81  sack_count\n", "72-81  sack_count\n               bits 88-95  scale_id\n")
      .replace("Station office", "Changes to issued cards\n{changes}\nStation office")
      .replace("member_id expires is_organic\n", "member_id expires is_organic village\n")
      .replace("member_id expires\n", "member_id expires village\n")
      .replace("last_weighed sack_count\n", "last_weighed sack_count scale_id\n")
    expect run_keeping(cocoa_map(), input) == CommandResult { stdout: expected }
    expect run_keeping(old_cocoa_map(), input) == CommandResult { stdout: expected }

    // The whole output serves as the next map.
    expect run_keeping(expected, input)
      == CommandResult { stdout: expected.replace(changes, "  none\n") }
  })
}

test "a map that's written by hand keeps its numbers, and a new sector gets a grant line"
    with scenarios {
  map = """
    Card map
      sector 2 read: scale office write: office
        block 2.1 bits 4-35 member
    """
  input = """
    card 3 sectors 2 blocks 8 bytes
    station office
    station scale
    field pin 2 bytes write office
    field member 4 bytes read scale write office
    transaction enroll at office taps 1 write pin member
    transaction weigh at scale taps 40 read member
    """
  stdout = """
    Card map
      card 3 sectors 2 blocks 8 bytes  2 fields
      sector 0  read: office  write: office
        block 0.0  bits 0-15  pin
      sector 2  read: office scale  write: office
        block 2.1  bits 4-35  member

    Changes to issued cards
      grant  sector 0  read: office  write: office
      add    block 0.0  pin

    Station office
      enroll: 1 tap of 28 ms
        open   sector 0
        open   sector 2
        write  block 0.0  pin
        write  block 2.1  member
        If the tap ends early, only some of these 2 writes may be done.

    Station scale
      weigh: 40 taps of 9 ms
        open  sector 2
        read  block 2.1  member

    Uses 2 blocks in 2 of 3 sectors. Total time for 41 taps: 388 ms.

    """
  with_tool(() => { expect run_keeping(map, input) == CommandResult { stdout } })
}

test "new fields fill a kept block, whose sector gets a new reader" with scenarios {
  input = """
    card 1 sector 1 block 8 bytes
    station scale
    station grader
    field day 2 bytes read grader write scale
    field grams 3 bytes read grader write scale
    field shed 14 bits read grader write scale
    field sacks 10 bits read grader write scale
    together sacks grams day
    transaction weigh at scale taps 40 write sacks grams day
    transaction grade at grader taps 12 read sacks shed
    """
  stdout = """
    Card map
      card 1 sector 1 block 8 bytes  4 fields
      sector 0  read: scale grader  write: scale
        block 0.0  bits 0-23   grams
                   bits 24-33  sacks
                   bits 34-47  shed
                   bits 48-63  day

    Changes to issued cards
      grant  sector 0  read: scale grader  write: scale
      add    block 0.0  shed day

    Station scale
      weigh: 40 taps of 17 ms
        open   sector 0
        read   block 0.0  (to keep shed)
        write  block 0.0  grams sacks day

    Station grader
      grade: 12 taps of 9 ms
        open  sector 0
        read  block 0.0  sacks shed

    Uses 1 block in 1 of 1 sector. Total time for 52 taps: 788 ms.

    """
  with_tool(() => {
    expect run_keeping(weighed_map, input) == CommandResult { stdout }
  })
}

test "on a smaller card, new fields skip a gap, and stations that are gone lose access"
    with scenarios {
  map = """
    Card map
      card 8 sectors 3 blocks 16 bytes  2 fields
      sector 1  read: scale lab Depot  write: scale lab
        block 1.1  bits 24-33  sacks
                   bits 0-15   grams
    """
  input = """
    card 2 sectors 2 blocks 8 bytes
    station scale
    field day 2 bytes write scale
    field is_wet 1 bit write scale
    field grams 2 bytes write scale
    field sacks 10 bits write scale
    transaction weigh at scale taps 40 write day is_wet grams sacks
    """
  stdout = """
    Card map
      card 2 sectors 2 blocks 8 bytes  4 fields
      sector 1  read: scale  write: scale
        block 1.1  bits 0-15   grams
                   bits 24-33  sacks
                   bit 34      is_wet
                   bits 40-55  day

    Changes to issued cards
      grant  sector 1  read: scale  write: scale
      add    block 1.1  is_wet day

    Station scale
      weigh: 40 taps of 14 ms
        open   sector 1
        write  block 1.1  grams sacks is_wet day

    Uses 1 block in 1 of 2 sectors. Total time for 40 taps: 560 ms.

    """
  stderr = """
    cardmap: warning: sector 1 loses read: Depot lab
    cardmap: warning: sector 1 loses write: lab

    """
  with_tool(() => {
    expect run_keeping(map, input) == CommandResult { stdout, stderr }
  })
}

test "a map with no fields still gets its changes, unlike no map at all" with scenarios {
  input = "card 1 sector 1 block 1 byte\nfield day 1 byte"
  changes = """
    Changes to issued cards
      grant  sector 0  read: (nobody)  write: (nobody)
      add    block 0.0  day

    """
  with_tool(() => {
    stdout = run_command("", input: input).stdout.replace("Uses", "{changes}\nUses")
    expect run_keeping("Card map", input) == CommandResult { stdout }
  })
}

test "a grant changes with its stations, and not with their order" with scenarios {
  input = """
    card 1 sector 1 block 8 bytes
    station scale
    station lab
    field grams 3 bytes read lab write scale
    field sacks 10 bits read lab write scale
    transaction weigh at scale taps 40 write grams sacks
    transaction check at lab taps 1 read grams
    """
  changed = "grant  sector 0  read: scale lab  write: scale"
  (grant, line) = each(
    ("read: lab scale write: scale", "none"),
    ("read: lab scale closed_depot write: scale", changed),
    ("read: lab scale write: scale lab", changed),
    ("read: lab scale write: (nobody)", changed),
  )
  with_tool(() => {
    ran = run_keeping(weighed_map.replace("read: scale  write: scale", grant), input)
    expect ran.stdout.contains("\n\nChanges to issued cards\n  {line}\n\nStation scale\n")
  })
}

test "a retired field keeps its bits, and a write to its block keeps its data" with scenarios {
  input = """
    card 1 sector 1 block 8 bytes
    station scale
    field sacks 10 bits write scale
    field grams 3 bytes write scale
    transaction weigh at scale taps 40 write grams
    """
  rest = """
    Changes to issued cards
      none

    Station scale
      weigh: 40 taps of 17 ms
        open   sector 0
        read   block 0.0  (to keep sacks)
        write  block 0.0  grams

    Uses 1 block in 1 of 1 sector. Total time for 40 taps: 680 ms.

    """
  map = weighed_map.replace("map\n", "map\n  card 1 sector 1 block 8 bytes  2 fields\n")
  with_tool(() => {
    expect run_keeping(weighed_map, input) == CommandResult { stdout: "{map}\n{rest}" }
  })
}

// Issues cards with fields of these sizes in bytes, and returns what's printed for a second season
// whose one tap reads and writes some new fields.
fn lend_after(old_sizes: [Int], new_sizes: [Int]) -> Text {
  var design = "card 16 sectors 3 blocks 16 bytes\nstation office\n"
  for at, size in old_sizes { design.add("field old{at} {size} bytes write office\n") }
  map = run_command("--effort 1", input: design).stdout
  names = ["loan", "rate", "due", "paid"][..new_sizes.size]
  for at, size in new_sizes { design.add("field {names[at]} {size} bytes write office\n") }
  design.add("transaction lend at office taps 40 read {names.join(" ")} write {names.join(" ")}\n")
  run_keeping(map, design).stdout
}

test "three new fields get a free block, and not the spare bits of two kept ones" with scenarios {
  with_tool(() => {
    output = lend_after([9, 10, 12], [4, 2, 2])
    expect output.contains("  add    block 1.0  loan rate due\n\n")
    expect output.contains("lend: 40 taps of 17 ms")
  })
}

test "four new fields get a free block, though twelve kept ones have room for one each"
    with scenarios {
  with_tool(() => {
    output = lend_after([12; 12], [4; 4])
    expect output.contains("  add    block 4.0  loan rate due paid\n\n")
    expect output.contains("lend: 40 taps of 17 ms")
  })
}

test "a tap of four small new fields takes 17 ms, whatever is kept" (seed: u64) with scenarios {
  var rng = random.new(seed)
  old_sizes = List.filled_by(rng.between(6, 24), _ => rng.between(9, 12))
  new_sizes = List.filled_by(4, _ => rng.between(2, 4))
  with_tool(() => {
    expect lend_after(old_sizes, new_sizes).contains("lend: 40 taps of 17 ms")
  })
}

test "only a new field is named, though the kept ones are used less" with scenarios {
  input = """
    card 1 sector 1 block 8 bytes
    station scale
    field grams 3 bytes write scale
    field sacks 10 bits write scale
    field member 4 bytes read scale
    transaction weigh at scale taps 40 read member
    """
  entry = "member: no block with the right access has room left for 32 bits"
  with_tool(() => {
    expect run_keeping(weighed_map, input) == failure_with(entry, no_layout_exists)
  })
}

test "a map's gaps aren't room, and don't make a failure final" with scenarios {
  input = """
    card 1 sector 1 block 8 bytes
    station scale
    field grams 3 bytes write scale
    field sacks 10 bits write scale
    field day 1 byte read scale
    """
  entry = "day: no block with the right access has room left for 8 bits"
  map = weighed_map.replace("24-33", "47-56")
  with_tool(() => {
    expect run_keeping(map, input) == failure_with(entry, may_still_exist)
  })
}
