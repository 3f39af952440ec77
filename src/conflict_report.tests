// What the command says when MAP can't be kept.
import server/scenarios { CommandResult }
import ./command { cocoa, cocoa_map, run_keeping, with_tool }

fn refusal(problems: [Str]) -> CommandResult {
  heading = "the design doesn't suit the issued cards. Found {problems.size.with_noun("problem")}:"
  stderr = "cardmap: {heading}\n  {problems.join("\n  ")}\nNo layout keeps this map.\n"
  CommandResult { exit_code: 1, stderr }
}

test "a courier can't be given the phone, which shares a sector with the name" with scenarios {
  input = cocoa
      .replace("station cashier", "station cashier\nstation courier")
      .replace(" 6 bytes  read cashier", " 6 bytes  read cashier courier")
    + "transaction call at courier taps 2 read phone\n"
  problem =
    "name phone: have to share sector 1, but courier has to read phone and may not read name"
  with_tool(() => { expect run_keeping(cocoa_map(), input) == refusal([problem]) })
}

test "a kept field can't be dropped from the design" with scenarios {
  input = cocoa.replace("field phone", "#").replace("name phone", "name")
  problem = "phone: is on the issued cards but not in the design."
    + " A retired field stays declared, with its permissions and no transaction"
  with_tool(() => { expect run_keeping(cocoa_map(), input) == refusal([problem]) })
}

test "a group can't span two kept blocks, or overfill one" with scenarios {
  map = """
    Card map
      card 2 sectors 2 blocks 4 bytes  2 fields
      sector 0  read: scale  write: scale
        block 0.0  bits 0-23  grams
        block 0.1  bits 8-17  sacks
    """
  design = """
    card 2 sectors 2 blocks 4 bytes
    station scale
    field grams 3 bytes write scale
    field sacks 10 bits write scale

    """
  (lines, problem) = each(
    (
      "together grams sacks",
      "grams sacks: must change together, but the issued cards have grams in block 0.0, sacks in block 0.1",
    ),
    (
      "field tare 15 bits write scale\ntogether sacks tare",
      "tare: must change together with sacks, but block 0.1 has no room for 15 more bits after bit 17",
    ),
  )
  with_tool(() => {
    expect run_keeping(map, design + lines) == refusal([problem])
  })
}

test "every problem with a map gets a line" with scenarios {
  map = """
    Card map
      sector 0  read: scale  write: scale
        block 0.0  bits 0-7  sacks
        block 0.1  bits 4-11  grams
        block 0.2  bit 0  is_wet
      sector 1  read: lab  write: lab
        block 1.0  bits 0-3  grade
    """
  input = """
    card 2 sectors 2 blocks 2 bytes
    station scale
    station lab
    field sacks 9 bits write scale
    field grams 8 bits write scale
    field is_wet 1 bit write scale
    field grade 4 bits write lab
    field tare 5 bits write scale
    field moisture 2 bits read lab write scale
    together sacks is_wet
    together grams tare
    together grade moisture
    transaction judge at lab taps 1 write grade
    """
  expected = refusal([
    "sacks: has 8 bits on the issued cards, but 9 in the design",
    "is_wet: lies outside the design's card, at bit 0 of block 0.2",
    "sacks is_wet: must change together, but the issued cards have sacks in block 0.0, is_wet in block 0.2",
    "tare: must change together with grams, but block 0.1 has no room for 5 more bits after bit 11",
    "grade moisture: have to share sector 1, but lab has to write grade and may not write moisture",
  ])
  with_tool(() => { expect run_keeping(map, input) == expected })
}
