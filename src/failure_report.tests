// What the command says when it finds no layout.
import server/scenarios { CommandResult, run_command }
import ./command { cocoa, failure_with, may_still_exist, no_layout_exists, with_tool }
import ./design { Card, FieldId }
import ./model
import ./planner
import ./report { sample }
import ./search { Effort, default_effort }

fn expect_failure(input: Str, entry: Str, verdict: Str) {
  with_tool(() => {
    expect run_command("", input: input) == failure_with(entry, verdict)
  })
}

test "with no layout, it names each field that's left out and prints no map" with scenarios {
  input = """
    card 1 sector 1 block 4 bytes
    station scale
    station lab
    field photo 5 bytes
    field weight 30 bits write scale
    field sacks 2 bits write scale
    field grade 2 bits read scale write lab
    field crop 3 bits write scale
    field tare 1 bit write scale
    field moisture 1 bit write lab
    together sacks grade
    together crop tare
    transaction weigh at scale taps 1 write weight sacks
    """
  expected = """
    cardmap: no layout was found. Couldn't place 6 fields:
      photo: 40 bits can't fit in a block of 32
      sacks grade: must change together, but scale has to write sacks and may not write grade
      crop tare: no block with the right access has room left for 4 bits that must change together
      moisture: no sector is free, and sharing one would give a station denied access
    No layout exists for this design.

    """
  with_tool(() => {
    expect run_command("", input: input) == CommandResult { exit_code: 1, stderr: expected }
  })
}

test "an unused field is named, and not a smaller one that every tap reads" with scenarios {
  input = """
    card 1 sector 1 block 16 bytes
    station scale
    field member 4 bytes read scale
    field spare 16 bytes read scale
    transaction weigh at scale taps 40 read member
    """
  entry = "spare: no block with the right access has room left for 128 bits"
  expect_failure(input, entry, no_layout_exists)
}

test "each field of a group adds its use, and a read with a write counts once" with scenarios {
  input = """
    card 1 sector 1 block 4 bytes
    station scale
    field sacks 1 byte write scale
    field grams 1 byte write scale
    field depot 3 bytes write scale
    together sacks grams
    transaction weigh at scale taps 3 write sacks grams
    transaction move at scale taps 5 read depot write depot
    """
  entry = "depot: no block with the right access has room left for 24 bits"
  expect_failure(input, entry, no_layout_exists)
}

test "of two fields with the same use, the smaller is named" with scenarios {
  input = """
    card 1 sector 1 block 4 bytes
    station scale
    field village 3 bytes read scale
    field region 2 bytes read scale
    transaction look at scale taps 7 read village region
    """
  entry = "region: no block with the right access has room left for 16 bits"
  expect_failure(input, entry, no_layout_exists)
}

test "on too few sectors, the cocoa example gives up its least used fields" with scenarios {
  (sectors, names) = each((4, "name phone"), (3, "name phone paid_grams paid_francs"))
  input = cocoa.replace("card 8 ", "card {sectors} ")
  with_tool(() => {
    ran = run_command("", input: input)
    expect ran.exit_code == 1 and ran.stdout == ""
    lines = ran.stderr.lines()
    expect lines[1..lines.size - 1].map(line => line.cut(':').0.trim()).join(" ") == names
    expect lines.last() == may_still_exist
  })
}

test "fields with just the card's bits may have a layout, and with one more don't" with scenarios {
  (b_bits, smallest, verdict) = each((5, "a b", may_still_exist), (6, "a", no_layout_exists))
  input = """
    card 1 sector 2 blocks 1 byte
    station scale
    field a 5 bits read scale
    field b {b_bits} bits read scale
    field c 6 bits read scale
    transaction look at scale taps 1 read a b c
    """
  reason = "no block with the right access has room left for 5 bits"
  answers = smallest.words().map(name => failure_with("{name}: {reason}", verdict))
  with_tool(() => { expect answers.has(run_command("", input: input)) })
}

test "a field that's too wide is final, though the card has bits to spare" with scenarios {
  input = """
    card 1 sector 4 blocks 4 bytes
    station office
    station scale
    field name 5 bytes write office
    field member 2 bytes write office
    field grams 2 bytes write scale
    transaction enroll at office taps 1 write name member
    transaction weigh at scale taps 40 write grams
    """
  with_tool(() => {
    ran = run_command("", input: input)
    expect ran.exit_code == 1 and ran.stdout == ""
    expect ran.stderr.lines().last() == no_layout_exists
  })
}

test "a group with two writers is named, though the card has room for both" with scenarios {
  input = """
    card 4 sectors 2 blocks 8 bytes
    station scale
    station grader
    field sacks 10 bits read grader write scale
    field grade 2 bits read scale write grader
    together sacks grade
    transaction weigh at scale taps 40 write sacks
    """
  entry = "sacks grade: must change together, but scale has to write sacks and may not write grade"
  expect_failure(input, entry, no_layout_exists)
}

test "a clash or a wide group is final, even on the largest card" with scenarios {
  (size, reason) = each(
    ("1 bit", "must change together, but scale has to write a and may not write b"),
    (
      "4294967295 bytes",
      "34,359,738,361 bits that must change together can't fit in a block of 34,359,738,360",
    ),
  )
  input = """
    card 4294967295 sectors 4294967295 blocks 4294967295 bytes
    station scale
    field a 1 bit write scale
    field b {size} read scale
    together a b
    transaction weigh at scale taps 1 write a
    """
  expect_failure(input, "a b: {reason}", no_layout_exists)
}

test "a card may have more bits than an Int can count, and too few sectors" with scenarios {
  input = """
    card 1 sector 4294967295 blocks 4294967295 bytes
    station scale
    field grams 2 bytes write scale
    field spare 1 byte
    transaction weigh at scale taps 1 write grams
    """
  entry = "spare: no sector is free, and sharing one would give a station denied access"
  expect_failure(input, entry, may_still_exist)
}

// Returns the fields and the reason on each printed line, if the design gets no layout.
fn print_failure(design: Design, effort: Effort) -> List<(List<FieldId>, Text)>? {
  _ = planner.lay_out(design, effort, none) catch answer {
    lines = of_failure(design, answer).lines().map(line => copy line)
    entries = lines[1..lines.size - 1].map(line => {
      (names, some(why)) = line.cut_text(": ") else panic("expected a reason")
      (names.words().map(name => field_named(design, name)), copy why)
    })

    count = entries.sum(((ids, _)) => ids.size)
    expect count > 0
    expect lines[0] == "no layout was found. Couldn't place {count.with_noun("field")}:"
    return entries
  }

  none
}

fn field_named(design: Design, name: Str) -> FieldId {
  design.fields.find_where(field => field.name == name) else panic("there's no field {name}")
}

test "a failure's last line is final just if the design is hopeless" (seed: u64) {
  (meant, given) = sample(seed)
  _ = planner.lay_out(given, 1, none) catch answer {
    expect of_failure(given, answer).lines().last()
      == if model.is_hopeless(meant) {
        "No layout exists for this design."
      } else {
        "A layout may still exist. A higher --effort searches longer."
      }

    return
  }

  expect not model.is_hopeless(meant)
}

test "the fields that aren't named do fit, and no choice would lose less" (seed: u64) {
  small = model.small_design(seed)
  entries = print_failure(small, default_effort) else return
  named = entries.flat_map(((ids, _)) => ids)
  others = List.filled_by(small.fields.size, id => FieldId(id)).filter(id => not named.has(id))
  expect named.size + others.size == small.fields.size
  expect model.has_layout(model.keep_only(small, others))
  expect model.loss(small, named) == model.least_loss(small)
}

test "each line of a failure names one whole group, with a reason that's true of it" (seed: u64) {
  (meant, given) = sample(seed)
  entries = print_failure(given, 1) else return
  block_bits = 8 * meant.card.block_bytes
  for (ids, why) in entries {
    expect ids == model.tied_to(meant, ids[0])
    bits = ids.sum(id => meant.fields[id].bits)
    size = bits.with_noun("bit") + if ids.size > 1 { " that must change together" } else { "" }
    one_block = Card { ..meant.card, sectors: 1, blocks_per_sector: 1 }
    if bits > block_bits {
      expect why == "{size} can't fit in a block of {block_bits}"
    } else if not model.has_layout(Design { ..model.keep_only(meant, ids), card: one_block }) {
      expect true_clashes(meant, ids).has(why)
    } else {
      // Which of these is true depends on a card that isn't printed, and `is_truthful` settles it.
      expect why == "no block with the right access has room left for {size}"
        or why == "no sector is free, and sharing one would give a station denied access"
    }
  }
}

fn true_clashes(design: Design, ids: [FieldId]) -> List<Text> {
  var clashes = List<Text>()
  for transaction in design.transactions {
    station = design.stations[transaction.station]
    for (action, used) in [
      ("read", transaction.reads + transaction.writes),
      ("write", transaction.writes),
    ] {
      for needed in used.filter(id => ids.has(id)).map(id => design.fields[id].name) {
        for other in ids.map(id => design.fields[id]) {
          allowed = if action == "read" { other.allowed.readers } else { other.allowed.writers }
          if allowed.has(transaction.station) { continue }
          clashes.push(
            "must change together, but {station} has to {action} {needed}"
              + " and may not {action} {other.name}"
          )
        }
      }
    }
  }

  clashes
}
