// What `--grant-unused` grants, and that it changes nothing else.
import server/scenarios { CommandResult, run_command }
import ./command {
  cocoa, cocoa_map, denial_warning, failure_with, no_layout_exists, run_keeping, with_tool,
}
import ./design { Design }
import ./samples

const unaudited = """
  card 4 sectors 2 blocks 8 bytes
  station office
  station scale
  station auditor
  field member 4 bytes read scale auditor write office
  field sacks 10 bits read auditor write scale office
  field grams 3 bytes read auditor write scale office
  together sacks grams
  transaction enroll at office taps 1 write member
  transaction weigh at scale taps 40 read member sacks grams write sacks grams

  """

// What's printed for it without --grant-unused.
const narrow_output = """
  Card map
    card 4 sectors 2 blocks 8 bytes  3 fields
    sector 0  read: office scale  write: office
      block 0.0  bits 0-31  member
    sector 1  read: scale  write: scale
      block 1.0  bits 0-23   grams
                 bits 24-33  sacks

  Station office
    enroll: 1 tap of 14 ms
      open   sector 0
      write  block 0.0  member
    allowed but unused, so not granted: read sacks grams
    allowed but unused, so not granted: write sacks grams

  Station scale
    weigh: 40 taps of 26 ms
      open   sector 0
      open   sector 1
      read   block 0.0  member
      read   block 1.0  grams sacks
      write  block 1.0  grams sacks

  Station auditor
    no transactions
    allowed but unused, so not granted: read member sacks grams

  Uses 2 blocks in 2 of 4 sectors. Total time for 41 taps: 1,054 ms.

  """

const wide_output = """
  Card map
    card 4 sectors 2 blocks 8 bytes  3 fields
    sector 0  read: office scale auditor  write: office
      block 0.0  bits 0-31  member
    sector 1  read: office scale auditor  write: office scale
      block 1.0  bits 0-23   grams
                 bits 24-33  sacks

  Station office
    enroll: 1 tap of 14 ms
      open   sector 0
      write  block 0.0  member

  Station scale
    weigh: 40 taps of 26 ms
      open   sector 0
      open   sector 1
      read   block 0.0  member
      read   block 1.0  grams sacks
      write  block 1.0  grams sacks

  Station auditor
    no transactions

  Uses 2 blocks in 2 of 4 sectors. Total time for 41 taps: 1,054 ms.

  """

test "unused reading and writing are granted just if that's asked for" with scenarios {
  with_tool(() => {
    expect run_command("", input: unaudited) == CommandResult { stdout: narrow_output }
    expect run_command("--grant-unused", input: unaudited) == CommandResult { stdout: wide_output }
  })
}

test "an auditor who joins the cocoa example is granted the weights, and no more" with scenarios {
  design = cocoa
    .replace("station cashier", "station cashier\nstation auditor")
    .replace("cashier        write scale", "cashier auditor write scale")
  with_tool(() => {
    stdout = cocoa_map()
      .replace("cashier  write: scale", "cashier auditor  write: scale")
      .replace("Uses", "Station auditor\n  no transactions\n\nUses")
    scenarios.write_file("design.card", design)
    expect run_command("--grant-unused design.card") == CommandResult { stdout }
  })
}

test "a retired field's permissions are granted, and a field with none gets none" with scenarios {
  input = """
    card 3 sectors 1 block 2 bytes
    station office
    station scale
    field member 2 bytes read scale write office
    field old_sacks 2 bytes read office write scale
    field spare 2 bytes
    transaction enroll at office taps 1 write member
    """
  stdout = """
    Card map
      card 3 sectors 1 block 2 bytes  3 fields
      sector 0  read: office scale  write: office
        block 0.0  bits 0-15  member
      sector 1  read: office scale  write: scale
        block 1.0  bits 0-15  old_sacks
      sector 2  read: (nobody)  write: (nobody)
        block 2.0  bits 0-15  spare

    Station office
      enroll: 1 tap of 14 ms
        open   sector 0
        write  block 0.0  member

    Station scale
      no transactions

    Uses 3 blocks in 3 of 3 sectors. Total time for 1 tap: 14 ms.

    """
  with_tool(() => {
    expect run_command("--grant-unused", input: input) == CommandResult { stdout }
  })
}

test "a permission that another field in the sector denies stays ungranted" with scenarios {
  input = """
    card 4 sectors 2 blocks 4 bytes
    station scale
    station auditor
    station office
    field grams 4 bytes read auditor write scale office
    field pin 4 bytes read office write scale
    transaction weigh at scale taps 40 write grams pin
    """
  stdout = """
    Card map
      card 4 sectors 2 blocks 4 bytes  2 fields
      sector 0  read: scale office  write: scale
        block 0.0  bits 0-31  grams
        block 0.1  bits 0-31  pin

    Station scale
      weigh: 40 taps of 22 ms
        open   sector 0
        write  block 0.0  grams
        write  block 0.1  pin
        If the tap ends early, only some of these 2 writes may be done.

    Station auditor
      no transactions
      allowed but unused, so not granted: read grams

    Station office
      no transactions
      allowed but unused, so not granted: write grams

    Uses 2 blocks in 1 of 4 sectors. Total time for 40 taps: 880 ms.

    """
  stderr = "{denial_warning} auditor: read grams\n{denial_warning} office: write grams\n"
  with_tool(() => {
    expect run_command("--grant-unused", input: input) == CommandResult { stdout, stderr }
  })
}

test "a design with no layout fails in the same way with --grant-unused" with scenarios {
  input = unaudited.replace("member 4 bytes", "member 9 bytes")
  expected = failure_with("member: 72 bits can't fit in a block of 64", no_layout_exists)
  with_tool(() => {
    expect run_command(each("", "--grant-unused"), input: input) == expected
  })
}

const unused_losses = """
  cardmap: warning: sector 0 loses read: auditor
  cardmap: warning: sector 1 loses read: auditor office
  cardmap: warning: sector 1 loses write: office

  """

fn with_changes(output: Str, changes: [Str]) -> CommandResult {
  section = "Changes to issued cards\n  {changes.join("\n  ")}\n\n"
  CommandResult { stdout: output.replace("Station office", "{section}Station office") }
}

test "issued cards get the unused grants, and lose them with a warning in a run without the option"
    with scenarios {
  widened = with_changes(wide_output, [
    "grant  sector 0  read: office scale auditor  write: office",
    "grant  sector 1  read: office scale auditor  write: office scale",
  ])
  narrowed = with_changes(narrow_output, [
    "grant  sector 0  read: office scale  write: office",
    "grant  sector 1  read: scale  write: scale",
  ])
  with_tool(() => {
    expect run_keeping(narrow_output, unaudited, "--grant-unused") == widened
    expect run_keeping(wide_output, unaudited)
      == CommandResult { ..narrowed, stderr: unused_losses }
  })
}

test "when audits begin, cards with the unused grants needn't come back" with scenarios {
  input = unaudited
    + "transaction audit at auditor taps 2 read member grams\n"
    + "transaction correct at office taps 1 write sacks grams\n"
  correct = """
      correct: 1 tap of 14 ms
        open   sector 1
        write  block 1.0  grams sacks

    Station scale
    """
  audit = """
    Station auditor
      audit: 2 taps of 18 ms
        open  sector 0
        open  sector 1
        read  block 0.0  member
        read  block 1.0  grams
    """
  output = wide_output
    .replace("\nStation scale", correct)
    .replace("Station auditor\n  no transactions", audit)
    .replace("41 taps: 1,054", "44 taps: 1,104")
  with_tool(() => {
    expect run_keeping(wide_output, input, "--grant-unused") == with_changes(output, ["none"])
  })
}

test "a new field takes away an unused grant that would expose it" with scenarios {
  input = unaudited.replace("together", "field pin 2 bytes write scale office\ntogether pin")
  changes = """
    Changes to issued cards
      grant  sector 1  read: office scale  write: office scale
      add    block 1.0  pin

    """
  with_tool(() => {
    ran = run_keeping(wide_output, input, "--grant-unused")
    expect ran.stdout.contains("{changes}\n")
    expect ran.stdout.contains(
      "no transactions\n  allowed but unused, so not granted: read sacks grams\n"
    )
  })
}

// Leaves out who may use each sector, and the lines that come from that.
fn without_grants(ran: CommandResult) -> CommandResult {
  lines = ran.stdout.lines().filter(line => {
    line != "  none" and not line.starts_with("  grant  ") and not line.starts_with("  allowed but")
  })

  CommandResult {
    ..ran,
    stdout: lines.map(line => line.cut_text("  read: ").0).join("\n"),
    stderr: ran.stderr.lines()
      .filter(line => not line.starts_with("cardmap: warning: sector "))
      .join("\n"),
  }
}

test "--grant-unused changes no place, step, time or failure" (seed: u64) with scenarios {
  design = samples.varied_design(seed)
  input = samples.text_of(design, seed)
  options = each("--effort 1", "--effort 1 --keep issued.map")
  with_tool(() => {
    // With no transactions, last season's fields shared sectors freely, so some maps can't be kept.
    last_season = samples.text_of(Design { ..design, transactions: [] }, seed)
    scenarios.write_file("issued.map", run_command("--effort 1", input: last_season).stdout)
    expect without_grants(run_command("{options} --grant-unused", input: input))
      == without_grants(run_command(options, input: input))
  })
}
