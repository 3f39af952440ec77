// The warnings that follow a map.
import server/scenarios { CommandResult, run_command }
import ./command { denial_warning, run_keeping, with_tool }
import ./conflict
import ./design { FieldId, StationId, Transaction }
import ./parse { map_of }
import ./printed { Printed, number }
import ./samples

test "a permission that's shut out of its sector gets a warning, with any options" with scenarios {
  input = """
    card 8 sectors 3 blocks 16 bytes
    station scale
    station auditor
    field grams 3 bytes read auditor write scale
    field day 2 bytes write scale
    transaction weigh at scale taps 40 write grams
    """
  options = each("", "--grant-unused")
  with_tool(() => {
    ran = run_command(options, input: input)
    expect ran.exit_code == 0 and ran.stderr == "{denial_warning} auditor: read grams\n"
    expect run_keeping(ran.stdout, input, options).stderr == ran.stderr
  })
}

test "shut-out permissions get a line for each station and action, in the design's order"
    with scenarios {
  map = """
    Card map
      sector 0  read: (nobody)  write: (nobody)
        block 0.0  bit 0  day
                   bit 1  grams
      sector 1  read: (nobody)  write: (nobody)
        block 1.0  bit 0  pin
                   bit 1  sacks
    """
  input = """
    card 2 sectors 1 block 1 byte
    station scale
    station auditor
    field sacks 1 bit write auditor scale
    field grams 1 bit write auditor
    field day 1 bit read scale
    field pin 1 bit read scale
    """
  stderr = """
    {denial_warning} scale: read day
    {denial_warning} scale: write sacks
    {denial_warning} auditor: read sacks grams
    {denial_warning} auditor: write sacks grams

    """
  with_tool(() => { expect run_keeping(map, input).stderr == stderr })
}

// Returns true if no layout keeps the map once a transaction uses this permission.
fn is_shut_out(
  design: Design,
  map: IssuedMap,
  station: StationId,
  action: Str,
  id: FieldId,
) -> Bool {
  writes: List<FieldId> = if action == "write" { [id] } else { [] }
  later = Transaction { name: "later", station, taps: 1, reads: [id], writes }
  not conflict.find(Design { ..design, transactions: design.transactions + [later] }, map)
    .is_empty()
}

test "there's a warning of just the permissions that next season couldn't use" (seed: u64)
    with scenarios {
  design = samples.varied_design(seed)
  options = each("--effort 1", "--effort 1 --grant-unused")
  with_tool(() => {
    ran = run_command(options, input: samples.text_of(design, seed))
    if ran.exit_code != 0 {
      expect not ran.stderr.contains("warning")
      return
    }

    map = map_of(ran.stdout)
    var expected = ""
    for station, name in design.stations {
      for action in ["read", "write"] {
        var names = List<Text>()
        for id, field in design.fields {
          allowed = if action == "read" { field.allowed.readers } else { field.allowed.writers }
          if allowed.has(station) and is_shut_out(design, map, station, action, id) {
            names.push(field.name)
          }
        }

        if names.is_empty() { continue }
        expected.add("{denial_warning} {name}: {action} {names.join(" ")}\n")
      }
    }

    expect ran.stderr == expected
  })
}

test "a new field that takes a grant away gets both warnings" with scenarios {
  issued = """
    card 8 sectors 3 blocks 16 bytes
    station scale
    station auditor
    field grams 3 bytes read auditor write scale
    transaction weigh at scale taps 40 write grams

    """
  stdout = """
    Card map
      card 8 sectors 3 blocks 16 bytes  2 fields
      sector 0  read: scale  write: scale
        block 0.0  bits 0-23  grams
        block 0.1  bits 0-15  day

    Changes to issued cards
      grant  sector 0  read: scale  write: scale
      add    block 0.1  day

    Station scale
      weigh: 40 taps of 14 ms
        open   sector 0
        write  block 0.0  grams

    Station auditor
      no transactions
      allowed but unused, so not granted: read grams

    Uses 2 blocks in 1 of 8 sectors. Total time for 40 taps: 560 ms.

    """
  stderr = "{denial_warning} auditor: read grams\ncardmap: warning: sector 0 loses read: auditor\n"
  with_tool(() => {
    map = run_command("--grant-unused", input: issued).stdout
    expect run_keeping(map, "{issued}field day 2 bytes write scale", "--grant-unused")
      == CommandResult { stdout, stderr }
  })
}

test "losses go by sector number and ASCII order, and only a grant line brings one" with scenarios {
  map = """
    Card map
      sector 10  read: b _ B 7 - scale  write: scale
        block 10.0  bits 0-7  grams
      sector 9  read: scale  write: gone scale
        block 9.0  bits 0-7  sacks
      sector 1  read: unused  write: unused
      sector 0  read: reused  write: (nobody)
    """
  input = """
    card 11 sectors 1 block 1 byte
    station scale
    field grams 1 byte write scale
    field sacks 1 byte write scale
    field day 1 byte write scale
    transaction weigh at scale taps 40 write grams sacks day
    """
  stderr = """
    cardmap: warning: sector 0 loses read: reused
    cardmap: warning: sector 9 loses write: gone
    cardmap: warning: sector 10 loses read: - 7 B _ b

    """
  with_tool(() => { expect run_keeping(map, input).stderr == stderr })
}

test "there's a warning of just the access that the issued cards lose" (seed: u64) with scenarios {
  design = samples.varied_design(seed)
  this_season = Design { ..design, transactions: design.transactions.filter(each => each.taps > 1) }
  (old_options, options) = (each("", "--grant-unused"), each("", "--grant-unused"))
  with_tool(() => {
    issued = run_command("--effort 1 {old_options}", input: samples.text_of(design, seed))
    if issued.exit_code != 0 { return }
    ran = run_keeping(issued.stdout, samples.text_of(this_season, seed), options)
    (before, after) = (Printed.parse(issued.stdout), Printed.parse(ran.stdout))
    lost = before.rights.difference(after.rights)
      .keys()
      .map(((sector, action, station)) => (number(sector), copy action, copy station))

    var expected = ran.stderr.lines()
      .filter(line => line.starts_with(denial_warning))
      .map(line => "{line}\n")
      .join("")
    for (sector, action), rights in lost.sorted().group_by(right => (right.0, right.1)) {
      stations = rights.map(right => right.2).join(" ")
      expected.add("cardmap: warning: sector {sector} loses {action}: {stations}\n")
    }

    expect ran.exit_code == 0 and ran.stderr == expected
  })
}
