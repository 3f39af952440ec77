// The command's main job, and its options. Each other feature has a file of its own, and
// command.tests has the helpers that they share.
import server/scenarios { CommandResult, run_command }
import ./command { cocoa, cocoa_map, denial_warning, run_keeping, with_tool }

const small = """
  card 4 sectors 2 blocks 4 bytes
  station office
  station scale
  station visitor
  field member 4 bytes read scale write office
  field sacks 7 bits write scale
  field weight 3 bytes write scale
  field is_wet 1 bit write scale
  field day 4 bytes read visitor write scale office
  together sacks weight is_wet
  transaction enroll at office taps 1 write member
  transaction weigh at scale taps 100 read member sacks write day sacks weight
  """

test "prints the card map and each station's list" with scenarios {
  expected = """
    Card map
      card 4 sectors 2 blocks 4 bytes  5 fields
      sector 0  read: office scale  write: office
        block 0.0  bits 0-31  member
      sector 1  read: scale  write: scale
        block 1.0  bits 0-23   weight
                   bits 24-30  sacks
                   bit 31      is_wet
        block 1.1  bits 0-31   day

    Station office
      enroll: 1 tap of 14 ms
        open   sector 0
        write  block 0.0  member
      allowed but unused, so not granted: read day
      allowed but unused, so not granted: write day

    Station scale
      weigh: 100 taps of 34 ms
        open   sector 0
        open   sector 1
        read   block 0.0  member
        read   block 1.0  sacks (to keep is_wet)
        write  block 1.1  day
        write  block 1.0  weight sacks
        If the tap ends early, only some of these 2 writes may be done.

    Station visitor
      no transactions
      allowed but unused, so not granted: read day

    Uses 3 blocks in 2 of 4 sectors. Total time for 101 taps: 3,414 ms.

    """
  stderr = """
    {denial_warning} office: read day
    {denial_warning} office: write day
    {denial_warning} visitor: read day

    """
  with_tool(() => {
    expect run_command(each("", "-"), input: small) == CommandResult { stdout: expected, stderr }
  })
}

test "a transaction may write only some of a together line's fields" with scenarios {
  input = """
    card 1 sector 1 block 16 bytes
    station scale
    field sacks 2 bytes write scale
    field grams 4 bytes write scale
    together sacks grams
    transaction recount at scale taps 2 write sacks
    """
  stdout = """
    Card map
      card 1 sector 1 block 16 bytes  2 fields
      sector 0  read: scale  write: scale
        block 0.0  bits 0-15   sacks
                   bits 16-47  grams

    Station scale
      recount: 2 taps of 17 ms
        open   sector 0
        read   block 0.0  (to keep grams)
        write  block 0.0  sacks

    Uses 1 block in 1 of 1 sector. Total time for 2 taps: 34 ms.

    """
  with_tool(() => {
    expect run_command("", input: input) == CommandResult { stdout }
  })
}

test "two together lines with a field in common share a block, in a design with CR LF"
    with scenarios {
  design = """
    \u{feff}# Two together lines share grams, so all three fields share a block.
    card 2 sectors 2 blocks 4 bytes
    station scale
    station auditor

    field is_wet\t1 bit read auditor write scale
    field grams 2 bytes read auditor write scale  # this season
    field sacks 7 bits read auditor write scale
    field receipt 4 bytes read auditor write scale
    together is_wet grams
    together grams sacks
    transaction weigh at scale taps 1200 read sacks write grams receipt sacks
    transaction audit at auditor taps 0 read receipt

    """
  stdout = """
    Card map
      card 2 sectors 2 blocks 4 bytes  4 fields
      sector 0  read: scale auditor  write: scale
        block 0.0  bits 0-15   grams
                   bit 16      is_wet
                   bits 17-23  sacks
        block 0.1  bits 0-31   receipt

    Station scale
      weigh: 1,200 taps of 25 ms
        open   sector 0
        read   block 0.0  sacks (to keep is_wet)
        write  block 0.1  receipt
        write  block 0.0  grams sacks
        If the tap ends early, only some of these 2 writes may be done.

    Station auditor
      audit: 0 taps of 9 ms
        open  sector 0
        read  block 0.1  receipt

    Uses 2 blocks in 1 of 2 sectors. Total time for 1,200 taps: 30,000 ms.

    """
  with_tool(() => {
    expect run_command("--effort 1 --effort 20 -", input: design.replace("\n", "\r\n"))
      == CommandResult { stdout }
  })
}

test "a design with no fields gets an empty map" with scenarios {
  stdout = """
    Card map
      card 1 sector 1 block 1 byte  0 fields

    Uses 0 blocks in 0 of 1 sector. Total time for 0 taps: 0 ms.

    """
  with_tool(() => {
    expect run_command("", input: "card 1 sector 1 block 1 byte\n") == CommandResult { stdout }
  })
}

test "an effort that's out of range is refused with the range that's accepted" with scenarios {
  stderr = "cardmap: --effort must be 1 to 65535 (see --help)\n"
  with_tool(() => {
    expect run_command("--effort {each(-1, 0, 65536)}") == CommandResult { exit_code: 2, stderr }
  })
}

test "--keep can't be given twice, though other options can" with scenarios {
  first = each("--keep later.map", "--keep=issued.map")
  with_tool(() => {
    scenarios.write_file("later.map", cocoa_map())
    expect run_keeping(cocoa_map(), cocoa, first)
      == CommandResult { exit_code: 2, stderr: "cardmap: --keep was given twice (see --help)\n" }
    expect run_command("--effort 1 --effort 10", input: cocoa).stdout == cocoa_map()

    // After --, it's the design's name.
    scenarios.write_file("--keep", cocoa)
    expect run_command("--keep issued.map -- --keep").exit_code == 0
  })
}
