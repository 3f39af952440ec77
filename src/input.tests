// What the command does with a design or a MAP that it can't use.
import server/scenarios { CommandResult, run_command }
import ./command { cocoa, cocoa_map, old_cocoa_map, run_keeping, with_tool }

test "input that can't be read or has a mistake exits with 2" with scenarios {
  with_tool(() => {
    expect run_command("x")
      == CommandResult { exit_code: 2, stderr: "cardmap: \"x\": no such file or folder\n" }
    expect run_command("", input: "card 1 sector 1 block 1 byte\nfield x 1 bit read lab")
      == CommandResult {
        exit_code: 2,
        stderr: "cardmap: line 2: no station named lab is declared above\n",
      }
  })
}

test "a denied write or a lone CR is a mistake on its line" with scenarios {
  design = """
    card 4 sectors 2 blocks 8 bytes
    station scale
    station grader
    field sacks 10 bits read grader write scale
    field grade 2 bits read scale write grader

    """
  (line, message) = each(
    ("transaction weigh at scale taps 40 write sacks grade", "scale may not write grade"),
    (
      "# The totals:\rtogether sacks grade",
      "expected a line that ends with LF or CR LF, but found the line break U+000D",
    ),
  )
  with_tool(() => {
    expect run_command("", input: "{design}{line}\n")
      == CommandResult { exit_code: 2, stderr: "cardmap: line 6: {message}\n" }
  })
}

fn map_mistake(message: Str) -> CommandResult {
  CommandResult { exit_code: 2, stderr: "cardmap: issued.map: {message}\n" }
}

test "a map that can't be read or has a mistake exits with 2, and is named" with scenarios {
  with_tool(() => {
    for (ran, message) in [
      (run_command("--keep issued.map", input: cocoa), "no such file or folder"),
      (run_keeping(cocoa, cocoa), "there's no card map in it"),
      (
        run_keeping(old_cocoa_map().replace("32-47", "31-46"), cocoa),
        "line 4: expires overlaps member_id",
      ),
    ] {
      expect ran == map_mistake(message)
    }
  })
}

test "the card line has singular words for 1 and no commas, and reads back" with scenarios {
  (card, count, fields) = each(
    ("card 1 sector 1 block 1 byte", 1, "1 field"),
    ("card 4294967295 sectors 1000 blocks 1024 bytes", 0, "0 fields"),
  )
  input = "{card}\n{"field a 1 bit".repeat(count)}"
  with_tool(() => {
    map = run_command("", input: input).stdout
    expect map.starts_with("Card map\n  {card}  {fields}\n")
    expect run_keeping(map, input).exit_code == 0
  })
}

test "a map that's cut short is refused" with scenarios {
  with_tool(() => {
    (start, _) = cocoa_map().cut_text("               bits 32-55  last_grams")
    expect run_keeping(start, cocoa)
      == map_mistake("line 2: expected 14 fields, but the map lists 6")
  })
}

test "a map with a blank line inside it is refused" with scenarios {
  with_tool(() => {
    expect run_keeping(old_cocoa_map().replace("  sector 2", "\n  sector 2"), cocoa)
      == map_mistake("line 10: the map goes on after the blank that ends it, at line 9")
  })
}

test "two seasons in one file are refused" with scenarios {
  input = cocoa + "field village 2 bytes read scale grader cashier write office\n"
  with_tool(() => {
    both = old_cocoa_map() + run_keeping(old_cocoa_map(), input).stdout
    expect run_keeping(both, input) == map_mistake("line 63: there's already a card map, at line 1")
  })
}

fn larger_card(card: Str) -> CommandResult {
  issued = "card 8 sectors 3 blocks 16 bytes"
  map_mistake("line 2: the design's \"{card}\" asks for more than the issued \"{issued}\"")
}

test "a photo isn't added at bits that the issued cards don't have" with scenarios {
  input = cocoa.replace("3 blocks 16 bytes", "3 blocks 32 bytes")
    + "field photo 14 bytes read cashier write office\n"
    + "transaction snap at office taps 1 write name photo\n"
  with_tool(() => {
    expect run_keeping(cocoa_map(), input) == larger_card("card 8 sectors 3 blocks 32 bytes")
  })
}

test "any one greater number is refused, before the map is found not to fit" with scenarios {
  card = each(
    "card 9 sectors 3 blocks 16 bytes",
    "card 1 sector 4 blocks 16 bytes",
    "card 8 sectors 1 block 1024 bytes",
  )
  input = cocoa.replace("card 8 sectors 3 blocks 16 bytes", card)
  with_tool(() => { expect run_keeping(cocoa_map(), input) == larger_card(card) })
}

test "a smaller card is used, and so is any card if the map has no card line" with scenarios {
  (smaller, larger) = ("card 5 sectors 2 blocks 16 bytes", "card 9 sectors 4 blocks 17 bytes")
  with_tool(() => {
    for (map, card) in [(cocoa_map(), smaller), (old_cocoa_map(), larger)] {
      ran = run_keeping(map, cocoa.replace("card 8 sectors 3 blocks 16 bytes", card))
      expect ran.exit_code == 0 and ran.stdout.starts_with("Card map\n  {card}  14 fields\n")
    }
  })
}
