// Reads the design and MAP from their files, and says what's wrong with one that can't be used.
import cli
import io
import system { unquoted_line }
import ./design { Card, Design }
import ./issued { IssuedMap, suits_card_line }
import ./parse { parse, parse_map }
import ./words { Mistake }

pub data BadInput { message: LogLine }

// Reads standard input if there's no file.
pub fn read_design(file: cli.FileOrDash?) -> Design {
  bytes = io.reader_or_stdin(file?.path()).read_all() catch e { fail BadInput { message: "{e}" } }

  // Only a comment can have anything but ASCII, so its encoding doesn't matter.
  parse(bytes.utf8_lossy()) catch mistake { fail BadInput { message: describe(mistake) } }
}

// Reads the map of the issued cards, for a design that has this card.
pub fn read_map(file: cli.File, card: Card) -> IssuedMap {
  claim if succeeds { suits_card_line(card, result) }

  bytes = io.reader(file.path()).read_all() catch e {
    fail BadInput { message: unquoted_line(e.unquoted()) }
  }

  {
    map = parse_map(bytes.utf8_lossy())
      else fail BadInput { message: "{file}: there's no card map in it" }
    check_card(card, map)
    map
  } catch Mistake(mistake) {
    fail BadInput { message: "{file}: {describe(mistake)}" }
  }
}

fn describe(mistake: Mistake) -> LogLine {
  "line {mistake.line_number}: {unquoted_line(mistake.message)}"
}

// Refuses a design's card if it could put a field where the issued cards have no bits.
fn check_card(card: Card, issued: IssuedMap) {
  line = issued.card_line else return
  if card.sectors > line.card.sectors
      or card.blocks_per_sector > line.card.blocks_per_sector
      or card.block_bytes > line.card.block_bytes {
    message = "the design's \"{card.line()}\" asks for more than the issued \"{line.card.line()}\""
    fail Mistake { line_number: line.line_number, message }
  }
}
