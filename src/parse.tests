import ./samples

const sample = """
  # A comment, and then a blank line.

  card 2 sectors 1 block 4 bytes
  station office
  station scale  # at the depot
  field member 2 bytes read scale write office
  field sacks 10 bits write scale
  together member sacks
  transaction weigh at scale taps 400 read member sacks write sacks
  """

test "reads every kind of line, and lets a writer read" {
  expect parse(sample) == Design {
    card: Card { sectors: 2, blocks_per_sector: 1, block_bytes: 4 },
    stations: ["office", "scale"],
    fields: [
      Field {
        name: "member",
        bits: 16,
        allowed: Access { readers: Set.of([0, 1]), writers: Set.of([0]) },
      },
      Field {
        name: "sacks",
        bits: 10,
        allowed: Access { readers: Set.of([1]), writers: Set.of([1]) },
      },
    ],
    groups: [[0, 1]],
    transactions: [
      Transaction { name: "weigh", station: 1, taps: 400, reads: [0, 1], writes: [1] },
    ],
  }
}

test "accepts a byte-order mark, tabs and CR LF" {
  expect parse("\u{feff}" + sample.replace("\n", "\r\n").replace(" ", "\t")) == parse(sample)
}

test "a generated design reads back as it was meant, however it's written" (seed: u64) {
  meant = samples.varied_design(seed)
  expect parse(samples.text_of(meant, seed)) == meant
}

// Unicode says that each of these ends a line, so some editor will show it that way.
test "whatever ends its lines, a design is read as it looks, or else refused" (seed: u64) {
  ending = each("\r", "\u{b}", "\u{c}", "\u{85}", "\u{2028}", "\u{2029}")
  meant = samples.varied_design(seed)
  lines = samples.text_of(meant, seed).lines().map(line => copy line)
  var texts: List<Text> = [lines.join(ending)]
  for at in 1..lines.size {
    texts.push(lines[..at].join("\n") + ending + lines[at..].join("\n"))
  }

  for text in texts {
    if mistake_of(text) is none { expect parse(text) == meant }
  }
}

test "a transaction is refused exactly when its station is denied the field" (seed: u64, pick: u8) {
  meant = samples.varied_design(seed)
  text = samples.text_of(meant, seed)
  field = meant.fields[Int(pick) % meant.fields.size]
  for id, station in meant.stations {
    for (action, allowed) in [("read", field.allowed.readers), ("write", field.allowed.writers)] {
      longer = "{text}\ntransaction extra at {station} taps 1 {action} {field.name}"
      message = mistake_of(longer)?.message
      expect message
        == if allowed.has(id) { none } else { "{station} may not {action} {field.name}" }
    }
  }
}

fn mistake_of(text: Str) -> Mistake? {
  _ = parse(text) catch mistake { return mistake }
  none
}

// Returns the message for a line that's added to the sample.
fn mistake_in(line: Str) -> Text {
  _ = parse("{sample}\n{line}") catch mistake {
    expect mistake.line_number == 10
    return mistake.message
  }

  "no mistake"
}

test "a comment doesn't swallow the line after a lone CR" {
  message = "expected a line that ends with LF or CR LF, but found the line break U+000D"
  expect mistake_in("# The totals:\rtogether member sacks") == message
  expect parse("card 1 sector 1 block 1 byte  # small\rfield a 1 bit\r") fails Mistake {
    line_number: 1,
    message,
  }
}

test "the card comes first, and only once" {
  expect parse("") fails Mistake { line_number: 1, message: "expected a card line" }
  expect parse("\nstation a") fails Mistake {
    line_number: 2,
    message: "expected a card line first, but found \"station\"",
  }

  expect parse("card 1 sector 2") fails Mistake {
    line_number: 1,
    message: "expected blocks, but the line ends",
  }

  expect mistake_in("card 1 sector 1 block 1 byte")
    == "expected station, field, together or transaction, but found \"card\""
}

test "a size has a range and a unit" {
  size = each("0", "-1", "1.5", "4294967296", "99999999999999999999999")
  expect mistake_in("field x {size} bits")
    == "expected a number from 1 to 4294967295, but found \"{size}\""
  expect mistake_in("field x 4294967295 bytes") == "no mistake"
  expect mistake_in("field x 3 kg") == "expected bits or bytes, but found \"kg\""
}

test "a name is declared once, before it's used" {
  expect mistake_in("station scale") == "there's already a station named scale"
  expect mistake_in("field sacks 1 bit") == "there's already a field named sacks"
  expect mistake_in("field x 1 bit read lab") == "no station named lab is declared above"
  expect mistake_in("together sacks x") == "no field named x is declared above"
  expect mistake_in("field write 1 bit") == "expected a field's name, but found \"write\""
  expect mistake_in("station a,b")
    == "expected a name made of a to z, A to Z, digits, _ and -, but found \"a,b\""
}

test "a line has all of its parts, and no more" {
  expect mistake_in("station a b") == "expected the end of the line, but found \"b\""
  expect mistake_in("field x 1 bit read write scale")
    == "expected a station's name, but found \"write\""
  expect mistake_in("field x 1 bit write scale read office")
    == "expected a station's name, but found \"read\""
  expect mistake_in("together sacks") == "expected a second field, but the line ends"
  expect mistake_in("together sacks sacks") == "sacks is listed twice"
  expect mistake_in("transaction t scale") == "expected at, but found \"scale\""
  expect mistake_in("transaction t at scale read sacks") == "expected taps, but found \"read\""
  expect mistake_in("transaction t at scale taps 0") == "expected read or write, but the line ends"
}

test "a transaction can't use a field that its station is denied" {
  expect mistake_in("transaction t at office taps 1 read sacks") == "office may not read sacks"
  expect mistake_in("transaction t at scale taps 1 write member") == "scale may not write member"
}

test "damaged text is read or refused, and never panics" (position: u16, new_byte: u8?) {
  var damaged = copy sample.bytes
  index = Int(position) % damaged.size
  if new_byte is some(byte) { damaged[index] = byte } else { damaged.truncate(index) }
  _ = parse(damaged.utf8_lossy()) catch mistake {
    expect 1 <= mistake.line_number <= 10
    return
  }
}

const sample_map = """
  Card map
    sector 2  read: office scale  write: (nobody)
      block 2.5  bits 4-35  member
                 bit 40     is_wet
      block 2.0  bits 0-34359738359  photo
    sector 0  read: (nobody)  write: lab
  """

// Returns the map in a text that's known to have one, with no mistake.
pub fn map_of(text: Str) -> IssuedMap {
  (parse_map(text) catch _ { none }) else panic("expected a card map in: {text}")
}

fn slot_at(sector: Size, block: Size, first_bit: Size, bits: Size) -> Slot {
  Slot { place: Place { address: Address { sector, block }, first_bit }, bits }
}

test "a map may skip numbers and bits, and come in any order" {
  expect parse_map(sample_map) == IssuedMap {
    slots: Map.of_pairs([
      ("member", slot_at(2, 5, 4, 32)),
      ("is_wet", slot_at(2, 5, 40, 1)),
      ("photo", slot_at(2, 0, 0, 34_359_738_360)),
    ]),
    grants: Map.of_pairs([
      (2, Grant { readers: Set.of(["office", "scale"]), writers: Set() }),
      (0, Grant { readers: Set(), writers: Set.of(["lab"]) }),
    ]),
  }
}

test "only the card map's lines count, however they're spaced" {
  before = each("", "\u{feff}", "Season 1\rbit 3\n\n")
  after = each("", "\n", "\n \t\nsectors in use\n  sector 2\rStation scale\n")
  text =
    (before + sample_map + after).replace(" ", each(" ", "\t ")).replace("\n", each("\n", "\r\n"))
  expect parse_map(text) == parse_map(sample_map)
}

test "a line of a map can't be the next after the blank that ends it" {
  word = each("card", "sector", "block", "bit", "bits")
  expect parse_map("{sample_map}\n\n \t\n  {word}{each("", "\t3")}") fails Mistake {
    line_number: 9,
    message: "the map goes on after the blank that ends it, at line 7",
  }
}

test "a second heading is refused wherever it is" {
  (between, line_number) = each(("", 8), ("\n", 9), ("\nStation lab\n\u{feff}", 10))
  expect parse_map("Season 1\n{sample_map}\n{between} Card\tmap\r\n") fails Mistake {
    line_number,
    message: "there's already a card map, at line 2",
  }
}

expect parse_map("Card map") == IssuedMap {}
expect parse_map("") is none
expect parse_map(sample_map.replace("Card map", "Card map 2")) is none

test "a mistake in a map is given with its line" {
  (right, wrong, line_number, message) = each(
    ("sector 2 ", "sector -2 ", 2, "expected a sector's number, but found \"-2\""),
    ("read: office", "office", 2, "expected read:, but found \"office\""),
    ("  write: lab", "", 6, "expected write:, but the line ends"),
    ("write: lab", "write:", 6, "expected a station's name, but the line ends"),
    (
      "write: (nobody)",
      "write: (nobody) lab",
      2,
      "expected the end of the line, but found \"lab\"",
    ),
    ("block 2.5", "block 2", 3, "expected a block such as 0.1, but found \"2\""),
    ("block 2.5", "block 1.5", 3, "block 1.5 isn't under sector 1"),
    ("block 2.5", "", 3, "expected sector or block, but found \"bits\""),
    ("write: lab", "write: lab\nbit 50 x", 7, "expected sector or block, but found \"bit\""),
    ("bits 4-35  member", "", 3, "expected bit or bits, but the line ends"),
    ("4-35", "35-4", 3, "expected the first and last bits, such as 32-47, but found \"35-4\""),
    ("4-35", "4", 3, "expected the first and last bits, such as 32-47, but found \"4\""),
    ("bit 40", "bit 40-41", 4, "expected a bit's number, but found \"40-41\""),
    (
      "bit 40",
      "bit 72057594037927936",
      4,
      "expected a bit's number, but found \"72057594037927936\"",
    ),
    ("is_wet", "", 4, "expected a field's name, but the line ends"),
    ("is_wet", "is_wet # rain", 4, "expected the end of the line, but found \"#\""),
    (
      "bit 40",
      "bit\r40",
      4,
      "expected a line that ends with LF or CR LF, but found the line break U+000D",
    ),
    ("sector 0", "sector 02", 6, "sector 2 is given twice"),
    ("block 2.0", "block 2.5", 5, "block 2.5 is given twice"),
    ("photo", "member", 5, "member is given twice"),
    ("bit 40", "bit 35", 4, "is_wet overlaps member"),
    ("bit 40", "bits 0-4", 4, "is_wet overlaps member"),
    ("is_wet", "is_wet\nbit 9 flag", 5, "flag overlaps member"),
  )
  expect parse_map(sample_map.replace(right, wrong)) fails Mistake { line_number, message }
}

const carded_map =
  sample_map.replace("map\n", "map\n  card 3 sectors 6 blocks 16 bytes  3 fields\n")

test "a card line may have any spacing, and singular or plural words" {
  text = carded_map
    .replace(" ", each(" ", "\t "))
    .replace("s 6", each("s 6", " 6"))
    .replace("fields", each("field", "fields"))
  card = Card { sectors: 3, blocks_per_sector: 6, block_bytes: 16 }
  expect parse_map(text)?.card_line == CardLine { card, field_count: 3, line_number: 2 }
  expect parse_map(text)?.slots == parse_map(sample_map)?.slots
}

test "a card line comes just under the heading, and has all of its parts" {
  again = "\ncard 3 sectors 6 blocks 16 bytes 3 fields"
  (right, wrong, line_number, message) = each(
    ("3 fields", "1 field", 2, "expected 1 field, but the map lists 3"),
    ("3 fields", "1500 fields", 2, "expected 1500 fields, but the map lists 3"),
    ("3 fields", "", 2, "expected the number of fields, but the line ends"),
    ("3 fields", "1,500 fields", 2, "expected the number of fields, but found \"1,500\""),
    ("3 fields", "3", 2, "expected fields, but the line ends"),
    ("3 fields", "3 fields # new", 2, "expected the end of the line, but found \"#\""),
    ("6 blocks", "0 blocks", 2, "expected a number from 1 to 4294967295, but found \"0\""),
    ("3 fields", "3 fields{again}", 3, "expected sector or block, but found \"card\""),
    ("photo", "photo{again}", 7, "expected bit or bits, but found \"card\""),
  )
  expect parse_map(carded_map.replace(right, wrong)) fails Mistake { line_number, message }
}

test "no text makes the map's reader panic" (text: Text) {
  _ = parse_map("{sample_map}\n{text}") catch _ {}
}
