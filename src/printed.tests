// Reads the command's output back, as a station's programmer would. A line that it doesn't know is
// a panic, so nothing that's printed goes unread.

pub data Slot { block: Text, first: Int, last: Int }

// `kept` has the fields of a "(to keep ...)" note.
pub data Step { action: Text, target: Text, fields: List<Text>, kept: List<Text> }

pub data Listing {
  station: Text,
  taps: Int,
  ms: Int,
  steps: List<Step> = [],
  // The number in the warning that only some writes may be done.
  warned_writes: Int? = none,
}

pub data Printed {
  // The sectors, blocks, bytes and fields on the card line.
  card_line: List<Int> = [],
  // Each is (sector, action, station).
  rights: Set<(Text, Text, Text)> = Set(),
  slots: Map<Text, Slot> = Map(),
  // The lines under "Changes to issued cards".
  changes: List<Text> = [],
  stations: List<Text> = [],
  // By the transaction's name.
  listings: Map<Text, Listing> = Map(),
  // Each is (station, action, field).
  ungranted: Set<(Text, Text, Text)> = Set(),
  // The blocks used, the sectors used, the card's sectors, the taps and their time.
  totals: List<Int> = [],
}

pub fn Printed.parse(text: Str) -> Printed {
  (map, some(lists)) = text.cut_text("\n\n") else panic("expected a map and then the lists")
  var printed = Printed {}
  printed.read_map(map)
  if lists.strip_prefix("Changes to issued cards\n") is some(rest) {
    (changes, some(others)) = rest.cut_text("\n\n") else panic("expected lists after the changes")
    printed.changes = changes.lines().map(line => copy line)
    printed.read_lists(others)
  } else {
    printed.read_lists(lists)
  }

  printed
}

fn Printed.read_map(edit self, text: Str) {
  var sector = "", block = ""
  for line in text.lines() {
    words = line.words().list()
    match words {
      ["Card", "map"] => {}
      ["card", sectors, _, blocks, _, bytes, _, fields, _] => {
        @card_line = [sectors, blocks, bytes, fields].map(digits => number(digits))
      }
      ["sector", name, "read:", ..] => {
        sector = name
        @add_rights(sector, words[2..])
      }
      ["block", name, "bit" | "bits", bits, field] if sector_of(name) == sector => {
        block = name
        @add_slot(field, block, bits)
      }
      ["bit" | "bits", bits, field] => @add_slot(field, block, bits)
      else => panic("unexpected line in the map: {line}")
    }
  }
}

fn Printed.add_rights(edit self, sector: Str, words: [Str]) {
  var action = ""
  for word in words {
    if word.strip_suffix(":") is some(label) {
      action = label
    } else if word != "(nobody)" {
      expect @rights.add((sector, action, word))
    }
  }
}

fn Printed.add_slot(edit self, field: Str, block: Str, bits: Str) {
  expect not @slots.has(field)
  (first, last) = bits.cut('-')
  @slots[field] = Slot { block, first: number(first), last: number(last else first) }
}

fn Printed.read_lists(edit self, text: Str) {
  var station = "", transaction = ""
  for line in text.lines() {
    (head, note) = line.cut_text("(to keep ")
    words: List<Text> = head.words().map(word => copy word)
    match words {
      [] | ["no", "transactions"] => {}
      ["Station", name] => {
        station = name
        @stations.push(name)
      }
      [name, taps, "tap" | "taps", "of", ms, "ms"] => {
        transaction = name.trim_suffix(":")
        expect not @listings.has(transaction)
        @listings[transaction] = Listing { station, taps: number(taps), ms: number(ms) }
      }
      ["open", "sector", target] | ["read" | "write", "block", target, ..] => {
        kept = (note else "").trim_suffix(")").words().map(word => copy word)
        @listings[transaction].steps.push(Step {
          action: words[0],
          target,
          fields: words[3..],
          kept,
        })
      }
      ["If", "the", "tap", "ends", "early,", _, _, _, _, count, "writes", ..] => {
        @listings[transaction].warned_writes = number(count)
      }
      ["allowed", "but", "unused,", "so", "not", "granted:", action, _, ..] => {
        for field in words[7..] { expect @ungranted.add((station, action, field)) }
      }
      ["Uses", blocks, _, "in", used, "of", sectors, _, _, _, "for", taps, _, ms, "ms."] => {
        @totals = [blocks, used, sectors, taps, ms].map(digits => number(digits))
      }
      else => panic("unexpected line in the lists: {line}")
    }
  }
}

pub fn Printed.slot(self, field: Str) -> Slot {
  @slots.get(field) else panic("{field} isn't on the map")
}

pub fn Printed.allows(self, station: Str, action: Str, block: Str) -> Bool {
  @rights.has((sector_of(block), action, station))
}

pub fn sector_of(block: Str) -> Str { block.cut('.').0 }

pub fn number(digits: Str) -> Int {
  digits.replace(",", "").to_int() else panic("expected a number")
}
