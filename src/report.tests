// These tests go by the printed text alone, as a station's programmer would, and use it on a
// simulated card.
import ./model
import ./planner

type Slot { block: Text, first: Int, last: Int }
type Step { action: Text, target: Text }

type Printed {
  // Each right is (sector, action, station).
  rights: Set<(Text, Text, Text)> = Set(),
  slots: Map<Text, Slot> = Map(),
  steps: Map<Text, List<Step>> = Map(),
}

fn Printed.parse(text: Str) -> Printed {
  var printed = Printed {}, block = "", transaction = ""
  for line in text.lines() {
    words = line.words().list()
    match words {
      ["sector", sector, ..] => {
        var action = ""
        for word in words[2..] {
          if word.strip_suffix(":") is some(label) {
            action = label
          } else {
            printed.rights.add((sector, action, word))
          }
        }
      }
      ["block", name, _, bits, field] => {
        block = name
        printed.add_slot(field, block, bits)
      }
      ["bit" | "bits", bits, field] => printed.add_slot(field, block, bits)
      [name, _, "tap" | "taps", ..] => transaction = name.trim_suffix(":")
      [action, "sector" | "block", target, ..] => {
        printed.steps.get_or_insert(transaction, []).push(Step { action, target })
      }
      else => {}
    }
  }

  printed
}

fn Printed.add_slot(edit self, field: Str, block: Str, bits: Str) {
  (first, last) = bits.cut('-')
  @slots[field] = Slot { block, first: number(first), last: number(last else first) }
}

fn number(digits: Str) -> Int { digits.to_int() else panic("expected a number") }

fn Printed.slot(self, field: Str) -> Slot {
  @slots.get(field) else panic("{field} isn't on the map")
}

fn Printed.allows(self, station: Str, action: Str, block: Str) -> Bool {
  @rights.has((block.cut('.').0, action, station))
}

test "the printed map gives each field its own bits, and no station a denied right" (seed: u64) {
  small = model.small_design(seed)
  planned = planner.lay_out(small, 1) catch _ { return }
  printed = Printed.parse(of_layout(small, planned))
  var taken = Set<(Text, Int)>()
  for field in small.fields {
    slot = printed.slot(field.name)
    expect slot.last - slot.first + 1 == field.bits and slot.last < 8 * small.card.block_bytes
    for bit in slot.first..=slot.last { expect taken.add((slot.block, bit)) }
    for id, station in small.stations {
      expect field.allowed.readers.has(id) or not printed.allows(station, "read", slot.block)
      expect field.allowed.writers.has(id) or not printed.allows(station, "write", slot.block)
    }
  }
}

test "a printed list does its transaction, and splits no group wherever it stops" (seed: u64) {
  small = model.small_design(seed)
  planned = planner.lay_out(small, 1) catch _ { return }
  printed = Printed.parse(of_layout(small, planned))
  blocks = small.fields.map(field => printed.slot(field.name).block)
  for transaction in small.transactions {
    var opened = Set<Text>(), fetched = Set<Text>(), changed = Set<FieldId>()
    for step in printed.steps.get(transaction.name) else [] {
      if step.action == "open" {
        opened.add(step.target)
        continue
      }

      expect opened.has(step.target.cut('.').0)
      expect printed.allows(small.stations[transaction.station], step.action, step.target)
      if step.action == "read" {
        fetched.add(step.target)
        continue
      }

      for id, block in blocks {
        if block != step.target { continue }
        if transaction.writes.has(id) { changed.add(id) } else { expect fetched.has(block) }
      }

      // The tap may end here.
      for group in small.groups {
        due = group.filter(id => transaction.writes.has(id))
        expect due.all(id => changed.has(id)) or not due.any(id => changed.has(id))
      }
    }

    expect transaction.reads.all(id => fetched.has(blocks[id]))
    expect changed == Set.of(transaction.writes)
  }
}
