// These tests go by the printed text alone, as a station's programmer would, and use it on a
// simulated card.
import ./model
import ./parse { parse }
import ./planner
import ./printed { Printed, number, sector_of }
import ./samples

// Returns a design as it was meant and what's printed for it, if it has a layout. A small design
// may have a transaction that does nothing, which has no text, so only a varied one is parsed.
fn print_sample(seed: u64) -> (Design, Printed)? {
  is_small = each(true, false)
  meant = if is_small { model.small_design(seed) } else { samples.varied_design(seed) }
  given = if is_small { copy meant } else { parse(samples.text_of(meant, seed)) }
  planned = planner.lay_out(given, 1) catch _ { return none }
  (meant, Printed.parse(of_layout(given, planned)))
}

test "the printed map gives each field its own bits, and no station a denied right" (seed: u64) {
  (meant, printed) = print_sample(seed) else return
  expect printed.slots.size == meant.fields.size
  expect printed.rights.all(((_, _, station)) => meant.stations.has(station))
  var taken = Set<(Text, Int)>()
  for field in meant.fields {
    slot = printed.slot(field.name)
    (sector, block) = slot.block.cut('.')
    expect number(sector) < meant.card.sectors
      and number(block else "") < meant.card.blocks_per_sector
    expect slot.last - slot.first + 1 == field.bits and slot.last < 8 * meant.card.block_bytes
    expect field.bits % 8 != 0 or slot.first % 8 == 0
    for bit in slot.first..=slot.last { expect taken.add((slot.block, bit)) }
    for id, station in meant.stations {
      expect field.allowed.readers.has(id) or not printed.allows(station, "read", slot.block)
      expect field.allowed.writers.has(id) or not printed.allows(station, "write", slot.block)
    }
  }
}

test "the printed map has each together line's fields in one block" (seed: u64) {
  (meant, printed) = print_sample(seed) else return
  for group in meant.groups {
    expect Set.of(group.map(id => printed.slot(meant.fields[id].name).block)).size == 1
  }
}

test "the rights that are called not granted are those that the map leaves out" (seed: u64) {
  (meant, printed) = print_sample(seed) else return
  var missing = Set<(Text, Text, Text)>()
  for field in meant.fields {
    for (action, allowed) in [("read", field.allowed.readers), ("write", field.allowed.writers)] {
      for id in allowed {
        station = meant.stations[id]
        if printed.allows(station, action, printed.slot(field.name).block) { continue }
        missing.add((station, action, field.name))
      }
    }
  }

  expect printed.ungranted == missing
}

test "a sector grants just what the transactions need" (seed: u64) {
  (meant, printed) = print_sample(seed) else return
  sectors = meant.fields.map(field => copy sector_of(printed.slot(field.name).block))
  var needed = Set<(Text, Text, Text)>()
  for transaction in meant.transactions {
    station = meant.stations[transaction.station]
    for id in transaction.reads + transaction.writes { needed.add((sectors[id], "read", station)) }
    for id in transaction.writes { needed.add((sectors[id], "write", station)) }
  }

  expect printed.rights == needed
}

test "a printed list does its transaction, and splits no group wherever it stops" (seed: u64) {
  (meant, printed) = print_sample(seed) else return
  blocks = meant.fields.map(field => printed.slot(field.name).block)
  for transaction in meant.transactions {
    var opened = Set<Text>(), fetched = Set<Text>(), changed = Set<FieldId>()
    for step in printed.listings[transaction.name].steps {
      if step.action == "open" {
        opened.add(step.target)
        continue
      }

      expect opened.has(step.target.cut('.').0)
      expect printed.allows(meant.stations[transaction.station], step.action, step.target)
      if step.action == "read" {
        fetched.add(step.target)
        continue
      }

      for id, block in blocks {
        if block != step.target { continue }
        if transaction.writes.has(id) { changed.add(id) } else { expect fetched.has(block) }
      }

      // The tap may end here.
      for group in meant.groups {
        due = group.filter(id => transaction.writes.has(id))
        expect due.all(id => changed.has(id)) or not due.any(id => changed.has(id))
      }
    }

    expect transaction.reads.all(id => fetched.has(blocks[id]))
    expect changed == Set.of(transaction.writes)
  }
}
