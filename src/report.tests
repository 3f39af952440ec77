// These tests go by the printed text alone, as a station's programmer would, and use it on a
// simulated card.
import random
import ./conflict
import ./model
import ./parse { map_of, parse, parse_map }
import ./planner
import ./printed { Printed, Step, number, sector_of }
import ./samples

// Returns a design as it was meant, and as the planner gets it. A small design may have a
// transaction that does nothing, which has no text, so only a varied one is parsed.
pub fn sample(seed: u64) -> (Design, Design) {
  if each(true, false) { return (model.small_design(seed), model.small_design(seed)) }
  meant = samples.varied_design(seed)
  (meant, parse(samples.text_of(meant, seed)))
}

// Returns a design as it was meant and what's printed for it, if it has a layout. That's tried both
// on new cards and on last season's.
fn print_sample(seed: u64, grants_unused: Bool) -> (Design, Printed)? {
  (meant, given) = sample(seed)
  old_output = if each(false, true) {
    try print_layout(last_season(given, seed), none)
  } else {
    none
  }

  (meant, Printed.parse(try print_layout(given, old_output, grants_unused)))
}

// Returns the design without some of its fields and transactions.
fn last_season(design: Design, seed: u64) -> Design {
  var rng = random.stream(seed, 3)
  ids = List.filled_by(design.fields.size, id => FieldId(id)).filter(_ => rng.chance(0.6))
  model.keep_only(
    Design { ..design, transactions: design.transactions.filter(_ => rng.chance(0.8)) },
    ids,
  )
}

fn print_layout(design: Design, old_output: Str?, grants_unused: Bool = false) -> Text? {
  issued = old_output.map(text => map_of(text))
  if issued is some(map) and not conflict.find(design, map).is_empty() { return none }
  var planned = planner.lay_out(design, 1, issued) catch _ { return none }
  if grants_unused { planned.grant_unused(design) }
  of_layout(design, planned, issued)
}

test "last season's fields are printed where they were, and each change is listed" (seed: u64) {
  (meant, given) = sample(seed)
  (granted_unused, grants_unused) = (each(false, true), each(false, true))
  old_output = print_layout(last_season(given, seed), none, granted_unused) else return
  output = print_layout(given, old_output, grants_unused) else return
  (before, after) = (Printed.parse(old_output), Printed.parse(output))
  for name, slot in before.slots { expect after.slot(name) == slot }

  var changes = List<Text>()
  for line in output.lines().filter(line => line.starts_with("  sector ")) {
    if not old_output.lines().has(line) { changes.push("  grant{line}") }
  }

  for block, names in after.slots.keys().group_by(name => after.slot(name).block) {
    added = names.filter(name => not before.slots.has(name))
    if not added.is_empty() { changes.push("  add    block {block}  {added.join(" ")}") }
  }

  if changes.is_empty() { changes.push("  none") }
  expect after.changes == changes and after.slots.size == meant.fields.size

  // The output serves as the next map.
  expect print_layout(given, output, grants_unused) == output.replace(changes.join("\n"), "  none")
}

// Returns the text with the slips that saving or editing a file can bring. A cut leaves the first
// two lines, since the heading alone is a map with no fields.
fn damaged_copies(text: Str) -> List<Text> {
  lines = text.lines().map(line => "{line}\n")
  var copies = List<Text>()
  for at in 1..lines.size {
    (before, after) = (lines[..at].join(""), lines[at + 1..].join(""))
    copies.push(before + lines[at])
    copies.push(before + after)
    copies.push("{before} \n\n{lines[at]}{after}")
  }

  copies
}

test "however a saved map is damaged, it's refused or gives every issued field" (seed: u64) {
  (_, given) = sample(seed)
  old_output = print_layout(last_season(given, seed), none) else return
  output = print_layout(given, old_output) else return
  whole = map_of(output)
  both_seasons = ["", "\n", "\u{feff}"].map(between => old_output + between + output)
  for text in damaged_copies(output) + both_seasons {
    if (parse_map(text) catch _ { none }) is some(map) { expect map.slots == whole.slots }
  }
}

test "the printed map gives each field its own bits, and no station a denied right" (seed: u64) {
  (meant, printed) = print_sample(seed, grants_unused: each(false, true)) else return
  expect printed.slots.size == meant.fields.size
  expect printed.rights.all(((_, _, station)) => meant.stations.has(station))
  var taken = Set<(Text, Int)>()
  for field in meant.fields {
    slot = printed.slot(field.name)
    (sector, block) = slot.block.cut('.')
    expect number(sector) < meant.card.sectors
      and number(block else "") < meant.card.blocks_per_sector
    expect slot.last - slot.first + 1 == field.bits and slot.last < 8 * meant.card.block_bytes
    expect field.bits % 8 != 0 or slot.first % 8 == 0
    for bit in slot.first..=slot.last { expect taken.add((slot.block, bit)) }
    for id, station in meant.stations {
      expect field.allowed.readers.has(id) or not printed.allows(station, "read", slot.block)
      expect field.allowed.writers.has(id) or not printed.allows(station, "write", slot.block)
    }
  }
}

test "the printed map gives the design's card and its number of fields" (seed: u64) {
  (meant, printed) = print_sample(seed, grants_unused: each(false, true)) else return
  card = meant.card
  expect printed.card_line
    == [Int(card.sectors), Int(card.blocks_per_sector), Int(card.block_bytes), meant.fields.size]
}

test "the printed map has each together line's fields in one block" (seed: u64) {
  (meant, printed) = print_sample(seed, grants_unused: each(false, true)) else return
  for group in meant.groups {
    expect Set.of(group.map(id => printed.slot(meant.fields[id].name).block)).size == 1
  }
}

test "the rights that are called not granted are those that the map leaves out" (seed: u64) {
  (meant, printed) = print_sample(seed, grants_unused: each(false, true)) else return
  var missing = Set<(Text, Text, Text)>()
  for field in meant.fields {
    for (action, allowed) in [("read", field.allowed.readers), ("write", field.allowed.writers)] {
      for id in allowed {
        station = meant.stations[id]
        if printed.allows(station, action, printed.slot(field.name).block) { continue }
        missing.add((station, action, field.name))
      }
    }
  }

  expect printed.ungranted == missing
}

test "a sector grants just what the transactions need" (seed: u64) {
  (meant, printed) = print_sample(seed, grants_unused: false) else return
  sectors = meant.fields.map(field => copy sector_of(printed.slot(field.name).block))
  var needed = Set<(Text, Text, Text)>()
  for transaction in meant.transactions {
    station = meant.stations[transaction.station]
    for id in transaction.reads + transaction.writes { needed.add((sectors[id], "read", station)) }
    for id in transaction.writes { needed.add((sectors[id], "write", station)) }
  }

  expect printed.rights == needed
}

test "with unused grants, a sector grants just what none of its fields denies" (seed: u64) {
  (meant, printed) = print_sample(seed, grants_unused: true) else return
  var harmless = Set<(Text, Text, Text)>()
  for sector, fields in meant.fields.group_by(
    field => copy sector_of(printed.slot(field.name).block)
  ) {
    for id, station in meant.stations {
      if fields.all(field => field.allowed.readers.has(id)) {
        harmless.add((sector, "read", station))
      }

      if fields.all(field => field.allowed.writers.has(id)) {
        harmless.add((sector, "write", station))
      }
    }
  }

  expect printed.rights == harmless
}

type Value = original | updated | wiped

// A card at a station that does just what each step says. The station only learns the fields that a
// read names, and a write wipes whatever it was told neither to change nor to keep.
type Visit {
  printed: read Printed,
  station: Str,
  card: Map<Text, Value>,
  opened: Set<Text> = Set(),
  learned: Set<Text> = Set(),
  kept: Set<Text> = Set(),
}

fn Visit.follow(edit self, step: Step) {
  if step.action == "open" {
    expect @printed.allows(@station, "read", step.target)
    expect @opened.add(step.target)
    return
  }

  expect @opened.has(sector_of(step.target))
  expect @printed.allows(@station, step.action, step.target)
  expect (step.fields + step.kept).all(field => @printed.slot(field).block == step.target)
  if step.action == "read" {
    // What's written may depend on anything that's read.
    expect @card.all((_, value) => value == :original)
    for field in step.fields { expect @learned.add(field) }
    for field in step.kept { expect @kept.add(field) }
    return
  }

  for field, slot in @printed.slots {
    if slot.block != step.target { continue }
    @card[field] = if step.fields.has(field) {
      :updated
    } else if @kept.swap_remove(field) {
      :original
    } else {
      :wiped
    }
  }
}

test "a printed list does its transaction, and splits no group wherever it stops" (seed: u64) {
  (meant, printed) = print_sample(seed, grants_unused: each(false, true)) else return
  names = meant.fields.map(field => field.name)
  for transaction in meant.transactions {
    card = Map.of(names, name => (copy name, Value.original))
    var visit = Visit { printed, station: meant.stations[transaction.station], card }
    for step in printed.listings[transaction.name].steps {
      visit.follow(step)

      // The tap may end here.
      expect not visit.card.values().has(:wiped)
      done = transaction.writes.filter(id => visit.card[names[id]] == :updated)
      for group in meant.groups {
        due = group.filter(id => transaction.writes.has(id))
        expect due.all(id => done.has(id)) or not due.any(id => done.has(id))
      }

      if transaction.writes.last() is some(mark) and done.has(mark) {
        expect done == transaction.writes
      }
    }

    expect visit.learned == Set.of(transaction.reads.map(id => names[id]))
    expect visit.kept.is_empty()  // All that it was told to keep has been written back.
    for id, name in names {
      expect visit.card[name] == if transaction.writes.has(id) { Value.updated } else { :original }
    }
  }
}

test "each list is under its station, and the printed times and totals are the model's" (
  seed: u64,
) {
  (meant, printed) = print_sample(seed, grants_unused: each(false, true)) else return
  expect printed.stations == meant.stations and printed.listings.size == meant.transactions.size
  for transaction in meant.transactions {
    listing = printed.listings[transaction.name]
    expect listing.station == meant.stations[transaction.station]
      and listing.taps == transaction.taps
    counts =
      ["open", "read", "write"].map(action => listing.steps.count(step => step.action == action))
    expect listing.ms == 6 * counts[0] + 3 * counts[1] + 8 * counts[2]
    expect listing.warned_writes == if counts[2] > 1 { Int(counts[2]) } else { none }
  }

  (ms, sectors, blocks) = model.cost(meant, meant.fields.map(field => {
    (sector, block) = printed.slot(field.name).block.cut('.')
    number(sector) * meant.card.blocks_per_sector + number(block else "")
  }))

  taps = meant.transactions.sum(transaction => Int(transaction.taps))
  expect printed.totals == [blocks, sectors, Int(meant.card.sectors), taps, ms]
  expect printed.listings.values().sum(listing => listing.taps * listing.ms) == ms
}
