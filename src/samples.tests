// Generated designs, and their text as a buyer might write it. This shares only the Design type
// with the parser, so a test can hold what's printed against what was meant.
import random { Rng }
import ./design { Access, Card, Design, Field, FieldId, StationId, Transaction }

// Stations, fields and transactions all draw on these. Some differ only in case or by a suffix, and
// some are words of the input or the output.
const names =
  "a A ab a-b a_b 7 07 - at taps card field station together bits block sector reads Write"

// Returns a design of up to 14 fields, which has a layout about a third of the time.
pub fn varied_design(seed: u64) -> Design {
  var rng = random.new(seed)
  card = Card {
    sectors: rng.between(1, 8),
    blocks_per_sector: rng.between(1, 3),
    block_bytes: rng.between(2, 6),
  }

  var made = Design { card, stations: some_names(edit rng, 4) }
  stations = List.filled_by(made.stations.size, id => StationId(id))
  openness = [0.4, 0.7, 0.95][rng.below(3)]
  for name in some_names(edit rng, 14) {
    writers = stations.filter(_ => rng.chance(openness))
    readers = stations.filter(id => writers.has(id) or rng.chance(openness))
    bits = if rng.chance(0.3) { 8 * rng.between(1, 3) } else { rng.between(1, 13) }
    allowed = Access { readers: Set.of(readers), writers: Set.of(writers) }
    made.fields.push(Field { name, bits, allowed })
  }

  var ids = List.filled_by(made.fields.size, id => FieldId(id))
  for _ in 0..rng.below(4) {
    size = rng.between(2, 4)
    if size <= ids.size { made.groups.push(rng.sample(ids, size)) }
  }

  for name in some_names(edit rng, 5) {
    station = rng.below(stations.size)
    rng.shuffle(edit ids)
    reads = ids.filter(id => made.fields[id].allowed.readers.has(station) and rng.chance(0.3))
    writes = ids.filter(id => made.fields[id].allowed.writers.has(station) and rng.chance(0.5))
    if reads.is_empty() and writes.is_empty() { continue }
    taps = u32([0, 1, 7, 1000, 4_294_967_295][rng.below(5)])
    made.transactions.push(Transaction { name, station, taps, reads, writes })
  }

  made
}

fn some_names(edit rng: Rng, most: Int) -> List<Text> {
  count = rng.between(1, most)
  rng.sample(names.words().map(name => copy name), count)
}

// Writes a design out, in one of the many ways that mean the same.
pub fn text_of(design: Design, seed: u64) -> Text {
  var writer = Writer { design, rng: random.stream(seed, 1) }
  card = design.card
  sectors = writer.amount(card.sectors, "sector")
  blocks = writer.amount(card.blocks_per_sector, "block")
  bytes = writer.amount(card.block_bytes, "byte")
  writer.add_line("card {sectors} {blocks} {bytes}")
  for station in design.stations { writer.add_line("station {station}") }

  // A group may come as soon as its fields have.
  var groups = design.groups.reversed()
  for id, field in design.fields {
    writer.add_field(field)
    if groups.last() is some(group)
        and group.all(member => member <= id)
        and writer.rng.chance(0.5) {
      writer.add_group(group)
      _ = groups.pop()
    }
  }

  for transaction in design.transactions { writer.add_transaction(transaction) }
  for group in reverse groups { writer.add_group(group) }
  if writer.rng.chance(0.5) { writer.text } else { writer.text.trim_end() }
}

type Writer { design: read Design, rng: Rng, text: Text = "" }

fn Writer.add_field(edit self, field: Field) {
  in_bytes = field.bits % 8 == 0 and @rng.chance(0.7)
  size = if in_bytes { @amount(field.bits / 8, "byte") } else { @amount(field.bits, "bit") }

  // A writer may read, whether or not it's listed as a reader.
  var writers = field.allowed.writers.keys()
  var readers = field.allowed.readers.keys().filter(id => not writers.has(id) or @rng.chance(0.3))
  @rng.shuffle(edit readers)
  @rng.shuffle(edit writers)
  reading = clause("read", readers, @design.stations)
  writing = clause("write", writers, @design.stations)
  @add_line("field {field.name} {size} {reading} {writing}")
}

fn Writer.add_group(edit self, group: [FieldId]) { @add_line(@fields_after("together", group)) }

fn Writer.add_transaction(edit self, transaction: Transaction) {
  station = @design.stations[transaction.station]
  uses = "{@fields_after("read", transaction.reads)} {@fields_after("write", transaction.writes)}"
  @add_line("transaction {transaction.name} at {station} taps {transaction.taps} {uses}")
}

fn Writer.fields_after(self, keyword: Str, ids: [FieldId]) -> Text {
  clause(keyword, ids, @design.fields.map(field => field.name))
}

fn clause(keyword: Str, ids: [Size], declared: [Text]) -> Text {
  if ids.is_empty() { "" } else { "{keyword} {ids.map(id => declared[id]).join(" ")}" }
}

fn Writer.amount(edit self, count: Int, unit: Str) -> Text {
  if @rng.chance(0.5) { "{count} {unit}" } else { "{count} {unit}s" }
}

fn Writer.add_line(edit self, line: Str) {
  @add_one_of(["", "", "  ", "\n", "# together a A\n"])
  for index, word in line.words().list() {
    if index > 0 { @add_one_of([" ", " ", "   ", "\t"]) }
    @text.add(word)
  }

  @add_one_of(["\n", "\n", "\r\n", " \n", "# write a\n", " # récolte # A\r\n"])
}

fn Writer.add_one_of(edit self, choices: [Str]) { @text.add(choices[@rng.below(choices.size)]) }
