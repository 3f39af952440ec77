// Reads a design from its text, which has one statement on each line.
part parse_map

import ./design { Access, Card, Design, Field, FieldId, StationId, Transaction, amount }
import ./issued { CardLine, Grant, IssuedMap, Slot }
import ./layout { Address, Place }
import ./words { Mistake, Problem, Words, read_lines }

pub fn parse(text: Str) -> Design {
  var parser: Parser? = none
  read_lines(text.trim_prefix("\u{feff}").lines(), 1, has_comments: true, (edit words) => {
    if words.is_done() { return }
    if edit parser is some(started) {
      started.add_statement(edit words)
    } else {
      parser = Parser { design: Design { card: parse_card(edit words) } }
    }
  })

  finished = parser else fail Mistake { line_number: 1, message: "expected a card line" }
  finished.design
}

// card 16 sectors 3 blocks 16 bytes
fn parse_card(edit words: Words) -> Card {
  if not words.skip("card") { fail words.expected("a card line first") }
  sectors = words.count_of("sector")
  blocks_per_sector = words.count_of("block")
  Card { sectors, blocks_per_sector, block_bytes: words.count_of("byte") }
}

type Parser {
  design: Design,
  stations: Names = Names { kind: "station" },
  fields: Names = Names { kind: "field" },
  transactions: Names = Names { kind: "transaction" },
}

fn Parser.add_statement(edit self, edit words: Words) {
  if words.skip("station") {
    @design.stations.push(@stations.declare(edit words))
  } else if words.skip("field") {
    @add_field(edit words)
  } else if words.skip("together") {
    @add_group(edit words)
  } else if words.skip("transaction") {
    @add_transaction(edit words)
  } else {
    fail words.expected("station, field, together or transaction")
  }
}

// field sacks 10 bits read office write scale
fn Parser.add_field(edit self, edit words: Words) {
  name = @fields.declare(edit words)
  size = words.count()
  bits = if words.skip_unit("byte") {
    8 * size
  } else if words.skip_unit("bit") {
    size
  } else {
    fail words.expected("bits or bytes")
  }

  readers = @stations.list_after("read", edit words)
  writers = @stations.list_after("write", edit words)
  allowed = Access { readers: Set.of(readers + writers), writers: Set.of(writers) }
  @design.fields.push(Field { name, bits, allowed })
}

// together sacks weight
fn Parser.add_group(edit self, edit words: Words) {
  group = @fields.list(edit words)
  if group.size < 2 { fail words.expected("a second field") }
  @design.groups.push(group)
}

// transaction weigh at scale taps 400 read member sacks write sacks
fn Parser.add_transaction(edit self, edit words: Words) {
  name = @transactions.declare(edit words)
  if not words.skip("at") { fail words.expected("at") }
  station = @stations.find(edit words)
  if not words.skip("taps") { fail words.expected("taps") }
  taps = words.number(0)
  reads = @fields.list_after("read", edit words)
  writes = @fields.list_after("write", edit words)
  if reads.is_empty() and writes.is_empty() { fail words.expected("read or write") }

  for id in reads {
    if not @design.fields[id].allowed.readers.has(station) { fail @denied(station, "read", id) }
  }

  for id in writes {
    if not @design.fields[id].allowed.writers.has(station) { fail @denied(station, "write", id) }
  }

  @design.transactions.push(Transaction { name, station, taps, reads, writes })
}

fn Parser.denied(self, station: StationId, action: Str, id: FieldId) -> Problem {
  Problem { message: "{@design.stations[station]} may not {action} {@design.fields[id].name}" }
}

// The names of one kind that have been declared. A name's id is its position.
type Names { kind: Text, declared: Set<Text> = Set() }

fn Names.declare(edit self, edit words: Words) -> Text {
  name = words.name(@kind)
  if not @declared.add(name) {
    fail Problem { message: "there's already a {@kind} named {name}" }
  }

  name
}

fn Names.find(self, edit words: Words) -> Size {
  name = words.name(@kind)
  @declared.position(name)
    else fail Problem { message: "no {@kind} named {name} is declared above" }
}

// Reads one name or more, up to a `write` or the end of the line.
fn Names.list(self, edit words: Words) -> List<Size> {
  var ids = Set<Size>()
  loop {
    id = @find(edit words)
    if not ids.add(id) {
      fail Problem { message: "{@declared.key_at(id)} is listed twice" }
    }

    if words.is_done() or words.peek() == "write" { return ids.keys() }
  }
}

fn Names.list_after(self, keyword: Str, edit words: Words) -> List<Size> {
  if words.skip(keyword) { @list(edit words) } else { [] }
}
