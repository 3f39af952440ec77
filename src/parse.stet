// Reads a design from its text, which has one statement on each line.
part parse_map

import ./design { Access, Card, Count, Design, Field, FieldId, StationId, Transaction, amount }
import ./issued { CardLine, Grant, IssuedMap, Slot }
import ./layout { Address, Place }

pub data Mistake { line_number: Int, message: Text }

// A mistake in the line that's being read.
type Problem { message: Text }

const name_bytes = ascii_set_where(c => c.is_letter() or c.is_digit() or c == '_' or c == '-')

pub fn parse(text: Str) -> Design {
  var parser: Parser? = none
  for index, line in text.trim_prefix("\u{feff}").lines() {
    var words = Words { items: line.cut('#').0.words().list() }
    {
      check_is_one_line(line)
      if words.is_done() { continue }
      if edit parser is some(started) {
        started.add_statement(edit words)
      } else {
        parser = Parser { design: Design { card: parse_card(edit words) } }
      }

      if not words.is_done() { fail words.expected("the end of the line") }
    } catch problem {
      fail Mistake { line_number: index + 1, message: problem.message }
    }
  }

  finished = parser else fail Mistake { line_number: 1, message: "expected a card line" }
  finished.design
}

// Some editors show these characters as the end of a line and others don't. So there's no telling
// whether what follows one is a statement, or the rest of a comment.
fn check_is_one_line(line: Str) {
  for char in line.trim().chars {
    if char is '\r' | '\u{b}' | '\u{c}' | '\u{85}' | '\u{2028}' | '\u{2029}' {
      found = "the line break U+{Int(char).hex(4).upper_ascii()}"
      fail Problem { message: "expected a line that ends with LF or CR LF, but found {found}" }
    }
  }
}

// card 16 sectors 3 blocks 16 bytes
fn parse_card(edit words: Words) -> Card {
  if not words.skip("card") { fail words.expected("a card line first") }
  sectors = words.count_of("sector")
  blocks_per_sector = words.count_of("block")
  Card { sectors, blocks_per_sector, block_bytes: words.count_of("byte") }
}

type Parser {
  design: Design,
  stations: Names = Names { kind: "station" },
  fields: Names = Names { kind: "field" },
  transactions: Names = Names { kind: "transaction" },
}

fn Parser.add_statement(edit self, edit words: Words) {
  if words.skip("station") {
    @design.stations.push(@stations.declare(edit words))
  } else if words.skip("field") {
    @add_field(edit words)
  } else if words.skip("together") {
    @add_group(edit words)
  } else if words.skip("transaction") {
    @add_transaction(edit words)
  } else {
    fail words.expected("station, field, together or transaction")
  }
}

// field sacks 10 bits read office write scale
fn Parser.add_field(edit self, edit words: Words) {
  name = @fields.declare(edit words)
  size = words.count()
  bits = if words.skip_unit("byte") {
    8 * size
  } else if words.skip_unit("bit") {
    size
  } else {
    fail words.expected("bits or bytes")
  }

  readers = @stations.list_after("read", edit words)
  writers = @stations.list_after("write", edit words)
  allowed = Access { readers: Set.of(readers + writers), writers: Set.of(writers) }
  @design.fields.push(Field { name, bits, allowed })
}

// together sacks weight
fn Parser.add_group(edit self, edit words: Words) {
  group = @fields.list(edit words)
  if group.size < 2 { fail words.expected("a second field") }
  @design.groups.push(group)
}

// transaction weigh at scale taps 400 read member sacks write sacks
fn Parser.add_transaction(edit self, edit words: Words) {
  name = @transactions.declare(edit words)
  if not words.skip("at") { fail words.expected("at") }
  station = @stations.find(edit words)
  if not words.skip("taps") { fail words.expected("taps") }
  taps = words.number(0)
  reads = @fields.list_after("read", edit words)
  writes = @fields.list_after("write", edit words)
  if reads.is_empty() and writes.is_empty() { fail words.expected("read or write") }

  for id in reads {
    if not @design.fields[id].allowed.readers.has(station) { fail @denied(station, "read", id) }
  }

  for id in writes {
    if not @design.fields[id].allowed.writers.has(station) { fail @denied(station, "write", id) }
  }

  @design.transactions.push(Transaction { name, station, taps, reads, writes })
}

fn Parser.denied(self, station: StationId, action: Str, id: FieldId) -> Problem {
  Problem { message: "{@design.stations[station]} may not {action} {@design.fields[id].name}" }
}

// The names of one kind that have been declared. A name's id is its position.
type Names { kind: Text, declared: Set<Text> = Set() }

fn Names.declare(edit self, edit words: Words) -> Text {
  name = words.name(@kind)
  if not @declared.add(name) {
    fail Problem { message: "there's already a {@kind} named {name}" }
  }

  name
}

fn Names.find(self, edit words: Words) -> Size {
  name = words.name(@kind)
  @declared.position(name)
    else fail Problem { message: "no {@kind} named {name} is declared above" }
}

// Reads one name or more, up to a `write` or the end of the line.
fn Names.list(self, edit words: Words) -> List<Size> {
  var ids = Set<Size>()
  loop {
    id = @find(edit words)
    if not ids.add(id) {
      fail Problem { message: "{@declared.key_at(id)} is listed twice" }
    }

    if words.is_done() or words.peek() == "write" { return ids.keys() }
  }
}

fn Names.list_after(self, keyword: Str, edit words: Words) -> List<Size> {
  if words.skip(keyword) { @list(edit words) } else { [] }
}

// The words of one line, and how many of them have been read.
type Words { items: List<Str>, at: Size = 0 }

fn Words.is_done(self) -> Bool { @at == @items.size }

// Returns the next word, which is empty at the end of the line.
fn Words.peek(self) -> Str { @items.get(@at) else "" }

fn Words.skip(edit self, word: Str) -> Bool {
  if @peek() != word { return false }
  @at += 1
  true
}

fn Words.skip_unit(edit self, singular: Str) -> Bool { @skip(singular) or @skip("{singular}s") }

fn Words.name(edit self, kind: Str) -> Text {
  word = copy @peek()
  if word is "" | "read" | "write" { fail @expected("a {kind}'s name") }
  if not word.bytes.all(byte => name_bytes.has(byte)) {
    fail @expected("a name made of a to z, A to Z, digits, _ and -")
  }

  @at += 1
  word
}

fn Words.number(edit self, least: u32) -> u32 {
  if @peek().to_u64() is some(number) and least <= number <= u32.max_value() {
    @at += 1
    return u32(number)
  }

  fail @expected("a number from {least} to {u32.max_value()}")
}

fn Words.count(edit self) -> Count { @number(1) }

fn Words.count_of(edit self, unit: Str) -> Count {
  count = @count()
  if not @skip_unit(unit) { fail @expected("{unit}s") }
  count
}

fn Words.expected(self, what: Str) -> Problem {
  found = if @is_done() { "the line ends" } else { "found \"{@peek()}\"" }
  Problem { message: "expected {what}, but {found}" }
}
