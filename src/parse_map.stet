// Reads the card map out of what the command printed, or out of lines in the same form.
part of parse

// Returns none if the text has no card map.
pub fn parse_map(text: Str) -> IssuedMap? {
  claim if succeeds {
    if result is some(map) and map.card_line is some(line) { map.slots.size == line.field_count }
  }

  lines = text.trim_prefix("\u{feff}").lines()
  heading = try lines.find_where(is_heading)
  check_is_only_map(lines, heading)
  rest = lines[heading..]
  map_size = rest.find_where(line => line.is_blank()) else rest.size
  heading_number = heading + 1
  var parser = MapParser {}
  read_lines(rest[..map_size], heading_number, has_comments: false, (edit words) => {
    if words.line_number == heading_number {
      words.skip_rest()
    } else if words.line_number == heading_number + 1 and words.peek() == "card" {
      parser.add_card_line(edit words)
    } else {
      parser.add_line(edit words)
    }
  })

  check_has_ended(lines, heading + map_size)
  parser.check_overlaps()
  parser.check_field_count()
  parser.issued
}

// Files that are joined may each start with a byte-order mark.
fn is_heading(line: Str) -> Bool {
  line.trim_prefix("\u{feff}").words().list() is ["Card", "map"]
}

fn check_is_only_map(lines: [Str], heading: Size) {
  for index in heading + 1..lines.size {
    if not is_heading(lines[index]) { continue }
    message = "there's already a card map, at line {heading + 1}"
    fail Mistake { line_number: index + 1, message }
  }
}

// If more of the map followed the blank line, its fields would be taken as new.
fn check_has_ended(lines: [Str], blank: Size) {
  gap = lines[blank..].find_where(line => not line.is_blank()) else return
  if lines[blank + gap].words().list() is ["card" | "sector" | "block" | "bit" | "bits", ..] {
    message = "the map goes on after the blank that ends it, at line {blank + 1}"
    fail Mistake { line_number: blank + gap + 1, message }
  }
}

type MapParser {
  issued: IssuedMap = IssuedMap {},
  // The sector and the block that the next field is in.
  sector: Size? = none,
  block: Address? = none,
  blocks: Set<Address> = Set(),
  line_numbers: Map<Text, Int> = Map(),
}

fn MapParser.add_line(edit self, edit words: Words) {
  if words.skip("sector") {
    @add_sector(edit words)
  } else {
    if words.skip("block") { @add_block(edit words) }
    @add_field(edit words)
  }
}

// card 8 sectors 3 blocks 16 bytes  14 fields
fn MapParser.add_card_line(edit self, edit words: Words) {
  card = parse_card(edit words)
  field_count = words.value("the number of fields", map_number)
  if not words.skip_unit("field") { fail words.expected("fields") }
  @issued.card_line = CardLine { card, field_count, line_number: words.line_number }
}

// sector 0  read: office scale  write: office
fn MapParser.add_sector(edit self, edit words: Words) {
  sector = words.value("a sector's number", map_number)
  if @issued.grants.has(sector) { fail Problem { message: "sector {sector} is given twice" } }
  readers = stations_after("read:", edit words)
  @issued.grants[sector] = Grant { readers, writers: stations_after("write:", edit words) }
  (@sector, @block) = (sector, none)
}

fn stations_after(label: Str, edit words: Words) -> Set<Text> {
  if not words.skip(label) { fail words.expected(label) }
  var names = Set<Text>()
  if words.skip("(nobody)") { return names }
  loop {
    names.add(words.name("station"))
    if words.is_done() or words.peek() == "write:" { return names }
  }
}

// block 0.1
fn MapParser.add_block(edit self, edit words: Words) {
  (sector, block) = words.value("a block such as 0.1", word => number_pair(word, '.'))
  address = Address { sector, block }
  if @blocks.has(address) {
    fail Problem { message: "block {sector}.{block} is given twice" }
  }

  if @sector != sector {
    fail Problem { message: "block {sector}.{block} isn't under sector {sector}" }
  }

  @blocks.add(address)
  @block = address
}

// bits 32-47  expires
fn MapParser.add_field(edit self, edit words: Words) {
  address = @block else fail words.expected("sector or block")
  (first_bit, last_bit) = parse_bit_range(edit words)
  name = words.name("field")
  if @issued.slots.has(name) { fail Problem { message: "{name} is given twice" } }
  @issued.slots[name] = Slot { place: Place { address, first_bit }, bits: last_bit - first_bit + 1 }
  @line_numbers[name] = words.line_number
}

// Reads `bit 48` or `bits 32-47`, and returns the first bit and the last.
fn parse_bit_range(edit words: Words) -> (Size, Size) {
  if words.skip("bit") {
    bit = words.value("a bit's number", map_number)
    return (bit, bit)
  }

  if not words.skip("bits") { fail words.expected("bit or bits") }
  words.value("the first and last bits, such as 32-47", word => {
    (first, last) = try number_pair(word, '-')
    if first <= last { (first, last) } else { none }
  })
}

// A bit's number may be larger than any number in a design. One more than it is a Size too.
fn map_number(digits: Str) -> Size? {
  number = try digits.to_u64()
  if number < 1 << 56 { Size(number) } else { none }
}

fn number_pair(word: Str, separator: u8) -> (Size, Size)? {
  (before, after) = word.cut(separator)
  (try map_number(before), try map_number(try after))
}

// In the order of their bits, if any two fields overlap then two neighbors do.
fn MapParser.check_overlaps(self) {
  slots = @issued.slots.entry_list().sorted_by(entry => {
    place = entry.value.place
    (place.address.sector, place.address.block, place.first_bit)
  })

  for at in 1..slots.size {
    (before, after) = (slots[at - 1].value, slots[at].value)
    if before.place.address != after.place.address or before.end_bit() <= after.place.first_bit {
      continue
    }

    names = [slots[at - 1].key, slots[at].key].sorted_by(name => @line_numbers[name])
    fail Mistake { line_number: @line_numbers[names[1]], message: "{names[1]} overlaps {names[0]}" }
  }
}

fn MapParser.check_field_count(self) {
  line = @issued.card_line else return
  if @issued.slots.size == line.field_count { return }
  message = "expected {amount(line.field_count, "field")}, but the map lists {@issued.slots.size}"
  fail Mistake { line_number: line.line_number, message }
}
