// Reads lines a word at a time, for both a design and a map.
import ./design { Count }

pub data Mistake { line_number: Int, message: Text }

// A mistake in the line that's being read.
pub data Problem { message: Text }

const name_bytes = ascii_set_where(c => c.is_letter() or c.is_digit() or c == '_' or c == '-')

// Passes each line's words to `handle`, which has to read all of them. `first_number` is the number
// of the first line.
pub fn read_lines(
  lines: [Str],
  first_number: Int,
  has_comments: Bool,
  handle: fn(edit Words) fails Problem,
) {
  for index, line in lines {
    line_number = first_number + index
    content = if has_comments { line.cut('#').0 } else { line }
    var words = Words { items: content.words().list(), line_number }
    {
      check_is_one_line(line)
      handle(edit words)
      if not words.is_done() { fail words.expected("the end of the line") }
    } catch problem {
      fail Mistake { line_number, message: problem.message }
    }
  }
}

// Some editors show these characters as the end of a line and others don't. So there's no telling
// whether what follows one is a statement, or the rest of a comment.
fn check_is_one_line(line: Str) {
  for char in line.trim().chars {
    if char is '\r' | '\u{b}' | '\u{c}' | '\u{85}' | '\u{2028}' | '\u{2029}' {
      found = "the line break U+{Int(char).hex(4).upper_ascii()}"
      fail Problem { message: "expected a line that ends with LF or CR LF, but found {found}" }
    }
  }
}

// The words of one line, and how many of them have been read.
pub type Words { items: List<Str>, at: Size = 0, pub readonly line_number: Int }

pub fn Words.is_done(self) -> Bool { @at == @items.size }

// Returns the next word, which is empty at the end of the line.
pub fn Words.peek(self) -> Str { @items.get(@at) else "" }

pub fn Words.skip(edit self, word: Str) -> Bool {
  if @peek() != word { return false }
  @at += 1
  true
}

pub fn Words.skip_rest(edit self) { @at = @items.size }

pub fn Words.skip_unit(edit self, singular: Str) -> Bool { @skip(singular) or @skip("{singular}s") }

// Reads the next word with `convert`. If that returns none, the mistake says what was `wanted`.
pub fn Words.value<T>(edit self, wanted: Str, convert: fn(Str) -> T?) -> T {
  value = convert(@peek()) else fail @expected(wanted)
  @at += 1
  value
}

pub fn Words.name(edit self, kind: Str) -> Text {
  word = copy @peek()
  if word is "" | "read" | "write" { fail @expected("a {kind}'s name") }
  if not word.bytes.all(byte => name_bytes.has(byte)) {
    fail @expected("a name made of a to z, A to Z, digits, _ and -")
  }

  @at += 1
  word
}

pub fn Words.number(edit self, least: u32) -> u32 {
  if @peek().to_u64() is some(number) and least <= number <= u32.max_value() {
    @at += 1
    return u32(number)
  }

  fail @expected("a number from {least} to {u32.max_value()}")
}

pub fn Words.count(edit self) -> Count { @number(1) }

pub fn Words.count_of(edit self, unit: Str) -> Count {
  count = @count()
  if not @skip_unit(unit) { fail @expected("{unit}s") }
  count
}

pub fn Words.expected(self, what: Str) -> Problem {
  found = if @is_done() { "the line ends" } else { "found \"{@peek()}\"" }
  Problem { message: "expected {what}, but {found}" }
}
