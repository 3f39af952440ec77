// What the buyer asks for: a card, the fields to put on it, and the stations that use them.

// Positions in a Design's lists.
pub type StationId = Size
pub type FieldId = Size

// A number from the input that can't be zero.
pub type Count = Int where 1 <= it < 1 << 32

pub data Card { sectors: Count, blocks_per_sector: Count, block_bytes: Count }

pub fn Card.block_bits(self) -> Int { 8 * @block_bytes }

// The largest card has more bits than an Int can count.
pub fn Card.bits(self) -> i128 { i128(@sectors) * @blocks_per_sector * @block_bits() }

// Returns the card as a design's first line has it.
pub fn Card.line(self) -> Text {
  "card {amount(@sectors, "sector")} {amount(@blocks_per_sector, "block")}"
    + " {amount(@block_bytes, "byte")}"
}

// Returns a number and its unit, with no commas, so that it can be read back.
pub fn amount(count: Int, unit: Str) -> Text { count.with_noun(unit).replace(",", "") }

// Who may read and who may write. Every other station is denied.
pub data Access { readers: Set<StationId> = Set(), writers: Set<StationId> = Set() }

pub data Field { name: Text, bits: Size, allowed: Access }

pub data Transaction {
  name: Text,
  station: StationId,
  // How often it happens, compared with the other transactions.
  taps: u32,
  reads: List<FieldId>,
  writes: List<FieldId>,
}

pub data Design {
  card: Card,
  stations: List<Text> = [],
  fields: List<Field> = [],
  // Each group's fields must change together.
  groups: List<List<FieldId>> = [],
  transactions: List<Transaction> = [],
}
