// The text that's printed for a layout: the card map, any changes to issued cards, and the
// stations' lists.
import unicode
import ./bundles { Action, Right }
import ./design { Design, FieldId, StationId, Transaction, amount }
import ./issued { Grant, IssuedMap, is_on_issued_cards, keeps }
import ./layout { Address, Layout, is_sound }
import ./tap { Tap }
import ./wording { bit_range, block_name, field_names }

pub fn of_layout(design: Design, layout: Layout, issued: IssuedMap?) -> Text {
  // No map is printed for a layout that breaks a rule.
  proved require is_sound(design, layout)
  proved require if issued is some(map) { keeps(design, map, layout) }
  proved require if issued is some(map) { is_on_issued_cards(design, map, layout) }

  var contents = Map<Address, List<FieldId>>()
  for id, place in layout.places { contents.get_or_insert(place.address, []).push(id) }
  for _, edit ids in contents { ids.sort_by(id => layout.places[id].first_bit) }

  var report = Report { design, layout, contents }
  report.add_map()
  if issued is some(map) { report.add_changes(map) }
  for station in 0..design.stations.size { report.add_station(station) }
  report.add_totals()
  report.text
}

type Report {
  design: read Design,
  layout: read Layout,
  // The fields in each block that's used, in the order of their bits.
  contents: Map<Address, List<FieldId>>,
  text: Text = "",
}

fn Report.add_map(edit self) {
  @text.add("Card map\n  {@design.card.line()}  {amount(@design.fields.size, "field")}\n")
  blocks = @contents.keys().sorted_by(address => address.block).group_by(address => address.sector)
  for sector in @layout.grants.keys().sorted() {
    @text.add("  {@sector_line(sector)}\n")
    var rows = List<List<Text>>()
    for address in blocks.get(sector) else panic("a sector on the map has a field") {
      for index, id in @fields_in(address) {
        first = @layout.places[id].first_bit
        field = @design.fields[id]
        bits = bit_range(first, field.bits)
        rows.push([if index == 0 { block_name(address) } else { "" }, bits, field.name])
      }
    }

    @add_table(rows)
  }
}

fn Report.sector_line(self, sector: Size) -> Text {
  grant = @layout.grants[sector]
  "sector {sector}  read: {station_names(@design, grant.readers)}"
    + "  write: {station_names(@design, grant.writers)}"
}

fn Report.add_changes(edit self, issued: IssuedMap) {
  var lines = List<Text>()
  for sector in @layout.grants.keys().sorted() {
    if issued.grants.get(sector) != Grant.of(@design, @layout.grants[sector]) {
      lines.push("grant  {@sector_line(sector)}")
    }
  }

  for address in @contents.keys().sorted_by(address => (address.sector, address.block)) {
    added = @fields_in(address).filter(id => not issued.slots.has(@design.fields[id].name))
    if not added.is_empty() {
      lines.push("add    {block_name(address)}  {field_names(@design, added)}")
    }
  }

  if lines.is_empty() { lines.push("none") }
  @text.add("\nChanges to issued cards\n")
  for line in lines { @text.add("  {line}\n") }
}

fn Report.add_station(edit self, station: StationId) {
  @text.add("\nStation {@design.stations[station]}\n")
  own = @design.transactions.filter(transaction => transaction.station == station)
  if own.is_empty() { @text.add("  no transactions\n") }
  for transaction in own { @add_transaction(transaction) }
  for action in Action.all { @add_ungranted(Right { station, action }) }
}

// Lists the fields for which the design allows a right that the card won't grant. Otherwise the
// buyer might only find out once the cards were issued.
fn Report.add_ungranted(edit self, right: Right) {
  ids = ungranted(@design, @layout, right)
  if ids.is_empty() { return }
  @text.add(
    "  allowed but unused, so not granted: {right.action.name} {field_names(@design, ids)}\n"
  )
}

// Returns the fields for which the design allows a right that the layout doesn't grant.
pub fn ungranted(design: Design, layout: Layout, right: Right) -> List<FieldId> {
  var ids = List<FieldId>()
  for id, field in design.fields {
    if right.is_in(field.allowed) and not right.is_in(layout.grant(id)) { ids.push(id) }
  }

  ids
}

fn Report.add_transaction(edit self, transaction: Transaction) {
  tap = Tap.plan(@layout, transaction)
  @text.add("  {transaction.name}: {Int(transaction.taps).with_noun("tap")} of {tap.ms()} ms\n")
  var rows: List<List<Text>> = tap.opens.map(sector => ["open", "sector {sector}"])
  for address in tap.reads {
    ids = @fields_in(address)
    var notes = ids.filter(id => transaction.reads.has(id)).map(id => @design.fields[id].name)
    to_write_back = ids.filter(id => not transaction.writes.has(id))
    if tap.writes.has(address) and not to_write_back.is_empty() {
      notes.push("(to keep {field_names(@design, to_write_back)})")
    }

    rows.push(["read", block_name(address), notes.join(" ")])
  }

  for address in tap.writes {
    written = @fields_in(address).filter(id => transaction.writes.has(id))
    rows.push(["write", block_name(address), field_names(@design, written)])
  }

  @add_table(rows)
  if tap.writes.size > 1 {
    @text.add(
      "    If the tap ends early, only some of these {tap.writes.size} writes may be done.\n"
    )
  }
}

fn Report.add_totals(edit self) {
  var taps = 0, ms = 0
  for transaction in @design.transactions {
    taps += transaction.taps
    ms += transaction.taps * Tap.plan(@layout, transaction).ms()
  }

  @text.add("\nUses {@contents.size.with_noun("block")} in {@layout.grants.size}")
  @text.add(" of {Int(@design.card.sectors).with_noun("sector")}.")
  @text.add(" Total time for {taps.with_noun("tap")}: {ms.with_commas()} ms.\n")
}

fn Report.fields_in(self, address: Address) -> [FieldId] {
  @contents.get(address) else panic("every address comes from a field")
}

fn Report.add_table(edit self, rows: [List<Text>]) {
  for line in unicode.format_table(rows, []).lines() { @text.add("    {line}\n") }
}

fn station_names(design: Design, ids: Set<StationId>) -> Text {
  if ids.is_empty() { return "(nobody)" }
  ids.keys().sorted().map(id => design.stations[id]).join(" ")
}
