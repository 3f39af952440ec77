// The access that transactions need, for the checks of a failure and of a conflict. It's worked out
// from the design alone, and shares nothing with the search's Terms, which those checks judge.
import /src/bundles { Clash }
import /src/design { Access, Design, FieldId, StationId }

pub spec fn must_read(design: Design, station: StationId, ids: [FieldId]) -> Bool {
  any transaction in design.transactions {
    transaction.station == station
      and (transaction.reads.any(id => ids.has(id)) or transaction.writes.any(id => ids.has(id)))
  }
}

pub spec fn must_write(design: Design, station: StationId, ids: [FieldId]) -> Bool {
  any transaction in design.transactions {
    transaction.station == station and transaction.writes.any(id => ids.has(id))
  }
}

pub spec fn is_needed(design: Design, ids: [FieldId], access: Access) -> Bool {
  every station: StationId {
    access.readers.has(station) == must_read(design, station, ids)
      and access.writers.has(station) == must_write(design, station, ids)
  }
}

// Returns what a sector has to grant if it holds these fields.
pub fn needed_access(design: Design, ids: [FieldId]) -> Access {
  claim is_needed(design, ids, result)

  var access = Access {}
  for transaction in design.transactions {
    writes = transaction.writes.any(id => ids.has(id))
    if writes { access.writers.add(transaction.station) }
    if writes or transaction.reads.any(id => ids.has(id)) {
      access.readers.add(transaction.station)
    }
  }

  access
}

pub spec fn is_real(design: Design, clash: Clash) -> Bool {
  station = clash.right.station
  allowed = design.fields.get(clash.denied_for)?.allowed else return false
  match clash.right.action {
    :read => must_read(design, station, [clash.needed_for]) and not allowed.readers.has(station)
    :write => must_write(design, station, [clash.needed_for]) and not allowed.writers.has(station)
  }
}

pub fn check_clash(design: Design, clash: Clash) -> Bool {
  claim if result { is_real(design, clash) }

  station = clash.right.station
  needed = needed_access(design, [clash.needed_for])
  allowed = design.fields[clash.denied_for].allowed
  match clash.right.action {
    :read => needed.readers.has(station) and not allowed.readers.has(station)
    :write => needed.writers.has(station) and not allowed.writers.has(station)
  }
}
