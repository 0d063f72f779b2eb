// Joins the two servers' records into supplies, counted in single items and in days from today.
import time { Date }
import ./demand { Usage, Weeks }
import ./forecast { Supply }
import ./orders { OrderLine, Promise }
import ./shelf { Batch, Day, no_expiry }
import ./storeroom
import ./supplier
import ./units { CountError, Packs, Units }

pub data Period { today: Date, weeks_back: Weeks, weeks_ahead: Weeks }

// `supplies` is in order of code. `unknown_codes` were in some record, but aren't among the items.
pub data Inventory { supplies: List<Supply>, unknown_codes: List<Text> }

pub data BadRecord { label: Text, reason: CountError }

type Catalog { positions: Map<Text, Size>, unknown_codes: Set<Text> = Set() }

fn Catalog.find(edit self, code: Str) -> Size? {
  if not @positions.has(code) { @unknown_codes.add(code) }
  @positions.get(code)
}

pub fn combine(records: storeroom.Records, lines: [supplier.Line], period: Period) -> Inventory {
  items = records.items.sorted_by(item => item.code[..])
  packs = items.map(item => Packs { per_box: item.per_box, per_case: item.per_case })
  var catalog = Catalog { positions: Map() }
  for at, item in items { catalog.positions[item.code] = at }

  var usage = List.filled(items.size, Usage(period.weeks_back))
  for used in records.usage {
    at = catalog.find(used.item) else continue
    usage[at].record(
      period.day_of(used.date),
      packs[at].singles(used.quantity, used.unit),
    ) catch reason {
      fail BadRecord { label: "usage {used.id} of {used.item}", reason }
    }
  }

  var supplies = List<Supply>()
  for at, item in items {
    needs = usage[at].project(period.weeks_ahead)
    substitutes = item.substitutes.filter_map(code => catalog.find(code))
    supplies.push(Supply { code: item.code, name: item.name, needs, substitutes })
  }

  for lot in records.lots {
    at = catalog.find(lot.item) else continue
    left = packs[at].singles(lot.quantity, lot.unit) catch reason {
      fail BadRecord { label: "lot {lot.id} of {lot.item}", reason }
    }

    supplies[at].lots.push(Batch { left, expires: period.expiry_of(lot.expires) })
  }

  receipts_by_line = records.receipts.group_by(receipt => (copy receipt.order, receipt.line))
  for line in lines {
    at = catalog.find(line.item) else continue
    receipts = receipts_by_line.get((copy line.order, line.line)) else []
    incoming = in_singles(line, packs[at], period)
        .outstanding(total_received(receipts, packs[at])) catch reason {
      fail BadRecord { label: "{line.label()} for {line.item}", reason }
    }

    supplies[at].incoming.append(incoming)
  }

  Inventory { supplies, unknown_codes: catalog.unknown_codes.keys().sorted() }
}

fn in_singles(line: supplier.Line, packs: Packs, period: Period) -> OrderLine {
  OrderLine {
    order: line.order,
    line: line.line,
    ordered: packs.singles(line.ordered, line.unit),
    delivered: packs.singles(line.delivered, line.unit),
    promises: line.deliveries.map(delivery => Promise {
      units: packs.singles(delivery.quantity, line.unit),
      date: delivery.promised.map(date => period.day_of(date)),
      expires: period.expiry_of(delivery.expires),
    }),
  }
}

fn total_received(receipts: [storeroom.Receipt], packs: Packs) -> Units {
  var total: Units = 0
  for receipt in receipts {
    total = units.add(total, packs.singles(receipt.quantity, receipt.unit))
  }

  total
}

fn Period.day_of(self, date: Date) -> Day { time.days_between(@today, date) }

fn Period.expiry_of(self, expires: Date?) -> Day {
  if expires is some(date) { @day_of(date) } else { no_expiry }
}

pub fn Period.date_of(self, day: Day) -> Date {
  @today.plus_days(day) else panic("a day is a record's date, or within a year of today")
}
