// Joins the two servers' records into supplies, counted in single items and in days from today.
import time { Date }
import ./calendar { Period, last_good_day }
import ./catalog { Catalog, has_code, is_index_of }
import ./demand { Usage }
import ./forecast { Supply }
import ./orders {
  Incoming, at_most_due_by, at_most_due_on, exactly_due_by, is_rest_of_one_line, total_to_come,
}
import ./shelf { Batch, Day }
import ./storeroom { Item, Lot, Receipt, Records, Use }
import ./supplier { Line, LineId }
import ./units { BadRecord, Packs, Units, counted }

part proofs/supplies

// `supplies` is in order of present code, and `lines` has their order lines. `unknown_codes` were
// in some record, but no item has them.
pub data Inventory {
  supplies: List<Supply>,
  unknown_codes: List<Text>,
  lines: List<LineTotals> = [],
}

// The supplier's own figures, in the line's unit. `listed` is the sum of its deliveries, if it has
// any.
pub data LineTotals { id: LineId, ordered: Units, delivered: Units, listed: Int? }

pub fn combine(records: Records, lines: [Line], period: Period) -> Inventory {
  proved require storeroom.has_unique_codes(records.items)

  // Each item becomes one supply, which has its own lots, orders and substitutes, and no others.
  claim if succeeds { result.supplies.size == records.items.size }
  claim if succeeds {
    every item in records.items {
      any supply in result.supplies {
        supply.code == item.code
          and supply.packs == packs_of(item)
          and supply.lead_days == item.lead_days
          and are_lots_of(item, supply.lots, records.lots, period.today)
          and is_incoming_of(item, supply.incoming, lines, records.receipts, period.today)
          and (every at in supply.substitutes {
            at < result.supplies.size and any other in records.items {
              other.code == result.supplies[at].code and is_substitute(item, other)
            }
          })
          and every at, lender in result.supplies {
            every other in records.items {
              if other.code == lender.code and is_substitute(item, other) {
                supply.substitutes.has(at)
              }
            }
          }
      }
    }
  }

  // The harm to rule out is that two supplies count on the same units.
  claim if succeeds {
    (every lot in records.lots { has_one_owner_at_most(records.items, lot.item) })
      and every line in lines { has_one_owner_at_most(records.items, line.item) }
  }

  items = records.items.sorted_by(item => item.code[..])
  var catalog = Catalog(items)
  usage = usage_by_item(items, edit catalog, records.usage, period)
  lots = lots_by_item(items, edit catalog, records.lots, period)
  incoming = incoming_by_item(items, edit catalog, lines, records.receipts, period)
  totals = line_totals(edit catalog, lines)
  var supplies = List<Supply>()
  for at, item in items {
    invariant is_index_of(items, catalog.positions, catalog.shared_codes) and supplies.size == at
    invariant every done, supply in supplies {
      supply.code == items[done].code
        and supply.packs == packs_of(items[done])
        and supply.lead_days == items[done].lead_days
        and supply.lots == lots[done]
        and supply.incoming == incoming[done]
        and (every other in supply.substitutes {
          other < items.size and is_substitute(items[done], items[other])
        })
        and every other, listed in items {
          if is_substitute(items[done], listed) { supply.substitutes.has(other) }
        }
    }

    supplies.push(Supply {
      code: item.code,
      name: item.name,
      needs: usage[at].project(period.weeks_ahead),
      has_weeks_left_out: usage[at].has_weeks_left_out(),
      lots: lots[at],
      incoming: incoming[at],
      substitutes: catalog.find_all(item.substitutes),
      packs: item.packs(),
      lead_days: item.lead_days,
    })
  }

  Inventory { supplies, unknown_codes: catalog.unknown_codes.keys().sorted(), lines: totals }
}

fn usage_by_item(
  items: [Item],
  edit catalog: Catalog,
  usage: [Use],
  period: Period,
) -> List<Usage> {
  var by_item = List.filled(items.size, Usage(period.weeks_back))
  for used in usage {
    at = catalog.find(used.item) else continue
    by_item[at].record(
      period.day_of(used.date),
      items[at].packs().singles(used.quantity, used.unit),
    ) catch reason {
      fail BadRecord { label: used.label(), reason }
    }
  }

  by_item
}

fn lots_by_item(
  items: [Item],
  edit catalog: Catalog,
  lots: [Lot],
  period: Period,
) -> List<List<Batch>> {
  proved require is_index_of(items, catalog.positions, catalog.shared_codes)
  claim if succeeds {
    every lot in lots { not catalog.shared_codes.has(lot.item) }
  }

  claim if succeeds {
    result.size == items.size
      and every at, item in items { are_lots_of(item, result[at], lots, period.today) }
  }

  var by_item = List.filled(items.size, List<Batch>())
  for done, lot in lots {
    invariant by_item.size == items.size
      and every at, item in items { are_lots_of(item, by_item[at], lots[..done], period.today) }

    at = catalog.find(lot.item) else continue
    left = items[at].packs().singles(lot.quantity, lot.unit) catch reason {
      fail BadRecord { label: lot.label(), reason }
    }

    by_item[at].push(Batch { left, expires: period.expiry_of(lot.expires) })
  }

  by_item
}

fn incoming_by_item(
  items: [Item],
  edit catalog: Catalog,
  lines: [Line],
  receipts: [Receipt],
  period: Period,
) -> List<List<Incoming>> {
  proved require is_index_of(items, catalog.positions, catalog.shared_codes)
  claim if succeeds {
    every line in lines { not catalog.shared_codes.has(line.item) }
  }

  claim if succeeds {
    result.size == items.size and every at, item in items {
      is_incoming_of(item, result[at], lines, receipts, period.today)
    }
  }

  receipts_by_line = receipts.group_by(receipt => receipt.line_id())
  var by_item = List.filled(items.size, List<Incoming>())
  for done, line in lines {
    invariant by_item.size == items.size and every at, item in items {
      is_incoming_of(item, by_item[at], lines[..done], receipts, period.today)
    }

    at = catalog.find(line.item) else continue
    own_receipts = receipts_by_line.get(line.id()) else []
    prove own_receipts == receipts_for(line, receipts)
    incoming = orders.still_to_come(line, own_receipts, items[at].packs(), period)
    spec own = lines[..done].filter(each => has_code(items[at], each.item))
    proof rests_join(own, by_item[at], line, incoming, receipts, packs_of(items[at]), period.today)
    by_item[at].append(incoming)
  }

  by_item
}

fn line_totals(edit catalog: Catalog, lines: [Line]) -> List<LineTotals> {
  var totals = List<LineTotals>()
  for line in lines {
    if catalog.find(line.item) is none { continue }
    sum = line.deliveries.sum(delivery => delivery.quantity)
    listed = if line.deliveries.is_empty() { none } else { some(sum) }
    totals.push(LineTotals {
      id: line.id(),
      ordered: line.ordered,
      delivered: line.delivered,
      listed,
    })
  }

  totals
}
