// Works out what's still to come on an order line, given what the storeroom has received. Receipts
// are matched to the deliveries that they name, and whatever's left is matched by the line's total.
import time { Date }
import ./calendar { Period, last_good_day }
import ./shelf { Batch, Day, no_expiry }
import ./storeroom { Receipt }
import ./supplier { Delivery, Line, LineId }
import ./units { BadRecord, CountError, Packs, Unit, Units, as_units, counted }

part proofs/orders

// One part of a split delivery. It has no date if the supplier hasn't committed to one.
data Promise { units: Units, date: Day?, expires: Day = no_expiry }

// The supplier's view of a line. `promises` is for what it doesn't yet count as `delivered`.
data OrderLine { id: LineId, ordered: Units, delivered: Units = 0, promises: List<Promise> = [] }

pub type Status =
  | not_booked_in  // The supplier says that it was delivered, but the storeroom has no receipt.
  | overdue(Day)
  | maybe_received(Day)  // It's promised, but a receipt could have been for it.
  | due(Day)
  | undated

// This is least for the part that should be nearest to arriving.
pub fn distance(status: Status) -> Int {
  match status {
    :not_booked_in => Int.min_value()
    :overdue(day) | :maybe_received(day) | :due(day) => day
    :undated => Int.max_value()
  }
}

// A part of an order line that the storeroom hasn't received.
pub data Incoming { line: LineId, units: Units, status: Status, expires: Day = no_expiry }

// Returns the stock that the forecast may count on, if any.
pub fn Incoming.batch(self) -> Batch? {
  claim match @status {
    :due(day) => result == Batch { left: @units, arrives: day, expires: @expires }
    :not_booked_in | :overdue(_) | :maybe_received(_) | :undated => result is none
  }

  :due(day) = @status else return none
  Batch { left: @units, arrives: day, expires: @expires }
}

// `packs` are those of the line's supply.
pub fn still_to_come(
  line: Line,
  own_receipts: [Receipt],
  packs: Packs,
  period: Period,
) -> List<Incoming> {
  claim if succeeds {
    is_rest_of_one_line(line, result, own_receipts, packs, period.today)
  }

  in_singles = caught_up(line, own_receipts, packs, period) catch CountError(reason) {
    fail BadRecord { label: line.label(), reason }
  }

  in_singles.outstanding(total_received(line, own_receipts, packs))
}

// ## Matching receipts by id

// Returns the line in single items, as if the supplier had already recorded what's been booked in
// under the ids of its deliveries.
fn caught_up(line: Line, own_receipts: [Receipt], packs: Packs, period: Period) -> OrderLine {
  claim if succeeds {
    result == counted_line(line, own_receipts, packs, period.today)
  }

  by_delivery = own_receipts.group_by(receipt => copy receipt.delivery)
  ordered = packs.singles(line.ordered, line.unit)
  var delivered = packs.singles(line.delivered, line.unit), promises = List<Promise>()
  for at, delivery in line.deliveries {
    invariant delivered
      == counted(packs, line.delivered, line.unit)
        + line.deliveries[..at].sum(each => arrived_of(each, line.unit, own_receipts, packs))
    invariant promises == line.deliveries[..at].map(
      each => rest_of(each, line.unit, own_receipts, packs, period.today)
    )

    listed = packs.singles(delivery.quantity, line.unit)
    named = if delivery.has_id() { by_delivery.get(delivery.id) else [] } else { [] }
    arrived = min(listed, total_received(line, named, packs))
    delivered = units.add(delivered, arrived)
    promises.push(Promise {
      units: listed - arrived,
      date: delivery.promised.map(date => period.day_of(date)),
      expires: period.expiry_of(delivery.expires),
    })
  }

  OrderLine { id: line.id(), ordered, delivered, promises }
}

// Adds up some of the line's receipts.
fn total_received(line: Line, receipts: [Receipt], packs: Packs) -> Units {
  claim if succeeds { result == sum_of(receipts, packs) }

  var total: Units = 0
  for receipt in receipts {
    total = units.add(total, packs.singles(receipt.quantity, receipt.unit)) catch reason {
      fail BadRecord { label: "receipt {receipt.id} on {line.label()}", reason }
    }
  }

  total
}

// ## Matching receipts by total

fn OrderLine.outstanding(self, received: Units) -> List<Incoming> {
  spec stale = excess(self) + unrecorded(self, received)

  // The harm to rule out is counting on what has come already, whichever promises it was for.
  claim every last: Size {
    every until: Day {
      due_by_and_good(result, last, until) <= surely_unreceived(self, received, last, until)
    }
  }

  // What has been received and what's still to come add up to the order.
  claim result.sum(part => part.units) == max(max(@ordered, @delivered) - received, 0)

  // Units are only due on a day that the supplier promised, and that hasn't passed.
  claim every part in result { is_as_promised(part, @promises) }

  // A part that's overdue or in doubt expires as promised, so it isn't chased once it's useless.
  claim every part in result { has_its_expiry(part, @promises) }

  // Exactly this much is overdue, and this much due by each day. So a delivery that was received
  // before the supplier recorded it doesn't stay promised.
  claim overdue(result) == max(promised_by(@promises, -1) - stale, 0)
  claim every day: Day {
    if day >= 0 { due_by(result, day) == still_due_by(self, received, day) }
  }

  claim not_booked_in(result) == max(@delivered - received, 0)

  // No delivery grows or outlasts its promise, and one with nothing against it comes in full. Its
  // expiry is only brought forward after an unrecorded receipt, and at most to the line's earliest.
  claim every day: Size {
    every until: Day {
      promised = promised_on_and_good(@promises, day, until)
      due_on_and_good(result, day, until) <= promised
        and if keeps_its_dates(self, received, until) {
          due_on_and_good(result, day, until) >= promised - stale
        }
    }
  }

  claim every part in result { part.line == @id }

  var parts = List<Incoming>(), matching = Matching(self, received)
  @add_part(edit parts, max(@delivered - received, 0), :not_booked_in)

  by_date = @promises.sorted_by(promise => promise.date else Int.max_value())
  proof permutation_sum(by_date, @promises, promise => promise.units)
  for at, promise in by_date {
    invariant has_counted(matching, self, received, by_date[..at])
    invariant add_up(parts, self, received, by_date[..at])
    invariant are_due_in_time(parts, self, received, by_date[..at])
    invariant is_good_until(matching, self, received, by_date[..at])
    invariant are_surely_unreceived(parts, matching, by_date[..at])
    invariant keep_as_promised(parts, matching, self, received, by_date[..at])
    invariant every part in parts {
      is_as_promised(part, @promises) and has_its_expiry(part, @promises)
    }

    day = promise.date else continue
    proof none_is_later(by_date[..at], day)
    if day < 0 {
      @add_part(edit parts, matching.rest_of_overdue(promise), :overdue(day), promise.expires)
    } else {
      rest = matching.rest_of_coming(promise)
      @add_part(edit parts, rest.in_doubt, :maybe_received(day), promise.expires)
      @add_part(edit parts, rest.due, :due(day), rest.good_until)
    }
  }

  proof order_is_ignored(by_date, @promises)
  to_come = max(max(@ordered, @delivered) - received, 0)
  parts + @undated_parts(to_come - parts.sum(part => part.units))
}

// What has yet to come off a line's dated promises, which are gone through from the earliest.
//
// Nothing says which promises the unrecorded receipts were for, so two guesses are followed at
// once. Either they came late, for the earliest promises of all, or they came early, for the
// earliest that aren't overdue. A unit is only counted on if neither guess takes it.
data Matching {
  unrecorded: Int,     // booked in beyond what the supplier calls delivered
  excess_left: Int,    // promised beyond the order
  left_if_late: Int,   // the unrecorded units that the first guess hasn't placed
  left_if_early: Int,  // the same for the second

  // The receipts may really have been for a later delivery. As many earlier units would then come
  // in its place, and they keep through this day, so nothing is counted on for longer.
  good_until: Day = no_expiry,
}

fn Matching.new(line: OrderLine, received: Units) -> Matching {
  count = max(received - line.delivered, 0)
  promised = line.promises.sum(promise => promise.units)
  Matching {
    unrecorded: count,
    excess_left: max(line.delivered + promised - line.ordered, 0),
    left_if_late: count,
    left_if_early: count,
  }
}

// When the promises add up to more than the order, the earliest are taken to be the stale ones.
fn Matching.less_excess(edit self, promise: Promise) -> Int {
  promise.units - take_up_to(edit @excess_left, promise.units)
}

fn Matching.rest_of_overdue(edit self, promise: Promise) -> Int {
  standing = @less_excess(promise)
  standing - take_up_to(edit @left_if_late, standing)
}

// `in_doubt` have come only if the receipts were early. `due` are counted on through `good_until`.
data Rest { in_doubt: Int, due: Int, good_until: Day }

fn Matching.rest_of_coming(edit self, promise: Promise) -> Rest {
  standing = @less_excess(promise)
  came_if_late = take_up_to(edit @left_if_late, standing)
  came_if_early = take_up_to(edit @left_if_early, standing)
  good_until = min(promise.expires, @good_until)

  if came_if_early > 0 {
    @good_until = good_until
  } else if standing >= @unrecorded {
    // This delivery is large enough to stand in for all the receipts, and isn't counted on past the
    // old limit. So from then until it expires it's spare, and the later ones may keep that long.
    @good_until = max(@good_until, promise.expires)
  }

  Rest { in_doubt: came_if_early - came_if_late, due: standing - came_if_early, good_until }
}

// Splits the units that have no date by when they'll expire, where the supplier has said.
fn OrderLine.undated_parts(self, count: Units) -> List<Incoming> {
  claim result.sum(part => part.units) == count
  claim every part in result { part.status is :undated and part.line == @id }

  var parts = List<Incoming>(), left: Int = count
  for promise in @promises {
    if promise.date is none and promise.expires != no_expiry {
      perishable = take_up_to(edit left, promise.units)
      @add_part(edit parts, perishable, :undated, promise.expires)
    }
  }

  @add_part(edit parts, left, :undated)
  parts
}

fn take_up_to(edit left: Int, most: Units) -> Int {
  taken = min(left, most)
  left -= taken
  taken
}

fn OrderLine.add_part(
  self,
  edit parts: List<Incoming>,
  count: Units,
  status: Status,
  expires: Day = no_expiry,
) {
  if count == 0 { return }
  parts.push(Incoming { line: @id, units: count, status, expires })
}
