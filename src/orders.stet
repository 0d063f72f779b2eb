// Works out what's still to come on an order line, given what the storeroom has received. Receipts
// are matched to the deliveries that they name, and whatever's left is matched by the line's total.
import time { Date }
import ./calendar { Period, last_good_day }
import ./shelf { Batch, Day, no_expiry }
import ./storeroom { Receipt }
import ./supplier { Delivery, Line, LineId }
import ./units { BadRecord, CountError, Packs, Unit, Units, as_units, counted }

part proofs/orders

// One part of a split delivery. It has no date if the supplier hasn't committed to one.
pub data Promise { units: Units, date: Day?, expires: Day = no_expiry }

// The supplier's view of a line. `promises` is for what it doesn't yet count as `delivered`.
pub data OrderLine {
  id: LineId,
  ordered: Units,
  delivered: Units = 0,
  promises: List<Promise> = [],
}

pub type Status =
  | not_booked_in  // The supplier says that it was delivered, but the storeroom has no receipt.
  | overdue(Day)
  | maybe_received(Day)  // It's promised, but a receipt could have been for it.
  | due(Day)
  | undated

// This is least for the part that should be nearest to arriving.
pub fn distance(status: Status) -> Int {
  match status {
    :not_booked_in => Int.min_value()
    :overdue(day) | :maybe_received(day) | :due(day) => day
    :undated => Int.max_value()
  }
}

// A part of an order line that the storeroom hasn't received.
pub data Incoming { line: LineId, units: Units, status: Status, expires: Day = no_expiry }

// Returns the stock that the forecast may count on, if any.
pub fn Incoming.batch(self) -> Batch? {
  claim match @status {
    :due(day) => result == Batch { left: @units, arrives: day, expires: @expires }
    :not_booked_in | :overdue(_) | :maybe_received(_) | :undated => result is none
  }

  :due(day) = @status else return none
  Batch { left: @units, arrives: day, expires: @expires }
}

// `packs` are those of the line's supply.
pub fn still_to_come(
  line: Line,
  own_receipts: [Receipt],
  packs: Packs,
  period: Period,
) -> List<Incoming> {
  claim if succeeds {
    is_rest_of_one_line(line, result, own_receipts, packs, period.today)
  }

  in_singles = caught_up(line, own_receipts, packs, period) catch CountError(reason) {
    fail BadRecord { label: line.label(), reason }
  }

  in_singles.outstanding(total_received(line, own_receipts, packs))
}

// ## Matching receipts by id

// Returns the line in single items, as if the supplier had already recorded what's been booked in
// under the ids of its deliveries.
fn caught_up(line: Line, own_receipts: [Receipt], packs: Packs, period: Period) -> OrderLine {
  claim if succeeds {
    result == counted_line(line, own_receipts, packs, period.today)
  }

  by_delivery = own_receipts.group_by(receipt => copy receipt.delivery)
  ordered = packs.singles(line.ordered, line.unit)
  var delivered = packs.singles(line.delivered, line.unit), promises = List<Promise>()
  for at, delivery in line.deliveries {
    invariant delivered
      == counted(packs, line.delivered, line.unit)
        + line.deliveries[..at].sum(each => arrived_of(each, line.unit, own_receipts, packs))
    invariant promises == line.deliveries[..at].map(
      each => rest_of(each, line.unit, own_receipts, packs, period.today)
    )

    listed = packs.singles(delivery.quantity, line.unit)
    named = if delivery.has_id() { by_delivery.get(delivery.id) else [] } else { [] }
    arrived = min(listed, total_received(line, named, packs))
    delivered = units.add(delivered, arrived)
    promises.push(Promise {
      units: listed - arrived,
      date: delivery.promised.map(date => period.day_of(date)),
      expires: period.expiry_of(delivery.expires),
    })
  }

  OrderLine { id: line.id(), ordered, delivered, promises }
}

// Adds up some of the line's receipts.
fn total_received(line: Line, receipts: [Receipt], packs: Packs) -> Units {
  claim if succeeds { result == sum_of(receipts, packs) }

  var total: Units = 0
  for receipt in receipts {
    total = units.add(total, packs.singles(receipt.quantity, receipt.unit)) catch reason {
      fail BadRecord { label: "receipt {receipt.id} on {line.label()}", reason }
    }
  }

  total
}

// ## Matching receipts by total

pub fn OrderLine.outstanding(self, received: Units) -> List<Incoming> {
  spec stale = excess(self) + unrecorded(self, received)

  // The harm to rule out is counting on what has come already, whichever promises it was for.
  claim every last: Size {
    every until: Day {
      due_by_and_good(result, last, until) <= surely_unreceived(self, received, last, until)
    }
  }

  // What has been received and what's still to come add up to the order.
  claim result.sum(part => part.units) == max(max(@ordered, @delivered) - received, 0)

  // A delivery that was received before the supplier recorded it doesn't stay promised.
  claim result.sum(part => units_due(part))
    <= max(@promises.sum(promise => promise.units) - max(received - @delivered, 0), 0)

  // Units are only due on a day that the supplier promised, and that hasn't passed.
  claim every part in result { is_as_promised(part, @promises) }

  // A part that's overdue or in doubt expires as promised, so it isn't chased once it's useless.
  claim every part in result { has_its_expiry(part, @promises) }

  // Exactly this much is overdue, and this much due by each day.
  claim overdue(result) == max(promised_by(@promises, -1) - stale, 0)
  claim every day: Size { due_by(result, day) == still_due_by(self, received, day) }

  claim not_booked_in(result) == max(@delivered - received, 0)

  // No delivery grows or outlasts its promise, and one with nothing against it comes in full. Its
  // expiry is only brought forward after an unrecorded receipt, and at most to the line's earliest.
  claim every day: Size {
    every until: Day {
      promised = promised_on_and_good(@promises, day, until)
      due_on_and_good(result, day, until) <= promised
        and if keeps_its_dates(self, received, until) {
          due_on_and_good(result, day, until) >= promised - stale
        }
    }
  }

  claim every part in result { part.line == @id }

  // Nothing says which promise is stale when they add up to more than the order, or which one a
  // receipt fulfilled. Both are taken to be the earliest. But since that's a guess, the receipts
  // also put as many of the coming units in doubt, and the rest may be the ones that expire sooner.
  unrecorded_units = max(received - @delivered, 0)
  var to_drop = max(@delivered + @promises.sum(promise => promise.units) - @ordered, 0)
  var to_match = unrecorded_units, to_doubt = unrecorded_units
  var good_until = no_expiry  // Enough earlier units keep this long to explain all the receipts.
  var unplaced = max(@ordered - max(@delivered, received), 0)
  var parts = List<Incoming>()
  @add_part(edit parts, max(@delivered - received, 0), :not_booked_in)

  by_date = @promises.sorted_by(promise => promise.date else Int.max_value())
  spec all_to_drop = to_drop
  spec all_to_place = unplaced
  spec ever = Int.max_value()
  proof permutation_sum(by_date, @promises, promise => promise.units)
  for at, promise in by_date {
    invariant promised_by(by_date[..at], ever) <= by_date[..at].sum(each => each.units)
    invariant to_drop == max(all_to_drop - promised_by(by_date[..at], ever), 0)
    invariant to_match + to_drop == max(stale - promised_by(by_date[..at], ever), 0)
    invariant 0 <= to_match <= to_doubt <= unrecorded_units
    invariant unrecorded_units - to_doubt
      == min(still_coming(by_date[..at], all_to_drop, ever), unrecorded_units)
    invariant all_to_place - unplaced == max(promised_by(by_date[..at], ever) - stale, 0)
    invariant parts.sum(part => part.units)
      == max(@delivered - received, 0) + all_to_place - unplaced
    invariant parts.sum(part => units_due(part)) <= all_to_place - unplaced
    invariant overdue(parts) == max(promised_by(by_date[..at], -1) - stale, 0)
    invariant every last: Size {
      due_by(parts, last)
        == max(still_coming(by_date[..at], all_to_drop, last) - unrecorded_units, 0)
    }

    // What keeps as long as `good_until` covers the units that have been put in doubt so far.
    invariant every until: Day {
      if until <= good_until {
        promised_by_and_good(by_date[..at], ever, until) >= unrecorded_units - to_doubt
      } else {
        not keeps_its_dates(self, received, until)
      }
    }

    invariant every last: Size {
      every until: Day {
        due_by_and_good(parts, last, until)
          <= max(promised_by_and_good(by_date[..at], last, until) - unrecorded_units, 0)
      }
    }

    invariant every last: Size {
      every until: Day {
        promised = promised_on_and_good(by_date[..at], last, until)
        due_on_and_good(parts, last, until) <= promised
          and if keeps_its_dates(self, received, until) {
            due_on_and_good(parts, last, until) >= promised - (stale - to_drop - to_doubt)
          }
      }
    }

    day = promise.date else continue
    prove every last: Day {
      if day <= last {
        promised_by(by_date[..at], last) == promised_by(by_date[..at], ever)
      }
    }

    prove every last: Day {
      every until: Day {
        if day <= last {
          promised_by_and_good(by_date[..at], last, until)
            == promised_by_and_good(by_date[..at], ever, until)
        }
      }
    }

    standing = promise.units - take_up_to(edit to_drop, promise.units)
    matched = take_up_to(edit to_match, standing)
    unplaced -= standing - matched
    if day < 0 {
      @add_part(edit parts, standing - matched, :overdue(day), promise.expires)
      continue
    }

    doubted = take_up_to(edit to_doubt, standing)
    @add_part(edit parts, doubted - matched, :maybe_received(day), promise.expires)
    @add_part(edit parts, standing - doubted, :due(day), min(promise.expires, good_until))
    if doubted > 0 {
      good_until = min(good_until, promise.expires)
    } else if standing >= unrecorded_units {
      good_until = max(good_until, promise.expires)
    }
  }

  prove every last: Day { promised_by(by_date, last) == promised_by(@promises, last) }
  parts + @undated_parts(unplaced)
}

// Splits the units that have no date by when they'll expire, where the supplier has said.
fn OrderLine.undated_parts(self, count: Units) -> List<Incoming> {
  claim result.sum(part => part.units) == count
  claim every part in result { part.status is :undated and part.line == @id }

  var parts = List<Incoming>(), left: Int = count
  for promise in @promises {
    if promise.date is none and promise.expires != no_expiry {
      perishable = take_up_to(edit left, promise.units)
      @add_part(edit parts, perishable, :undated, promise.expires)
    }
  }

  @add_part(edit parts, left, :undated)
  parts
}

fn take_up_to(edit left: Int, most: Units) -> Int {
  taken = min(left, most)
  left -= taken
  taken
}

fn OrderLine.add_part(
  self,
  edit parts: List<Incoming>,
  count: Units,
  status: Status,
  expires: Day = no_expiry,
) {
  if count == 0 { return }
  parts.push(Incoming { line: @id, units: count, status, expires })
}
