// Works out what's still to come on an order line, given what the storeroom has received.
import ./shelf { Batch, Day, no_expiry }
import ./units { Units }

// One part of a split delivery. It has no date if the supplier hasn't committed to one.
pub data Promise { units: Units, date: Day?, expires: Day = no_expiry }

// The supplier's view of a line. `promises` is for what it doesn't yet count as `delivered`.
pub data OrderLine {
  order: Text,
  line: Int,
  ordered: Units,
  delivered: Units = 0,
  promises: List<Promise> = [],
}

pub type Status =
  | not_booked_in  // The supplier says that it was delivered, but the storeroom has no receipt.
  | overdue(Day)
  | due(Day)
  | undated

// A part of an order line that the storeroom hasn't received.
pub data Incoming { order: Text, line: Int, units: Units, status: Status, expires: Day = no_expiry }

// Returns the stock that the forecast may count on, if any.
pub fn Incoming.batch(self) -> Batch? {
  claim match @status {
    :due(day) => result == Batch { left: @units, arrives: day, expires: @expires }
    :not_booked_in | :overdue(_) | :undated => result is none
  }

  :due(day) = @status else return none
  Batch { left: @units, arrives: day, expires: @expires }
}

spec fn units_due(part: Incoming) -> Int {
  if part.status is :due(_) { part.units } else { 0 }
}

spec fn is_as_promised(part: Incoming, promises: [Promise]) -> Bool {
  :due(day) = part.status else return true
  day >= 0 and any promise in promises {
    promise.date == day and promise.expires == part.expires and part.units <= promise.units
  }
}

pub spec fn due_by(parts: [Incoming], last: Int) -> Int {
  parts.sum(part => if part.status is :due(day) and day <= last { part.units } else { 0 })
}

spec fn overdue(parts: [Incoming]) -> Int {
  parts.sum(part => if part.status is :overdue(_) { part.units } else { 0 })
}

spec fn not_booked_in(parts: [Incoming]) -> Int {
  parts.sum(part => if part.status is :not_booked_in { part.units } else { 0 })
}

spec fn promised_by(promises: [Promise], last: Int) -> Int {
  promises.sum(promise => if promise.date is some(day) and day <= last { promise.units } else { 0 })
}

// The promised units that won't come, as they came already or are more than was ordered.
spec fn stale(line: OrderLine, received: Int) -> Int {
  max(received - line.delivered, 0)
    + max(line.delivered + line.promises.sum(promise => promise.units) - line.ordered, 0)
}

spec fn still_promised_by(line: OrderLine, received: Int, last: Int) -> Int {
  max(promised_by(line.promises, last) - stale(line, received), 0)
}

pub spec fn still_due_by(line: OrderLine, received: Int, last: Int) -> Int {
  still_promised_by(line, received, last) - still_promised_by(line, received, -1)
}

pub spec fn due_with(parts: [Incoming], day: Int, expires: Int) -> Int {
  parts.sum(part => if part.status is :due(due) and due == day and part.expires == expires {
    part.units
  } else {
    0
  })
}

pub spec fn promised_with(promises: [Promise], day: Int, expires: Int) -> Int {
  promises.sum(
    promise => if promise.date is some(date) and date == day and promise.expires == expires {
      promise.units
    } else {
      0
    }
  )
}

// The units that are counted on to come by `last`, and to keep through `until`.
pub spec fn due_and_good(parts: [Incoming], last: Int, until: Int) -> Int {
  parts.sum(part => if part.status is :due(day) and day <= last and until <= part.expires {
    part.units
  } else {
    0
  })
}

spec fn promised_and_good(promises: [Promise], last: Int, until: Int) -> Int {
  promises.sum(
    promise => if promise.date is some(day) and 0 <= day <= last and until <= promise.expires {
      promise.units
    } else {
      0
    }
  )
}

// How many of those are yet to come, even if every unrecorded receipt was for one of them.
pub spec fn surely_unreceived(line: OrderLine, received: Int, last: Int, until: Int) -> Int {
  max(promised_and_good(line.promises, last, until) - max(received - line.delivered, 0), 0)
}

pub fn OrderLine.outstanding(self, received: Units) -> List<Incoming> {
  // The harm to rule out is counting on what has come already, whichever promises it was for.
  claim every last: Size {
    every until: Day {
      due_and_good(result, last, until) <= surely_unreceived(self, received, last, until)
    }
  }

  // What has been received and what's still to come add up to the order.
  claim result.sum(part => part.units) == max(max(@ordered, @delivered) - received, 0)

  // A delivery that was received before the supplier recorded it doesn't stay promised.
  claim result.sum(part => units_due(part))
    <= max(@promises.sum(promise => promise.units) - max(received - @delivered, 0), 0)

  // Units are only due on a day that the supplier promised, and that hasn't passed.
  claim every part in result { is_as_promised(part, @promises) }

  // Exactly this much is overdue, and this much due by each day.
  claim overdue(result) == still_promised_by(self, received, -1)
  claim every day: Size { due_by(result, day) == still_due_by(self, received, day) }

  claim not_booked_in(result) == max(@delivered - received, 0)

  // No delivery grows or outlasts its promise, and one with nothing against it comes in full.
  claim every day: Size {
    every expires: Day {
      promised = promised_with(@promises, day, expires)
      promised - stale(self, received) <= due_with(result, day, expires) <= promised
    }
  }

  claim every part in result { part.order == @order and part.line == @line }

  // Nothing says which promise a receipt fulfilled, or which one is stale when they add up to more
  // than the order. Both are taken from the earliest, which is the cautious guess unless that one
  // is overdue (see NOTES.md).
  overpromised = max(@delivered + @promises.sum(promise => promise.units) - @ordered, 0)
  var to_drop = overpromised + max(received - @delivered, 0)
  var unplaced = max(@ordered - max(@delivered, received), 0)
  var parts = List<Incoming>()
  if @delivered > received { parts.push(@part(@delivered - received, :not_booked_in)) }

  by_date = @promises.sorted_by(promise => promise.date else Int.max_value())
  spec all_to_drop = to_drop
  spec all_to_place = unplaced
  proof permutation_sum(by_date, @promises, promise => promise.units)
  for at, promise in by_date {
    invariant 0 <= to_drop <= all_to_drop and unplaced <= all_to_place
    invariant to_drop == 0 or unplaced == all_to_place
    invariant all_to_place - unplaced + all_to_drop - to_drop
      <= by_date[..at].sum(each => each.units)
    invariant parts.sum(part => part.units)
      == max(@delivered - received, 0) + all_to_place - unplaced
    invariant parts.sum(part => units_due(part)) <= all_to_place - unplaced
    invariant to_drop == max(all_to_drop - promised_by(by_date[..at], Int.max_value()), 0)
    invariant overdue(parts) == max(promised_by(by_date[..at], -1) - all_to_drop, 0)
    invariant every last: Size {
      overdue(parts) + due_by(parts, last) == max(promised_by(by_date[..at], last) - all_to_drop, 0)
    }

    invariant every last: Size {
      every expires: Day {
        promised = promised_with(by_date[..at], last, expires)
        promised - (all_to_drop - to_drop) <= due_with(parts, last, expires) <= promised
      }
    }

    day = promise.date else continue
    prove every last: Day {
      if day <= last {
        promised_by(by_date[..at], last) == promised_by(by_date[..at], Int.max_value())
      }
    }

    dropped = min(to_drop, promise.units)
    to_drop -= dropped
    kept = promise.units - dropped
    if kept > 0 {
      parts.push(@part(kept, if day < 0 { :overdue(day) } else { :due(day) }, promise.expires))
      unplaced -= kept
    }
  }

  prove every last: Day { promised_by(by_date, last) == promised_by(@promises, last) }
  if unplaced > 0 { parts.push(@part(unplaced, :undated)) }

  parts
}

fn OrderLine.part(self, count: Units, status: Status, expires: Day = no_expiry) -> Incoming {
  Incoming { order: @order, line: @line, units: count, status, expires }
}
