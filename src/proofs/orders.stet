// The terms in the claims on what's still to come, and why those claims hold.
//
// In a name, "on" counts the units of just one day, and "by" those of every day through `last`.
// "And good" counts only those that keep through `until`.
part of orders

// ## The parts that are still to come

spec fn is_as_promised(part: Incoming, promises: [Promise]) -> Bool {
  :due(day) = part.status else return true
  day >= 0 and any promise in promises {
    promise.date == day and part.expires <= promise.expires and part.units <= promise.units
  }
}

spec fn has_its_expiry(part: Incoming, promises: [Promise]) -> Bool {
  match part.status {
    :overdue(day) | :maybe_received(day) => any promise in promises {
      promise.date == day and promise.expires == part.expires
    }
    :not_booked_in | :due(_) | :undated => true
  }
}

spec fn overdue(parts: [Incoming]) -> Int {
  parts.sum(part => if part.status is :overdue(_) { part.units } else { 0 })
}

spec fn not_booked_in(parts: [Incoming]) -> Int {
  parts.sum(part => if part.status is :not_booked_in { part.units } else { 0 })
}

pub spec fn due_by(parts: [Incoming], last: Int) -> Int {
  parts.sum(part => if part.status is :due(day) and day <= last { part.units } else { 0 })
}

pub spec fn due_on_and_good(parts: [Incoming], day: Int, until: Int) -> Int {
  parts.sum(part => if part.status is :due(due) and due == day and until <= part.expires {
    part.units
  } else {
    0
  })
}

pub spec fn due_by_and_good(parts: [Incoming], last: Int, until: Int) -> Int {
  parts.sum(part => if part.status is :due(day) and day <= last and until <= part.expires {
    part.units
  } else {
    0
  })
}

// ## The supplier's promises

// This includes what's overdue.
spec fn promised_by(promises: [Promise], last: Int) -> Int {
  promises.sum(promise => if promise.date is some(day) and day <= last { promise.units } else { 0 })
}

spec fn promised_on_and_good(promises: [Promise], day: Int, until: Int) -> Int {
  promises.sum(
    promise => if promise.date is some(date) and date == day and until <= promise.expires {
      promise.units
    } else {
      0
    }
  )
}

// This leaves out what's overdue.
spec fn promised_by_and_good(promises: [Promise], last: Int, until: Int) -> Int {
  promises.sum(
    promise => if promise.date is some(day) and 0 <= day <= last and until <= promise.expires {
      promise.units
    } else {
      0
    }
  )
}

// What has been booked in beyond what the supplier calls delivered.
spec fn unrecorded(line: OrderLine, received: Int) -> Int { max(received - line.delivered, 0) }

// The promised units that won't come, as they're more than was ordered.
spec fn excess(line: OrderLine) -> Int {
  max(line.delivered + line.promises.sum(promise => promise.units) - line.ordered, 0)
}

// What's promised from today through `last`, once `surplus` has come off the earliest promises.
spec fn still_coming(promises: [Promise], surplus: Int, last: Int) -> Int {
  max(promised_by(promises, last) - max(promised_by(promises, -1), surplus), 0)
}

spec fn still_due_by(line: OrderLine, received: Int, last: Int) -> Int {
  max(still_coming(line.promises, excess(line), last) - unrecorded(line, received), 0)
}

// How much of `promised_by_and_good` is yet to come, even if every unrecorded receipt was for it.
spec fn surely_unreceived(line: OrderLine, received: Int, last: Int, until: Int) -> Int {
  max(promised_by_and_good(line.promises, last, until) - unrecorded(line, received), 0)
}

// Whichever promises the receipts were for, what keeps through `until` is the same.
spec fn keeps_its_dates(line: OrderLine, received: Int, until: Int) -> Bool {
  received <= line.delivered or every promise in line.promises { until <= promise.expires }
}

// ## What holds once `outstanding` has gone through the promises in `done`

const ever: Day = Int.max_value()

// Each count has gone down by what those promises could take.
spec fn has_counted(matching: Matching, line: OrderLine, received: Int, done: [Promise]) -> Bool {
  (surplus, unexplained) = (excess(line), unrecorded(line, received))
  promised_by(done, ever) <= done.sum(promise => promise.units)
    and matching.unrecorded == unexplained
    and matching.excess_left == max(surplus - promised_by(done, ever), 0)
    and matching.left_if_late + matching.excess_left
      == max(surplus + unexplained - promised_by(done, ever), 0)
    and 0 <= matching.left_if_late <= matching.left_if_early <= unexplained
    and unexplained - matching.left_if_early == min(still_coming(done, surplus, ever), unexplained)
}

// The parts have what's left of those promises, and what isn't booked in.
spec fn add_up(parts: [Incoming], line: OrderLine, received: Int, done: [Promise]) -> Bool {
  stale = excess(line) + unrecorded(line, received)
  dated = max(promised_by(done, ever) - stale, 0)
  parts.sum(part => part.units) == max(line.delivered - received, 0) + dated
    and not_booked_in(parts) == max(line.delivered - received, 0)
    and overdue(parts) == max(promised_by(done, -1) - stale, 0)
}

spec fn are_due_in_time(
  parts: [Incoming],
  line: OrderLine,
  received: Int,
  done: [Promise],
) -> Bool {
  every last: Day {
    if last >= 0 {
      due_by(parts, last)
        == max(still_coming(done, excess(line), last) - unrecorded(line, received), 0)
    }
  }
}

// What keeps as long as `good_until` covers the units that have been put in doubt so far.
spec fn is_good_until(matching: Matching, line: OrderLine, received: Int, done: [Promise]) -> Bool {
  every until: Day {
    if until <= matching.good_until {
      promised_by_and_good(done, ever, until) >= matching.unrecorded - matching.left_if_early
    } else {
      not keeps_its_dates(line, received, until)
    }
  }
}

spec fn are_surely_unreceived(parts: [Incoming], matching: Matching, done: [Promise]) -> Bool {
  every last: Size {
    every until: Day {
      due_by_and_good(parts, last, until)
        <= max(promised_by_and_good(done, last, until) - matching.unrecorded, 0)
    }
  }
}

// The parts keep no longer than promised, and no shorter unless there's a reason.
spec fn keep_as_promised(
  parts: [Incoming],
  matching: Matching,
  line: OrderLine,
  received: Int,
  done: [Promise],
) -> Bool {
  taken_off = excess(line) - matching.excess_left + matching.unrecorded - matching.left_if_early
  every day: Size {
    every until: Day {
      promised = promised_on_and_good(done, day, until)
      due_on_and_good(parts, day, until) <= promised
        and if keeps_its_dates(line, received, until) {
          due_on_and_good(parts, day, until) >= promised - taken_off
        }
    }
  }
}

// If the promises are all for `day` or sooner, a later cutoff leaves none of them out.
proof fn none_is_later(done: [Promise], day: Day) {
  require every promise in done {
    if promise.date is some(date) { date <= day }
  }

  claim every last: Day {
    if day <= last { promised_by(done, last) == promised_by(done, ever) }
  }

  claim every last: Day {
    every until: Day {
      if day <= last {
        promised_by_and_good(done, last, until) == promised_by_and_good(done, ever, until)
      }
    }
  }
}

proof fn order_is_ignored(sorted: [Promise], listed: [Promise]) {
  require is_permutation(sorted, listed)
  claim every last: Day { promised_by(sorted, last) == promised_by(listed, last) }
  claim every day: Size {
    every until: Day {
      promised_on_and_good(sorted, day, until) == promised_on_and_good(listed, day, until)
        and promised_by_and_good(sorted, day, until) == promised_by_and_good(listed, day, until)
    }
  }
}

// ## A line as the servers send it

spec fn sum_of(receipts: [Receipt], packs: Packs) -> Int {
  receipts.sum(receipt => counted(packs, receipt.quantity, receipt.unit))
}

// How much of a delivery its line's receipts have booked in under its id.
spec fn booked_in(delivery: Delivery, own_receipts: [Receipt], packs: Packs) -> Int {
  if delivery.id is none or delivery.id == "" { return 0 }
  sum_of(own_receipts.filter(receipt => receipt.delivery == delivery.id), packs)
}

spec fn arrived_of(delivery: Delivery, unit: Unit, own_receipts: [Receipt], packs: Packs) -> Int {
  min(booked_in(delivery, own_receipts, packs), counted(packs, delivery.quantity, unit))
}

spec fn rest_of(
  delivery: Delivery,
  unit: Unit,
  own_receipts: [Receipt],
  packs: Packs,
  today: Date,
) -> Promise {
  listed = counted(packs, delivery.quantity, unit)
  Promise {
    units: as_units(listed - arrived_of(delivery, unit, own_receipts, packs)),
    date: delivery.promised.map(date => time.days_between(today, date)),
    expires: last_good_day(delivery.expires, today),
  }
}

// What's booked in under a delivery's id counts as delivered, up to that delivery's quantity.
spec fn counted_line(line: Line, own_receipts: [Receipt], packs: Packs, today: Date) -> OrderLine {
  arrived = line.deliveries.sum(each => arrived_of(each, line.unit, own_receipts, packs))
  OrderLine {
    id: LineId { order: line.order, line: line.line },
    ordered: counted(packs, line.ordered, line.unit),
    delivered: as_units(counted(packs, line.delivered, line.unit) + arrived),
    promises: line.deliveries.map(each => rest_of(each, line.unit, own_receipts, packs, today)),
  }
}

// ## What's left of it, once its receipts have been taken off

// All that's still to come, whether it's due or not.
pub spec fn total_to_come(line: Line, own_receipts: [Receipt], packs: Packs, today: Date) -> Int {
  order_line = counted_line(line, own_receipts, packs, today)
  max(max(order_line.ordered, order_line.delivered) - sum_of(own_receipts, packs), 0)
}

// What the forecast counts on by `last`, however soon it expires.
pub spec fn exactly_due_by(
  line: Line,
  own_receipts: [Receipt],
  packs: Packs,
  today: Date,
  last: Int,
) -> Int {
  still_due_by(counted_line(line, own_receipts, packs, today), sum_of(own_receipts, packs), last)
}

// What's promised for `day` and keeps through `until`, less what's booked in under its id.
pub spec fn at_most_due_on(
  line: Line,
  own_receipts: [Receipt],
  packs: Packs,
  today: Date,
  day: Int,
  until: Int,
) -> Int {
  line.deliveries.sum(delivery => {
    is_for_day = delivery.promised is some(date) and time.days_between(today, date) == day
    if is_for_day and until <= last_good_day(delivery.expires, today) {
      max(
        counted(packs, delivery.quantity, line.unit) - booked_in(delivery, own_receipts, packs),
        0,
      )
    } else {
      0
    }
  })
}

// What's promised by `last` and keeps through `until`, less every receipt that could have been for
// it.
pub spec fn at_most_due_by(
  line: Line,
  own_receipts: [Receipt],
  packs: Packs,
  today: Date,
  last: Int,
  until: Int,
) -> Int {
  order_line = counted_line(line, own_receipts, packs, today)
  surely_unreceived(order_line, sum_of(own_receipts, packs), last, until)
}

// The parts agree with those four.
pub spec fn is_rest_of_one_line(
  line: Line,
  parts: [Incoming],
  own_receipts: [Receipt],
  packs: Packs,
  today: Date,
) -> Bool {
  parts.sum(part => part.units) == total_to_come(line, own_receipts, packs, today)
    and (every day: Size {
      due_by(parts, day) == exactly_due_by(line, own_receipts, packs, today, day)
    })
    and every day: Size {
      every until: Day {
        due_on_and_good(parts, day, until)
            <= at_most_due_on(line, own_receipts, packs, today, day, until)
          and due_by_and_good(parts, day, until)
            <= at_most_due_by(line, own_receipts, packs, today, day, until)
      }
    }
}
