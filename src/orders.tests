const id = LineId { order: "PO-1", line: 1 }

// Each promise is a number of units and a date.
fn line_of(ordered: Units, delivered: Units, promises: [(Int, Int?)]) -> OrderLine {
  listed = promises.map(((count, date)) => Promise { units: count, date })
  OrderLine { id, ordered, delivered, promises: listed }
}

fn to_come(line: OrderLine, received: Units) -> Text {
  line.outstanding(received).map(part => "{part.units} {part.status}").join(", ")
}

test "a split delivery comes on each of its dates, and the rest has none" {
  expect to_come(line_of(100, 0, [(30, 9), (5, none), (50, 0)]), 0)
    == "50 due(0), 30 due(9), 20 undated"
}

test "a receipt that the supplier hasn't recorded comes off the earliest promise" {
  line = line_of(100, 0, [(60, 9), (40, 2)])
  expect to_come(line, 40) == "60 due(9)"
  expect to_come(line, 10) == "30 due(2), 60 due(9)"
  expect to_come(line, 100) == ""
  expect to_come(line, 120) == ""
}

test "a receipt that may be for an overdue promise or a coming one puts the coming one in doubt" {
  line = line_of(150, 0, [(60, 5), (40, -1), (50, 9)])
  expect to_come(line, 10) == "30 overdue(-1), 10 maybe_received(5), 50 due(5), 50 due(9)"
  expect to_come(line, 60) == "40 maybe_received(5), 50 due(9)"
  expect to_come(line, 70) == "30 maybe_received(5), 10 maybe_received(9), 40 due(9)"
}

test "after an unrecorded receipt, a delivery only keeps as long as an earlier one would have" {
  promises: List<Promise> = [
    Promise { units: 10, date: 0, expires: 14 },
    Promise { units: 10, date: 7, expires: 21 },
    Promise { units: 9, date: 14, expires: 28 },
    Promise { units: 10, date: 21, expires: 35 },
  ]
  line = OrderLine { id, ordered: 39, promises }
  expect line.outstanding(0).map(part => part.expires) == [14, 21, 28, 35]
  expect line.outstanding(10).map(part => part.expires) == [14, 21, 21]
}

test "an early delivery isn't promised again out of the line's undated rest" {
  expect to_come(line_of(100, 0, [(40, 2)]), 40) == "60 undated"
}

test "a receipt that the supplier has recorded isn't taken off twice" {
  expect to_come(line_of(100, 40, [(60, 9)]), 40) == "60 due(9)"
}

test "a delivery with no receipt, or a promise that has passed, brings no stock" {
  line = line_of(100, 40, [(50, -1)])
  expect to_come(line, 0) == "40 not_booked_in, 50 overdue(-1), 10 undated"
  expect line.outstanding(0).all(part => part.batch() is none)
}

test "when a promise is listed beside its replacement, the later one counts" {
  expect to_come(line_of(100, 0, [(100, 2), (100, 9)]), 0) == "100 due(9)"
  expect to_come(line_of(100, 0, [(100, 2), (100, none)]), 0) == "100 undated"
}

test "a line with no promise has no date" {
  expect to_come(line_of(100, 0, []), 30) == "70 undated"
}

type Few = Int where 0 <= it <= 5
type NearDay = Int where -2 <= it <= 2

test "whatever its date, a promise keeps its expiry" (
  samples: [(Few, NearDay?, NearDay?); 4],
  unpromised: Few,
) {
  promises = samples.map(((count, date, expires)) => {
    Promise { units: count, date: date.map(day => Int(day)), expires: expires else no_expiry }
  })

  ordered = promises.sum(promise => promise.units) + unpromised
  parts = OrderLine { id, ordered, promises }.outstanding(0)
  for day in -2..=2 {
    expect parts.sum(part => if part.expires == day { part.units } else { 0 })
      == promises.sum(promise => if promise.expires == day { promise.units } else { 0 })
  }
}
