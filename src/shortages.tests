import ./supplier { LineId }

test "a day that's covered ends a shortage, and a day with no need doesn't" {
  expect find([5, 5, 0, 5, 5, 5], [0, 2, 0, 5, 0, 1])
    == [Shortage { first: 1, last: 3, units: 7 }, Shortage { first: 5, last: 5, units: 1 }]
  expect find([5, 0], [0, 0]).is_empty()
}

const shortage = Shortage { first: 3, last: 5, units: 50 }
const missing: List<Units> = [0, 0, 0, 10, 20, 20, 0, 30]

fn part(count: Units, status: orders.Status) -> Incoming {
  Incoming { line: LineId { order: "PO-1", line: 1 }, units: count, status }
}

fn chased(parts: [Incoming]) -> Incoming? {
  parts_to_chase([shortage], missing, parts)[0].map(at => parts[at])
}

test "the order that would cover the most is chased" {
  expect chased([part(1, :overdue(-2)), part(40, :undated), part(30, :due(6))])
    == part(40, :undated)
}

test "of orders that would cover it all, the nearest is chased" {
  parts = [
    part(900, :undated),
    part(800, :due(9)),
    part(700, :due(6)),
    part(60, :overdue(-2)),
    part(50, :not_booked_in),
  ]
  for count in 1..=parts.size { expect chased(parts[..count]) == parts[count - 1] }
}

test "of two parts that would help equally, the earlier is chased, whatever their kinds" {
  nearest_first: List<orders.Status> = [
    :not_booked_in,
    :overdue(-2),
    :overdue(-1),
    :maybe_received(0),
    :due(6),
    :maybe_received(7),
    :due(8),
    :maybe_received(9),
    :undated,
  ]
  for at, nearer in nearest_first {
    for later in nearest_first[at + 1..] {
      pair = [part(50, nearer), part(50, later)]
      expect chased(pair) == pair[0]
      expect chased(pair.reversed()) == pair[0]
    }
  }
}

test "an order that's already counted, or would have expired, isn't chased" {
  expired = Incoming { ..part(50, :overdue(-1)), expires: 2 }
  expect chased([part(50, :due(3)), part(50, :due(4)), part(50, :due(5)), expired]) is none
}

test "an order is chased if it's a day late, or good for just the first day" {
  helpful = each(part(50, :due(6)), Incoming { ..part(50, :undated), expires: 3 })
  expect chased([helpful]) == helpful
}

test "what's left of each part decides a later shortage, and equal parts are told apart" {
  short: List<Units> = [30, 0, 30, 0, 30, 0, 30]
  found = find(List.filled(7, 30), short)
  expect parts_to_chase(found, short, [part(50, :overdue(-1)), part(25, :undated)])
    == [0, 1, 0, none]
  expect parts_to_chase(found, short, [part(30, :undated), part(30, :undated)])
    == [0, 1, none, none]
}
