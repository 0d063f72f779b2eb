// Which deliveries are counted on and chased, given what has been booked in.
import server/scenarios { Peers }
import ./expected { expect_all_clear, expect_plan, expect_report, order_more, plan_row, short_row }
import ./records { delivery_of, line_of, lot_of, order_of, receipt_of }
import ./servers { Servers }

with scenarios

// ## Receipts that name their delivery

test "a delivery that's booked in by its id isn't taken for an earlier one that never came" {
  with Peers = Servers {
    lots: [lot_of(4000)],
    open_lines: [line_of(5000, 1000, [delivery_of("D2", 4000, 20)])],
    receipts: [receipt_of("D2", 4000)],
  } {
    part = "PO-1 line 1: 1,000 said to be delivered, but not booked in"
    expect_report(1, [short_row(40, 41, "200", part)])
  }
}

test "a receipt that names an overdue delivery leaves the coming one counted on" {
  lots = [lot_of(1000)]
  open_lines = [line_of(4300, 0, [delivery_of("D1", 1000, -3), delivery_of("D2", 3300, 10)])]
  with Peers = Servers { lots, open_lines, receipts: [receipt_of("D1", 10, :box)] } {
    expect_all_clear()
  }

  with Peers = Servers { lots, open_lines, receipts: [receipt_of(none, 10, :box)] } {
    part = "PO-1 line 1: 1,000 promised for 2027-03-11, but may have come already"
    expect_report(1, [short_row(33, 41, "900", part)])
  }
}

test "the rest of a named delivery is still due, and the next one keeps its own expiry" {
  deliveries = [delivery_of("D1", 1000, 2, expires: 9), delivery_of("D2", 3000, 10)]
  with Peers = Servers {
    lots: [lot_of(600, expires: 9)],
    open_lines: [line_of(4000, 0, deliveries)],
    receipts: [receipt_of("D1", 600)],
  } {
    expect_report(1, [short_row(40, 41, "200", order_more)])
  }
}

test "receipts beyond a delivery's quantity come off its line, and not off another's with that id" {
  with Peers = Servers {
    lots: [lot_of(1500)],
    open_lines: [
      line_of(3000, 0, [delivery_of("D1", 1000, 2), delivery_of("D2", 2000, 16)]),
      line_of(500, 0, [delivery_of("D1", 500, 2)], line: 2),
    ],
    receipts: [receipt_of("D1", 700), receipt_of("D1", 800, id: "R2")],
  } {
    expect_report(1, [short_row(35, 41, "700", order_more)])
  }
}

test "an undated delivery that's booked in by its id isn't chased, or taken off a dated one" {
  with Peers = Servers {
    lots: [lot_of(1000)],
    open_lines: [line_of(4000, 0, [delivery_of("D1", 1000, none), delivery_of("D2", 3000, 10)])],
    receipts: [receipt_of("D1", 1000)],
  } {
    expect_report(1, [short_row(40, 41, "200", order_more)])
  }
}

fn two_deliveries(first_id: Str?, second_id: Str?) -> Text {
  line_of(200, 0, [delivery_of(first_id, 100, 2), delivery_of(second_id, 100, 5)])
}

test "deliveries with no id, or with ids that only look alike, aren't repeats" {
  line = each(
    two_deliveries(none, none),
    two_deliveries("", ""),
    two_deliveries("", "").replace(`""`, "null"),
    two_deliveries("D1", "d1"),
  )
  with Peers = Servers { lots: [lot_of(5000)], open_lines: [line] } { expect_all_clear() }
}

// ## Receipts that are matched by their line's total

test "a receipt that names no listed delivery is taken for what the supplier has recorded" {
  named = each(`"D1"`, `"d2"`, `"D2 "`, `""`, "null")
  with Peers = Servers {
    lots: [lot_of(1000)],
    open_lines: [line_of(5000, 1000, [delivery_of("D2", 4000, 10)])],
    receipts: [receipt_of("D1", 1000).replace(`"D1"`, named)],
  } {
    expect_all_clear()
  }
}

test "a receipt and a delivery that both have no id aren't a match" {
  no_id: Str? = each(none, some(""))
  with Peers = Servers {
    lots: [lot_of(1000)],
    open_lines: [line_of(5000, 1000, [delivery_of(no_id, 4000, 10)])],
    receipts: [receipt_of(no_id, 1000)],
  } {
    expect_all_clear()
  }
}

test "receipts for two orders may share an id, and each comes off its own" {
  with Peers = Servers {
    lots: [lot_of(2000)],
    open_lines: [order_of("PO-1", 1000, 10), order_of("PO-2", 1000, 10)],
    receipts: [
      receipt_of(none, 1000, order: "PO-1", id: "R1"),
      receipt_of(none, 1000, order: "PO-2", id: "R1"),
    ],
  } {
    expect_report(1, [short_row(20, 41, "2,200", order_more)])
  }
}

// ## The order to chase

test "a part that may have come already is chased before one that's promised for later" {
  with Peers = Servers {
    lots: [lot_of(500)],
    open_lines: [
      line_of(1000, 0, [delivery_of(none, 500, -3), delivery_of(none, 500, 8)]),
      order_of("PO-2", 500, 50),
    ],
    receipts: [receipt_of(none, 500)],
  } {
    part = "PO-1 line 1: 500 promised for 2027-03-09, but may have come already"
    expect_report(1, [short_row(5, 41, "3,700", part)])
  }
}

test "a part that may have come already isn't chased if it expires before the shortage" {
  deliveries = [delivery_of(none, 500, -3), delivery_of(none, 500, 8, expires: 12)]
  with Peers = Servers {
    lots: [lot_of(1500)],
    open_lines: [line_of(1000, 0, deliveries)],
    receipts: [receipt_of(none, 500)],
  } {
    expect_report(1, [short_row(15, 41, "2,700", order_more)])
  }
}

test "a later shortage is only offered a part if the earlier one leaves some of it" {
  (count, has_some_left) = each((500, false), (501, true))
  with Peers = Servers {
    lots: [lot_of(500)],
    open_lines: [order_of("PO-1", 400, 10), order_of("PO-2", count, none)],
  } {
    part: Text = "PO-2 line 1: {count} with no promised date"
    expect_report(1, [
      short_row(5, 9, "500", part),
      short_row(14, 41, "2,800", if has_some_left { part } else { order_more }, is_again: true),
    ])
  }
}

test "a line's undated units are one part, apart from a delivery that has an expiry" {
  deliveries = [
    delivery_of(none, 300, none),
    delivery_of(none, 200, none, expires: 30),
    delivery_of(none, 100, none),
  ]
  with Peers = Servers { open_lines: [line_of(1000, 0, deliveries)] } {
    expect_report(1, [short_row(0, 41, "4,200", "PO-1 line 1: 800 with no promised date")])
    expect_plan(1, [
      plan_row(0, 0, "Chase PO-1 line 1: 200 with no promised date"),
      plan_row(2, 0, "Chase PO-1 line 1: 800 with no promised date"),
      plan_row(10, 0, "Order 4 cases (4,000 items)"),
    ])
  }
}
