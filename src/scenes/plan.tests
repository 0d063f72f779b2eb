// What `--plan` says to chase and to order.
import server/scenarios { CommandResult, Peers, run_command }
import ../main { with_servers }
import ./expected { expect_plan, expect_report, plan_row, short_row }
import ./records { date_text, delivery_of, item_of, line_of, lot_of, order_of, receipt_of }
import ./servers { Servers }

with scenarios

test "a plan with no rows says so" {
  stdout = """
    From 2027-03-01 through 2027-04-11, 0 of 1 supply will run short.

    Nothing to chase or order.

    """
  with Peers = Servers { lots: [lot_of(300)], open_lines: [order_of("PO-1", 3900, 3)] } {
    with_servers(() => { expect run_command("--plan") == CommandResult { stdout } })
  }
}

// ## What to chase

test "the plan chases what's overdue, then what's promised, then what's undated, and then orders" {
  with Peers = Servers {
    items: [item_of(lead_days: "7")],
    lots: [lot_of(500)],
    open_lines: [
      order_of("PO-1", 1000, -3),
      order_of("PO-2", 1000, none),
      order_of("PO-3", 1100, 60),
    ],
  } {
    promised: Text = "PO-3 line 1: 1,100 promised for {date_text(60)}"
    expect_report(1, [short_row(5, 41, "3,700", promised)])
    expect_plan(1, [
      plan_row(5, 5, "Chase PO-1 line 1: 1,000 overdue since {date_text(-3)}"),
      plan_row(15, 5, "Chase {promised}"),
      plan_row(26, 5, "Chase PO-2 line 1: 1,000 with no promised date"),
      plan_row(36, 5, "Order 1 case (1,000 items) by {date_text(29)}"),
    ])
  }
}

test "the plan first chases what isn't booked in, and never what may have come already" {
  with Peers = Servers {
    lots: [lot_of(500)],
    open_lines: [
      line_of(1000, 0, [delivery_of(none, 500, -3), delivery_of(none, 500, 8)]),
      order_of("PO-2", 500, 50),
      line_of(700, 700, [], order: "PO-3"),
    ],
    receipts: [receipt_of(none, 500)],
  } {
    expect_plan(1, [
      plan_row(5, 5, "Chase PO-3 line 1: 700 said to be delivered, but not booked in"),
      plan_row(12, 5, "Chase PO-2 line 1: 500 promised for {date_text(50)}"),
      plan_row(17, 5, "Order 3 cases (3,000 items)"),
    ])
  }
}

test "of equal parts, the plan chases the first to expire, and then the first that's listed" {
  lines = [order_of("PO-2", 30, 5), order_of("PO-1", 30, 5), order_of("PO-3", 30, 5, expires: 20)]
  with Peers = Servers { lots: [lot_of(0)], open_lines: lines } {
    expect_plan(1, [
      plan_row(0, 0, "Chase PO-3 line 1: 30 promised for {date_text(5)}"),
      plan_row(0, 0, "Chase PO-2 line 1: 30 promised for {date_text(5)}"),
      plan_row(0, 0, "Chase PO-1 line 1: 30 promised for {date_text(5)}"),
      plan_row(0, 0, "Order 5 cases (5,000 items)"),
    ])
  }
}

test "the plan chases a line's equal deliveries as they're listed, less what's booked in" {
  deliveries = [delivery_of("D1", 300, 50), delivery_of("D2", 900, -1), delivery_of("D3", 900, 50)]
  with Peers = Servers {
    lots: [lot_of(1600)],
    open_lines: [line_of(2100, 0, deliveries)],
    receipts: [receipt_of("D2", 900), receipt_of("D3", 700, id: "R2")],
  } {
    expect_plan(1, [
      plan_row(16, 16, "Chase PO-1 line 1: 300 promised for {date_text(50)}"),
      plan_row(19, 16, "Chase PO-1 line 1: 200 promised for {date_text(50)}"),
      plan_row(21, 16, "Order 3 cases (3,000 items)"),
    ])
  }
}

// ## What to order

test "the plan orders in cases, or else boxes, or else single items" {
  (item, size) = each(
    (item_of(), "3 cases (3,000 items)"),
    (item_of(per_case: none), "27 boxes (2,700 items)"),
    (item_of(per_box: none, per_case: none), "2,650 items"),
  )
  with Peers = Servers {
    items: [item],
    lots: [lot_of(550)],
    open_lines: [order_of("PO-1", 1000, 10)],
  } {
    expect_plan(1, [
      plan_row(5, 5, "Chase PO-1 line 1: 1,000 promised for {date_text(10)}"),
      plan_row(15, 5, "Order {size}"),
    ])
  }
}

test "a chased part keeps its expiry, and an order that's already late is a rush" {
  (lead_days, ending) = each(("8", "by 2027-03-01"), ("9", "today, as a rush"))
  with Peers = Servers {
    items: [item_of(lead_days: lead_days)],
    lots: [lot_of(2000, expires: 4)],
    open_lines: [order_of("PO-1", 1000, -3, expires: 4), order_of("PO-2", 1000, none, expires: 7)],
  } {
    expect_plan(1, [
      plan_row(5, 5, "Chase PO-2 line 1: 1,000 with no promised date"),
      plan_row(8, 5, "Order 4 cases (4,000 items) {ending}"),
    ])
  }
}
