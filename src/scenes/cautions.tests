// Who is named in the lines at the end of the report.
import server/scenarios { CommandResult, Peers, run_command }
import ../main { with_servers }
import ./expected {
  expect_all_clear, expect_report, long_lead_time, no_usage, out_of_stock, promised_more,
}
import ./records { daily_usage, delivery_of, item_of, line_of, lot_of, order_of, receipt_of }
import ./servers { Servers }

with scenarios

test "the lines that end the report keep their order, and come before any plan" {
  excess = [delivery_of(none, 2, 1)]
  stdout = """
    From 2027-03-01 through 2027-04-11, 0 of 3 supplies will run short.

    No recent usage, so no demand was forecast: A, B

    Not among the storeroom's items, so left out: RETIRED

    Averaged without its unused weeks: G

    Out of stock and on order, with no recent usage: A, B

    Lead time reaches past the forecast, so try more --weeks: G

    Promised more than was ordered, so check the dates: PO-1 line 9, PO-1 line 10, PO-2 line 1

    """
  with Peers = Servers {
    items: [item_of("G", "['X']", lead_days: "60"), item_of("B"), item_of("A")],
    lots: [lot_of(5000)],
    usage: daily_usage(["G"])[21..],
    open_lines: [
      line_of(1, 0, excess, "PO-2", line: 1, code: "B"),
      line_of(1, 0, excess, "PO-1", line: 10, code: "A"),
      line_of(1, 0, excess, "PO-1", line: 9, code: "X"),
      line_of(1, 0, excess, "PO-1", line: 1, code: "RETIRED"),
    ],
  } {
    with_servers(() => {
      expect run_command("") == CommandResult { stdout }
      expect run_command("--plan")
        == CommandResult { stdout: "{stdout}\nNothing to chase or order.\n" }
    })
  }
}

// ## Out of stock and on order

// G has no usage, and 500 that expired yesterday. An order of 5,000 is 30 days overdue.
fn unused_and_on_order() -> Servers {
  Servers { lots: [lot_of(500, expires: -1)], usage: [], open_lines: [order_of("PO-1", 5000, -30)] }
}

test "a supply that's been out of stock for the whole history is named if it's on order" {
  with Peers = unused_and_on_order() { expect_report(0, ["{no_usage}: G", "{out_of_stock}: G"]) }
}

test "what's called delivered but isn't booked in is still on order" {
  with Peers = Servers { usage: [], open_lines: [line_of(500, 500, [])] } {
    expect_report(0, ["{no_usage}: G", "{out_of_stock}: G"])
  }
}

test "an unused supply isn't named again if it has stock, or nothing is still to come" {
  var servers = unused_and_on_order()
  match each(0..3) {
    0 => servers.lots = [lot_of(500, expires: 0)]
    1 => servers.open_lines.clear()
    else => servers.receipts.push(receipt_of(none, 5000))
  }

  with Peers = take servers { expect_report(0, ["{no_usage}: G"]) }
}

// ## Lead times that reach past the forecast

test "a supply is named if an order placed today would come after the forecast's last day" {
  with Peers = Servers { items: [item_of(lead_days: each("42", "60"))], lots: [lot_of(4500)] } {
    expect_report(0, ["{long_lead_time}: G"])
  }
}

test "a lead time isn't named if it's within the forecast, or there's no demand" {
  lots = [lot_of(4500)]
  with Peers = Servers { items: [item_of(lead_days: "41")], lots } { expect_report(0, []) }
  with Peers = Servers { items: [item_of(lead_days: "60")], lots, usage: [] } {
    expect_report(0, ["{no_usage}: G"])
  }
}

test "a lead time of 364 reaches past even the longest forecast" {
  lots = [lot_of(40_000)]
  with Peers = Servers { items: [item_of(lead_days: "364")], lots } {
    expect_report(0, ["{long_lead_time}: G"], "--weeks 52")
  }

  with Peers = Servers { items: [item_of(lead_days: "363")], lots } {
    expect_report(0, [], "--weeks 52")
  }
}

// ## Promises that don't add up

fn promised_twice(ordered: Int, delivered: Int) -> Servers {
  deliveries = [delivery_of(none, 3500, 2, expires: 12), delivery_of(none, 3500, 10)]
  Servers { lots: [lot_of(1000)], open_lines: [line_of(ordered, delivered, deliveries)] }
}

test "a line is named if its deliveries and what's delivered are more than was ordered" {
  (ordered, delivered) = each((3500, 0), (7000, 1))
  with Peers = promised_twice(ordered, delivered) {
    expect_report(0, ["{promised_more}: PO-1 line 1"])
  }
}

test "a line isn't named if its promises add up, or it lists no deliveries" {
  with Peers = promised_twice(7000, 0) { expect_all_clear() }
  with Peers = Servers { lots: [lot_of(5000)], open_lines: [line_of(100, 200, [])] } {
    expect_all_clear()
  }
}
