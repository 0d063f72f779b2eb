// What a substitute lends, and how the plan treats a loan.
import server/scenarios { Peers }
import ./expected {
  expect_plan, expect_report, loan_row, no_usage, order_more, out_of_stock, plan_row, short_row,
}
import ./records { daily_usage, date_text, item_of, lot_of, order_of }
import ./servers { Servers }

with scenarios

// L is G's substitute, and has the same packs.
const items: List<Text> = [item_of("L"), item_of("G", substitutes: "['L']")]
const both_used = daily_usage(["G", "L"])

test "a longer forecast can lend less, since the substitute needs more itself" {
  with Peers = Servers { items, usage: both_used, lots: [lot_of(300), lot_of(5200, code: "L")] } {
    expect_report(1, [short_row(13, 41, "2,900", order_more), loan_row(3, 12, "1,000", "L")])
    expect_report(
      1,
      [short_row(6, 48, "4,300", order_more), loan_row(3, 5, "300", "L")],
      "--weeks 7",
    )
  }
}

test "a substitute's overdue order isn't offered for chasing" {
  with Peers = Servers { items, open_lines: [order_of("PO-1", 5000, -3, code: "L")] } {
    expect_report(1, [short_row(0, 41, "4,200", order_more), "{no_usage}: L", "{out_of_stock}: L"])
  }
}

test "nothing is borrowed while a supply has its own stock, even if the substitute will expire" {
  with Peers = Servers { items, lots: [lot_of(2200), lot_of(2000, expires: 19, code: "L")] } {
    expect_report(1, [short_row(22, 41, "2,000", order_more), "{no_usage}: L"])
  }
}

test "the plan doesn't count on a loan" {
  with Peers = Servers { items, usage: both_used, lots: [lot_of(300), lot_of(10_000, code: "L")] } {
    expect_plan(0, [plan_row(3, none, "Order 4 cases (4,000 items)")])
  }

  with Peers = Servers { items, usage: both_used, lots: [lot_of(300), lot_of(5200, code: "L")] } {
    expect_plan(1, [plan_row(3, 13, "Order 4 cases (4,000 items)")])
  }
}

test "the plan doesn't buy for a loan" {
  with Peers = Servers {
    items,
    usage: both_used,
    lots: [lot_of(4000), lot_of(500, code: "L")],
    open_lines: [order_of("PO-1", 3400, 10, code: "L")],
  } {
    expect_plan(1, [
      plan_row(5, 5, "Chase PO-1 line 1: 3,400 promised for {date_text(10)}", code: "L"),
      plan_row(39, 5, "Order 1 case (1,000 items)", code: "L"),
      plan_row(40, none, "Order 1 case (1,000 items)"),
    ])
  }
}
