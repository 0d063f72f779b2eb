// What a substitute lends, and how the plan treats a loan.
import server/scenarios { Peers }
import ./expected { expect_plan, plan_row }
import ./records { daily_usage, date_text, item_of, lot_of, order_of }
import ./servers { Servers }

with scenarios

// L is G's substitute, and has the same packs.
const items: List<Text> = [item_of("L"), item_of("G", substitutes: "['L']")]
const both_used = daily_usage(["G", "L"])

test "the plan doesn't count on a loan" {
  with Peers = Servers { items, usage: both_used, lots: [lot_of(300), lot_of(10_000, code: "L")] } {
    expect_plan(0, [plan_row(3, none, "Order 4 cases (4,000 items)")])
  }

  with Peers = Servers { items, usage: both_used, lots: [lot_of(300), lot_of(5200, code: "L")] } {
    expect_plan(1, [plan_row(3, 13, "Order 4 cases (4,000 items)")])
  }
}

test "the plan doesn't buy for a loan" {
  with Peers = Servers {
    items,
    usage: both_used,
    lots: [lot_of(4000), lot_of(500, code: "L")],
    open_lines: [order_of("PO-1", 3400, 10, code: "L")],
  } {
    expect_plan(1, [
      plan_row(5, 5, "Chase PO-1 line 1: 3,400 promised for {date_text(10)}", code: "L"),
      plan_row(39, 5, "Order 1 case (1,000 items)", code: "L"),
      plan_row(40, none, "Order 1 case (1,000 items)"),
    ])
  }
}
