// Supplies that have been renumbered.
import server/scenarios { Peers }
import ./expected {
  averaged, expect_bad_data, expect_plan, expect_report, left_out, loan_row, order_more, plan_row,
  short_row,
}
import ./records {
  daily_usage, date_text, delivery_of, item_of, line_of, lot_of, order_of, receipt_of, use_of,
}
import ./servers { Servers }

with scenarios

// There are 1,000 under G, and all but the last three days' usage is under X.
fn renumbered_three_days_ago(old_codes: Str?) -> Servers {
  usage = daily_usage(["G"])[..3] + daily_usage(["X"])[3..]
  Servers { items: [item_of("G", old_codes)], lots: [lot_of(1000)], usage }
}

test "usage under an old code counts, and just once however often the item lists the code" {
  with Peers = renumbered_three_days_ago(each("['X']", "['X','G','X']")) {
    expect_report(1, [short_row(10, 41, "3,200", order_more)])
  }
}

test "a code is left out unless it's listed as an old one, spelled exactly alike" {
  old_codes: Str? = each(none, some("null"), some("[]"), some("['x']"), some("['X ','']"))
  with Peers = renumbered_three_days_ago(old_codes) {
    expect_report(1, [short_row(26, 41, "800", order_more), "{left_out}: X", "{averaged}: G"])
  }
}

test "lots under each old code count by the item's packs, and keep their expiry" {
  with Peers = Servers {
    items: [item_of("G", "['X','Y']")],
    lots: [
      lot_of(500),
      lot_of(10, :box, expires: 4, code: "X"),
      lot_of(1, :case, expires: -1, code: "Y"),
    ],
  } {
    expect_report(1, [short_row(10, 41, "3,200", order_more)])
  }
}

test "an order line under an old code is counted on and chased, less its receipts" {
  deliveries = [delivery_of("D1", 1, 2), delivery_of("D2", 2, 10)]
  with Peers = Servers {
    items: [item_of("G", "['X']")],
    lots: [lot_of(500)],
    open_lines: [line_of(3, 0, deliveries, pack: :case, code: "X")],
    receipts: [receipt_of("D1", 1, :case)],
  } {
    part = "PO-1 line 1: 2,000 promised for {date_text(10)}"
    expect_report(1, [
      short_row(5, 9, "500", part),
      short_row(30, 41, "1,200", order_more, is_again: true),
    ])
    expect_plan(1, [plan_row(5, 5, "Chase {part}"), plan_row(25, 5, "Order 2 cases (2,000 items)")])
  }
}

test "a substitute that's named by an old code keeps its place" {
  // Naming L again, or G itself, lends nothing more.
  substitutes = each("['K','H']", "['X','K','L','H']")
  with Peers = Servers {
    items: [item_of("G", "['X']", substitutes), item_of("H"), item_of("L", "['K']")],
    lots: [lot_of(300), lot_of(10_000, code: "H"), lot_of(5200, code: "L")],
    usage: daily_usage(["G", "H", "L"]),
  } {
    expect_report(0, [loan_row(3, 12, "1,000", "L"), loan_row(13, 41, "2,900", "H")])
  }
}

test "the present code decides ties and the order of rows" {
  with Peers = Servers {
    items: [item_of("B", "['Y']", "['S']"), item_of("A", "['Z']", "['S']"), item_of("S")],
    lots: [lot_of(4300, code: "S")],
    usage: daily_usage(["Y", "Z", "S"]),
  } {
    expect_report(1, [
      short_row(0, 41, "4,200", order_more, code: "B"),
      short_row(1, 41, "4,100", order_more, code: "A"),
      loan_row(0, 0, "100", "S", code: "A"),
    ])
    expect_plan(1, [
      plan_row(0, 1, "Order 5 cases (5,000 items)", code: "A"),
      plan_row(0, 0, "Order 5 cases (5,000 items)", code: "B"),
    ])
  }
}

// ## A code that two items have

// G's old code is X, which is also an old code of H, or else the present code of another item. The
// two items each have 5,000 under a code of their own.
fn sharing_a_code(other: Str) -> Servers {
  Servers {
    items: [
      item_of(other, if other == "X" { "['Y']" } else { "['Y','X']" }),
      item_of("G", "['X']"),
    ],
    lots: [lot_of(5000), lot_of(5000, code: "Y")],
    usage: daily_usage(["G", "Y"]),
  }
}

test "a code that two items have doesn't stop the report if nothing carries it" {
  with Peers = sharing_a_code(each("H", "X")) { expect_report(0, []) }
}

test "a record under a code that two items have is an error that names them" {
  other = each("H", "X")
  var servers = sharing_a_code(other)
  match each(0..4) {
    0 => servers.lots.push(lot_of(1, code: "X"))
    1 => servers.usage.push(use_of(-1, code: "X"))
    2 => servers.open_lines.push(order_of("PO-1", 1, 2, code: "X"))
    else => servers.items.push(item_of("S", substitutes: "['X']"))
  }

  with Peers = take servers {
    expect_bad_data("can't tell whose records are under X: items G and {other} both have that code")
  }
}
