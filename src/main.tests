// These tests run the real main against fakes of both servers, to try the command itself and how it
// reads them. scenes/ has the fakes, the helpers and a file for each topic of the report.
import server/scenarios {
  Behavior, CommandResult, Peers, peer_address, run_command, set_peer_behavior, start_command,
}
import ./scenes/expected { expect_no_report, long_lead_time, order_more }
import ./scenes/records { delivery_of, item_of, line_of, lot_of, order_of, receipt_of, use_of }
import ./scenes/servers { Booking, Servers }

with scenarios

// Installs the real main, with the settings that lead it to the test's `Peers`.
pub fn with_servers(time_zone: Str = "UTC0", scene: fn()) {
  variables: [Str] = [
    "STOREROOM_URL={peer_address("storeroom")}",
    "STOREROOM_TOKEN=storeroom-token",
    "SUPPLIER_URL={peer_address("supplier")}",
    "SUPPLIER_TOKEN=supplier-token",
    "TZ={time_zone}",
  ]
  scenarios.run(main, autostart: false, settings: variables, scene)
}

// A case holds 200, and that many are used each Monday and Thursday. The storeroom has 250 that are
// good, and the supplier promises a case for next Tuesday.
fn twice_a_week() -> Servers {
  Servers {
    items: [item_of(per_case: "200")],
    usage: [use_of(-7, 2, :box), use_of(-4, 1, :case)],
    lots: [lot_of(250, expires: 336, id: "L1"), lot_of(9, :case, expires: -1, id: "L2")],
    open_lines: [order_of("PO-1", 1, 8, pack: :case)],
  }
}

with Peers = twice_a_week()

const two_weeks = "--weeks 2 --history 1"

const before_delivery = """
  From 2027-03-01 through 2027-03-14, 1 of 1 supply will run short.

  Short from  Through     Days of cover  Supply    Short by  Order to chase
  2027-03-04  2027-03-08              3  G Gloves       350  PO-1 line 1: 200 promised for 2027-03-09

  """

// ## The report and the exit code

test "a shortage is listed with its date, size and order" {
  with_servers(() => {
    expect run_command(two_weeks) == CommandResult { exit_code: 1, stdout: before_delivery }
  })
}

test "with no shortage, it exits with 0" {
  with_servers(() => {
    expect run_command("--weeks 2") == CommandResult {
      stdout: "From 2027-03-01 through 2027-03-14, 0 of 1 supply will run short.\n",
    }
  })
}

test "an undated delivery that expires before the shortage isn't chased" {
  Peers.open_lines = [order_of("PO-1", 1, none, expires: 2, pack: :case)]
  with_servers(() => {
    expect run_command(two_weeks).stdout.ends_with("550  {order_more}\n")
  })
}

test "a lead time changes nothing in the report but the line that names it" {
  (days, ending) = each(("0", ""), ("365", "\n{long_lead_time}: G\n"), ("null", ""))
  Peers.items = [item_of(per_case: "200", lead_days: days)]
  with_servers(() => {
    stdout = "{before_delivery}{ending}"
    expect run_command(two_weeks) == CommandResult { exit_code: 1, stdout }
  })
}

test "today is the date where the storekeeper is" {
  with_servers("HST10", () => {
    expect run_command("").stdout.starts_with("From 2027-02-28 through 2027-04-10")
  })
}

test "a wrong option or a missing setting exits with 2" {
  scenarios.run(main, autostart: false, () => {
    expect run_command("--weeks 0").exit_code == 2
    result = run_command("")
    expect result.exit_code == 2 and result.stderr.contains("STOREROOM_URL")
  })
}

test "lost output exits with 4" {
  with_servers(() => {
    process = start_command("")
    process.close_output()
    expect process.wait_for_exit(1m) == 4
  })
}

// ## Deliveries that come early

test "whenever a delivery is booked in, it isn't counted twice" {
  after_calls = each(0..=5)
  Peers.booking = Booking { lot: lot_of(2, :box), receipt: receipt_of(none, 2, :box), after_calls }

  // Two weeks need 800, and 450 exist. If the delivery comes between the lots and the receipts,
  // this run misses it, which errs toward a warning.
  shortage = match after_calls {
    0..=3 => "2027-03-08  2027-03-11              7  G Gloves       350"
    4 => "2027-03-04  2027-03-11              3  G Gloves       550"
    else => "2027-03-04  2027-03-08              3  G Gloves       350"
  }

  with_servers(() => { expect run_command(two_weeks).stdout.contains(shortage) })
}

test "a delivery that overtook an earlier one isn't counted again" {
  // The two cases for 03-09 have come. The other case is overdue, or will expire before it's used.
  earlier = each(delivery_of(none, 1, -3), delivery_of(none, 1, 1, expires: 2))
  Peers.open_lines = [line_of(3, 0, [earlier, delivery_of(none, 2, 8)], pack: :case)]
  Peers.lots[1] = lot_of(2, :case)
  Peers.receipts = [receipt_of(none, 2, :case)]
  with_servers(() => {
    result = run_command(two_weeks)
    expect result.exit_code == 1
    expect result.stdout.contains("2027-03-11  2027-03-11             10  G Gloves       150")
  })
}

// Each of these orders promises a case for tomorrow, which has already come and been used.
fn early_deliveries(count: Int, page_size: Int) -> Servers {
  var servers = twice_a_week()
  orders = List.filled_by(count, n => "PO-{n}")
  servers.open_lines = orders.map(order => order_of(order, 1, 1, pack: :case))
  servers.receipts = orders.map(order => receipt_of(none, 2, :box, order, id: "R-{order}"))
  servers.page_size = page_size
  servers
}

test "what was received on any order isn't counted again" with Peers = early_deliveries(20, 7) {
  with_servers(() => {
    // Several orders' receipts are read at once, and may come back in any order.
    result = simulate(only: [], () => run_command(two_weeks))
    expect result.stdout.ends_with("3  G Gloves       550  {order_more}\n")
  })
}

// ## Servers that fail

test "whatever fails, the report is whole or there's an error" {
  with_servers(() => {
    result = simulate(() => run_command(two_weeks))
    if result.exit_code == 1 {
      expect result.stdout == before_delivery
    } else if result.stderr.contains("output was lost") {  // Standard output can fail too.
      expect result.exit_code == 4 and before_delivery.starts_with(result.stdout)
    } else if result.exit_code == 137 {  // The simulation killed it.
      expect before_delivery.starts_with(result.stdout)
    } else {
      expect result.exit_code == 3 and result.stdout == ""
    }
  })
}

test "a list that's refused or unreadable is an error" {
  (server, path) = each(
    ("supplier", "/order-lines"),
    ("storeroom", "/items"),
    ("storeroom", "/usage"),
    ("storeroom", "/lots"),
    ("storeroom", "/receipts"),
  )
  fault = each(
    Behavior { path, response: :status(404) },
    Behavior { path, response: :status(503) },
    Behavior { path, body: "<html>" },
    Behavior { path, body: `{"records":[{}]}` },
  )
  with_servers(() => {
    set_peer_behavior(server, fault)
    expect_no_report(run_command(""), "can't read the {server}'s")
  })
}

test "one refused call is an error, whichever page or order it's for"
    with Peers = early_deliveries(3, 1) {
  // At a record to a page, there is 1 call for items, 3 for lines, 2 for usage, 2 for lots and 3
  // for receipts.
  refused_call = each(0..=11)
  Peers.refused_call = refused_call
  with_servers(() => {
    result = run_command(two_weeks)
    if refused_call < 11 {
      expect_no_report(result, "can't read")
    } else {
      expect result.exit_code == 1
    }
  })
}

test "a call is tried three times" {
  (failures, exit_code) = each((2, 1), (3, 3))
  Peers.busy_server = each("supplier", "storeroom")
  Peers.busy_calls = failures
  with_servers(() => { expect run_command(two_weeks).exit_code == exit_code })
}
