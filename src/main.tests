// These tests run the real main against fakes of both servers. Each begins on Monday 2027-03-01 at
// 09:00 UTC.
import json
import server/scenarios {
  Behavior, CommandResult, FakeResponse, PeerRequest, Peers, peer_address, run_command,
  set_peer_behavior, start_command,
}

with scenarios

// Both servers, as README.md describes them. They send only what's asked for, so asking for the
// wrong thing gives a wrong report.
//
// By default the storeroom has 250 good gloves, and uses 200 each Monday and Thursday. The supplier
// promises 200 for next Tuesday, but they come early, and are booked in after
// `calls_until_delivery` calls. One call can be refused in the same way.
shared type Servers {
  items: List<Text> = [gloves],
  usage: List<Text> = last_week,
  lots: List<Text> = first_lots,
  receipts: List<Text> = [],
  open_lines: List<Text> = [order_line],
  page_size: Int = 99,
  calls_until_delivery: Int = -1,
  calls_until_refusal: Int = -1,
  busy_server: Text = "",  // which answers its first `busy_calls` calls with a 503
  busy_calls: Int = 0,
}

Servers is Peers {
  fn respond(edit self, request: PeerRequest) -> FakeResponse {
    if request.header("authorization") != "Bearer {request.peer}-token" {
      return FakeResponse { status: 401 }
    }

    if request.peer == @busy_server and @busy_calls > 0 {
      @busy_calls -= 1
      return FakeResponse { status: 503 }
    }

    if @calls_until_delivery == 0 {
      @lots.push(delivered_lot)
      @receipts.push(receipt)
    }

    @calls_until_delivery -= 1
    @calls_until_refusal -= 1
    if @calls_until_refusal == -1 { return FakeResponse { status: 403 } }
    records = @list(request) else return FakeResponse { status: 404 }
    start = request.query.get("after")?.to_int() else 0
    end = min(start + @page_size, records.size)
    page(records[start..end], if end < records.size { end } else { none })
  }
}

fn Servers.list(self, request: PeerRequest) -> List<Text>? {
  match (request.peer, request.route) {
    ("supplier", ["GET", "order-lines"]) => match try request.query.get("status") {
      "open" => @open_lines
      "closed" => [closed_line]
      else => none
    }
    ("storeroom", ["GET", "items"]) => @items
    ("storeroom", ["GET", "lots"]) => @lots
    ("storeroom", ["GET", "usage"]) => {
      (first, last) = (try request.query.get("from"), try request.query.get("to"))
      @usage.filter(used => first <= (field(used, "date") else first) <= last)
    }
    ("storeroom", ["GET", "receipts"]) => {
      order = try request.query.get("order")
      @receipts.filter(received => (field(received, "order") else order) == order)
    }
    else => none
  }
}

// This is none if the field isn't text, and the record is then sent whatever was asked for.
fn field(record: Str, name: Str) -> Text? {
  parsed = json.parse(record) catch e { panic("a fake's record is broken: {e}") }
  parsed.at(name).as_text().map(text => copy text)
}

with Peers = Servers {}

const gloves = `{"code":"GLV","name":"Gloves","per_box":100,"per_case":200}`
const order_line = `
  {"order":"PO-7","line":1,"item":"GLV","unit":"case","ordered":1,"delivered":0,
   "deliveries":[{"quantity":1,"promised":"2027-03-09"}]}
  `
const closed_line = `{"order":"PO-1","line":1,"item":"GLV","unit":"box","ordered":9,"delivered":9}`
const delivered_lot = `{"id":"l3","item":"GLV","quantity":2,"unit":"box"}`
const receipt = `{"id":"r1","order":"PO-7","line":1,"quantity":2,"unit":"box"}`

const last_week: List<Text> = [
  `{"id":"u1","item":"GLV","quantity":2,"unit":"box","date":"2027-02-22"}`,
  `{"id":"u2","item":"GLV","quantity":1,"unit":"case","date":"2027-02-25"}`,
]

const first_lots: List<Text> = [
  `{"id":"l1","item":"GLV","quantity":250,"unit":"each","expires":"2028-01-31"}`,
  `{"id":"l2","item":"GLV","quantity":9,"unit":"case","expires":"2027-02-28"}`,
]

fn page(records: [Text], next: Int? = none) -> FakeResponse {
  cursor = if next is some(start) { ",\"next\":\"{start}\"" } else { "" }
  FakeResponse { body: "\{\"records\":[{records.join(",")}]{cursor}}" }
}

// Installs the real main, with the settings that lead it to the test's `Peers`.
pub fn with_servers(time_zone: Str = "UTC0", scene: fn()) {
  variables: [Str] = [
    "STOREROOM_URL={peer_address("storeroom")}",
    "STOREROOM_TOKEN=storeroom-token",
    "SUPPLIER_URL={peer_address("supplier")}",
    "SUPPLIER_TOKEN=supplier-token",
    "TZ={time_zone}",
  ]
  scenarios.run(main, autostart: false, settings: variables, scene)
}

const two_weeks = "--weeks 2 --history 1"

const before_delivery = """
  From 2027-03-01 through 2027-03-14, 1 of 1 supply will run short.

  Short from  Through     Days of cover  Supply      Short by  Order to chase
  2027-03-04  2027-03-08              3  GLV Gloves       350  PO-7 line 1: 200 promised for 2027-03-09

  """

test "a shortage is listed with its date, size and order" {
  with_servers(() => {
    expect run_command(two_weeks) == CommandResult { exit_code: 1, stdout: before_delivery }
  })
}

test "an undated delivery that expires before the shortage isn't chased"
    with Peers = Servers {
      open_lines: [order_line.replace(`"promised":"2027-03-09"`, `"expires":"2027-03-03"`)],
    } {
  with_servers(() => {
    expect run_command(two_weeks).stdout.ends_with("550  none would help, so order more\n")
  })
}

test "with no shortage, it exits with 0" {
  with_servers(() => {
    expect run_command("--weeks 2") == CommandResult {
      stdout: "From 2027-03-01 through 2027-03-14, 0 of 1 supply will run short.\n",
    }
  })
}

test "whenever a delivery is booked in, it isn't counted twice"
    with Peers = Servers { calls_until_delivery: each(0..=5) } {
  // Two weeks need 800, and 450 exist. If the delivery comes between the lots and the receipts,
  // this run misses it, which errs toward a warning.
  shortage = match Peers.calls_until_delivery {
    0..=3 => "2027-03-08  2027-03-11              7  GLV Gloves       350"
    4 => "2027-03-04  2027-03-11              3  GLV Gloves       550"
    else => "2027-03-04  2027-03-08              3  GLV Gloves       350"
  }

  with_servers(() => { expect run_command(two_weeks).stdout.contains(shortage) })
}

test "a delivery that overtook an earlier one isn't counted again" {
  // The two cases for 03-09 have come. The other case is overdue, or will expire before it's used.
  earlier = each(`"promised":"2027-02-26"`, `"promised":"2027-03-02","expires":"2027-03-03"`)
  split = order_line
    .replace(`"ordered":1`, `"ordered":3`)
    .replace(`"quantity":1,`, `"quantity":1,EARLIER},{"quantity":2,`)
    .replace("EARLIER", earlier)
  with Peers = Servers {
    open_lines: [split],
    lots: [first_lots[0], delivered_lot.replace("box", "case")],
    receipts: [receipt.replace("box", "case")],
  } {
    with_servers(() => {
      result = run_command(two_weeks)
      expect result.exit_code == 1
      expect result.stdout.contains("2027-03-11  2027-03-11             10  GLV Gloves       150")
    })
  }
}

// Each of these orders promises 200 gloves for tomorrow, which have already come and been used.
fn early_deliveries(count: Int, page_size: Int, calls_until_refusal: Int = -1) -> Servers {
  orders = List.filled_by(count, n => "PO-{n}")
  Servers {
    open_lines: orders.map(order => order_line.replace("PO-7", order).replace("03-09", "03-02")),
    receipts: orders.map(order => receipt.replace("PO-7", order).replace("r1", "r-{order}")),
    page_size,
    calls_until_refusal,
  }
}

test "what was received on any order isn't counted again" with Peers = early_deliveries(20, 7) {
  with_servers(() => {
    // Several orders' receipts are read at once, and may come back in any order.
    result = simulate(only: [], () => run_command(two_weeks))
    expect result.stdout.ends_with("3  GLV Gloves       550  none would help, so order more\n")
  })
}

test "today is the date where the storekeeper is" {
  with_servers("HST10", () => {
    expect run_command("").stdout.starts_with("From 2027-02-28 through 2027-04-10")
  })
}

test "whatever fails, the report is whole or there's an error" {
  with_servers(() => {
    result = simulate(() => run_command(two_weeks))
    if result.exit_code == 1 {
      expect result.stdout == before_delivery
    } else if result.stderr.contains("output was lost") {  // Standard output can fail too.
      expect result.exit_code == 4 and before_delivery.starts_with(result.stdout)
    } else if result.exit_code == 137 {  // The simulation killed it.
      expect before_delivery.starts_with(result.stdout)
    } else {
      expect result.exit_code == 3 and result.stdout == ""
    }
  })
}

test "a list that's refused or unreadable is an error" {
  (server, path) = each(
    ("supplier", "/order-lines"),
    ("storeroom", "/items"),
    ("storeroom", "/usage"),
    ("storeroom", "/lots"),
    ("storeroom", "/receipts"),
  )
  fault = each(
    Behavior { path, response: :status(404) },
    Behavior { path, response: :status(503) },
    Behavior { path, body: "<html>" },
    Behavior { path, body: `{"records":[{}]}` },
  )
  with_servers(() => {
    set_peer_behavior(server, fault)
    result = run_command("")
    expect result.exit_code == 3 and result.stdout == ""
    expect result.stderr.contains("can't read the {server}'s")
  })
}

test "one refused call is an error, whichever page or order it's for" {
  // At a record to a page, there is 1 call for items, 3 for lines, 2 for usage, 2 for lots and 3
  // for receipts.
  calls_until_refusal = each(0..=11)
  with Peers = early_deliveries(3, 1, calls_until_refusal) {
    with_servers(() => {
      result = run_command(two_weeks)
      if calls_until_refusal < 11 {
        expect result.exit_code == 3 and result.stdout == ""
      } else {
        expect result.exit_code == 1
      }
    })
  }
}

fn with_lead_time(item: Str, days: Str) -> Text { item.replace("}", ",\"lead_days\":{days}}") }

test "a lead time changes nothing in the report but the line that names it" {
  caution = "\nLead time reaches past the forecast, so try more --weeks: GLV\n"
  (days, ending) = each(("0", ""), ("365", caution), ("null", ""))
  with Peers = Servers { items: [with_lead_time(gloves, days)] } {
    with_servers(() => {
      stdout = "{before_delivery}{ending}"
      expect run_command(two_weeks) == CommandResult { exit_code: 1, stdout }
    })
  }
}

test "a call is tried three times" {
  server = each("supplier", "storeroom")
  (failures, exit_code) = each((2, 1), (3, 3))
  with Peers = Servers { busy_server: server, busy_calls: failures } {
    with_servers(() => { expect run_command(two_weeks).exit_code == exit_code })
  }
}

test "a wrong option or a missing setting exits with 2" {
  scenarios.run(main, autostart: false, () => {
    expect run_command("--weeks 0").exit_code == 2
    result = run_command("")
    expect result.exit_code == 2 and result.stderr.contains("STOREROOM_URL")
  })
}

test "lost output exits with 4" {
  with_servers(() => {
    process = start_command("")
    process.close_output()
    expect process.wait_for_exit(1m) == 4
  })
}
