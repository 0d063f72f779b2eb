// These tests run the real main against fakes of both servers. Each begins on Monday 2027-03-01 at
// 09:00 UTC.
import server/scenarios {
  Behavior, CommandResult, FakeResponse, PeerRequest, Peers, peer_address, run_command, set_peer,
  set_peer_behavior, start_command,
}

with scenarios

// The storeroom has 250 good gloves, and uses 200 each Monday and Thursday. The supplier promises
// 200 for next Tuesday, but they come early, and are booked in after `calls_until_delivery` calls.
shared type Servers { calls_until_delivery: Int = 99 }

Servers is Peers {
  fn respond(edit self, request: PeerRequest) -> FakeResponse {
    if request.header("authorization") != "Bearer {request.peer}-token" {
      return FakeResponse { status: 401 }
    }

    is_delivered = @calls_until_delivery <= 0
    @calls_until_delivery -= 1
    match request.route {
      ["GET", "order-lines"] => page([order_line])
      ["GET", "items"] => page([`{"code":"GLV","name":"Gloves","per_box":100,"per_case":200}`])
      ["GET", "usage"] => page(usage)
      ["GET", "lots"] => page(if is_delivered { lots[..] } else { lots[..2] })
      ["GET", "receipts"] => if is_delivered { page([receipt]) } else { page([]) }
      else => FakeResponse { status: 404 }
    }
  }
}

with Peers = Servers {}

const order_line = `
  {"order":"PO-7","line":1,"item":"GLV","unit":"case","ordered":1,"delivered":0,
   "deliveries":[{"quantity":1,"promised":"2027-03-09"}]}
  `
const receipt = `{"id":"r1","order":"PO-7","line":1,"quantity":2,"unit":"box"}`

const usage: List<Text> = [
  `{"id":"u1","item":"GLV","quantity":2,"unit":"box","date":"2027-02-22"}`,
  `{"id":"u2","item":"GLV","quantity":1,"unit":"case","date":"2027-02-25"}`,
]

const lots: List<Text> = [
  `{"id":"l1","item":"GLV","quantity":250,"unit":"each","expires":"2028-01-31"}`,
  `{"id":"l2","item":"GLV","quantity":9,"unit":"case","expires":"2027-02-28"}`,
  `{"id":"l3","item":"GLV","quantity":2,"unit":"box"}`,
]

fn page(records: [Text]) -> FakeResponse {
  FakeResponse { body: "\{\"records\":[{records.join(",")}]}" }
}

fn with_servers(time_zone: Str = "UTC0", scene: fn()) {
  variables: [Str] = [
    "STOREROOM_URL={peer_address("storeroom")}",
    "STOREROOM_TOKEN=storeroom-token",
    "SUPPLIER_URL={peer_address("supplier")}",
    "SUPPLIER_TOKEN=supplier-token",
    "TZ={time_zone}",
  ]
  scenarios.run(main, autostart: false, settings: variables, scene)
}

const two_weeks = "--weeks 2 --history 1"

const before_delivery = """
  From 2027-03-01 through 2027-03-14, 1 of 1 supply will run short.

  Short from  Through     Days of cover  Supply      Short by  Order to chase
  2027-03-04  2027-03-08              3  GLV Gloves       350  PO-7 line 1: 200 promised for 2027-03-09

  """

test "a shortage is listed with its date, size and order" {
  with_servers(() => {
    expect run_command(two_weeks) == CommandResult { exit_code: 1, stdout: before_delivery }
  })
}

test "with no shortage, it exits with 0" {
  with_servers(() => {
    expect run_command("--weeks 2") == CommandResult {
      stdout: "From 2027-03-01 through 2027-03-14, 0 of 1 supply will run short.\n",
    }
  })
}

test "whenever a delivery is booked in, it isn't counted twice"
    with Peers = Servers { calls_until_delivery: each(0..=5) } {
  // Two weeks need 800, and 450 exist. If the delivery comes between the lots and the receipts,
  // this run misses it, which errs toward a warning.
  shortage = match Peers.calls_until_delivery {
    0..=3 => "2027-03-08  2027-03-11              7  GLV Gloves       350"
    4 => "2027-03-04  2027-03-11              3  GLV Gloves       550"
    else => "2027-03-04  2027-03-08              3  GLV Gloves       350"
  }

  with_servers(() => { expect run_command(two_weeks).stdout.contains(shortage) })
}

test "today is the date where the storekeeper is" {
  with_servers("HST10", () => {
    expect run_command("").stdout.starts_with("From 2027-02-28 through 2027-04-10")
  })
}

test "whatever fails, the report is whole or there's an error" {
  with_servers(() => {
    result = simulate(() => run_command(two_weeks))
    if result.exit_code == 1 {
      expect result.stdout == before_delivery
    } else if result.stderr.contains("output was lost") {  // Standard output can fail too.
      expect result.exit_code == 4 and before_delivery.starts_with(result.stdout)
    } else if result.exit_code == 137 {  // The simulation killed it.
      expect before_delivery.starts_with(result.stdout)
    } else {
      expect result.exit_code == 3 and result.stdout == ""
    }
  })
}

test "a list that's refused or unreadable is an error" {
  (server, path) = each(
    ("supplier", "/order-lines"),
    ("storeroom", "/items"),
    ("storeroom", "/usage"),
    ("storeroom", "/lots"),
    ("storeroom", "/receipts"),
  )
  fault = each(
    Behavior { path, response: :status(404) },
    Behavior { path, response: :status(503) },
    Behavior { path, body: "<html>" },
    Behavior { path, body: `{"records":[{}]}` },
  )
  with_servers(() => {
    set_peer_behavior(server, fault)
    result = run_command("")
    expect result.exit_code == 3 and result.stdout == ""
    expect result.stderr.contains("can't read the {server}'s")
  })
}

test "a pack of unknown size is an error that names the record" {
  with_servers(() => {
    items = page([`{"code":"GLV","name":"Gloves","per_box":100}`])
    set_peer_behavior("storeroom", Behavior { path: "/items", body: items.body })
    stderr = "days-of-cover: usage u2 of GLV: the storeroom doesn't say how many are in a case\n"
    expect run_command("") == CommandResult { exit_code: 3, stderr }
  })
}

test "a wrong option or a missing setting exits with 2" {
  scenarios.run(main, autostart: false, () => {
    expect run_command("--weeks 0").exit_code == 2
    result = run_command("")
    expect result.exit_code == 2 and result.stderr.contains("STOREROOM_URL")
  })
}

test "lost output exits with 4" {
  with_servers(() => {
    process = start_command("")
    process.close_output()
    expect process.wait_for_exit(1m) == 4
  })
}
