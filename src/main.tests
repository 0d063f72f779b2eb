// These tests run the real main against fakes of both servers. Each begins on Monday 2027-03-01 at
// 09:00 UTC.
import json
import server/scenarios {
  Behavior, CommandResult, FakeResponse, PeerRequest, Peers, peer_address, run_command,
  set_peer_behavior, start_command,
}

with scenarios

// Both servers, as README.md describes them. They send only what's asked for, so asking for the
// wrong thing gives a wrong report.
//
// By default the storeroom has 250 good gloves, and uses 200 each Monday and Thursday. The supplier
// promises 200 for next Tuesday, but they come early, and are booked in after
// `calls_until_delivery` calls. One call can be refused in the same way.
shared type Servers {
  items: List<Text> = [gloves],
  usage: List<Text> = last_week,
  lots: List<Text> = first_lots,
  receipts: List<Text> = [],
  open_lines: List<Text> = [order_line],
  page_size: Int = 99,
  calls_until_delivery: Int = -1,
  calls_until_refusal: Int = -1,
  busy_server: Text = "",  // which answers its first `busy_calls` calls with a 503
  busy_calls: Int = 0,
}

Servers is Peers {
  fn respond(edit self, request: PeerRequest) -> FakeResponse {
    if request.header("authorization") != "Bearer {request.peer}-token" {
      return FakeResponse { status: 401 }
    }

    if request.peer == @busy_server and @busy_calls > 0 {
      @busy_calls -= 1
      return FakeResponse { status: 503 }
    }

    if @calls_until_delivery == 0 {
      @lots.push(delivered_lot)
      @receipts.push(receipt)
    }

    @calls_until_delivery -= 1
    @calls_until_refusal -= 1
    if @calls_until_refusal == -1 { return FakeResponse { status: 403 } }
    records = @list(request) else return FakeResponse { status: 404 }
    start = request.query.get("after")?.to_int() else 0
    end = min(start + @page_size, records.size)
    page(records[start..end], if end < records.size { end } else { none })
  }
}

fn Servers.list(self, request: PeerRequest) -> List<Text>? {
  match (request.peer, request.route) {
    ("supplier", ["GET", "order-lines"]) => match try request.query.get("status") {
      "open" => @open_lines
      "closed" => [closed_line]
      else => none
    }
    ("storeroom", ["GET", "items"]) => @items
    ("storeroom", ["GET", "lots"]) => @lots
    ("storeroom", ["GET", "usage"]) => {
      (first, last) = (try request.query.get("from"), try request.query.get("to"))
      @usage.filter(used => first <= (field(used, "date") else first) <= last)
    }
    ("storeroom", ["GET", "receipts"]) => {
      order = try request.query.get("order")
      @receipts.filter(received => (field(received, "order") else order) == order)
    }
    else => none
  }
}

// This is none if the field isn't text, and the record is then sent whatever was asked for.
fn field(record: Str, name: Str) -> Text? {
  parsed = json.parse(record) catch e { panic("a fake's record is broken: {e}") }
  parsed.at(name).as_text().map(text => copy text)
}

with Peers = Servers {}

const gloves = `{"code":"GLV","name":"Gloves","per_box":100,"per_case":200}`
const order_line = `
  {"order":"PO-7","line":1,"item":"GLV","unit":"case","ordered":1,"delivered":0,
   "deliveries":[{"quantity":1,"promised":"2027-03-09"}]}
  `
const closed_line = `{"order":"PO-1","line":1,"item":"GLV","unit":"box","ordered":9,"delivered":9}`
const delivered_lot = `{"id":"l3","item":"GLV","quantity":2,"unit":"box"}`
const receipt = `{"id":"r1","order":"PO-7","line":1,"quantity":2,"unit":"box"}`

const last_week: List<Text> = [
  `{"id":"u1","item":"GLV","quantity":2,"unit":"box","date":"2027-02-22"}`,
  `{"id":"u2","item":"GLV","quantity":1,"unit":"case","date":"2027-02-25"}`,
]

const first_lots: List<Text> = [
  `{"id":"l1","item":"GLV","quantity":250,"unit":"each","expires":"2028-01-31"}`,
  `{"id":"l2","item":"GLV","quantity":9,"unit":"case","expires":"2027-02-28"}`,
]

fn page(records: [Text], next: Int? = none) -> FakeResponse {
  cursor = if next is some(start) { ",\"next\":\"{start}\"" } else { "" }
  FakeResponse { body: "\{\"records\":[{records.join(",")}]{cursor}}" }
}

// Installs the real main, with the settings that lead it to the test's `Peers`.
pub fn with_servers(time_zone: Str = "UTC0", scene: fn()) {
  variables: [Str] = [
    "STOREROOM_URL={peer_address("storeroom")}",
    "STOREROOM_TOKEN=storeroom-token",
    "SUPPLIER_URL={peer_address("supplier")}",
    "SUPPLIER_TOKEN=supplier-token",
    "TZ={time_zone}",
  ]
  scenarios.run(main, autostart: false, settings: variables, scene)
}

const two_weeks = "--weeks 2 --history 1"

const before_delivery = """
  From 2027-03-01 through 2027-03-14, 1 of 1 supply will run short.

  Short from  Through     Days of cover  Supply      Short by  Order to chase
  2027-03-04  2027-03-08              3  GLV Gloves       350  PO-7 line 1: 200 promised for 2027-03-09

  """

test "a shortage is listed with its date, size and order" {
  with_servers(() => {
    expect run_command(two_weeks) == CommandResult { exit_code: 1, stdout: before_delivery }
  })
}

test "an undated delivery that expires before the shortage isn't chased"
    with Peers = Servers {
      open_lines: [order_line.replace(`"promised":"2027-03-09"`, `"expires":"2027-03-03"`)],
    } {
  with_servers(() => {
    expect run_command(two_weeks).stdout.ends_with("550  none would help, so order more\n")
  })
}

test "with no shortage, it exits with 0" {
  with_servers(() => {
    expect run_command("--weeks 2") == CommandResult {
      stdout: "From 2027-03-01 through 2027-03-14, 0 of 1 supply will run short.\n",
    }
  })
}

test "whenever a delivery is booked in, it isn't counted twice"
    with Peers = Servers { calls_until_delivery: each(0..=5) } {
  // Two weeks need 800, and 450 exist. If the delivery comes between the lots and the receipts,
  // this run misses it, which errs toward a warning.
  shortage = match Peers.calls_until_delivery {
    0..=3 => "2027-03-08  2027-03-11              7  GLV Gloves       350"
    4 => "2027-03-04  2027-03-11              3  GLV Gloves       550"
    else => "2027-03-04  2027-03-08              3  GLV Gloves       350"
  }

  with_servers(() => { expect run_command(two_weeks).stdout.contains(shortage) })
}

test "a delivery that overtook an earlier one isn't counted again" {
  // The two cases for 03-09 have come. The other case is overdue, or will expire before it's used.
  earlier = each(`"promised":"2027-02-26"`, `"promised":"2027-03-02","expires":"2027-03-03"`)
  split = order_line
    .replace(`"ordered":1`, `"ordered":3`)
    .replace(`"quantity":1,`, `"quantity":1,EARLIER},{"quantity":2,`)
    .replace("EARLIER", earlier)
  with Peers = Servers {
    open_lines: [split],
    lots: [first_lots[0], delivered_lot.replace("box", "case")],
    receipts: [receipt.replace("box", "case")],
  } {
    with_servers(() => {
      result = run_command(two_weeks)
      expect result.exit_code == 1
      expect result.stdout.contains("2027-03-11  2027-03-11             10  GLV Gloves       150")
    })
  }
}

// Each of these orders promises 200 gloves for tomorrow, which have already come and been used.
fn early_deliveries(count: Int, page_size: Int, calls_until_refusal: Int = -1) -> Servers {
  orders = List.filled_by(count, n => "PO-{n}")
  Servers {
    open_lines: orders.map(order => order_line.replace("PO-7", order).replace("03-09", "03-02")),
    receipts: orders.map(order => receipt.replace("PO-7", order).replace("r1", "r-{order}")),
    page_size,
    calls_until_refusal,
  }
}

test "what was received on any order isn't counted again" with Peers = early_deliveries(20, 7) {
  with_servers(() => {
    // Several orders' receipts are read at once, and may come back in any order.
    result = simulate(only: [], () => run_command(two_weeks))
    expect result.stdout.ends_with("3  GLV Gloves       550  none would help, so order more\n")
  })
}

test "today is the date where the storekeeper is" {
  with_servers("HST10", () => {
    expect run_command("").stdout.starts_with("From 2027-02-28 through 2027-04-10")
  })
}

test "whatever fails, the report is whole or there's an error" {
  with_servers(() => {
    result = simulate(() => run_command(two_weeks))
    if result.exit_code == 1 {
      expect result.stdout == before_delivery
    } else if result.stderr.contains("output was lost") {  // Standard output can fail too.
      expect result.exit_code == 4 and before_delivery.starts_with(result.stdout)
    } else if result.exit_code == 137 {  // The simulation killed it.
      expect before_delivery.starts_with(result.stdout)
    } else {
      expect result.exit_code == 3 and result.stdout == ""
    }
  })
}

test "a list that's refused or unreadable is an error" {
  (server, path) = each(
    ("supplier", "/order-lines"),
    ("storeroom", "/items"),
    ("storeroom", "/usage"),
    ("storeroom", "/lots"),
    ("storeroom", "/receipts"),
  )
  fault = each(
    Behavior { path, response: :status(404) },
    Behavior { path, response: :status(503) },
    Behavior { path, body: "<html>" },
    Behavior { path, body: `{"records":[{}]}` },
  )
  with_servers(() => {
    set_peer_behavior(server, fault)
    result = run_command("")
    expect result.exit_code == 3 and result.stdout == ""
    expect result.stderr.contains("can't read the {server}'s")
  })
}

test "one refused call is an error, whichever page or order it's for" {
  // At a record to a page, there is 1 call for items, 3 for lines, 2 for usage, 2 for lots and 3
  // for receipts.
  calls_until_refusal = each(0..=11)
  with Peers = early_deliveries(3, 1, calls_until_refusal) {
    with_servers(() => {
      result = run_command(two_weeks)
      if calls_until_refusal < 11 {
        expect result.exit_code == 3 and result.stdout == ""
      } else {
        expect result.exit_code == 1
      }
    })
  }
}

fn with_lead_time(item: Str, days: Str) -> Text { item.replace("}", ",\"lead_days\":{days}}") }

test "a lead time changes nothing in the report but the line that names it" {
  caution = "\nLead time reaches past the forecast, so try more --weeks: GLV\n"
  (days, ending) = each(("0", ""), ("365", caution), ("null", ""))
  with Peers = Servers { items: [with_lead_time(gloves, days)] } {
    with_servers(() => {
      stdout = "{before_delivery}{ending}"
      expect run_command(two_weeks) == CommandResult { exit_code: 1, stdout }
    })
  }
}

test "a call is tried three times" {
  server = each("supplier", "storeroom")
  (failures, exit_code) = each((2, 1), (3, 3))
  with Peers = Servers { busy_server: server, busy_calls: failures } {
    with_servers(() => { expect run_command(two_weeks).exit_code == exit_code })
  }
}

test "a wrong option or a missing setting exits with 2" {
  scenarios.run(main, autostart: false, () => {
    expect run_command("--weeks 0").exit_code == 2
    result = run_command("")
    expect result.exit_code == 2 and result.stderr.contains("STOREROOM_URL")
  })
}

test "lost output exits with 4" {
  with_servers(() => {
    process = start_command("")
    process.close_output()
    expect process.wait_for_exit(1m) == 4
  })
}

// ## One supply, of which 100 are used each day

// With no id, the field is left out.
fn id_field(name: Str, id: Str?) -> Text {
  if id is some(text) { ",'{name}':'{text}'" } else { "" }
}

fn delivery_of(id: Str?, count: Int, promised: Int?, expires: Int? = none) -> Text {
  dates = "'promised':{date_or_null(promised)},'expires':{date_or_null(expires)}"
  object("'quantity':{count},{dates}{id_field("id", id)}")
}

// ## Promises that don't add up

const promised_more = "Promised more than was ordered, so check the dates"

// ## The whole command against a model that follows single items

type Code = gauze | tubing
type Pack = each | box | case
type Few = Int where 0 <= it <= 4
type Date = Int where -1 <= it <= 9  // in days from today
type PastDate = Int where -15 <= it <= 0
type OrderedCount = Int where 2 <= it <= 6
type DeliveredCount = Int where 0 <= it <= 2
type OneOrTwo = Int where 1 <= it <= 2

// Which of its supply's codes a record carries.
type Age = present | former | earliest

data SampleLot { code: Code, age: Age, count: Few, pack: Pack, expires: Date? }
data SampleUse { code: Code, age: Age, count: Few, pack: Pack, date: PastDate }

// A line's promises have the ids D0 and D1, if they have any. So none has D2.
type DeliveryNumber = Int where 0 <= it <= 2

data SampleReceipt { count: Few, pack: Pack, delivery: DeliveryNumber? }
data SamplePromise { has_id: Bool, count: Few, date: Date?, expires: Date? }

data SampleLine {
  code: Code,
  age: Age,
  pack: Pack,
  ordered: OrderedCount,
  delivered: DeliveredCount,
  promises: [SamplePromise; 2],
  receipts: [SampleReceipt?; 2],
}

// The lines are the first and the second of two orders.
data World {
  lots: [SampleLot; 3],
  usage: [SampleUse; 10],
  lines: [SampleLine; 4],
  history: OneOrTwo,
  weeks: OneOrTwo,
}

table pack_size(code: Code, pack: Pack) -> Int {
  _       | :each => 1
  :gauze  | :box  => 2
  :gauze  | :case => 5
  :tubing | :box  => 3
  :tubing | :case => 4
}

// The old codes sort the other way from the present ones.
table spelling(code: Code, age: Age) -> Str {
  :gauze  | :present  => "gauze"
  :gauze  | :former   => "z1"
  :gauze  | :earliest => "z2"
  :tubing | :present  => "tubing"
  :tubing | :former   => "a1"
  :tubing | :earliest => "a2"
}

fn date_text(day: Int) -> Text {
  "{time.Date { year: 2027, month: 3, day: 1 }.plus_days(day) else panic("it's a date")}"
}

// These write ' for each " of the JSON.
fn date_or_null(day: Int?) -> Text {
  if day is some(d) { "'{date_text(d)}'" } else { "null" }
}

fn amount(count: Int, pack: Pack) -> Text { "'quantity':{count},'unit':'{pack.name}'" }
fn object(fields: Str) -> Text { "\{{fields}}".replace("'", "\"") }

fn World.servers(self) -> Servers {
  var servers = Servers { items: [], usage: [], lots: [], open_lines: [], page_size: 3 }
  for code in reverse Code.all {
    packs = "'per_box':{pack_size(code, :box)},'per_case':{pack_size(code, :case)}"
    old_codes = "['{spelling(code, :former)}','{spelling(code, :earliest)}']"
    codes = "'code':'{code.name}','old_codes':{old_codes}"
    servers.items.push(object("{codes},'name':'roll',{packs},'substitutes':null"))
  }

  for id, lot in @lots {
    what = "'id':'{id}','item':'{spelling(lot.code, lot.age)}',{amount(lot.count, lot.pack)}"
    servers.lots.push(object("{what},'expires':{date_or_null(lot.expires)}"))
  }

  for id, used in @usage {
    what = "'id':'{id}','item':'{spelling(used.code, used.age)}',{amount(used.count, used.pack)}"
    servers.usage.push(object("{what},'date':'{date_text(used.date)}'"))
  }

  for at, line in @lines {
    key = "'order':'PO {at % 2}','line':{at / 2 + 1}"
    what = "'item':'{spelling(line.code, line.age)}','unit':'{line.pack.name}'"
    counts = "'ordered':{line.ordered},'delivered':{line.delivered}"
    var deliveries = List<Text>()
    for number, promise in line.promises {
      id: Text = if promise.has_id { "D{number}" } else { "" }
      deliveries.push(
        delivery_of(
          id,
          promise.count,
          promise.date.map(day => Int(day)),
          promise.expires.map(day => Int(day)),
        )
      )
    }

    servers.open_lines.push(object("{key},{what},{counts},'deliveries':[{deliveries.join(",")}]"))
    for id, slot in line.receipts {
      got = slot else continue
      named: Text = if got.delivery is some(number) { ",'delivery':'D{number}'" } else { "" }
      servers.receipts.push(object("'id':'{at}-{id}',{key},{amount(got.count, got.pack)}{named}"))
    }
  }

  servers
}

data Single { first_day: Int, last_day: Int }

// A received item that names a promise moves one of its items to the delivered ones, while it has
// any. The model lines up what's still promised, and keeps the last that the order has room for. Of
// those that aren't overdue, it strikes one off the front for each unrecorded item that was
// received. The rest keep no longer than those, since any of them may be the ones that came.
fn SampleLine.singles(self) -> List<Single> {
  size = pack_size(@code, @pack)
  var received = List<DeliveryNumber?>()
  for slot in @receipts {
    if slot is some(got) {
      received.grow_by(got.count * pack_size(@code, got.pack), got.delivery)
    }
  }

  var promised = List<Single>(), delivered = size * @delivered
  for number, promise in @promises {
    single = Single { first_day: promise.date else 99, last_day: promise.expires else 99 }
    for item in 0..size * promise.count {
      if promise.has_id and item < received.count(named => named == number) {
        delivered += 1
      } else {
        promised.push(single)
      }
    }
  }

  promised.sort_by(single => single.first_day)
  room = max(size * @ordered - delivered, 0)
  coming = promised.last_items(room).filter(single => single.first_day >= 0)
  struck = coming.first_items(max(received.size - delivered, 0))
  limit = struck.map(single => single.last_day).min() else 99
  coming[struck.size..].map(single => Single { ..single, last_day: min(single.last_day, limit) })
}

fn World.weeks_averaged(self, code: Code) -> Int {
  dates = @usage.filter(used => used.code == code and used.count > 0).map(used => Int(used.date))
  days_used = List.filled_by(@history, week => {
    Set.of(dates.filter(date => -7 * (week + 1) <= date < -7 * week)).size
  })

  if days_used.any(days => days >= 3) { days_used.count(days => days > 0) } else { @history }
}

fn World.needs_through(self, code: Code, last_day: Int) -> Int {
  var total = 0
  for day in 0..=last_day {
    for used in @usage {
      if used.code == code and -7 * @history <= used.date < 0 and (day - used.date) % 7 == 0 {
        total += used.count * pack_size(code, used.pack)
      }
    }
  }

  total.ceil_div(@weeks_averaged(code))
}

// Returns each shortage's first day, last day and size.
fn World.shortages(self, code: Code) -> List<(Int, Int, Int)> {
  var stock = @lines.filter(line => line.code == code).flat_map(line => line.singles())
  for lot in @lots.filter(lot => lot.code == code) {
    single = Single { first_day: 0, last_day: lot.expires else 99 }
    stock.grow_by(lot.count * pack_size(code, lot.pack), single)
  }

  stock.sort_by(single => single.last_day)
  var found = List<(Int, Int, Int)>(), was_short = false
  for day in 0..7 * @weeks {
    need = @needs_through(code, day) - @needs_through(code, day - 1)
    var missing = 0
    for _ in 0..need {
      match stock.find_where(single => single.first_day <= day <= single.last_day) {
        some(at) => _ = stock.remove(at)
        none => missing += 1
      }
    }

    if missing > 0 {
      (first, _, so_far) = (if was_short { found.pop() } else { none }) else (day, day, 0)
      found.push((first, day, so_far + missing))
    }

    if need > 0 { was_short = missing > 0 }
  }

  found
}

test "the printed shortages are those of a model" (world: World) {
  var expected = List<Text>()
  for code in Code.all {
    for at, (first, last, size) in world.shortages(code) {
      cover: Text = if at == 0 { "{first}" } else { "again" }
      expected.push("{date_text(first)} {date_text(last)} {cover} {code.name} roll {size}")
    }
  }

  with Peers = world.servers() {
    with_servers(() => {
      result = run_command("--weeks {world.weeks} --history {world.history}")
      rows = result.stdout.lines().filter(line => line.starts_with("2027"))
      expect rows.map(row => row.words().list()[..6].join(" ")).sorted() == expected.sorted()
      expect result.exit_code == if expected.is_empty() { 0 } else { 1 }
    })
  }
}

test "just the lines that can't all come as promised are named, whatever's booked in" (
  world: World,
) {
  var names = List<Text>()
  for at in [0, 2, 1, 3] {
    line = world.lines[at]
    if line.promises.sum(promise => promise.count) > line.ordered - line.delivered {
      names.push("PO {at % 2} line {at / 2 + 1}")
    }
  }

  expected: Text? = if names.is_empty() { none } else { "{names.join(", ")}\n" }
  with Peers = world.servers() {
    with_servers(() => {
      expect run_command("").stdout.cut_text("{promised_more}: ").1 == expected
    })
  }
}

fn World.with_present_codes(take self) -> World {
  for edit lot in @lots { lot.age = :present }
  for edit used in @usage { used.age = :present }
  for edit line in @lines { line.age = :present }
  self
}

// Runs with `--plan`. Both supplies name `substitute` as theirs.
fn World.planned(self, substitute: Str) -> CommandResult {
  var servers = @servers(), result = CommandResult {}
  servers.items = servers.items.map(item => item.replace("null", "[\"{substitute}\"]"))
  with Peers = take servers {
    with_servers(() => {
      result = run_command("--plan --weeks {@weeks} --history {@history}")
    })
  }

  result
}

test "the report and the plan are the same whichever code a record carries" (
  world: World,
  substitute: Code,
  age: Age,
) {
  expected = world.with_present_codes().planned(substitute.name)
  expect expected.exit_code <= 1
  expect world.planned(spelling(substitute, age)) == expected
}
