// The whole command on generated records, against a model that follows single items.
import server/scenarios { CommandResult, Peers, run_command }
import ../main { with_servers }
import ./expected { promised_more }
import ./records { Pack, date_text, delivery_of, item_of, line_of, lot_of, receipt_of, use_of }
import ./servers { Servers }

with scenarios

// ## The records

type Code = gauze | tubing
type Few = Int where 0 <= it <= 4
type Date = Int where -1 <= it <= 9  // in days from today
type PastDate = Int where -15 <= it <= 0
type OrderedCount = Int where 2 <= it <= 6
type DeliveredCount = Int where 0 <= it <= 2
type OneOrTwo = Int where 1 <= it <= 2

// Which of its supply's codes a record carries.
type Age = present | former | earliest

data SampleLot { code: Code, age: Age, count: Few, pack: Pack, expires: Date? }
data SampleUse { code: Code, age: Age, count: Few, pack: Pack, date: PastDate }

// A line's promises have the ids D0 and D1, if they have any. So none has D2.
type DeliveryNumber = Int where 0 <= it <= 2

data SampleReceipt { count: Few, pack: Pack, delivery: DeliveryNumber? }
data SamplePromise { has_id: Bool, count: Few, date: Date?, expires: Date? }

data SampleLine {
  code: Code,
  age: Age,
  pack: Pack,
  ordered: OrderedCount,
  delivered: DeliveredCount,
  promises: [SamplePromise; 2],
  receipts: [SampleReceipt?; 2],
}

// The lines are the first and the second of two orders.
data World {
  lots: [SampleLot; 3],
  usage: [SampleUse; 10],
  lines: [SampleLine; 4],
  history: OneOrTwo,
  weeks: OneOrTwo,
}

table pack_size(code: Code, pack: Pack) -> Int {
  _       | :each => 1
  :gauze  | :box  => 2
  :gauze  | :case => 5
  :tubing | :box  => 3
  :tubing | :case => 4
}

// The old codes sort the other way from the present ones.
table spelling(code: Code, age: Age) -> Str {
  :gauze  | :present  => "gauze"
  :gauze  | :former   => "z1"
  :gauze  | :earliest => "z2"
  :tubing | :present  => "tubing"
  :tubing | :former   => "a1"
  :tubing | :earliest => "a2"
}

fn as_day(date: Date?) -> Int? { date.map(day => Int(day)) }

// `substitutes` is JSON, and is the same for both supplies.
fn World.servers(self, substitutes: Str = "null") -> Servers {
  var servers = Servers { items: [], usage: [], page_size: 3 }
  for code in reverse Code.all {
    old_codes = "['{spelling(code, :former)}','{spelling(code, :earliest)}']"
    (per_box, per_case) = ("{pack_size(code, :box)}", "{pack_size(code, :case)}")
    servers.items.push(item_of(code.name, old_codes, substitutes, per_box, per_case))
  }

  for id, lot in @lots {
    code = spelling(lot.code, lot.age)
    servers.lots.push(lot_of(lot.count, lot.pack, as_day(lot.expires), code, "{id}"))
  }

  for id, used in @usage {
    code = spelling(used.code, used.age)
    servers.usage.push(use_of(used.date, used.count, used.pack, code, "{id}"))
  }

  for at, line in @lines {
    (order, line_number, code) = ("PO {at % 2}", at / 2 + 1, spelling(line.code, line.age))
    var deliveries = List<Text>()
    for number, promise in line.promises {
      id: Text = if promise.has_id { "D{number}" } else { "" }
      deliveries.push(delivery_of(id, promise.count, as_day(promise.date), as_day(promise.expires)))
    }

    servers.open_lines.push(
      line_of(line.ordered, line.delivered, deliveries, order, line_number, line.pack, code)
    )
    for id, slot in line.receipts {
      got = slot else continue
      named: Text? = got.delivery.map(number => "D{number}")
      servers.receipts.push(receipt_of(named, got.count, got.pack, order, line_number, "{at}-{id}"))
    }
  }

  servers
}

// ## The model

data Single { first_day: Int, last_day: Int }

// A received item that names a promise moves one of its items to the delivered ones, while it has
// any. The model lines up what's still promised, and keeps the last that the order has room for. Of
// those that aren't overdue, it strikes one off the front for each unrecorded item that was
// received. The rest keep no longer than those, since any of them may be the ones that came.
fn SampleLine.singles(self) -> List<Single> {
  size = pack_size(@code, @pack)
  var received = List<DeliveryNumber?>()
  for slot in @receipts {
    if slot is some(got) {
      received.grow_by(got.count * pack_size(@code, got.pack), got.delivery)
    }
  }

  var promised = List<Single>(), delivered = size * @delivered
  for number, promise in @promises {
    single = Single { first_day: promise.date else 99, last_day: promise.expires else 99 }
    for item in 0..size * promise.count {
      if promise.has_id and item < received.count(named => named == number) {
        delivered += 1
      } else {
        promised.push(single)
      }
    }
  }

  promised.sort_by(single => single.first_day)
  room = max(size * @ordered - delivered, 0)
  coming = promised.last_items(room).filter(single => single.first_day >= 0)
  struck = coming.first_items(max(received.size - delivered, 0))
  limit = struck.map(single => single.last_day).min() else 99
  coming[struck.size..].map(single => Single { ..single, last_day: min(single.last_day, limit) })
}

fn World.weeks_averaged(self, code: Code) -> Int {
  dates = @usage.filter(used => used.code == code and used.count > 0).map(used => Int(used.date))
  days_used = List.filled_by(@history, week => {
    Set.of(dates.filter(date => -7 * (week + 1) <= date < -7 * week)).size
  })

  if days_used.any(days => days >= 3) { days_used.count(days => days > 0) } else { @history }
}

fn World.needs_through(self, code: Code, last_day: Int) -> Int {
  var total = 0
  for day in 0..=last_day {
    for used in @usage {
      if used.code == code and -7 * @history <= used.date < 0 and (day - used.date) % 7 == 0 {
        total += used.count * pack_size(code, used.pack)
      }
    }
  }

  total.ceil_div(@weeks_averaged(code))
}

// Returns each shortage's first day, last day and size.
fn World.shortages(self, code: Code) -> List<(Int, Int, Int)> {
  var stock = @lines.filter(line => line.code == code).flat_map(line => line.singles())
  for lot in @lots.filter(lot => lot.code == code) {
    single = Single { first_day: 0, last_day: lot.expires else 99 }
    stock.grow_by(lot.count * pack_size(code, lot.pack), single)
  }

  stock.sort_by(single => single.last_day)
  var found = List<(Int, Int, Int)>(), was_short = false
  for day in 0..7 * @weeks {
    need = @needs_through(code, day) - @needs_through(code, day - 1)
    var missing = 0
    for _ in 0..need {
      match stock.find_where(single => single.first_day <= day <= single.last_day) {
        some(at) => _ = stock.remove(at)
        none => missing += 1
      }
    }

    if missing > 0 {
      (first, _, so_far) = (if was_short { found.pop() } else { none }) else (day, day, 0)
      found.push((first, day, so_far + missing))
    }

    if need > 0 { was_short = missing > 0 }
  }

  found
}

// ## The tests

test "the printed shortages are those of a model" (world: World) {
  var expected = List<Text>()
  for code in Code.all {
    for at, (first, last, size) in world.shortages(code) {
      cover: Text = if at == 0 { "{first}" } else { "again" }
      expected.push("{date_text(first)} {date_text(last)} {cover} {code.name} Gloves {size}")
    }
  }

  with Peers = world.servers() {
    with_servers(() => {
      result = run_command("--weeks {world.weeks} --history {world.history}")
      rows = result.stdout.lines().filter(line => line.starts_with("2027"))
      expect rows.map(row => row.words().list()[..6].join(" ")).sorted() == expected.sorted()
      expect result.exit_code == if expected.is_empty() { 0 } else { 1 }
    })
  }
}

test "just the lines that can't all come as promised are named, whatever's booked in" (
  world: World,
) {
  var names = List<Text>()
  for at in [0, 2, 1, 3] {
    line = world.lines[at]
    if line.promises.sum(promise => promise.count) > line.ordered - line.delivered {
      names.push("PO {at % 2} line {at / 2 + 1}")
    }
  }

  expected: Text? = if names.is_empty() { none } else { "{names.join(", ")}\n" }
  with Peers = world.servers() {
    with_servers(() => {
      expect run_command("").stdout.cut_text("{promised_more}: ").1 == expected
    })
  }
}

fn World.with_present_codes(take self) -> World {
  for edit lot in @lots { lot.age = :present }
  for edit used in @usage { used.age = :present }
  for edit line in @lines { line.age = :present }
  self
}

// Runs with `--plan`. Both supplies name `substitute` as theirs.
fn World.planned(self, substitute: Str) -> CommandResult {
  var result = CommandResult {}
  with Peers = @servers("['{substitute}']") {
    with_servers(() => {
      result = run_command("--plan --weeks {@weeks} --history {@history}")
    })
  }

  result
}

test "the report and the plan are the same whichever code a record carries" (
  world: World,
  substitute: Code,
  age: Age,
) {
  expected = world.with_present_codes().planned(substitute.name)
  expect expected.exit_code <= 1
  expect world.planned(spelling(substitute, age)) == expected
}
