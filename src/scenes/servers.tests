// A fake of both servers, as README.md describes them. They send only what's asked for, so asking
// for the wrong thing gives a wrong report.
import json
import server/scenarios { FakeResponse, PeerRequest, Peers }
import ./records { daily_usage, item_of, line_of }

// A lot and its receipt, which are listed once `after_calls` calls have been answered.
pub data Booking { lot: Text, receipt: Text, after_calls: Int }

// By default there's one supply, G, in boxes of 100 and cases of 1,000. 100 were used on each of
// the last 28 days, and there's no stock and nothing on order.
pub shared type Servers {
  pub items: List<Text> = [item_of("G")],
  pub usage: List<Text> = daily_usage(["G"]),
  pub lots: List<Text> = [],
  pub receipts: List<Text> = [],
  pub open_lines: List<Text> = [],
  pub page_size: Int = 99,
  pub booking: Booking? = none,
  pub refused_call: Int? = none,  // counted from 0
  pub busy_server: Text = "",     // which answers its first `busy_calls` calls with a 503
  pub busy_calls: Int = 0,
  pub calls: Int = 0,
}

pub Servers is Peers {
  fn respond(edit self, request: PeerRequest) -> FakeResponse {
    if request.header("authorization") != "Bearer {request.peer}-token" {
      return FakeResponse { status: 401 }
    }

    if request.peer == @busy_server and @busy_calls > 0 {
      @busy_calls -= 1
      return FakeResponse { status: 503 }
    }

    call = @calls
    @calls += 1
    if @booking is some(booking) and booking.after_calls == call {
      @lots.push(booking.lot)
      @receipts.push(booking.receipt)
    }

    if @refused_call == call { return FakeResponse { status: 403 } }
    listed = @list(request) else return FakeResponse { status: 404 }
    start = request.query.get("after")?.to_int() else 0
    end = min(start + @page_size, listed.size)
    page(listed[start..end], if end < listed.size { end } else { none })
  }
}

fn Servers.list(self, request: PeerRequest) -> List<Text>? {
  match (request.peer, request.route) {
    ("supplier", ["GET", "order-lines"]) => match try request.query.get("status") {
      "open" => @open_lines
      "closed" => [line_of(900, 900, [], order: "PO-0")]
      else => none
    }
    ("storeroom", ["GET", "items"]) => @items
    ("storeroom", ["GET", "lots"]) => @lots
    ("storeroom", ["GET", "usage"]) => {
      (first, last) = (try request.query.get("from"), try request.query.get("to"))
      @usage.filter(used => first <= (field(used, "date") else first) <= last)
    }
    ("storeroom", ["GET", "receipts"]) => {
      order = try request.query.get("order")
      @receipts.filter(received => (field(received, "order") else order) == order)
    }
    else => none
  }
}

// This is none if the field isn't text, and the record is then sent whatever was asked for.
fn field(record: Str, name: Str) -> Text? {
  parsed = json.parse(record) catch e { panic("a fake's record is broken: {e}") }
  parsed.at(name).as_text().map(text => copy text)
}

pub fn page(listed: [Text], next: Int? = none) -> FakeResponse {
  cursor = if next is some(start) { ",\"next\":\"{start}\"" } else { "" }
  FakeResponse { body: "\{\"records\":[{listed.join(",")}]{cursor}}" }
}
