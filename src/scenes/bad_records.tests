// A bad record stops the report, with an error that leads to it.
import server/scenarios { Behavior, Peers, run_command, set_peer_behavior }
import ../main { with_servers }
import ./expected { expect_bad_data, expect_error, expect_no_report }
import ./records {
  date_text, delivery_of, item_of, line_of, lot_of, object, order_of, receipt_of, use_of,
}
import ./servers { Servers, page }

with scenarios

// ## Records that can't be read

test "an impossible lot is an error" {
  (lot, reason) = each(
    (lot_of(-2, :box), "quantity"),
    (lot_of(2, :box).replace("box", "pallet"), "unit"),
    (lot_of(2, :box, expires: -1).replace(date_text(-1), "2027-02-30"), "expires"),
    (lot_of(10_000_000_001, :box, id: "L2"), "L2 of G: that makes more than a trillion"),
    (lot_of(2, :box, id: "L1"), `"lot L1" is listed twice`),
  )
  with Peers = Servers { lots: [lot_of(250, id: "L1"), lot] } { expect_bad_data(reason) }
}

test "a lead time that isn't a whole number from 0 to 365 is an error" {
  days = each("-1", "366", "1.5", "'7'", "''", "true", "[7]")
  with Peers = Servers { items: [item_of(lead_days: days)] } { expect_bad_data("lead_days") }
}

test "old codes that aren't a list of text are an error" {
  old_codes = each("'X'", "[7]", "''", "['X',null]", "[['X']]", "\{}", "false")
  with Peers = Servers { items: [item_of("G", old_codes)] } { expect_bad_data("old_codes") }
}

// L1 to L2500, on pages of 1,000, with one change to L2204.
fn many_lots(right: Str, wrong: Str) -> Servers {
  var lots = List.filled_by(2500, n => lot_of(2, :box, id: "L{n + 1}"))
  lots[2203] = lots[2203].replace(right, wrong)
  Servers { lots, page_size: 1000 }
}

test "an unreadable lot is named by its id" with Peers = many_lots(":2,", ":-1,") {
  expect_bad_data("in the lots, L2204 (page 3, record 204): quantity")
}

test "a lot whose id is unreadable is named by its place" with Peers = many_lots(`"L2204"`, "7") {
  expect_bad_data("in the lots, page 3, record 204: id")
}

test "a record that isn't JSON at all is placed by its list and page" {
  with Peers = many_lots(":2,", ":NaN,") { expect_bad_data("in the lots, page 3: ") }
}

test "a record that has no fields is named by its place" {
  with Peers = Servers { lots: [lot_of(2), "7"] } {
    expect_bad_data("in the lots, page 1, record 2: the record must be an object")
  }
}

test "an unreadable delivery is named by its order and line" {
  with Peers = Servers { open_lines: [order_of("PO-1", 100, 2).replace(date_text(2), "soon")] } {
    expect_bad_data("in the order lines, PO-1 line 1 (page 1, record 1): deliveries[0].promised")
  }
}

// `key` lists the fields that name a record, and # stands for the record's number.
table Listing | title: Str              | key: Str     | called: Str {
  items       | "the items"             | "code"       | "C#"
  lots        | "the lots"              | "id"         | "L#"
  usage       | "the usage"             | "id"         | "U#"
  receipts    | "the receipts for PO-7" | "id"         | "R#"
  lines       | "the order lines"       | "order line" | "PO-1 line #"
}

table every_field(listing: Listing) -> Str {
  :items    => "'code':'C#','old_codes':[],'name':'','per_box':1,'per_case':1,'substitutes':[],'lead_days':1"
  :lots     => "'id':'L#','item':'G','quantity':1,'unit':'each','expires':null"
  :usage    => "'id':'U#','item':'G','quantity':1,'unit':'each','date':'2027-02-28'"
  :receipts => "'id':'R#','order':'PO-7','line':1,'delivery':null,'quantity':1,'unit':'each'"
  :lines    => "'order':'PO-1','line':#,'item':'G','unit':'each','ordered':1,'delivered':0,'deliveries':[]"
}

fn serving(listing: Listing, take listed: List<Text>, page_size: Int) -> Servers {
  var servers = Servers { open_lines: [order_of("PO-7", 200, 8)], page_size }
  match listing {
    :items => servers.items = listed
    :lots => servers.lots = listed
    :usage => servers.usage = listed
    :receipts => servers.receipts = listed
    :lines => servers.open_lines = listed
  }

  servers
}

type Position = Int where 0 <= it <= 4
type PageSize = Int where 1 <= it <= 2

test "whichever field of whichever record is unreadable, the error leads to it" (
  listing: Listing,
  field_number: u8,
  bad_at: Position,
  page_size: PageSize,
  is_a_number: Bool,
) {
  var fields = every_field(listing).split(',').map(each => copy each)
  at = Int(field_number) % fields.size
  name = copy fields[at].cut(':').0.trim_chars("'")
  fields[at] = "'{name}':{if is_a_number { "-1.5" } else { "true" }}"
  listed = List.filled_by(5, n => {
    object(if n == bad_at { fields.join(",") } else { every_field(listing) }).replace("#", "{n}")
  })

  place = "page {bad_at / page_size + 1}, record {bad_at % page_size + 1}"
  called = listing.called.replace("#", "{bad_at}")
  record = if listing.key.words().has(name) { place } else { "{called} ({place})" }
  with Peers = serving(listing, listed, page_size) {
    expect_bad_data("in {listing.title}, {record}: {name}")
  }
}

// ## Records that are repeated or misplaced

const one_order: List<Text> = [order_of("PO-1", 200, 8)]

test "a record that's listed again is an error, even if it has changed" {
  (servers, record) = match each(0..4) {
    0 => (Servers { items: [item_of(), item_of(per_box: "50")] }, "item G")
    1 => (Servers { usage: [use_of(-7, id: "U1"), use_of(-4, id: "U1")] }, "usage U1")
    2 => (
      Servers { open_lines: one_order, receipts: [receipt_of(none, 2), receipt_of(none, 1)] },
      "receipt R1 for PO-1",
    )
    else => (Servers { open_lines: one_order + [order_of("PO-1", 400, 8)] }, "order PO-1 line 1")
  }

  with Peers = take servers { expect_bad_data("\"{record}\" is listed twice\n") }
}

fn repeating_an_id(order: Str = "PO-1", code: Str = "G") -> Text {
  line_of(200, 0, [delivery_of("D1", 100, 2), delivery_of("D1", 100, 5)], order, code: code)
}

test "the same id twice on a line is an error, whichever supply it's for" {
  with Peers = Servers { open_lines: [repeating_an_id(code: each("G", "RETIRED"))] } {
    expect_error(
      "can't read the supplier's orders: delivery D1 is listed twice on order PO-1 line 1"
    )
  }
}

test "the error for a repeated delivery quotes an order that isn't one word" {
  with Peers = Servers { open_lines: [repeating_an_id(order: "PO 1")] } {
    expect_bad_data(`delivery D1 is listed twice on order "PO 1" line 1`)
  }
}

test "a receipt whose order is spelled another way, or wasn't asked for, is an error" {
  other = each("po-1", "PO-1 ", "PO-10")
  sent = page([receipt_of(none, 200, id: "R0"), receipt_of(none, 200, order: other)])
  with Peers = Servers { open_lines: one_order } {
    with_servers(() => {
      set_peer_behavior("storeroom", Behavior { path: "/receipts", body: sent.body })
      expect_no_report(run_command(""), "receipt R1")
    })
  }
}

test "a storeroom that lists no items is an error, whatever the other lists hold" {
  (lot, receipt) = (lot_of(5000), receipt_of(none, 200))
  with Peers = match each(0..5) {
    0 => Servers { items: [], lots: [lot], open_lines: one_order }
    1 => Servers { items: [], usage: [] }
    2 => Servers { items: [], lots: [lot, lot] }
    3 => Servers { items: [], open_lines: one_order, receipts: [receipt, receipt] }
    else => Servers { items: [], open_lines: [repeating_an_id()] }
  } {
    expect_error("the storeroom lists no items, so nothing was checked")
  }
}

// ## Records that can't be counted

const no_case_size = "the storeroom doesn't say how many are in a case"

test "a pack of unknown size is an error that names the record" {
  usage = [use_of(-7, 2, :box, id: "U1"), use_of(-4, 1, :case, id: "U2")]
  with Peers = Servers { items: [item_of(per_case: none)], usage } {
    expect_error("usage U2 of G: {no_case_size}")
  }
}

test "of the records that can't be counted, usage is named first, then a lot, then an order line" {
  items = [item_of(per_case: none)]
  (usage, lots) = ([use_of(-1, 1, :case, id: "U1")], [lot_of(1, :case, id: "L1")])
  open_lines = [line_of(1, 0, [], pack: :case)]
  with Peers = Servers { items, usage, lots, open_lines } {
    expect_error("usage U1 of G: {no_case_size}")
  }

  with Peers = Servers { items, lots, open_lines } { expect_error("lot L1 of G: {no_case_size}") }
  with Peers = Servers { items, open_lines } {
    expect_error("order PO-1 line 1 for G: {no_case_size}")
  }
}

test "a pack of unknown size is an error under an old code too" {
  with Peers = Servers {
    items: [item_of("G", "['X']", per_case: none)],
    lots: [lot_of(5000), lot_of(1, :case, code: "X", id: "L2")],
  } {
    expect_error("lot L2 of X: {no_case_size}")
  }
}

test "a receipt that's repeated, or can't be counted, is named with its order" {
  receipt = receipt_of(none, 200)
  with Peers = Servers { open_lines: one_order, receipts: [receipt, receipt] } {
    expect_bad_data("receipt R1 for PO-1")
  }

  with Peers = Servers {
    open_lines: one_order,
    receipts: [receipt_of(none, 10_000_000_001, :box)],
  } {
    expect_error("receipt R1 on order PO-1 line 1 for G: that makes more than a trillion items")
  }
}
