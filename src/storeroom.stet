// The storeroom's server, which knows the supplies, their lots, their usage and what was received.
import error
import json { Json }
import tasks
import time { Date }
import web
import ./calendar { LeadDays }
import ./pages { Wording }
import ./supplier { LineId }
import ./units { PackSize, Packs, Unit, Units }

pub data Item is Json {
  code: Text,
  old_codes: List<Text> = [],  // what it was listed under before it was renumbered
  name: Text,
  per_box: PackSize? = none,
  per_case: PackSize? = none,
  substitutes: List<Text> = [],
  lead_days: LeadDays? = none,
}

pub data Lot is Json { id: Text, item: Text, quantity: Units, unit: Unit, expires: Date? = none }
pub data Use is Json { id: Text, item: Text, quantity: Units, unit: Unit, date: Date }

pub data Receipt is Json {
  id: Text,
  order: Text,
  line: Int,
  delivery: Text? = none,  // the id of the supplier's delivery that this was for
  quantity: Units,
  unit: Unit,
}

pub data Records { items: List<Item>, lots: List<Lot>, usage: List<Use>, receipts: List<Receipt> }

// An item is known by its code, and any other record by its id.
data ItemId is Json { code: Text }
data RecordId is Json { id: Text }

ItemId is Shown {
  fn text(self) -> Text { @code }
}

RecordId is Shown {
  fn text(self) -> Text { @id }
}

pub fn Item.codes(self) -> List<Text> { [@code] + @old_codes }

pub fn Item.packs(self) -> Packs { Packs { per_box: @per_box, per_case: @per_case } }

pub fn Receipt.line_id(self) -> LineId { LineId { order: @order, line: @line } }

pub fn Lot.label(self) -> Text { "lot {@id} of {@item}" }
pub fn Use.label(self) -> Text { "usage {@id} of {@item}" }

pub spec fn has_unique_codes(items: [Item]) -> Bool {
  every i, item in items {
    every j, other in items { i == j or item.code != other.code }
  }
}

pub fn configured() -> web.Client {
  pages.with_retries(web.from_env(url: "STOREROOM_URL", bearer: "STOREROOM_TOKEN"))
}

pub fn read_items(api: web.Client) -> List<Item> {
  claim if succeeds {
    last pages.read_all<Item, ItemId> returned sent and sent == result
  }

  claim if succeeds { has_unique_codes(result) }
  claim if succeeds { pages.read_all never failed }

  wording = Wording { list: "the items", record: "item" }
  pages.read_all<Item, ItemId>(api, "/items", wording, item => ItemId { code: item.code })
}

// Reads what goes with `items`: the lots, the usage from `first` through `last`, and the receipts
// against `orders`.
pub fn read(
  api: web.Client,
  take items: List<Item>,
  first: Date,
  last: Date,
  orders: [Text],
) -> Records {
  // A delivery may be booked in between two calls. If receipts came first, it would be among the
  // lots and still seem to be incoming.
  claim before read_receipts(_, _) { read_lots returned _ }
  claim before read_lots(_) { read_receipts never called }

  claim before read_receipts(_, asked) { asked == orders }

  // Each list is passed on as it was read.
  claim if succeeds { result.items == old items }
  claim if succeeds {
    last pages.read_all<Use, RecordId> returned sent and sent == result.usage
  }

  claim if succeeds {
    last pages.read_all<Lot, RecordId> returned sent and sent == result.lots
  }

  claim if succeeds { last read_receipts returned sent and sent == result.receipts }

  claim if succeeds { pages.read_all never failed }

  usage = read_usage(api, first, last)
  lots = read_lots(api)
  receipts = read_receipts(api, orders)
  Records { items, lots, usage, receipts }
}

fn read_usage(api: web.Client, first: Date, last: Date) -> List<Use> {
  path: Url = "/usage?from={first}&to={last}"
  wording = Wording { list: "the usage", record: "usage" }
  pages.read_all<Use, RecordId>(api, path, wording, used => RecordId { id: used.id })
}

fn read_lots(api: web.Client) -> List<Lot> {
  wording = Wording { list: "the lots", record: "lot" }
  pages.read_all<Lot, RecordId>(api, "/lots", wording, lot => RecordId { id: lot.id })
}

fn read_receipts(api: web.Client, orders: [Text]) -> List<Receipt> {
  by_order = tasks.map(orders, max_tasks: 8, order => receipts_on(api, order))
  by_order.flat_map(receipts => receipts)
}

fn receipts_on(api: web.Client, order: Str) -> List<Receipt> {
  // A receipt that's left out, or that matches no order, would leave its delivery incoming.
  claim if succeeds {
    last pages.read_all<Receipt, RecordId> returned sent and sent == result
  }

  claim if succeeds {
    every receipt in result { receipt.order == order }
  }

  path: Url = "/receipts?order={order}"
  wording = Wording { list: "the receipts", record: "receipt", scope: " for {order}" }
  receipts =
    pages.read_all<Receipt, RecordId>(api, path, wording, receipt => RecordId { id: receipt.id })
  for receipt in receipts {
    if receipt.order != order {
      fail error.other("receipt {receipt.id} was sent for {order}, but is for {receipt.order}")
    }
  }

  receipts
}
