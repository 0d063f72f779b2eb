// The supplier's server, which lists the hospital's open order lines.
import error
import json { Json }
import time { Date }
import web
import ./pages { Wording }
import ./units { Unit, Units }

pub data Delivery {
  id: Text? = none,
  quantity: Units,
  promised: Date? = none,
  expires: Date? = none,
}

// Every quantity on a line, including those of its deliveries, is in the line's unit.
pub data Line {
  order: Text,
  line: Int,
  item: Text,
  unit: Unit,
  ordered: Units,
  delivered: Units,
  deliveries: List<Delivery> = [],
}

pub Line is Json

// Which line of which order. These sort by order, and then by line number.
pub data LineId is Json { order: Text, line: Int }

LineId is Ordered

pub LineId is Shown {
  fn text(self) -> Text { "{@order} line {@line}" }
}

// An error would put all of `text` in quotes. This quotes just the order, and only if it isn't one
// word.
fn LineId.for_error(self) -> LogLine { "order {@order} line {@line}" }

// An empty id is the same as none.
pub fn Delivery.has_id(self) -> Bool { @id is some(id) and not id.is_empty() }

pub fn Line.id(self) -> LineId { LineId { order: @order, line: @line } }

pub fn Line.label(self) -> Text { "order {@id()} for {@item}" }

// Returns an id that two of the line's deliveries share, if there is one.
fn Line.repeated_id(self) -> Text? {
  claim (result is none) == has_distinct_ids(@deliveries)

  var seen = Set<Text?>()
  for at, delivery in @deliveries {
    invariant every id in seen {
      any earlier in @deliveries[..at] { earlier.id == id }
    }

    if delivery.has_id() and seen.has(delivery.id) { return delivery.id }
    seen.add(delivery.id)
  }

  none
}

spec fn has_distinct_ids(deliveries: [Delivery]) -> Bool {
  every i, delivery in deliveries {
    every other in deliveries[..i] {
      delivery.id != other.id or delivery.id is none or delivery.id == ""
    }
  }
}

pub fn configured() -> web.Client {
  pages.with_retries(web.from_env(url: "SUPPLIER_URL", bearer: "SUPPLIER_TOKEN"))
}

pub fn open_lines(api: web.Client) -> List<Line> {
  claim if succeeds { pages.read_all never failed }
  claim if succeeds {
    last pages.read_all<Line, LineId> returned sent and sent == result
  }

  // A receipt would come off both of the deliveries that share an id.
  claim if succeeds {
    every line in result { has_distinct_ids(line.deliveries) }
  }

  wording = Wording { list: "the order lines", record: "order" }
  lines = pages.read_all<Line, LineId>(api, "/order-lines?status=open", wording, line => line.id())
  for line in lines {
    if line.repeated_id() is some(id) {
      fail error.other("delivery {id} is listed twice on {line.id().for_error()}")
    }
  }

  lines
}
