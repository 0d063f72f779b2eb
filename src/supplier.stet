// The supplier's server, which lists the hospital's open order lines.
import json { Json }
import time { Date }
import web
import ./pages
import ./units { Unit, Units }

pub data Delivery {
  id: Text? = none,
  quantity: Units,
  promised: Date? = none,
  expires: Date? = none,
}

// Every quantity on a line, including those of its deliveries, is in the line's unit.
pub data Line {
  order: Text,
  line: Int,
  item: Text,
  unit: Unit,
  ordered: Units,
  delivered: Units,
  deliveries: List<Delivery> = [],
}

pub Line is Json

// An empty id is the same as none.
pub fn Delivery.has_id(self) -> Bool { @id is some(id) and not id.is_empty() }

pub fn Line.label(self) -> Text { "order {@order} line {@line}" }

pub fn configured() -> web.Client {
  pages.with_retries(web.from_env(url: "SUPPLIER_URL", bearer: "SUPPLIER_TOKEN"))
}

pub fn open_lines(api: web.Client) -> List<Line> {
  claim if succeeds { pages.read_all never failed }
  claim if succeeds {
    last pages.read_all<Line>(_, _, _) returned sent and sent == result
  }

  pages.read_all<Line>(api, "/order-lines?status=open", line => line.label())
}
