import ./shelf { no_expiry }
import ./supplier { Delivery }

fn march(day: Int) -> Date { Date.of(2027, 3, day) else panic("that's a date") }

const period = Period { today: march(15), weeks_back: 1, weeks_ahead: 1 }

const only_gloves = Records {
  items: [Item { code: "GLV", name: "Gloves", per_box: 100, per_case: 1000 }],
  lots: [],
  usage: [],
  receipts: [],
}

fn three_cases(order: Str, line: Int) -> Line {
  deliveries: List<Delivery> = [Delivery { quantity: 3, promised: march(17), expires: march(20) }]
  Line { order, line, item: "GLV", unit: :case, ordered: 3, delivered: 0, deliveries }
}

test "lots and usage are counted in single items and days from today" {
  records = Records {
    ..only_gloves,
    lots: [
      Lot { id: "1", item: "GLV", quantity: 2, unit: :case, expires: march(14) },
      Lot { id: "2", item: "GLV", quantity: 7, unit: :each },
    ],
    usage: [Use { id: "1", item: "GLV", quantity: 3, unit: :box, date: march(9) }],
  }

  gloves = combine(records, [], period).supplies[0]
  expect gloves.lots == [Batch { left: 2000, expires: -1 }, Batch { left: 7 }]
  expect gloves.needs == [0, 300, 0, 0, 0, 0, 0]
}

test "each supply keeps its own pack sizes and lead time" {
  items: List<Item> = [
    Item { code: "B", name: "", per_box: 50, lead_days: 7 },
    Item { code: "A", name: "", per_case: 20 },
  ]
  all = combine(Records { ..only_gloves, items }, [], period).supplies
  expect all[0].packs == Packs { per_case: 20 } and all[0].lead_days is none
  expect all[1].packs == Packs { per_box: 50 } and all[1].lead_days == 7
}

test "receipts come off their own order line, whatever their unit" {
  records = Records {
    ..only_gloves,
    receipts: [
      Receipt { id: "1", order: "A", line: 1, quantity: 1, unit: :case },
      Receipt { id: "2", order: "A", line: 1, quantity: 5, unit: :box },
    ],
  }

  lines = [three_cases("A", 1), three_cases("A", 2), three_cases("B", 1)]
  incoming = combine(records, lines, period).supplies[0].incoming
  expect incoming.map(part => part.units) == [1500, 3000, 3000]
  expect incoming.all(part => part.status == :due(2) and part.expires == 5)
}

test "codes that aren't among the items are collected" {
  records = Records {
    items: [Item { code: "B", name: "", substitutes: ["X", "A"] }, Item { code: "A", name: "" }],
    lots: [Lot { id: "1", item: "Z", quantity: 1, unit: :box }],
    usage: [Use { id: "1", item: "Y", quantity: 1, unit: :box, date: march(9) }],
    receipts: [],
  }

  inventory = combine(records, [three_cases("A", 1)], period)
  expect inventory.unknown_codes == ["GLV", "X", "Y", "Z"]
  expect inventory.supplies[1].code == "B" and inventory.supplies[1].substitutes == [0]
}

test "a record that can't be converted is named" {
  records = Records { ..only_gloves, items: [Item { code: "GLV", name: "Gloves" }] }
  expect combine(records, [three_cases("A", 1)], period) fails BadRecord {
    label: "order A line 1 for GLV",
    reason: :no_pack_size(:case),
  }
}

test "a lot or a receipt that can't be converted isn't taken for nothing" {
  by_the_case = Records { ..only_gloves, items: [Item { code: "GLV", name: "", per_case: 1000 }] }
  lot = Lot { id: "7", item: "GLV", quantity: 1, unit: :box }
  expect combine(Records { ..by_the_case, lots: [lot] }, [], period) fails BadRecord {
    label: "lot 7 of GLV",
    reason: :no_pack_size(:box),
  }

  receipt = Receipt { id: "1", order: "A", line: 1, quantity: 1, unit: :box }
  expect combine(
    Records { ..by_the_case, receipts: [receipt] },
    [three_cases("A", 1)],
    period,
  ) fails BadRecord { label: "receipt 1 on order A line 1 for GLV", reason: :no_pack_size(:box) }
}

test "substitutes keep their order of preference" {
  items: List<Item> = [
    Item { code: "D", name: "" },
    Item { code: "A", name: "", substitutes: ["C", "X", "D", "B"] },
    Item { code: "C", name: "" },
    Item { code: "B", name: "" },
  ]
  all = combine(Records { ..only_gloves, items }, [], period).supplies
  expect all[0].substitutes.map(at => copy all[at].code) == ["C", "D", "B"]
}

// ## What really happened to a line's deliveries, however much of it the supplier knows

type Few = Int where 0 <= it <= 3
type NearDay = Int where -2 <= it <= 2

// It comes in two loads, which are both booked in under its id, and `to_come` is the rest.
data Shipment { loads: [Few; 2], to_come: Few, promised: NearDay?, is_recorded: Bool }

test "with ids on every receipt, just what hasn't come is incoming" (
  shipments: [Shipment; 3],
  lost: Few,  // The supplier calls these delivered, but they never came.
) {
  var line = Line { order: "A", line: 1, item: "GLV", unit: :box, ordered: lost, delivered: lost }
  var receipts = List<Receipt>(), expected = List<Text>()
  if lost > 0 {
    expected.push("{100 * lost} not_booked_in until {no_expiry}")
  }

  for at, shipment in shipments {
    Shipment { loads, to_come, promised, is_recorded } = shipment
    for load in loads {
      receipts.push(Receipt {
        id: "",
        order: "A",
        line: 1,
        delivery: "D{at}",
        quantity: 100 * load,
        unit: :each,
      })
    }

    // A supplier that records a part of a delivery lists the rest under a new id.
    line.ordered += loads.sum() + to_come
    if is_recorded { line.delivered += loads.sum() }
    line.deliveries.push(Delivery {
      id: if is_recorded { "rest of D{at}" } else { "D{at}" },
      quantity: if is_recorded { to_come } else { loads.sum() + to_come },
      promised: promised.map(day => march(15 + day)),
      expires: march(20 + at),
    })

    status: orders.Status = match promised {
      none => :undated
      some(day) => if day < 0 { :overdue(day) } else { :due(day) }
    }

    if to_come > 0 { expected.push("{100 * to_come} {status} until {5 + at}") }
  }

  incoming = combine(Records { ..only_gloves, receipts }, [line], period).supplies[0].incoming
  expect incoming.map(part => "{part.units} {part.status} until {part.expires}").sorted()
    == expected.sorted()
}
