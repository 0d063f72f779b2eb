import ./orders { Incoming }
import ./shelf { Batch }
import ./units { Packs, Units }

fn supply_of(stock: Units, take needs: List<Units>, take incoming: List<Incoming> = []) -> Supply {
  Supply { code: "", needs, lots: [Batch { left: stock }], incoming }
}

fn part_of(count: Units, status: orders.Status, expires: Int = shelf.no_expiry) -> Incoming {
  Incoming { order: "PO-1", line: 1, units: count, status, expires }
}

fn singles_by(needed_by: Size, count: Int) -> NewOrder {
  NewOrder { needed_by, count, unit: :each, pack_size: 1 }
}

test "one order covers every gap, and is needed by the first" {
  expect new_order(supply_of(15, [10, 10, 10, 10], [part_of(10, :due(2))])) == singles_by(1, 15)
  expect new_order(supply_of(20, [10, 10])) is none
}

test "an order is rounded up to cases, or else to boxes" {
  (packs, count, unit, pack_size) = each(
    (Packs { per_box: 5, per_case: 10 }, 2, Unit.case, 10),
    (Packs { per_case: 19 }, 2, Unit.case, 19),
    (Packs { per_box: 50, per_case: 21 }, 1, Unit.case, 21),
    (Packs { per_box: 3 }, 7, Unit.box, 3),
  )
  expect new_order(Supply { ..supply_of(0, [0, 20]), packs })
    == NewOrder { needed_by: 1, count, unit, pack_size }
}

test "an order can be for more than any one record may hold" {
  most = 1_000_000_000_000
  expect new_order(supply_of(0, List.filled(364, Units(most)))) == singles_by(0, 364 * most)
}
