// Works out what to chase and what to order, so that a supply's own stock meets all of its needs.
import ./calendar { LeadDays }
import ./forecast { Supply, stock_of }
import ./orders { Incoming }
import ./shelf { Batch, Day, Shelf, after_draw, on_hand, shortfalls }
import ./units { PackSize, Unit, Units }

part proofs/plan

// `part` is a position among the supply's incoming parts.
pub data Chase { needed_by: Size, part: Size }

// `count` is in `unit`, which holds `pack_size` single items.
pub data NewOrder { needed_by: Size, count: Int, unit: Unit, pack_size: PackSize }

// This is none if that day has passed.
pub fn NewOrder.last_day_to_place(self, lead_days: LeadDays) -> Size? {
  Size.of(@needed_by - lead_days)
}

pub data Plan { chases: List<Chase>, order: NewOrder? }

// Each chased part is due on the day that it's needed, in place of any promised date.
spec fn after_chases(supply: Supply, chases: [Chase]) -> Supply {
  claim result.needs == supply.needs and result.packs == supply.packs

  last = chases.last() else return supply
  before = after_chases(supply, chases[..chases.size - 1])
  part = before.incoming.get(last.part) else return before
  hurried = Incoming { ..part, status: :due(last.needed_by) }
  Supply { ..before, incoming: before.incoming.with_item_at(last.part, hurried) }
}

// What arrives if `count` of the order's packs do. They keep, so they're used last.
spec fn new_stock(order: NewOrder, count: Int) -> [Batch] {
  range_list(0, count).map(_ => Batch { left: order.pack_size, arrives: order.needed_by })
}

spec fn is_enough(stock: [Batch], needs: [Units]) -> Bool {
  every missing in shortfalls(stock, needs, 0) { missing == 0 }
}

// With the order, no day falls short. With one pack fewer, some day would.
spec fn is_just_enough(supply: Supply, order: NewOrder?) -> Bool {
  new = order else return is_enough(stock_of(supply), supply.needs)
  is_enough(stock_of(supply) + new_stock(new, new.count), supply.needs)
    and not is_enough(stock_of(supply) + new_stock(new, new.count - 1), supply.needs)
}

spec fn may_be_chased(supply: Supply, chase: Chase) -> Bool {
  part = supply.incoming.get(chase.part) else return false
  chase.needed_by <= part.expires
    and part.status is not :maybe_received(_)
    and if part.status is :due(promised) { chase.needed_by < promised }
}

spec fn has_distinct_parts(chases: [Chase]) -> Bool {
  every i, chase in chases {
    every earlier in chases[..i] { earlier.part != chase.part }
  }
}

pub fn make(supply: Supply) -> Plan {
  // The harms to rule out are doing all of it and still running short, and buying too much.
  claim is_just_enough(after_chases(supply, result.chases), result.order)

  claim has_distinct_parts(result.chases)
  claim every chase in result.chases { may_be_chased(supply, chase) }

  // An order is needed on a day that the chases leave short, and counts the supply's own packs.
  claim if result.order is some(order) {
    (forecast.lacks_alone(after_chases(supply, result.chases)).get(order.needed_by) else 0) > 0
      and match order.unit {
        :case => supply.packs.per_case == order.pack_size
        :box => supply.packs == units.Packs { per_box: order.pack_size }
        :each => supply.packs == units.Packs {} and order.pack_size == 1
      }
  }

  chases = choose_chases(supply)
  var hurried = copy supply
  for done, chase in chases {
    invariant hurried == after_chases(supply, chases[..done])

    hurried.incoming[chase.part].status = :due(chase.needed_by)
  }

  Plan { chases, order: new_order(hurried) }
}

// One pass is enough, since a chase changes nothing before its day, and a part that can't be chased
// on one day can't be on a later one.
fn choose_chases(supply: Supply) -> List<Chase> {
  claim has_distinct_parts(result)
  claim every chase in result { may_be_chased(supply, chase) }

  ranked = by_preference(supply.incoming)
  var due = supply.incoming.map(part => part.batch())
  var chases = List<Chase>(), tried = 0, stock = Shelf(supply.lots)
  for day, need in supply.needs {
    invariant every chase in chases {
      may_be_chased(supply, chase) and ranked[..tried].has(chase.part)
    }

    var arrived = stock.batches.filter(batch => batch.left > 0)
    for delivery in due {
      if delivery is some(batch) and batch.arrives == day { arrived.push(batch) }
    }

    var trial = Shelf(arrived)
    var missing: Int = need - trial.draw(day, need)
    while missing > 0 {
      invariant 0 <= tried <= ranked.size and has_distinct_parts(chases)

      at = ranked.get(tried) else return chases
      tried += 1
      part = supply.incoming[at]
      if not can_chase(part, day) { continue }
      chases.push(Chase { needed_by: day, part: at })
      due[at] = none
      arrived.push(Batch { left: part.units, arrives: day, expires: part.expires })
      missing -= part.units
    }

    // The trial can't stand, because a chased part may expire before what was already there.
    stock = Shelf(arrived)
    _ = stock.draw(day, need)
  }

  chases
}

// Returns the parts' positions. The sort is stable, so equals stay as the supplier lists them.
fn by_preference(parts: [Incoming]) -> List<Size> {
  claim every i, at in result {
    every j, other in result { i == j or at != other }
  }

  List
    .filled_by(parts.size, at => Size(at))
    .sorted_by(at => (orders.distance(parts[at].status), parts[at].expires))
}

fn can_chase(part: Incoming, day: Day) -> Bool {
  day <= part.expires and match part.status {
    :not_booked_in | :overdue(_) | :undated => true
    :due(promised) => promised > day
    :maybe_received(_) => false
  }
}

// Returns one order for all that the supply lacks, if it lacks anything.
fn new_order(supply: Supply) -> NewOrder? {
  claim is_just_enough(supply, result)

  short = supply.short_alone()
  needed_by = try short.find_where(missing => missing > 0)
  (unit, pack_size) = supply.packs.for_ordering()
  order = NewOrder { needed_by, count: short.sum().ceil_div(pack_size), unit, pack_size }
  proof enough_packs(stock_of(supply), supply.needs, order, order.count)

  // One pack fewer holds less than is lacking.
  proof enough_packs(stock_of(supply), supply.needs, order, order.count - 1)
  order
}
