// Works out what to chase and what to order, so that a supply's own stock meets all of its needs.
import ./forecast { Supply }
import ./orders { Incoming }
import ./shelf { Batch, Day, Shelf }
import ./units { PackSize, Unit }

// `part` is a position among the supply's incoming parts.
pub data Chase { needed_by: Size, part: Size }

// `count` is in `unit`, which holds `pack_size` single items.
pub data NewOrder { needed_by: Size, count: Int, unit: Unit, pack_size: PackSize }

pub data Plan { chases: List<Chase>, order: NewOrder? }

pub fn make(supply: Supply) -> Plan {
  chases = choose_chases(supply)
  var hurried = copy supply
  for chase in chases { hurried.incoming[chase.part].status = :due(chase.needed_by) }
  Plan { chases, order: new_order(hurried) }
}

// One pass is enough, since a chase changes nothing before its day, and a part that can't be chased
// on one day can't be on a later one.
fn choose_chases(supply: Supply) -> List<Chase> {
  ranked = by_preference(supply.incoming)
  var due = supply.incoming.map(part => part.batch())
  var chases = List<Chase>(), tried = 0, stock = Shelf(supply.lots)
  for day, need in supply.needs {
    var arrived = stock.batches.filter(batch => batch.left > 0)
    for delivery in due {
      if delivery is some(batch) and batch.arrives == day { arrived.push(batch) }
    }

    var trial = Shelf(arrived)
    var missing: Int = need - trial.draw(day, need)
    while missing > 0 {
      at = ranked.get(tried) else return chases
      tried += 1
      part = supply.incoming[at]
      if not can_chase(part, day) { continue }
      chases.push(Chase { needed_by: day, part: at })
      due[at] = none
      arrived.push(Batch { left: part.units, arrives: day, expires: part.expires })
      missing -= part.units
    }

    // The trial can't stand, because a chased part may expire before what was already there.
    stock = Shelf(arrived)
    _ = stock.draw(day, need)
  }

  chases
}

// Returns the parts' positions. The sort is stable, so equals stay as the supplier lists them.
fn by_preference(parts: [Incoming]) -> List<Size> {
  List
    .filled_by(parts.size, at => Size(at))
    .sorted_by(at => (orders.distance(parts[at].status), parts[at].expires))
}

fn can_chase(part: Incoming, day: Day) -> Bool {
  day <= part.expires and match part.status {
    :not_booked_in | :overdue(_) | :undated => true
    :due(promised) => promised > day
    :maybe_received(_) => false
  }
}

// Returns one order for all that the supply lacks, if it lacks anything.
fn new_order(supply: Supply) -> NewOrder? {
  short = supply.short_alone()
  needed_by = try short.find_where(missing => missing > 0)
  (unit, pack_size) = supply.packs.for_ordering()
  NewOrder { needed_by, count: short.sum().ceil_div(pack_size), unit, pack_size }
}
